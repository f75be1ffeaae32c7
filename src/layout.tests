import ./model { Trial }

// main.tests has the same model, but this gets far more inputs, as rare ties need.
test "the whole table and its notes agree with a simple model" (trial: Trial) {
  merged = Budget.of(trial.runs(), trial.baseline(), trial.policy())
  (text, exit_code) = trial.expected()
  expect render(merged) == text
  expect merged.needs_attention() == (exit_code == 1)
}
