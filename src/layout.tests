import ./allotments { InDoubt, allot }
import ./model { Trial }

// main.tests has the same model, but this gets far more inputs, as rare ties need.
test "the whole table and its notes agree with a simple model" (trial: Trial) {
  merged = Budget.of(trial.runs(), trial.baseline(), trial.policy())
  (text, exit_code) = trial.expected()
  expect render(merged) == text
  expect merged.needs_attention() == (exit_code == 1)
}

test "the sizes agree with a simple model, and can be read as a target" (trial: Trial) {
  merged = Budget.of(trial.runs(), [], trial.policy())
  if not trial.doubts().is_empty() {
    expect allot(merged.rows) fails InDoubt { .. }
    return
  }

  text = render_sizes(allot(merged.rows))
  expect text == trial.expected_sizes()
  if not text.is_empty() { expect Target.parse(text).total() == merged.total() }
}
