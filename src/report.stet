// The `report` command: reads saved runs, and prints their budget.
import error
import io
import system { unquoted_line }
import ./budget { Budget, MixedPageSizes, Policy, is_all_well }
import ./layout
import ./runs { Run }
import ./target { Target }

fn read_run(path: Path) -> Run {
  contents = io.read(path)
  Run.decode(contents) catch e { fail error.other("{path} isn't a saved run: {e}") }
}

// Reads one run from a file, or one from each .json file in a folder.
pub fn read_runs(path: Path) -> List<Run> {
  if io.stat(path)?.kind != :folder { return [read_run(path)] }

  names = io.list_names(path).filter(name => name.ends_with(".json"))
  if names.is_empty() { fail error.other("{path} has no .json files") }
  names.map(name => read_run("{path}/{name}"))
}

pub fn read_target(path: Path) -> Target {
  contents = io.read(path)
  Target.parse(contents) catch e { fail error.other("{path} isn't a target: {e}") }
}

// Returns true if nothing needs attention.
pub fn print(runs: [Run], baseline: [Run], policy: Policy) -> Bool {
  claim if succeeds { result == is_all_well(runs, baseline, policy) }

  budget = Budget.of(runs, baseline, policy) catch MixedPageSizes { first, other } {
    fail error.other("runs with pages of {first} and {other} bytes can't be combined")
  }

  io.write_stdout(layout.render(budget))
  not budget.needs_attention()
}
