import cli
import error
import io
import ./record { Plan }
import ./report
import ./rows { Policy }
import ./runs { Name }
import ./sizing { Bytes, Margin }

// Measures how deep each task's stack grows, and turns the measurements into a stack budget.
type Action =
  // run a test build, and save how deep its stacks grew
  | record(program: cli.Setting, arguments: cli.Rest, RecordOptions)
  // print the budget for these saved runs, or folders of them
  | report(ReportOptions)

type Span = Duration where it > 0s, "has to be more than 0"

data RecordOptions {
  scenario: Name,   // what to call this run in a report
  out: cli.File,    // where to save it
  duration: Span?,  // measure and stop the program after this long, as in 30s
  // the time between looks at running tasks, which is all that a crash leaves
  interval: Span = 50ms,
}

RecordOptions is cli.Cli {
  scenario as "-s --scenario NAME"
  out as "-o --out FILE"
}

// These share a list, which keeps their order on the command line.
type Input =
  | current(cli.File)
  | baseline(cli.File)  // an earlier run, or a folder of them, to look for regressions against

Input is cli.Cli {
  current as "RUNS"
  baseline as "-b --baseline RUNS"
}

data ReportOptions {
  margin: Margin = :percent(25),  // room beyond the deepest use, in bytes or as a percentage
  inputs: List<Input>,
  tolerance: Bytes = 0,  // growth over the baseline that isn't a regression
  target: cli.File?,     // a list of the hardware's stacks, to check the budget against
  sizes: Bool,           // print just a line of `task SIZE COUNT NAME` for each task
}

ReportOptions is cli.Cli {
  margin as "-m --margin MARGIN"
  tolerance as "--tolerance BYTES"
  target as "--target FILE"
}

Action is cli.Cli

// Returns the current runs, and the baseline's. A wildcard after --baseline gives it only the first
// of its files, and the rest mustn't pass for current runs.
fn separate(inputs: [Input]) -> (List<cli.File>, List<cli.File>) {
  claim if succeeds { result.0.size > 0 }

  var current = List<cli.File>(), baseline = List<cli.File>()
  for input in inputs {
    match input {
      :current(_) if not current.is_empty() and not baseline.is_empty() =>
        fail error.other("current runs go first, and each baseline needs its own --baseline")
      :current(file) => current.push(file)
      :baseline(file) => baseline.push(file)
    }
  }

  if current.is_empty() {
    fail error.other("too few arguments for RUNS...: expected at least 1 (see --help)")
  }

  (current, baseline)
}

// `cli` keeps the last use of an option. It can only refuse repeats of all of them, and for a list,
// its help would invite one.
fn check_only_target(file: cli.File) {
  words = Env.args()
  options = words[..words.find_where(word => word == "--") else words.size]
  if options.count(word => word == "--target" or word.starts_with("--target=")) > 1 {
    fail error.other("{file.path()} is a second --target, and only one is allowed")
  }
}

// Returns true if nothing needs attention.
fn perform(action: Action) -> Bool {
  match action {
    :record(program, arguments, options) => {
      plan = Plan {
        scenario: options.scenario,
        program: program.text(),
        arguments: arguments.texts(),
        duration: options.duration,
        interval: options.interval,
      }

      record.save(plan, options.out.path())
    }
    :report(options) => {
      if options.sizes and options.inputs.any(input => input is :baseline(_)) {
        fail error.other("--sizes can't be used with --baseline, which has no bearing on sizes")
      }

      if options.target is some(file) { check_only_target(file) }
      (current_files, baseline_files) = separate(options.inputs)
      current = current_files.flat_map(file => report.read_runs(file.path()))
      baseline = baseline_files.flat_map(file => report.read_runs(file.path()))
      policy = Policy {
        margin: options.margin,
        tolerance: options.tolerance,
        target: options.target.map(file => report.read_target(file.path())),
      }

      report.print(current, baseline, policy, if options.sizes { :sizes } else { :full })
    }
  }
}

fn main() -> u8 {
  action = cli.read<Action>("stackdepth") catch e { return cli.report(e) }
  is_clean = perform(action) catch e { return io.report(2, "stackdepth: {e}") }
  if is_clean { 0 } else { 1 }
}
