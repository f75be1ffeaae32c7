import cli
import io
import ./budget { Policy }
import ./record { Plan }
import ./report
import ./runs { Name }
import ./sizing { Bytes, Margin }

// Measures how deep each task's stack grows, and turns the measurements into a stack budget.
type Action =
  // run a test build, and save how deep its stacks grew
  | record(program: cli.Setting, arguments: cli.Rest, RecordOptions)
  // print the budget for these saved runs, or folders of them
  | report(runs: RunFiles, ReportOptions)

type Span = Duration where it > 0s, "has to be more than 0"

data RecordOptions {
  scenario: Name,   // what to call this run in a report
  out: cli.File,    // where to save it
  duration: Span?,  // measure and stop the program after this long, as in 30s
  // the time between looks at running tasks, which is all that a crash leaves
  interval: Span = 50ms,
}

RecordOptions is cli.Cli {
  scenario as "-s --scenario NAME"
  out as "-o --out FILE"
}

type RunFiles = List<cli.File> where it.size > 0

data ReportOptions {
  margin: Margin = :percent(25),  // room beyond the deepest use, in bytes or as a percentage
  baseline: List<cli.File>,  // an earlier run, or a folder of them, to look for regressions against
  tolerance: Bytes = 0,  // growth over the baseline that isn't a regression
}

ReportOptions is cli.Cli {
  margin as "-m --margin MARGIN"
  baseline as "-b --baseline RUNS"
  tolerance as "--tolerance BYTES"
}

Action is cli.Cli

// Returns true if nothing needs attention.
fn perform(action: Action) -> Bool {
  match action {
    :record(program, arguments, options) => {
      plan = Plan {
        scenario: options.scenario,
        program: program.text(),
        arguments: arguments.texts(),
        duration: options.duration,
        interval: options.interval,
      }

      record.save(plan, options.out.path())
    }
    :report(files, options) => {
      current = files.flat_map(file => report.read_runs(file.path()))
      baseline = options.baseline.flat_map(file => report.read_runs(file.path()))
      report.print(current, baseline, Policy {
        margin: options.margin,
        tolerance: options.tolerance,
      })
    }
  }
}

fn main() -> u8 {
  action = cli.read<Action>("stackdepth") catch e { return cli.report(e) }
  is_clean = perform(action) catch e { return io.report(2, "stackdepth: {e}") }
  if is_clean { 0 } else { 1 }
}
