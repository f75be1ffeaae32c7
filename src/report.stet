// The `report` command: reads saved runs, and prints their budget.
import error
import io
import ./allotments { InDoubt, allot }
import ./budget { Budget, MixedPageSizes }
import ./layout
import ./rows { Policy }
import ./rules { can_be_sized, is_all_well, is_enough }
import ./runs { Run }
import ./sizing { Margin, has_room }
import ./target { Target, fits_ram }

fn read_run(path: Path) -> Run {
  contents = io.read(path)
  Run.decode(contents) catch e { fail error.other("{path} isn't a saved run: {e}") }
}

// Reads one run from a file, or one from each .json file in a folder.
pub fn read_runs(path: Path) -> List<Run> {
  if io.stat(path)?.kind != :folder { return [read_run(path)] }

  names = io.list_names(path).filter(name => name.ends_with(".json"))
  if names.is_empty() { fail error.other("{path} has no .json files") }
  names.map(name => read_run("{path}/{name}"))
}

pub fn read_target(path: Path) -> Target {
  contents = io.read(path)
  Target.parse(contents) catch e { fail error.other("{path} isn't a target: {e}") }
}

// Whether the hardware can be built as the target says, with nothing overflowing or overlooked.
spec fn is_safe_to_ship(runs: [Run], target: Target, margin: Margin) -> Bool {
  fits_ram(target)
    and (every task, _ in target.tasks {
      any run in runs {
        any stack in run.stacks { stack.task == task }
      }
    })
    and every run in runs {
      every stack in run.stacks {
        if target.tasks.get(stack.task) is some(stacks) {
          stack.status.evidence is :complete
            and stack.depth is some(depth)
            and has_room(stacks.size, depth, stacks.margin else margin)
            and stack.copies <= stacks.count
        } else {
          target.hosts.has(stack.task)
        }
      }
    }
}

// `:full` is the table with its totals and notes, for people, and `:sizes` is for a build to read.
pub type Format = full | sizes

// Returns true if nothing needs attention.
pub fn print(runs: [Run], baseline: [Run], policy: Policy, format: Format) -> Bool {
  claim if succeeds { result == is_all_well(runs, baseline, policy) }
  claim if succeeds and result and policy.target is some(target) {
    is_safe_to_ship(runs, target, policy.margin)
  }

  // A build never gets a size that's in doubt or too small, and isn't stopped by a false alarm.
  claim before layout.render_sizes(sizes) {
    can_be_sized(runs, policy) and is_enough(sizes, runs, policy)
  }

  claim if fails InDoubt(_) { format is :sizes and not can_be_sized(runs, policy) }

  budget = Budget.of(runs, baseline, policy) catch MixedPageSizes { first, other } {
    fail error.other("runs with pages of {first} and {other} bytes can't be combined")
  }

  io.write_stdout(match format {
    :full => layout.render(budget)
    :sizes => layout.render_sizes(allot(budget.rows))
  })

  not budget.needs_attention()
}
