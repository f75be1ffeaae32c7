// What needs attention but has no row: whole scenarios, tasks that no current run has, and the RAM.
import printf { replace_control_chars }
import ./rules { has_enough_ram, has_hardware_tasks, has_scenario, has_task, is_whole }
import ./runs { Run }
import ./target { Target }

fn scenario_names(runs: [Run]) -> Set<Text> {
  claim every scenario: Text { result.has(scenario) == has_scenario(runs, scenario) }

  Set.of(runs.map(run => run.scenario))
}

fn task_names(runs: [Run]) -> Set<Text> {
  claim every task: Text { result.has(task) == has_task(runs, task) }

  var names = Set<Text>()
  for run in runs {
    for stack in run.stacks { names.add(stack.task) }
  }

  names
}

// A scenario that failed may not have got as far as its deepest calls. One that's missing, like a
// missing task, would make the budget look better than the baseline's.
pub fn about_runs(runs: [Run], baseline: [Run]) -> List<Text> {
  claim result.is_empty() == is_whole(runs, baseline)

  failures =
    runs.filter_map(run => run.outcome.failure().map(how => "scenario {run.scenario} {how}"))
  prove failures.is_empty() == every run in runs { run.outcome is :exited(0) | :stopped }
  scenarios = scenario_names(baseline).difference(scenario_names(runs))
  prove scenarios.is_empty() == every run in baseline { has_scenario(runs, run.scenario) }
  tasks = task_names(baseline).difference(task_names(runs))
  prove tasks.is_empty() == every run in baseline {
    every stack in run.stacks { has_task(runs, stack.task) }
  }

  failures
    + scenarios.map(name => "scenario {name} is only in the baseline")
    + tasks.map(name => "task {name} is only in the baseline")
}

// The hardware's tasks that none of these runs has.
pub fn absent_tasks(runs: [Run], target: Target?) -> List<Text> {
  claim result.is_empty() == has_hardware_tasks(runs, target)

  hardware = target else return []
  measured = task_names(runs)
  hardware.tasks.keys().filter(task => not measured.has(task))
}

pub fn about_target(target: Target?, absent: [Text]) -> List<Text> {
  claim result.is_empty() == (absent.is_empty() and has_enough_ram(target))

  var lines =
    absent.map(name => "task {replace_control_chars(name)} is in the target, but in no current run")
  if target?.excess() is some(bytes) {
    lines.push("the target's stacks are over its RAM by {bytes}")
  }

  lines
}
