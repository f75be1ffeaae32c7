// What a right budget is, in the words that the report's claims use. None of this is built, and it
// mustn't share logic with the code that it judges, or one slip would change both.
import ./allotments { Allotment }
import ./rows { Policy, Row }
import ./runs { Measurement, Run }
import ./sizing { Margin, PageSize, has_room }
import ./target { Stacks, Target, fits_ram }
import ./usage { was_in_doubt, was_seen }

spec fn hardware_for(policy: Policy, task: Str) -> Stacks? { (try policy.target).tasks.get(task) }

pub spec fn margin_for(policy: Policy, task: Str) -> Margin {
  hardware_for(policy, task)?.margin else policy.margin
}

spec fn is_unlisted(policy: Policy, task: Str) -> Bool {
  policy.target is some(target) and not target.tasks.has(task) and not target.hosts.has(task)
}

// Whether a row has the margin and the place that the policy gives its task.
pub spec fn follows_policy(row: Row, policy: Policy) -> Bool {
  row.margin == margin_for(policy, row.task) and match row.place {
    some(:hardware(stacks)) => hardware_for(policy, row.task) == stacks
    some(:host) => policy.target is some(target)
      and target.hosts.has(row.task)
      and not target.tasks.has(row.task)
    some(:unlisted) => is_unlisted(policy, row.task)
    none => policy.target is none
  }
}

// Each finding in terms of the row alone.
pub spec fn findings_follow_usage(row: Row, tolerance: Int) -> Bool {
  opaque
  usage = row.usage
  row.findings.has(:unmeasurable) == (usage.peak is none)
    and row.findings.has(:incomplete) == (usage.peak is not none and usage.gaps.size > 0)
    and row.findings.has(:never_ran) == (usage.gaps.size == 0 and usage.peak?.depth == 0)
    and row.findings.has(:too_small)
      == (usage.peak is some(peak) and not has_room(usage.size, peak.depth, row.margin))
    and row.findings.has(:regression)
      == (usage.peak is some(peak)
        and row.baseline?.peak is some(before)
        and peak.depth > before.depth + tolerance)
    and row.findings.has(:over_target)
      == (row.place is some(:hardware(stacks))
        and usage.peak is some(peak)
        and not has_room(stacks.size, peak.depth, row.margin))
    and row.findings.has(:too_many)
      == (row.place is some(:hardware(stacks)) and usage.copies > stacks.count)
    and row.findings.has(:unlisted) == (row.place is some(:unlisted))
}

// Whether this row is a safe answer to one measurement of its task.
pub spec fn provides_for(
  row: Row,
  stack: Measurement,
  margin: Margin,
  page_size: PageSize,
) -> Bool {
  row.task == stack.task
    and row.usage.size <= stack.size
    and row.usage.copies >= stack.copies
    and (if stack.depth is some(depth) {
      row.usage.peak is some(peak)
        and peak.depth >= depth
        and row.suggested is some(size)
        and size % page_size == 0
        and size >= page_size
        and has_room(size, depth, margin)
    })
    and (stack.status.evidence is :complete or row.findings.size > 0)
}

// Whether no depth or scenario of this row is made up, and its size wastes no page. So a task that
// was never measurable has no size.
pub spec fn is_no_more_than_needed(row: Row, runs: [Run], margin: Margin, page_size: Int) -> Bool {
  peak = row.usage.peak else return row.suggested is none
  was_seen(runs, row.task, peak)
    and row.suggested is some(size)
    and (size == page_size or not has_room(size - page_size, peak.depth, margin))
}

// Whether every measurement of this task is complete, and has a depth of 0.
spec fn was_always_idle(runs: [Run], task: Str) -> Bool {
  every run in runs {
    every stack in run.stacks {
      if stack.task == task { stack.status.evidence is :complete and stack.depth == 0 }
    }
  }
}

spec fn was_measured(runs: [Run], task: Str) -> Bool {
  any run in runs {
    any stack in run.stacks { stack.task == task and stack.depth is not none }
  }
}

// Whether some stack of this task has no room for `depth` and the margin.
spec fn lacks_room(runs: [Run], task: Str, depth: Int, margin: Margin) -> Bool {
  any run in runs {
    any stack in run.stacks {
      stack.task == task and not has_room(stack.size, depth, margin)
    }
  }
}

// Whether the baseline measured this task, and always found it over `tolerance` short of `depth`.
spec fn has_regressed(baseline: [Run], task: Str, depth: Int, tolerance: Int) -> Bool {
  was_measured(baseline, task) and every run in baseline {
    every stack in run.stacks {
      if stack.task == task and stack.depth is some(before) { depth > before + tolerance }
    }
  }
}

// Whether a row has each finding exactly when the measurements call for it.
pub spec fn has_right_findings(row: Row, runs: [Run], baseline: [Run], policy: Policy) -> Bool {
  opaque
  row.findings.has(:unmeasurable) == (not was_measured(runs, row.task))
    and row.findings.has(:incomplete)
      == (was_measured(runs, row.task) and was_in_doubt(runs, row.task))
    and row.findings.has(:never_ran) == was_always_idle(runs, row.task)
    and row.findings.has(:too_small)
      == (row.usage.peak is some(peak)
        and lacks_room(runs, row.task, peak.depth, margin_for(policy, row.task)))
    and row.findings.has(:regression)
      == (row.usage.peak is some(peak)
        and has_regressed(baseline, row.task, peak.depth, policy.tolerance))
}

// Whether the hardware's stack has no room for this measurement's depth and its margin.
spec fn is_over_target(stack: Measurement, policy: Policy) -> Bool {
  hardware_for(policy, stack.task) is some(stacks)
    and stack.depth is some(depth)
    and not has_room(stacks.size, depth, margin_for(policy, stack.task))
}

spec fn is_too_many(stack: Measurement, policy: Policy) -> Bool {
  hardware_for(policy, stack.task) is some(stacks) and stack.copies > stacks.count
}

// Whether a row has each of a target's findings exactly when the measurements call for it.
pub spec fn has_right_target_findings(row: Row, runs: [Run], policy: Policy) -> Bool {
  opaque
  row.findings.has(:over_target) == (any run in runs {
    any stack in run.stacks { stack.task == row.task and is_over_target(stack, policy) }
  })
    and row.findings.has(:too_many) == (any run in runs {
      any stack in run.stacks { stack.task == row.task and is_too_many(stack, policy) }
    })
    and row.findings.has(:unlisted) == is_unlisted(policy, row.task)
}

pub spec fn has_scenario(runs: [Run], scenario: Str) -> Bool {
  any run in runs { run.scenario == scenario }
}

pub spec fn has_task(runs: [Run], task: Str) -> Bool {
  any run in runs {
    any stack in run.stacks { stack.task == task }
  }
}

// Whether every scenario ran to its end, and none of the baseline's scenarios or tasks is missing.
pub spec fn is_whole(runs: [Run], baseline: [Run]) -> Bool {
  (every run in runs { run.outcome is :exited(0) | :stopped }) and every run in baseline {
    has_scenario(runs, run.scenario) and every stack in run.stacks { has_task(runs, stack.task) }
  }
}

pub spec fn has_hardware_tasks(runs: [Run], target: Target?) -> Bool {
  if target is some(hardware) {
    every task, _ in hardware.tasks { has_task(runs, task) }
  }
}

pub spec fn has_enough_ram(target: Target?) -> Bool {
  if target is some(hardware) { fits_ram(hardware) }
}

// Whether one measurement gives a user nothing to look into.
pub spec fn is_fine(stack: Measurement, runs: [Run], baseline: [Run], policy: Policy) -> Bool {
  stack.status.evidence is :complete
    and stack.depth is some(depth)
    and not was_always_idle(runs, stack.task)
    and not lacks_room(runs, stack.task, depth, margin_for(policy, stack.task))
    and not has_regressed(baseline, stack.task, depth, policy.tolerance)
    and not is_over_target(stack, policy)
    and not is_too_many(stack, policy)
    and not is_unlisted(policy, stack.task)
}

pub spec fn all_are_fine(runs: [Run], baseline: [Run], policy: Policy) -> Bool {
  opaque
  every run in runs {
    every stack in run.stacks { is_fine(stack, runs, baseline, policy) }
  }
}

// Whether a user can rely on these runs as they are. This says nothing of rows or findings.
pub spec fn is_all_well(runs: [Run], baseline: [Run], policy: Policy) -> Bool {
  is_whole(runs, baseline)
    and all_are_fine(runs, baseline, policy)
    and has_hardware_tasks(runs, policy.target)
    and has_enough_ram(policy.target)
}

pub spec fn copies_to_ship(row: Row) -> Int {
  if row.place == :host { return 0 }
  if row.place is some(:hardware(stacks)) and stacks.count > row.usage.copies {
    return stacks.count
  }

  row.usage.copies
}

spec fn is_host(policy: Policy, task: Str) -> Bool {
  policy.target is some(target) and target.hosts.has(task) and not target.tasks.has(task)
}

// Whether no measurement may have missed something, apart from those of host tasks.
pub spec fn can_be_sized(runs: [Run], policy: Policy) -> Bool {
  every run in runs {
    every stack in run.stacks {
      is_host(policy, stack.task) or stack.status.evidence is :complete
    }
  }
}

// Whether a build with these stacks has room for all that the runs saw, apart from host tasks.
pub spec fn is_enough(sizes: [Allotment], runs: [Run], policy: Policy) -> Bool {
  every run in runs {
    every stack in run.stacks {
      is_host(policy, stack.task) or any given in sizes {
        given.task == stack.task
          and given.count >= stack.copies
          and stack.depth is some(depth)
          and has_room(given.size, depth, margin_for(policy, stack.task))
      }
    }
  }
}
