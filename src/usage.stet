// Merges the runs of many scenarios into what is known about each task.
import ./runs { Copies, Measurement, Name, Run, Status }
import ./sizing { Bytes }

// The deepest that a task was seen to go, and where.
pub data Peak { depth: Bytes, scenario: Name, status: Status }

// A scenario in which the task may have gone deeper than was seen.
pub data Gap { scenario: Name, status: Status }

// `size` is the smallest stack that the task was given, and `copies` is the most that it had at
// once. It has no peak if it was never measurable.
pub data Usage { size: Bytes, copies: Copies, peak: Peak? = none, gaps: List<Gap> = [] }

// A scenario that's known to have moved the stack comes first, and one that's known not to have
// comes last. A lower bound doesn't say.
table tie_rank(status: Status) -> Int {
  :measured  => 0
  :unchanged => 2
  else       => 1
}

// The first name in order wins within a rank, so that the order of the files doesn't matter.
fn Peak.beats(self, other: Peak) -> Bool {
  if @depth != other.depth { return @depth > other.depth }
  (tie_rank(@status), @scenario[..]) < (tie_rank(other.status), other.scenario[..])
}

// Whether `usage` allows for all that this measurement saw, and for what it may have missed.
pub spec fn accounts_for(usage: Usage, stack: Measurement) -> Bool {
  (if stack.depth is some(depth) { usage.peak is some(peak) and peak.depth >= depth })
    and (stack.status.evidence is :complete or usage.gaps.size > 0)
    and usage.copies >= stack.copies
    and usage.size <= stack.size
}

// Whether each of these measurements is accounted for under its task's name.
pub spec fn covers(usages: Map<Text, Usage>, stacks: [Measurement]) -> Bool {
  every stack in stacks {
    usages.get(stack.task) is some(usage) and accounts_for(usage, stack)
  }
}

// Whether the scenario that `peak` names really drove the task to that depth.
pub spec fn was_seen(runs: [Run], task: Str, peak: Peak) -> Bool {
  any run in runs {
    run.scenario == peak.scenario
      and any stack in run.stacks { stack.task == task and stack.depth == peak.depth }
  }
}

// Whether some measurement of this task may have missed something.
pub spec fn was_in_doubt(runs: [Run], task: Str) -> Bool {
  any run in runs {
    any stack in run.stacks {
      stack.task == task and stack.status.evidence is not :complete
    }
  }
}

// Whether this task was really given a stack of this size.
pub spec fn had_size(runs: [Run], task: Str, size: Int) -> Bool {
  any run in runs {
    any stack in run.stacks { stack.task == task and stack.size == size }
  }
}

// Whether this task really had this many stacks at once.
pub spec fn had_copies(runs: [Run], task: Str, copies: Int) -> Bool {
  any run in runs {
    any stack in run.stacks { stack.task == task and stack.copies == copies }
  }
}

fn Usage.add(edit self, scenario: Name, stack: Measurement) {
  @size = min(@size, stack.size)
  @copies = max(@copies, stack.copies)
  if stack.status.evidence is not :complete { @gaps.push(Gap { scenario, status: stack.status }) }

  depth = stack.depth else return
  peak = Peak { depth, scenario, status: stack.status }
  if @peak is some(best) and not peak.beats(best) { return }
  @peak = peak
}

pub fn by_task(runs: [Run]) -> Map<Text, Usage> {
  claim every run in runs { covers(result, run.stacks) }

  claim every task, usage in result {
    if usage.peak is some(peak) { was_seen(runs, task, peak) }
  }

  // No doubt is made up, and only a doubt leaves a task without a depth.
  claim every task, usage in result {
    if usage.gaps.size > 0 { was_in_doubt(runs, task) } else { usage.peak is not none }
  }

  // Nor is a task, a size or a count of copies.
  claim every task, usage in result {
    had_size(runs, task, usage.size) and had_copies(runs, task, usage.copies)
  }

  var usages = Map<Text, Usage>()
  for done, run in runs {
    // The search finds these invariants by itself, but slowly.
    invariant every earlier in runs[..done] { covers(usages, earlier.stacks) }

    for at, stack in run.stacks {
      // Merging a measurement keeps what was true of the earlier ones.
      invariant every earlier in runs[..done] { covers(usages, earlier.stacks) }
      invariant covers(usages, run.stacks[..at])

      edit usage = usages.get_or_insert(stack.task, Usage { size: stack.size, copies: 1 })
      usage.add(run.scenario, stack)
    }
  }

  usages
}
