// Lemmas for `Budget.of`.
part of budget

// Comparing with the baseline's peak is the same as comparing with each of its measurements.
proof fn peak_decides(baseline: [Run], task: Str, merged: Usage?, depth: Int, tolerance: Int) {
  require every run in baseline {
    every stack in run.stacks {
      if stack.task == task { merged is some(usage) and accounts_for(usage, stack) }
    }
  }

  require if merged?.peak is some(peak) { was_seen(baseline, task, peak) }
  claim has_regressed(baseline, task, depth, tolerance)
    == (merged?.peak is some(peak) and depth > peak.depth + tolerance)
}

// Each question about a task's measurements can be answered from its usage.
proof fn usage_decides(runs: [Run], task: Str, usage: Usage, margin: Margin) {
  require every run in runs {
    every stack in run.stacks {
      if stack.task == task { accounts_for(usage, stack) }
    }
  }

  require if usage.peak is some(peak) { was_seen(runs, task, peak) }
  require if usage.gaps.size > 0 { was_in_doubt(runs, task) } else { usage.peak is not none }
  require had_size(runs, task, usage.size)
  claim was_measured(runs, task) == (usage.peak is not none)
  claim was_in_doubt(runs, task) == (usage.gaps.size > 0)
  claim was_always_idle(runs, task) == (usage.gaps.size == 0 and usage.peak?.depth == 0)
  claim if usage.peak is some(peak) {
    lacks_room(runs, task, peak.depth, margin)
      == (usage.size < peak.depth + margin.bytes_for(peak.depth))
  }
}

spec fn has_no_findings(rows: [Row]) -> Bool {
  every row in rows { row.findings.size == 0 }
}

// The rows have no findings just if every measurement is fine.
proof fn findings_decide(
  rows: [Row],
  runs: [Run],
  baseline: [Run],
  policy: Policy,
  page_size: PageSize,
) {
  require every run in runs {
    every stack in run.stacks {
      any row in rows { provides_for(row, stack, policy.margin, page_size) }
    }
  }

  require every row in rows {
    has_task(runs, row.task)
      and is_no_more_than_needed(row, runs, policy.margin, page_size)
      and has_right_findings(row, runs, baseline, policy)
  }

  claim has_no_findings(rows) == all_are_fine(runs, baseline, policy)

  if has_no_findings(rows) {
    prove every run in runs {
      every stack in run.stacks { is_fine(stack, runs, baseline, policy) }
    }
  }

  if all_are_fine(runs, baseline, policy) {
    prove every row in rows { row.findings.size == 0 } by {
      fine_row(row, runs, baseline, policy, page_size)
    }
  }
}

proof fn fine_row(row: Row, runs: [Run], baseline: [Run], policy: Policy, page_size: PageSize) {
  require every run in runs {
    every stack in run.stacks { is_fine(stack, runs, baseline, policy) }
  }

  require has_task(runs, row.task)
    and is_no_more_than_needed(row, runs, policy.margin, page_size)
    and has_right_findings(row, runs, baseline, policy)
  claim row.findings.size == 0
}
