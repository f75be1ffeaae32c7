// Lemmas for `Budget.of`.
part of budget

// Whether `usage` allows for each measurement of this task, and its peak is one of them.
spec fn sums_up(usage: Usage, runs: [Run], task: Str) -> Bool {
  (if usage.peak is some(peak) { was_seen(runs, task, peak) }) and every run in runs {
    every stack in run.stacks {
      if stack.task == task { accounts_for(usage, stack) }
    }
  }
}

// Each question about a task's measurements can be answered from its usage, and its baseline's.
proof fn right_findings(row: Row, runs: [Run], baseline: [Run], policy: Policy) {
  require follows_policy(row, policy) and findings_follow_usage(row, policy.tolerance)
  require sums_up(row.usage, runs, row.task) and had_size(runs, row.task, row.usage.size)
  require if row.usage.gaps.size > 0 {
    was_in_doubt(runs, row.task)
  } else {
    row.usage.peak is not none
  }

  require if row.baseline is some(usage) {
    sums_up(usage, baseline, row.task)
  } else {
    not has_task(baseline, row.task)
  }

  claim has_right_findings(row, runs, baseline, policy)
}

// A task outgrows the hardware just if its peak or its most copies do.
proof fn right_target_findings(row: Row, runs: [Run], policy: Policy) {
  require follows_policy(row, policy) and findings_follow_usage(row, policy.tolerance)
  require sums_up(row.usage, runs, row.task) and had_copies(runs, row.task, row.usage.copies)
  claim has_right_target_findings(row, runs, policy)
}

spec fn has_no_findings(rows: [Row]) -> Bool {
  every row in rows { row.findings.size == 0 }
}

// The rows have no findings just if every measurement is fine.
proof fn findings_decide(
  rows: [Row],
  runs: [Run],
  baseline: [Run],
  policy: Policy,
  page_size: PageSize,
) {
  require every run in runs {
    every stack in run.stacks {
      any row in rows {
        provides_for(row, stack, margin_for(policy, row.task), page_size)
      }
    }
  }

  require every row in rows {
    has_task(runs, row.task)
      and is_no_more_than_needed(row, runs, margin_for(policy, row.task), page_size)
      and has_right_findings(row, runs, baseline, policy)
      and has_right_target_findings(row, runs, policy)
  }

  claim has_no_findings(rows) == all_are_fine(runs, baseline, policy)

  if has_no_findings(rows) {
    prove every run in runs {
      every stack in run.stacks { is_fine(stack, runs, baseline, policy) }
    }
  }

  if all_are_fine(runs, baseline, policy) {
    prove every row in rows { row.findings.size == 0 } by {
      fine_row(row, runs, baseline, policy, page_size)
    }
  }
}

proof fn fine_row(row: Row, runs: [Run], baseline: [Run], policy: Policy, page_size: PageSize) {
  require every run in runs {
    every stack in run.stacks { is_fine(stack, runs, baseline, policy) }
  }

  require has_task(runs, row.task)
    and is_no_more_than_needed(row, runs, margin_for(policy, row.task), page_size)
    and has_right_findings(row, runs, baseline, policy)
    and has_right_target_findings(row, runs, policy)
  claim row.findings.size == 0
}
