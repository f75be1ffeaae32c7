// The stack budget: a row for each task, the warnings and the total.
part proofs/budget

import ./rows { Policy, Row, row_for }
import ./rules {
  all_are_fine, copies_to_ship, findings_follow_usage, follows_policy, has_hardware_tasks,
  has_right_findings, has_right_target_findings, has_task, is_all_well, is_fine,
  is_no_more_than_needed, margin_for, provides_for,
}
import ./runs { Run }
import ./sizing { Margin, PageSize }
import ./target { Target }
import ./usage { Usage, accounts_for, by_task, had_copies, had_size, was_in_doubt, was_seen }
import ./warnings

// `lacks_hardware_task` says that some task is on the hardware, but in no current run.
pub data Budget {
  page_size: PageSize,
  margin: Margin,
  has_baseline: Bool,
  target: Target?,
  lacks_hardware_task: Bool,
  rows: List<Row>,
  warnings: List<Text>,
}

// Depths are as coarse as the pages that they were counted in, so such runs can't be compared.
pub data MixedPageSizes { first: PageSize, other: PageSize }

fn check_page_sizes(runs: [Run], page_size: PageSize) {
  if runs.first_where(run => run.page_size != page_size) is some(run) {
    fail MixedPageSizes { first: page_size, other: run.page_size }
  }
}

pub fn Budget.of(runs: [Run], baseline: [Run], policy: Policy) -> Budget {
  require not runs.is_empty()
  claim succeeds
    == ((every run in runs { run.page_size == runs[0].page_size })
      and every run in baseline { run.page_size == runs[0].page_size })
  claim if succeeds {
    result.page_size == runs[0].page_size and result.margin == policy.margin
  }

  claim if succeeds {
    every run in runs {
      every stack in run.stacks {
        any row in result.rows {
          provides_for(row, stack, margin_for(policy, row.task), run.page_size)
        }
      }
    }
  }

  // No task has two rows, and no row's task, stack or copies are made up.
  claim if succeeds {
    every at in 1..result.rows.size { result.rows[at - 1].task < result.rows[at].task }
  }

  claim if succeeds {
    every row in result.rows {
      had_size(runs, row.task, row.usage.size) and had_copies(runs, row.task, row.usage.copies)
    }
  }

  claim if succeeds {
    every row in result.rows {
      is_no_more_than_needed(row, runs, margin_for(policy, row.task), result.page_size)
    }
  }

  claim if succeeds {
    every row in result.rows { has_right_findings(row, runs, baseline, policy) }
  }

  claim if succeeds {
    every row in result.rows {
      follows_policy(row, policy) and has_right_target_findings(row, runs, policy)
    }
  }

  claim if succeeds {
    result.lacks_hardware_task == (not has_hardware_tasks(runs, policy.target))
  }

  // Nothing that's wrong passes unnoticed, and there's no false alarm.
  claim if succeeds {
    result.needs_attention() == (not is_all_well(runs, baseline, policy))
  }

  page_size = runs[0].page_size
  check_page_sizes(runs, page_size)
  check_page_sizes(baseline, page_size)

  earlier = by_task(baseline)
  var rows =
    by_task(runs).map((task, usage) => row_for(task, usage, earlier.get(task), policy, page_size))
  prove every row in rows { has_right_findings(row, runs, baseline, policy) } by {
    right_findings(row, runs, baseline, policy)
  }

  prove every row in rows { has_right_target_findings(row, runs, policy) } by {
    right_target_findings(row, runs, policy)
  }

  // This shortens the search.
  prove every row in rows {
    is_no_more_than_needed(row, runs, margin_for(policy, row.task), page_size)
      and had_size(runs, row.task, row.usage.size)
      and had_copies(runs, row.task, row.usage.copies)
  }

  // So do these two, which carry the map's distinct names through the sort.
  prove every i in 0..rows.size {
    every j in 0..i { rows[j].task != rows[i].task }
  }

  rows.sort_by(row => row.task[..])
  prove every at in 1..rows.size { rows[at - 1].task < rows[at].task }

  prove has_no_findings(rows) == all_are_fine(runs, baseline, policy) by {
    findings_decide(rows, runs, baseline, policy, page_size)
  }

  absent = warnings.absent_tasks(runs, policy.target)
  Budget {
    page_size,
    margin: policy.margin,
    has_baseline: not baseline.is_empty(),
    target: policy.target,
    lacks_hardware_task: not absent.is_empty(),
    rows,
    warnings: warnings.about_runs(runs, baseline) + warnings.about_target(policy.target, absent),
  }
}

pub fn Budget.needs_attention(self) -> Bool {
  claim result == (@warnings.size > 0 or any row in @rows { row.findings.size > 0 })

  not @warnings.is_empty() or @rows.any(row => not row.findings.is_empty())
}

// The memory for all the stacks that have a suggested size, apart from those of host tasks.
pub fn Budget.total(self) -> i128 {
  claim result == @rows.sum(row => (row.suggested else 0) * copies_to_ship(row))

  var total: i128 = 0
  for row in @rows {
    if row.suggested is some(size) { total += i128(size) * row.counted_copies() }
  }

  total
}

pub fn Budget.is_total_lower_bound(self) -> Bool {
  @lacks_hardware_task or @rows.any(row => row.place != :host and not row.usage.gaps.is_empty())
}
