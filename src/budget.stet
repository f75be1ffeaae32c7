// The stack budget: a suggested size for each task, and what about it needs attention.
import ./runs { Measurement, Run }
import ./sizing { Margin, PageSize, has_room, suggested_size }
import ./usage { Usage, by_task, was_seen }

pub table Finding | label: Str {
  unmeasurable    | "unmeasurable"
  incomplete      | "incomplete"
  never_ran       | "never ran"
  too_small       | "too small"
}

pub data Row { task: Text, usage: Usage, suggested: Int?, findings: List<Finding> }

// `warnings` are about whole scenarios.
pub data Budget { page_size: PageSize, margin: Margin, rows: List<Row>, warnings: List<Text> }

// Depths are as coarse as the pages that they were counted in, so such runs can't be compared.
pub data MixedPageSizes { first: PageSize, other: PageSize }

// Whether this row is a safe answer to one measurement of its task.
spec fn provides_for(row: Row, stack: Measurement, margin: Margin, page_size: PageSize) -> Bool {
  row.task == stack.task
    and (if stack.depth is some(depth) {
      row.suggested is some(size) and size % page_size == 0 and has_room(size, depth, margin)
    })
    and (stack.status.evidence is :complete or row.findings.size > 0)
}

fn findings_for(usage: Usage, margin: Margin) -> List<Finding> {
  peak = usage.peak else return [:unmeasurable]
  var findings = List<Finding>()
  if not usage.gaps.is_empty() { findings.push(:incomplete) }
  if peak.depth == 0 { findings.push(:never_ran) }
  if usage.size < peak.depth + margin.bytes_for(peak.depth) { findings.push(:too_small) }
  findings
}

fn row_for(task: Str, usage: Usage, margin: Margin, page_size: PageSize) -> Row {
  suggested = usage.peak.map(peak => suggested_size(peak.depth, margin, page_size))
  Row { task, usage, suggested, findings: findings_for(usage, margin) }
}

// A scenario that failed may not have got as far as its deepest calls.
fn warnings_for(runs: [Run]) -> List<Text> {
  runs.filter_map(run => run.outcome.failure().map(how => "scenario {run.scenario} {how}"))
}

pub fn Budget.of(runs: [Run], margin: Margin) -> Budget {
  require not runs.is_empty()
  claim succeeds == every run in runs { run.page_size == runs[0].page_size }
  claim if succeeds {
    every run in runs {
      every stack in run.stacks {
        any row in result.rows { provides_for(row, stack, margin, run.page_size) }
      }
    }
  }

  // No depth, scenario or size is made up, so a task that was never measurable has none.
  claim if succeeds {
    every row in result.rows {
      if row.usage.peak is some(peak) {
        was_seen(runs, row.task, peak)
      } else {
        row.suggested is none
      }
    }
  }

  page_size = runs[0].page_size
  if runs.first_where(run => run.page_size != page_size) is some(run) {
    fail MixedPageSizes { first: page_size, other: run.page_size }
  }

  var rows = by_task(runs).map((task, usage) => row_for(task, usage, margin, page_size))
  rows.sort_by(row => row.task[..])
  Budget { page_size, margin, rows, warnings: warnings_for(runs) }
}

pub fn Budget.needs_attention(self) -> Bool {
  claim result == (@warnings.size > 0 or any row in @rows { row.findings.size > 0 })

  not @warnings.is_empty() or @rows.any(row => not row.findings.is_empty())
}

// The memory for all the stacks that have a suggested size, with every copy of each.
pub fn Budget.total(self) -> i128 {
  var total: i128 = 0
  for row in @rows {
    if row.suggested is some(size) { total += i128(size) * row.usage.copies }
  }

  total
}
