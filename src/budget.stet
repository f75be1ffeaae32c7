// The stack budget: a suggested size for each task, and what about it needs attention.
part proofs/budget

import printf { replace_control_chars }
import system { unquoted_line }
import ./rules {
  all_are_fine, copies_to_ship, findings_follow_usage, follows_policy, has_enough_ram,
  has_hardware_tasks, has_right_findings, has_right_target_findings, has_scenario, has_task,
  is_all_well, is_fine, is_no_more_than_needed, is_whole, margin_for, provides_for,
}
import ./runs { Run }
import ./sizing { Bytes, Margin, PageSize, has_room, suggested_size }
import ./target { Place, Target }
import ./usage { Usage, accounts_for, by_task, had_copies, had_size, was_in_doubt, was_seen }

pub table Finding | label: Str {
  regression      | "regression"
  unmeasurable    | "unmeasurable"
  incomplete      | "incomplete"
  never_ran       | "never ran"
  too_small       | "too small"
  over_target     | "over target"
  too_many        | "too many"
  unlisted        | "unlisted"
}

// `tolerance` is how much deeper than in the baseline a task may go without being a regression.
pub data Policy { margin: Margin, tolerance: Bytes = 0, target: Target? = none }

fn Policy.place_of(self, task: Str) -> Place? { @target?.place_of(task) }

fn Policy.margin_of(self, task: Str) -> Margin {
  if @place_of(task) is some(:hardware(stacks)) { stacks.margin else @margin } else { @margin }
}

// `baseline` is none if the baseline doesn't have the task, and `place` if there's no target.
pub data Row {
  task: Text,
  usage: Usage,
  baseline: Usage?,
  place: Place?,
  margin: Margin,
  suggested: Int?,
  findings: List<Finding>,
}

// `warnings` are about what has no row: whole scenarios, tasks that no current run has, and the
// RAM. `lacks_hardware_task` says that one of those tasks is on the hardware.
pub data Budget {
  page_size: PageSize,
  margin: Margin,
  has_baseline: Bool,
  target: Target?,
  lacks_hardware_task: Bool,
  rows: List<Row>,
  warnings: List<Text>,
}

// Depths are as coarse as the pages that they were counted in, so such runs can't be compared.
pub data MixedPageSizes { first: PageSize, other: PageSize }

// How much deeper a task went than in the baseline, if it has a depth in both.
pub fn growth(usage: Usage, baseline: Usage?) -> Int? {
  (try usage.peak).depth - (try baseline?.peak).depth
}

// What the depth and the margin leave of a task's stack on the hardware, if it has one and a depth.
pub fn spare(usage: Usage, place: Place, margin: Margin) -> Int? {
  claim if place is :hardware(stacks) and usage.peak is some(peak) {
    result is some(bytes)
      and has_room(stacks.size - bytes, peak.depth, margin)
      and not has_room(stacks.size - bytes - 1, peak.depth, margin)
  } else {
    result is none
  }

  :hardware(stacks) = place else return none
  depth = (try usage.peak).depth
  stacks.size - depth - margin.bytes_for(depth)
}

fn host_findings(
  usage: Usage,
  baseline: Usage?,
  margin: Margin,
  tolerance: Bytes,
) -> List<Finding> {
  peak = usage.peak else return [:unmeasurable]
  var findings = List<Finding>()
  if growth(usage, baseline) is some(bytes) and bytes > tolerance { findings.push(:regression) }

  if not usage.gaps.is_empty() { findings.push(:incomplete) }
  if usage.gaps.is_empty() and peak.depth == 0 { findings.push(:never_ran) }
  if usage.size < peak.depth + margin.bytes_for(peak.depth) { findings.push(:too_small) }
  findings
}

fn target_findings(usage: Usage, place: Place, margin: Margin) -> List<Finding> {
  var findings = List<Finding>()
  if spare(usage, place, margin) is some(bytes) and bytes < 0 { findings.push(:over_target) }
  if place is :hardware(stacks) and usage.copies > stacks.count { findings.push(:too_many) }
  if place is :unlisted { findings.push(:unlisted) }
  findings
}

fn row_for(task: Str, usage: Usage, baseline: Usage?, policy: Policy, page_size: PageSize) -> Row {
  claim follows_policy(result, policy) and findings_follow_usage(result, policy.tolerance)

  place = policy.place_of(task)
  margin = policy.margin_of(task)
  suggested = usage.peak.map(peak => suggested_size(peak.depth, margin, page_size))
  var findings = host_findings(usage, baseline, margin, policy.tolerance)
  if place is some(known) { findings.append(target_findings(usage, known, margin)) }
  Row { task, usage, baseline, place, margin, suggested, findings }
}

fn scenario_names(runs: [Run]) -> Set<Text> {
  claim every scenario: Text { result.has(scenario) == has_scenario(runs, scenario) }

  Set.of(runs.map(run => run.scenario))
}

fn task_names(runs: [Run]) -> Set<Text> {
  claim every task: Text { result.has(task) == has_task(runs, task) }

  var names = Set<Text>()
  for run in runs {
    for stack in run.stacks { names.add(stack.task) }
  }

  names
}

// A scenario that failed may not have got as far as its deepest calls. One that's missing, like a
// missing task, would make the budget look better than the baseline's.
fn warnings_for(runs: [Run], baseline: [Run]) -> List<Text> {
  claim result.is_empty() == is_whole(runs, baseline)

  failures =
    runs.filter_map(run => run.outcome.failure().map(how => "scenario {run.scenario} {how}"))
  prove failures.is_empty() == every run in runs { run.outcome is :exited(0) | :stopped }
  scenarios = scenario_names(baseline).difference(scenario_names(runs))
  prove scenarios.is_empty() == every run in baseline { has_scenario(runs, run.scenario) }
  tasks = task_names(baseline).difference(task_names(runs))
  prove tasks.is_empty() == every run in baseline {
    every stack in run.stacks { has_task(runs, stack.task) }
  }

  failures
    + scenarios.map(name => "scenario {name} is only in the baseline")
    + tasks.map(name => "task {name} is only in the baseline")
}

// The hardware's tasks that none of these runs has.
fn absent_tasks(runs: [Run], target: Target?) -> List<Text> {
  claim result.is_empty() == has_hardware_tasks(runs, target)

  hardware = target else return []
  measured = task_names(runs)
  hardware.tasks.keys().filter(task => not measured.has(task))
}

fn target_warnings(target: Target?, absent: [Text]) -> List<Text> {
  claim result.is_empty() == (absent.is_empty() and has_enough_ram(target))

  var warnings =
    absent.map(name => "task {replace_control_chars(name)} is in the target, but in no current run")
  if target?.excess() is some(bytes) {
    warnings.push("the target's stacks are over its RAM by {bytes}")
  }

  warnings
}

fn check_page_sizes(runs: [Run], page_size: PageSize) {
  if runs.first_where(run => run.page_size != page_size) is some(run) {
    fail MixedPageSizes { first: page_size, other: run.page_size }
  }
}

pub fn Budget.of(runs: [Run], baseline: [Run], policy: Policy) -> Budget {
  require not runs.is_empty()
  claim succeeds
    == ((every run in runs { run.page_size == runs[0].page_size })
      and every run in baseline { run.page_size == runs[0].page_size })
  claim if succeeds {
    result.page_size == runs[0].page_size and result.margin == policy.margin
  }

  claim if succeeds {
    every run in runs {
      every stack in run.stacks {
        any row in result.rows {
          provides_for(row, stack, margin_for(policy, row.task), run.page_size)
        }
      }
    }
  }

  // No task has two rows, and no row's task, stack or copies are made up.
  claim if succeeds {
    every at in 1..result.rows.size { result.rows[at - 1].task < result.rows[at].task }
  }

  claim if succeeds {
    every row in result.rows {
      had_size(runs, row.task, row.usage.size) and had_copies(runs, row.task, row.usage.copies)
    }
  }

  claim if succeeds {
    every row in result.rows {
      is_no_more_than_needed(row, runs, margin_for(policy, row.task), result.page_size)
    }
  }

  claim if succeeds {
    every row in result.rows { has_right_findings(row, runs, baseline, policy) }
  }

  claim if succeeds {
    every row in result.rows {
      follows_policy(row, policy) and has_right_target_findings(row, runs, policy)
    }
  }

  claim if succeeds {
    result.lacks_hardware_task == (not has_hardware_tasks(runs, policy.target))
  }

  // Nothing that's wrong passes unnoticed, and there's no false alarm.
  claim if succeeds {
    result.needs_attention() == (not is_all_well(runs, baseline, policy))
  }

  page_size = runs[0].page_size
  check_page_sizes(runs, page_size)
  check_page_sizes(baseline, page_size)

  earlier = by_task(baseline)
  var rows =
    by_task(runs).map((task, usage) => row_for(task, usage, earlier.get(task), policy, page_size))
  prove every row in rows { has_right_findings(row, runs, baseline, policy) } by {
    right_findings(row, runs, baseline, policy)
  }

  prove every row in rows { has_right_target_findings(row, runs, policy) } by {
    right_target_findings(row, runs, policy)
  }

  // This shortens the search.
  prove every row in rows {
    is_no_more_than_needed(row, runs, margin_for(policy, row.task), page_size)
      and had_size(runs, row.task, row.usage.size)
      and had_copies(runs, row.task, row.usage.copies)
  }

  // So do these two, which carry the map's distinct names through the sort.
  prove every i in 0..rows.size {
    every j in 0..i { rows[j].task != rows[i].task }
  }

  rows.sort_by(row => row.task[..])
  prove every at in 1..rows.size { rows[at - 1].task < rows[at].task }

  prove has_no_findings(rows) == all_are_fine(runs, baseline, policy) by {
    findings_decide(rows, runs, baseline, policy, page_size)
  }

  absent = absent_tasks(runs, policy.target)
  Budget {
    page_size,
    margin: policy.margin,
    has_baseline: not baseline.is_empty(),
    target: policy.target,
    lacks_hardware_task: not absent.is_empty(),
    rows,
    warnings: warnings_for(runs, baseline) + target_warnings(policy.target, absent),
  }
}

pub fn Budget.needs_attention(self) -> Bool {
  claim result == (@warnings.size > 0 or any row in @rows { row.findings.size > 0 })

  not @warnings.is_empty() or @rows.any(row => not row.findings.is_empty())
}

// How many stacks of this task the total has.
fn Row.counted_copies(self) -> Int {
  match @place {
    some(:hardware(stacks)) => max(stacks.count, @usage.copies)
    some(:host) => 0
    some(:unlisted) | none => @usage.copies
  }
}

// The memory for all the stacks that have a suggested size, apart from those of host tasks.
pub fn Budget.total(self) -> i128 {
  claim result == @rows.sum(row => (row.suggested else 0) * copies_to_ship(row))

  var total: i128 = 0
  for row in @rows {
    if row.suggested is some(size) { total += i128(size) * row.counted_copies() }
  }

  total
}

pub fn Budget.is_total_lower_bound(self) -> Bool {
  @lacks_hardware_task or @rows.any(row => row.place != :host and not row.usage.gaps.is_empty())
}

// The stacks that a build should give one task.
pub data Allotment { task: Text, size: Int, count: Int }

// The tasks that can't be given a size to build with, each with the finding that says why.
pub data InDoubt { tasks: List<(Text, Finding)> }

pub InDoubt is Shown {
  fn text(self) -> LogLine {
    reasons = @tasks.map(((task, finding)) => "{task} is {finding.label}")
    "--sizes needs complete measurements, but {unquoted_line(reasons.join(", "))}"
  }
}

fn Row.doubt(self) -> Finding? {
  @findings.first_where(finding => finding is :unmeasurable | :incomplete)
}

// The stacks for all but the host's tasks. A build can't tell a lower bound from a full size, and
// may not miss a task that's left out, so this fails if any of those tasks is in doubt.
pub fn Budget.sizes(self) -> List<Allotment> {
  spec listed = @rows.filter(row => row.place != :host)
  claim fails == any row in listed {
    row.findings.has(:unmeasurable) or row.findings.has(:incomplete)
  }

  claim if succeeds {
    result.size == listed.size and every at, row in listed {
      result[at].task == row.task
        and row.suggested == result[at].size
        and result[at].count == copies_to_ship(row)
    }
  }

  rows = @rows.filter(row => row.place != :host)
  doubts = rows.filter_map(row => row.doubt().map(finding => (row.task, finding)))
  if not doubts.is_empty() { fail InDoubt { tasks: doubts } }

  rows.map(row => Allotment {
    task: row.task,
    size: row.suggested else panic("only an unmeasurable task has no size"),
    count: row.counted_copies(),
  })
}
