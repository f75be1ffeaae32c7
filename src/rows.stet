// Judges one task: its suggested size, and what about it needs attention.
import ./rules { findings_follow_usage, follows_policy }
import ./sizing { Bytes, Margin, PageSize, has_room, suggested_size }
import ./target { Place, Target }
import ./usage { Usage }

pub table Finding | label: Str {
  regression      | "regression"
  unmeasurable    | "unmeasurable"
  incomplete      | "incomplete"
  never_ran       | "never ran"
  too_small       | "too small"
  over_target     | "over target"
  too_many        | "too many"
  unlisted        | "unlisted"
}

// `tolerance` is how much deeper than in the baseline a task may go without being a regression.
pub data Policy { margin: Margin, tolerance: Bytes = 0, target: Target? = none }

fn Policy.place_of(self, task: Str) -> Place? { @target?.place_of(task) }

fn Policy.margin_of(self, task: Str) -> Margin {
  if @place_of(task) is some(:hardware(stacks)) { stacks.margin else @margin } else { @margin }
}

// `baseline` is none if the baseline doesn't have the task, and `place` if there's no target.
pub data Row {
  task: Text,
  usage: Usage,
  baseline: Usage?,
  place: Place?,
  margin: Margin,
  suggested: Int?,
  findings: List<Finding>,
}

// How much deeper a task went than in the baseline, if it has a depth in both.
pub fn growth(usage: Usage, baseline: Usage?) -> Int? {
  (try usage.peak).depth - (try baseline?.peak).depth
}

// What the depth and the margin leave of a task's stack on the hardware, if it has one and a depth.
pub fn spare(usage: Usage, place: Place, margin: Margin) -> Int? {
  claim if place is :hardware(stacks) and usage.peak is some(peak) {
    result is some(bytes)
      and has_room(stacks.size - bytes, peak.depth, margin)
      and not has_room(stacks.size - bytes - 1, peak.depth, margin)
  } else {
    result is none
  }

  :hardware(stacks) = place else return none
  depth = (try usage.peak).depth
  stacks.size - depth - margin.bytes_for(depth)
}

fn host_findings(
  usage: Usage,
  baseline: Usage?,
  margin: Margin,
  tolerance: Bytes,
) -> List<Finding> {
  peak = usage.peak else return [:unmeasurable]
  var findings = List<Finding>()
  if growth(usage, baseline) is some(bytes) and bytes > tolerance { findings.push(:regression) }

  if not usage.gaps.is_empty() { findings.push(:incomplete) }
  if usage.gaps.is_empty() and peak.depth == 0 { findings.push(:never_ran) }
  if usage.size < peak.depth + margin.bytes_for(peak.depth) { findings.push(:too_small) }
  findings
}

fn target_findings(usage: Usage, place: Place, margin: Margin) -> List<Finding> {
  var findings = List<Finding>()
  if spare(usage, place, margin) is some(bytes) and bytes < 0 { findings.push(:over_target) }
  if place is :hardware(stacks) and usage.copies > stacks.count { findings.push(:too_many) }
  if place is :unlisted { findings.push(:unlisted) }
  findings
}

pub fn row_for(
  task: Str,
  usage: Usage,
  baseline: Usage?,
  policy: Policy,
  page_size: PageSize,
) -> Row {
  claim follows_policy(result, policy) and findings_follow_usage(result, policy.tolerance)

  place = policy.place_of(task)
  margin = policy.margin_of(task)
  suggested = usage.peak.map(peak => suggested_size(peak.depth, margin, page_size))
  var findings = host_findings(usage, baseline, margin, policy.tolerance)
  if place is some(known) { findings.append(target_findings(usage, known, margin)) }
  Row { task, usage, baseline, place, margin, suggested, findings }
}

// How many stacks of this task the total has.
pub fn Row.counted_copies(self) -> Int {
  match @place {
    some(:hardware(stacks)) => max(stacks.count, @usage.copies)
    some(:host) => 0
    some(:unlisted) | none => @usage.copies
  }
}
