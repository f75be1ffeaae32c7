// What one run of one scenario measured. `record` saves a Run, and `report` merges them.
import json { Json }
import ./sizing { Bytes, PageSize }

// The name of a task or a scenario.
pub type Name = Text
  where not it.is_blank() and not it.chars.any(char => char.is_unsafe_to_print()),
    "can't be blank or have control characters"

// How much a measurement says about the depth that the task really reached.
pub type Evidence = complete | lower_bound | unmeasurable

pub table Status | evidence: Evidence | explanation: Str {
  measured       | :complete          | "measured"
  unchanged      | :complete          | "no deeper than at the start, so it may need less"
  unfinished     | :lower_bound       | "the process ended before the task was done"
  released       | :lower_bound       | "its pages were given back before the task was done"
  exhausted      | :lower_bound       | "it reached its last page, and may have overflowed"
  last_shared    | :lower_bound       | "its last page was touched, by the task or by memory that shares the page"
  fully_present  | :unmeasurable      | "its stack was already fully present at the start"
  last_present   | :unmeasurable      | "its last page was already present at the start"
  shared_memory  | :unmeasurable      | "its stack is in shared memory, which hides swapped pages"
  unloaded       | :lower_bound       | "its library was unloaded before the task was done"
  locked         | :lower_bound       | "its stack was locked in memory before the task was done"
  already_locked | :unmeasurable      | "its stack was already locked in memory at the start"
  reannounced    | :lower_bound       | "its range was announced again before the task was done"
  intruded       | :lower_bound       | "other memory appeared in its range before the task was done"
  protected      | :lower_bound       | "part of its range was made unwritable before the task was done"
}

pub type Copies = Int where 1 <= it <= 1 << 32

// One stack, from its announcement to the end of its task. `copies` is how many stacks had this
// task's name when it was announced, including itself.
pub data Measurement { task: Name, size: Bytes, copies: Copies = 1, status: Status, depth: Bytes? }
  where (depth is none) == (status.evidence is :unmeasurable), "its depth contradicts its status"

// `:stopped` is a program that ran for as long as it was asked to.
pub type Outcome = exited(Int) | killed(Int) | stopped

// Says how the scenario failed, or returns none if it ran to its end.
pub fn Outcome.failure(self) -> Text? {
  match self {
    :exited(0) | :stopped => none
    :exited(code) => "exited with {code}"
    :killed(signal) => "was killed by signal {signal}"
  }
}

pub data Run { scenario: Name, page_size: PageSize, outcome: Outcome, stacks: List<Measurement> }
  where not stacks.is_empty(), "has no stacks"

pub Run is Json { is_saved = true }

pub fn Run.encode(self) -> Text { json.pretty(json.encode(self)) + "\n" }

// Whether a recording could give this measurement.
pub spec fn is_possible(stack: Measurement) -> Bool {
  stack.size > 0
    and if stack.depth is some(depth) {
      match stack.status {
        :exhausted => depth == stack.size
        :measured => 0 < depth < stack.size
        else => depth < stack.size
      }
    }
}

// What shows that a run was damaged or edited after it was recorded.
pub type Flaw = page_size(PageSize) | outcome | empty(Name) | too_deep(Name) | status(Name)

pub Flaw is Shown {
  fn text(self) -> LogLine {
    match self {
      :page_size(bytes) => "no machine has pages of {bytes} bytes"
      :outcome => "no program ends with its exit code or signal"
      :empty(task) => "task {task} has a stack of 0 bytes"
      :too_deep(task) => "task {task} is deeper than its stack"
      :status(task) => "task {task} has a depth that contradicts its status"
    }
  }
}

fn Measurement.check(self) {
  claim succeeds == is_possible(self)

  if @size == 0 { fail Flaw.empty(@task) }
  depth = @depth else return
  if depth > @size { fail Flaw.too_deep(@task) }
  if (depth == @size) != (@status is :exhausted) or (depth == 0 and @status is :measured) {
    fail Flaw.status(@task)
  }
}

// Linux's pages are a power of two, and none is under 4 KiB.
spec fn is_real_page_size(bytes: Int) -> Bool {
  any shift in 12..=30 { bytes == 1 << shift }
}

spec fn has_possible_numbers(run: Run) -> Bool {
  is_real_page_size(run.page_size)
    and (if run.outcome is :exited(code) { 0 <= code <= 255 })
    and (if run.outcome is :killed(signal) { 1 <= signal <= 127 })
    and every stack in run.stacks { is_possible(stack) }
}

fn Run.check(self) {
  claim succeeds == has_possible_numbers(self)

  if @page_size < 4096 or (@page_size & (@page_size - 1)) != 0 { fail Flaw.page_size(@page_size) }
  if @outcome is not :exited(0..=255) | :killed(1..=127) | :stopped { fail Flaw.outcome }
  for stack in @stacks { stack.check() }
}

// Refuses numbers that no recording could give, since a budget that rests on them would be wrong.
pub fn Run.decode(contents: [u8]) -> Run {
  claim if succeeds { has_possible_numbers(result) }

  run = json.decode_saved<Run>(contents)
  run.check()
  run
}
