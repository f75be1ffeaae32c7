// What one run of one scenario measured. `record` saves a Run, and `report` merges them.
import json { Json }
import ./sizing { Bytes, PageSize }

// The name of a task or a scenario.
pub type Name = Text
  where not it.is_blank() and not it.chars.any(char => char.is_unsafe_to_print()),
    "can't be blank or have control characters"

// How much a measurement says about the depth that the task really reached.
pub type Evidence = complete | lower_bound | unmeasurable

pub table Status | evidence: Evidence | explanation: Str {
  measured       | :complete          | "measured"
  unchanged      | :complete          | "no deeper than at the start, so it may need less"
  unfinished     | :lower_bound       | "the process ended before the task was done"
  released       | :lower_bound       | "its pages were given back before the task was done"
  exhausted      | :lower_bound       | "it reached its last page, and may have overflowed"
  last_shared    | :lower_bound       | "its last page was touched, by the task or by memory that shares the page"
  fully_present  | :unmeasurable      | "its stack was already fully present at the start"
  last_present   | :unmeasurable      | "its last page was already present at the start"
  shared_memory  | :unmeasurable      | "its stack is in shared memory, which hides swapped pages"
}

pub type Copies = Int where 1 <= it <= 1 << 32

// One stack, from its announcement to the end of its task. `copies` is how many stacks had this
// task's name when it was announced, including itself.
pub data Measurement { task: Name, size: Bytes, copies: Copies = 1, status: Status, depth: Bytes? }
  where (depth is none) == (status.evidence is :unmeasurable), "its depth contradicts its status"

// `:stopped` is a program that ran for as long as it was asked to.
pub type Outcome = exited(Int) | killed(Int) | stopped

// Says how the scenario failed, or returns none if it ran to its end.
pub fn Outcome.failure(self) -> Text? {
  match self {
    :exited(0) | :stopped => none
    :exited(code) => "exited with {code}"
    :killed(signal) => "was killed by signal {signal}"
  }
}

pub data Run { scenario: Name, page_size: PageSize, outcome: Outcome, stacks: List<Measurement> }
  where not stacks.is_empty(), "has no stacks"

pub Run is Json { is_saved = true }

pub fn Run.encode(self) -> Text { json.pretty(json.encode(self)) + "\n" }

pub fn Run.decode(contents: [u8]) -> Run { json.decode_saved<Run>(contents) }
