import ./runs { Run }
import ./samples { run_of }

fn at(depth: Bytes) -> Look {
  :seen(Survey { depth, is_fully_present: false, is_last_present: depth == 65536 }, none)
}

const unmapped: Look = :missing(:unmapped)

const full: Look =
  :seen(Survey { depth: 65536, is_fully_present: true, is_last_present: true }, none)

// Measures a stack of 64 KiB by these looks, of which the first is at its announcement.
fn reading(looks: [Look]) -> (Status, Bytes?) {
  range = Range { low: 65536, high: 131072 }
  var gauge = Gauge.start("can", range, 1, looks[0]) else panic("the stack is mapped")
  for look in looks[1..] { gauge.observe(look) }
  (gauge.measurement().status, gauge.measurement().depth)
}

test "a stack that grows" {
  expect reading([at(4096), at(8192), at(20480)]) == (:measured, 20480)
  expect reading([at(8192), at(8192)]) == (:unchanged, 8192)
  expect reading([at(0), each(at(65536), full)]) == (:exhausted, 65536)
}

test "a stack that starts with nothing left to see is unmeasurable, whatever follows" {
  later = each(at(4096), full, :process_left, unmapped)
  expect reading([full, later]) == (:fully_present, none)
  expect reading([at(65536), later]) == (:last_present, none)
  expect reading([:shared, later]) == (:shared_memory, none)
}

test "a stack that's lost early keeps its depth, as a lower bound" {
  expect reading([at(0), at(20480), :process_left]) == (:unfinished, 20480)
  expect reading([:process_left]) == (:unfinished, 0)
  expect reading([at(0), at(20480), each(at(4096), unmapped, :shared)]) == (:released, 20480)
  expect reading([at(0), at(20480), at(4096), at(24576)]) == (:released, 24576)
}

// A main stack that's mapped this far down, and touched this far.
fn main_at(mapped_depth: Bytes, depth: Bytes, is_locked: Bool = false) -> Look {
  :seen(Survey { depth, is_fully_present: false }, MainStack { mapped_depth, is_locked })
}

test "only growth counts in a main stack that has been locked" {
  (start, locked) = (main_at(16384, 4096), main_at(16384, 16384, true))
  expect reading([start, main_at(16384, 16384)]) == (:measured, 16384)
  expect reading([locked, main_at(20480, 20480, true)]) == (:already_locked, none)
  expect reading([start, locked, main_at(16384, 16384, each(false, true))]) == (:locked, 4096)
  expect reading([start, locked, main_at(20480, 20480, each(false, true))]) == (:locked, 20480)
}

test "a stack that's lost sight of says how" {
  expect reading([at(4096), :missing(:protected), unmapped]) == (:protected, 4096)
  expect reading([main_at(16384, 4096), each(:missing(:intruded), :shared)]) == (:intruded, 4096)
}

test "a touch of a shared last page is remembered, and outranks any other doubt" {
  survey = Survey {
    depth: 8192,
    is_fully_present: false,
    is_last_present: true,
    is_shared_page_touched: true,
  }

  touched: Look = :seen(survey, none)
  other = each(at(4096), :process_left, unmapped)
  expect reading([at(8192), touched]) == (:last_shared, 8192)
  expect reading([at(0), touched, other]) == (:last_shared, 8192)
  expect reading([at(0), at(20480), other, touched]) == (:last_shared, 20480)
  expect reading([touched, other]) == (:last_present, none)
}

test "a child's stack has moved if it's deeper than at the original announcement" {
  range = Range { low: 65536, high: 131072 }
  var parent = Gauge.start("can", range, 1, at(8192)) else panic("the stack is mapped")
  parent.observe(at(20480))
  depth = each(0, 8192, 12288, 20480)
  found = parent.inherit(at(depth)).map(heir => heir.measurement())
  expect found?.depth == depth
  expect found?.status == if depth > 8192 { Status.measured } else { Status.unchanged }
}

// A small world: three pages of three bytes, so that a stack may begin and end anywhere in a page.
const tiny_page = 3

type Offset = Int where 0 <= it < 9

// Which of its pages are touched.
type Memory = [Bool; 3]

// `memory` is none once the process has left.
fn look_at(range: Range, memory: Memory?) -> Look {
  used = memory else return :process_left
  entries: List<u64> = used.map(is_used => if is_used { 1 << 63 } else { 0 })
  found = pages.survey(range, tiny_page, (first, count) => copy entries[first..first + count])
  :seen(found else panic("every read is answered"), none)
}

// What a measurement should say, worked out a byte at a time from the rules: its depth, and its
// note if that's about its last page.
fn expected_reading(range: Range, history: [Memory?]) -> (Bytes?, Text?) {
  last_page = range.low / tiny_page
  if history[0] is some(start) and start[last_page] { return (none, none) }

  var is_shared = false
  for address in last_page * tiny_page..(last_page + 1) * tiny_page {
    if not range.low <= address < range.high { is_shared = true }
  }

  var depth: Bytes = 0, note: Text? = none
  for seen in history {
    memory = seen else continue
    for address in range.low..range.high {
      if not memory[address / tiny_page] { continue }
      if address / tiny_page == last_page and is_shared {
        note = "its last page was touched, by the task or by memory that shares the page"
        continue
      }

      if address == range.low { note = "it reached its last page, and may have overflowed" }
      depth = max(depth, range.high - address)
    }
  }

  (depth, note)
}

test "any stack is charged for each touched page, apart from a shared last one" (
  a: Offset,
  b: Offset,
  start: Memory?,
  later: List<Memory?>,
) {
  range = Range { low: min(a, b), high: max(a, b) + 1 }
  var gauge = Gauge.start("can", range, 1, look_at(range, start)) else panic("the stack is mapped")
  for memory in later { gauge.observe(look_at(range, memory)) }

  Measurement { depth, status, .. } = gauge.measurement()
  (expected_depth, note) = expected_reading(range, [start] + later)
  expect depth == expected_depth
  if note is some(text) {
    expect (status.evidence, status.explanation) == (:lower_bound, text)
  } else if depth is not none {
    expect not status.explanation.contains("last page")
  }

  // `report` doesn't refuse anything that `record` can save.
  run = run_of("s", [gauge.measurement()])
  expect Run.decode(run.encode()) == run
}
