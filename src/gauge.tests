fn at(depth: Bytes) -> Look { :seen(Survey { depth, is_fully_present: false }) }

const full: Look = :seen(Survey { depth: 65536, is_fully_present: true })

// Measures a stack of 64 KiB by these looks, of which the first is at its announcement.
fn reading(looks: [Look]) -> (Status, Bytes?) {
  range = Range { low: 65536, high: 131072 }
  var gauge = Gauge.start("can", range, 1, looks[0]) else panic("the stack is mapped")
  for look in looks[1..] { gauge.observe(look) }
  (gauge.measurement().status, gauge.measurement().depth)
}

test "a stack that grows" {
  expect reading([at(4096), at(8192), at(20480)]) == (:measured, 20480)
  expect reading([at(8192), at(8192)]) == (:unchanged, 8192)
  expect reading([at(0), each(at(65536), full)]) == (:exhausted, 65536)
}

test "a stack that starts with nothing left to see is unmeasurable, whatever follows" {
  later = each(at(4096), full, :gone, :missing)
  expect reading([full, later]) == (:fully_present, none)
  expect reading([at(65536), later]) == (:last_present, none)
  expect reading([:shared, later]) == (:shared_memory, none)
}

test "a stack that's lost early keeps its depth, as a lower bound" {
  expect reading([at(0), at(20480), :gone]) == (:unfinished, 20480)
  expect reading([:gone]) == (:unfinished, 0)
  expect reading([at(0), at(20480), each(at(4096), :missing, :shared)]) == (:released, 20480)
  expect reading([at(0), at(20480), at(4096), at(24576)]) == (:released, 24576)
}
