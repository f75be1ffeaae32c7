import ./samples { run_of, stack }

test "each task has its own deepest scenario" {
  usages = by_task([
    run_of("idle", [stack("can", 4096), stack("log", 12288)]),
    run_of("storm", [stack("can", 20480), stack("log", 8192)]),
  ])

  expect usages.get("can")?.peak == Peak { depth: 20480, scenario: "storm", status: :measured }
  expect usages.get("log")?.peak == Peak { depth: 12288, scenario: "idle", status: :measured }
}

test "a tie goes to the first name that moved the stack, in any order" {
  var all = [
    run_of("a", [stack("can", 8192, :unchanged)]),
    run_of("b", [stack("can", 8192)]),
    run_of("c", [stack("can", 8192)]),
  ]
  all.swap(each(0..3), each(0..3))
  expect by_task(all).get("can")?.peak?.scenario == "b"
}

test "a tie goes by what's known of each measurement, and then by name" {
  best_first: List<List<Status>> = [
    [:measured],
    Status.all.filter(status => status.evidence is :lower_bound),
    [:unchanged],
  ]
  (a, b) = (each(0..3), each(0..3))
  var both = [
    run_of("a", [stack("can", 8192, each(best_first[a]))]),
    run_of("b", [stack("can", 8192, each(best_first[b]))]),
  ]
  if each(false, true) { both.reverse() }
  expect by_task(both).get("can")?.peak?.scenario == if a <= b { "a" } else { "b" }
}

test "a scenario that couldn't measure a task leaves a gap, and no depth" {
  locked = run_of("locked", [stack("can", none, :fully_present)])
  gaps: List<Gap> = [Gap { scenario: "locked", status: :fully_present }]
  expect by_task([locked]).get("can") == Usage { size: 65536, copies: 1, gaps }

  merged = by_task([locked, run_of("idle", [stack("can", 4096)])])
  expect merged.get("can")?.peak?.depth == 4096
  expect merged.get("can")?.gaps == gaps
}

test "a pool of workers has its smallest size and its most copies" {
  second = Measurement { ..stack("worker", 8192), size: 16384, copies: 2 }
  usages = by_task([run_of("pool", [stack("worker", 4096), second, stack("worker", 4096)])])
  expect usages.get("worker") is some(Usage { size: 16384, copies: 2, .. })
}
