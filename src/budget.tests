import ./samples { run_of, stack }

fn only_row(stacks: [Measurement]) -> Row { Budget.of([run_of("s", stacks)], :percent(25)).rows[0] }

test "a task is sized for its deepest scenario" {
  budget = Budget.of(
    [
      run_of("idle", [stack("log", 4096), stack("can", 4096)]),
      run_of("storm", [stack("can", 20480)]),
    ],
    :percent(25),
  )

  expect budget.rows.map(row => (row.task, row.suggested)) == [("can", 28672), ("log", 8192)]
  expect budget.rows.all(row => row.findings.is_empty())
  expect budget.total() == 36864
}

test "an unmeasurable task gets no size" {
  row = only_row([stack("can", none, each(:fully_present, :last_present, :shared_memory))])
  expect row.suggested is none
  expect row.findings == [:unmeasurable]
}

test "a lower bound makes a task incomplete, even if it isn't the deepest" {
  row = only_row([stack("can", 8192), stack("can", 4096, each(:unfinished, :released, :exhausted))])
  expect row.suggested == 12288
  expect row.findings == [:incomplete]
}

test "a stack that was never touched is no evidence" {
  expect only_row([stack("can", 0, :unchanged)]).findings == [:never_ran]
  expect only_row([stack("can", 0, :unchanged), stack("can", 4096)]).findings == []
}

test "a stack is too small once the margin doesn't fit" {
  expect only_row([Measurement { ..stack("can", 8192), size: 10240 }]).findings == []
  expect only_row([Measurement { ..stack("can", 8192), size: 10239 }]).findings == [:too_small]
}

test "the total has every copy of a task" {
  pool = run_of("pool", [Measurement { ..stack("worker", 8192), copies: 3 }])
  expect Budget.of([pool], :bytes(0)).total() == 24576
}

test "runs with different pages are refused" {
  small = run_of("x86", [stack("can", 4096)])
  expect Budget.of([small, Run { ..small, page_size: 16384 }], :bytes(0)) fails MixedPageSizes {
    first: 4096,
    other: 16384,
  }
}
