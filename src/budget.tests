import ./rows { Finding }
import ./runs { Measurement, Status }
import ./samples { run_of, stack }
import ./sizing { Bytes }

const usual = Policy { margin: :percent(25) }

fn only_row(stacks: [Measurement]) -> Row { Budget.of([run_of("s", stacks)], [], usual).rows[0] }

test "a task is sized for its deepest scenario" {
  budget = Budget.of(
    [
      run_of("idle", [stack("log", 4096), stack("can", 4096)]),
      run_of("storm", [stack("can", 20480)]),
    ],
    [],
    usual,
  )

  expect budget.rows.map(row => (row.task, row.suggested)) == [("can", 28672), ("log", 8192)]
  expect budget.rows.all(row => row.findings.is_empty())
  expect budget.total() == 36864
}

test "an unmeasurable task gets no size" {
  row = only_row([stack("can", none, each(:fully_present, :last_present, :shared_memory))])
  expect row.suggested is none
  expect row.findings == [:unmeasurable]
}

test "a lower bound makes a task incomplete, even if it isn't the deepest" {
  status: Status = each(
    :unfinished, :released, :exhausted, :last_shared, :unloaded, :locked, :reannounced, :intruded,
    :protected,
  )
  row = only_row([stack("can", 8192), stack("can", 4096, status)])
  expect row.suggested == 12288
  expect row.findings == [:incomplete]
}

test "a stack that was never touched is no evidence" {
  expect only_row([stack("can", 0, :unchanged)]).findings == [:never_ran]
  expect only_row([stack("can", 0, :unchanged), stack("can", 4096)]).findings == []
}

test "a stack is too small once the margin doesn't fit" {
  expect only_row([Measurement { ..stack("can", 8192), size: 10240 }]).findings == []
  expect only_row([Measurement { ..stack("can", 8192), size: 10239 }]).findings == [:too_small]
}

test "the total has every copy of a task" {
  pool = run_of("pool", [Measurement { ..stack("worker", 8192), copies: 3 }])
  expect Budget.of([pool], [], Policy { margin: :bytes(0) }).total() == 24576
}

test "runs with different pages are refused" {
  small = run_of("x86", [stack("can", 4096)])
  large = Run { ..small, page_size: 16384 }
  expect Budget.of([small, large], [], usual) fails MixedPageSizes { first: 4096, other: 16384 }
  expect Budget.of([small], [large], usual) fails MixedPageSizes { first: 4096, other: 16384 }
}

fn is_regression(before: Bytes, after: Bytes, tolerance: Bytes) -> Bool {
  baseline = [run_of("a", [stack("can", 0)]), run_of("b", [stack("can", before)])]
  budget = Budget.of([run_of("a", [stack("can", after)])], baseline, Policy { ..usual, tolerance })
  budget.rows[0].findings.has(:regression)
}

test is_regression {
  8192, 4096, 0     => false
  8192, 8192, 0     => false
  8192, 12288, 0    => true
  8192, 12288, 4096 => false
  8192, 12288, 4095 => true
}

test "a lower bound can show a regression" {
  crash = run_of("s", [stack("can", 8192, :unfinished)])
  budget = Budget.of([crash], [run_of("s", [stack("can", 4096)])], usual)
  expect budget.rows[0].findings == [:regression, :incomplete]
}

test "what only the baseline has needs attention, but a new task doesn't" {
  one = [run_of("a", [stack("can", 4096)])]
  two = [one[0], run_of("b", [stack("log", 4096)])]
  expect not Budget.of(two, one, usual).needs_attention()
  expect Budget.of(one, two, usual).warnings
    == ["scenario b is only in the baseline", "task log is only in the baseline"]
}

fn with_target(text: Str) -> Policy { Policy { ..usual, target: Target.parse(text) } }

// The task's 8192 bytes and the usual margin need 10240, and it has two copies.
fn findings_on(target: Str, status: Status) -> List<Finding> {
  depth: Bytes? = if status.evidence is :unmeasurable { none } else { 8192 }
  run = run_of("s", [Measurement { ..stack("can", depth, status), copies: 2 }])
  Budget.of([run], [], with_target(target)).rows[0].findings
}

test findings_on {
  "task 10240 2 can", :measured                   => []
  "task 10239 2 can", :measured                   => [:over_target]
  "task 10240 1 can", :measured                   => [:too_many]
  "task 10239 1 can", :released                   => [:incomplete, :over_target, :too_many]
  "task 1 1 can", :fully_present                  => [:unmeasurable, :too_many]
  "task 1 1 log", :measured                       => [:unlisted]
  "task 1 1 log", :fully_present                  => [:unmeasurable, :unlisted]
  "task 1 1 log\nhost can", :measured             => []
  "task 1 1 log\nhost can", :released             => [:incomplete]
  "task 8192 2 can\nmargin 0 can", :measured      => []
  "task 10240 2 can\nmargin 26% can", :measured   => [:over_target]
  "task 65537 2 can\nmargin 57345 can", :measured => [:too_small]
}

test "the largest sizes, counts and margins don't overflow" {
  most = 1 << 32
  policy = with_target("task {most} {most} can\nmargin 10000% can\nram {most}")
  deep = Measurement { ..stack("can", 1 << 56, :exhausted), size: 1 << 56 }
  budget = Budget.of([run_of("s", [deep])], [], policy)
  expect budget.total() == i128(101 << 56) * most
  expect budget.warnings == ["the target's stacks are over its RAM by 18446744069414584320"]
}

test "a baseline doesn't stand in for a current run of a listed task" {
  runs = [run_of("s", [stack("can", 4096)])]
  baseline = [run_of("s", [stack("log", 4096), stack("main", 4096)])]
  budget = Budget.of(runs, baseline, with_target("task 8192 1 can\ntask 8192 1 log\nhost main"))
  expect budget.warnings == [
    "task log is only in the baseline",
    "task main is only in the baseline",
    "task log is in the target, but in no current run",
  ]
}

test "a target can't put a control character in a note" {
  budget = Budget.of([run_of("s", [stack("can", 4096)])], [], with_target("task 1 1 a\u{1b}b"))
  expect budget.warnings == ["task a\u{fffd}b is in the target, but in no current run"]
}
