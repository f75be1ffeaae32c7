import ./pages { Survey }
import ./runs { Status }
import ./sizing { Bytes }

// Handles a line, at a time when any stack that's looked at is this deep.
fn Session.hear(edit self, pid: Int, line: Str, depth: Bytes) {
  @handle(pid, protocol.parse(line), _ => :seen(Survey { depth, is_fully_present: false }))
}

fn Session.results(self) -> List<(Text, Status, Bytes?)> {
  @finished.map(stack => (stack.task, stack.status, stack.depth))
}

test "done ends one task, and exit ends the rest" {
  var session = Session.new()
  session.hear(1, "task 10000 20000 can", 0)
  session.hear(1, "task 20000 30000 log", 0)
  session.hear(1, "done 20000", 4096)
  session.hear(1, "exit", 8192)
  session.hear(1, "done 10000", 12288)
  expect session.results() == [("log", :measured, 4096), ("can", :measured, 8192)]
}

test "processes that use the same addresses are kept apart" {
  var session = Session.new()
  session.hear(1, "task 10000 20000 can", 0)
  session.hear(2, "task 10000 20000 log", 0)
  session.sample(2, _ => :seen(Survey { depth: 12288, is_fully_present: false }))
  session.hear(1, "done 10000", 4096)
  session.abandon_all()
  expect session.results() == [("can", :measured, 4096), ("log", :unfinished, 12288)]
}

test "a stack that's reused before it's done leaves a lower bound" {
  var session = Session.new()
  session.hear(1, "task 10000 20000 can", 4096)
  session.hear(1, "task 1f000 30000 log", 0)
  session.hear(1, "exit", 8192)
  expect session.results() == [("can", :released, 4096), ("log", :measured, 8192)]
}

test "copies of a task are counted while they overlap in time" {
  var session = Session.new()
  for line in ["task 1 2 w", "task 2 3 w", "task 3 4 x", "done 1", "done 2", "task 1 2 w", "exit"] {
    session.hear(1, line, 0)
  }

  expect session.finished.map(stack => (stack.task, stack.copies))
    == [("w", 1), ("w", 2), ("x", 1), ("w", 1)]
}

test "a range that isn't mapped is refused" {
  var session = Session.new()
  expect session.handle(1, protocol.parse("task 1 2 can"), _ => :missing) fails :not_writable
}
