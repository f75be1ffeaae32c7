import ./pages { Survey }
import ./runs { Status }
import ./sizing { Bytes }

fn at(depth: Bytes) -> Look { :seen(Survey { depth, is_fully_present: false }, none) }

// Handles a line, at a time when any stack that's looked at is this deep.
fn Session.hear(edit self, pid: Int, line: Str, depth: Bytes) {
  @handle(pid, protocol.parse(line), _ => at(depth))
}

fn Session.results(self) -> List<(Text, Status, Bytes?)> {
  @finished.map(stack => (stack.task, stack.status, stack.depth))
}

test "done ends one task, and exit ends the rest" {
  var session = Session.new()
  session.hear(1, "task 10000 20000 can", 0)
  session.hear(1, "task 20000 30000 log", 0)
  session.hear(1, "done 20000", 4096)
  session.hear(1, "exit", 8192)
  session.hear(1, "done 10000", 12288)
  expect session.results() == [("log", :measured, 4096), ("can", :measured, 8192)]
}

test "processes that use the same addresses are kept apart" {
  var session = Session.new()
  session.hear(1, "task 10000 20000 can", 0)
  session.hear(2, "task 10000 20000 log", 0)
  session.sample(2, _ => at(12288))
  session.hear(1, "done 10000", 4096)
  session.abandon_all()
  expect session.results() == [("can", :measured, 4096), ("log", :unfinished, 12288)]
}

test "a stack that's reused before it's done leaves a lower bound" {
  var session = Session.new()
  session.hear(1, "task 10000 20000 can", 4096)
  session.hear(1, "task 1f000 30000 log", 0)
  session.hear(1, "exit", 8192)
  expect session.results() == [("can", :reannounced, 4096), ("log", :measured, 8192)]
}

test "copies of a task are counted while they overlap in time" {
  var session = Session.new()
  for line in ["task 1 2 w", "task 2 3 w", "task 3 4 x", "done 1", "done 2", "task 1 2 w", "exit"] {
    session.hear(1, line, 0)
  }

  expect session.finished.map(stack => (stack.task, stack.copies))
    == [("w", 1), ("w", 2), ("x", 1), ("w", 1)]
}

test "a range that isn't mapped is refused" {
  var session = Session.new()
  expect session.handle(
    1,
    protocol.parse("task 1 2 can"),
    _ => :missing(:unmapped),
  ) fails :not_writable
}

// A small world, in which names and addresses often collide. A slot is 100 bytes.
type Pid = Int where 1 <= it <= 2
type Slot = Int where 0 <= it <= 2
type TaskName = can | log
type Step = task(TaskName, Slot, Slot) | done(Slot) | exit | sample | crash

// `depth` is what a look finds at this step, in a stack that starts in slot 0. It's one more for
// each slot above that, so that a look at the wrong stack shows.
data Event { pid: Pid, step: Step, depth: Slot }

// `depths` has what each look found, and `loss` is why the stack ended without a last one.
data ModelStack {
  pid: Int,
  task: Text,
  low: Int,
  high: Int,
  copies: Int,
  depths: List<Int>,
  is_alive: Bool = true,
  loss: Status? = none,
}

fn ModelStack.end(edit self, loss: Status?) {
  @is_alive = false
  @loss = loss
}

fn ModelStack.expected(self) -> (Text, Int, Int, Text, Int?) {
  deepest = @depths.max() else panic("there's a look at the announcement")
  status: Status = if not @depths.is_sorted() {
    :released
  } else {
    @loss else if deepest == @depths[0] { :unchanged } else { :measured }
  }

  (@task, @high - @low, @copies, status.name, deepest)
}

fn follow(edit model: List<ModelStack>, event: Event) {
  for edit stack in model {
    if stack.pid != event.pid or not stack.is_alive { continue }
    depth = event.depth + stack.low / 100
    match event.step {
      :task(_, a, b) => if min(a, b) * 100 < stack.high and stack.low <= max(a, b) * 100 {
        stack.end(:reannounced)
      }
      :done(slot) if slot * 100 != stack.low => {}
      :done(_) | :exit => {
        stack.depths.push(depth)
        stack.end(none)
      }
      :sample => stack.depths.push(depth)
      :crash => stack.end(:unfinished)
    }
  }

  :task(name, a, b) = event.step else return
  model.push(ModelStack {
    pid: event.pid,
    task: name.name,
    low: min(a, b) * 100,
    high: max(a, b) * 100 + 100,
    copies: 1 + model.count(stack => stack.is_alive and stack.task == name.name),
    depths: [event.depth + min(a, b)],
  })
}

fn Event.look(self, range: Range) -> Look { at(@depth + range.low / 100) }

fn Session.follow(edit self, event: Event) {
  message: Message = match event.step {
    :task(name, a, b) =>
      :task(name.name, Range { low: min(a, b) * 100, high: max(a, b) * 100 + 100 }, Owner {})
    :done(slot) => :done(slot * 100)
    :exit => :exit
    :sample => return @sample(event.pid, range => event.look(range))
    :crash => return @finish_process(event.pid, _ => :process_left)
  }

  @handle(event.pid, message, range => event.look(range))
}

test "each stack is measured by its own looks, whatever other processes do" (events: List<Event>) {
  var session = Session.new(), model = List<ModelStack>()
  for event in events {
    session.follow(event)
    follow(edit model, event)
  }

  session.abandon_all()
  for pid in 1..=2 { follow(edit model, Event { pid, step: :crash, depth: 0 }) }

  found: List<(Text, Int, Int, Text, Int?)> = session.finished.map(
    stack => (stack.task, stack.size, stack.copies, stack.status.name, stack.depth)
  )
  expected = model.map(stack => stack.expected())
  expect found.sorted_by(row => "{row}") == expected.sorted_by(row => "{row}")
}

data Unreadable {}

test "a look that fails loses no stack, and doubles none" {
  var session = Session.new()
  session.hear(1, "task 10000 20000 can", 0)
  session.hear(1, "task 20000 30000 log", 0)
  expect session.finish_process(1, range => if range.low == 0x10000 {
    :process_left
  } else {
    fail Unreadable {}
  }) fails Unreadable {}

  session.abandon_all()
  expect session.results() == [("can", :unfinished, 0), ("log", :unfinished, 0)]
}

fn Session.inherited(self) -> List<(Text, Status, Bytes?)> {
  @from_children.map(stack => (stack.task, stack.status, stack.depth))
}

test "a child inherits what's open at any time during its fork, however late it speaks" {
  var lines: List<Text> = ["forking f a", "forked f 0"]
  (announced_at, done_at) = (each(0..=2), each(0..=2))
  if done_at < announced_at { return }
  lines.insert(done_at, "done 10000")
  lines.insert(announced_at, "task 10000 20000 can")

  var session = Session.new()
  for line in lines { session.hear(1, line, 0) }
  if each(false, true) { session.hear(1, "exit", 0) }
  session.hear(2, "child f", 0)
  session.hear(2, "exit", 8192)
  expect session.inherited()
    == if announced_at < 2 and done_at > 0 { [("can", :measured, 8192)] } else { [] }
}

test "children and theirs inherit no stack of another thread, or another process" {
  var session = Session.new()
  session.hear(9, "task 40000 50000 elsewhere", 0)
  for line in ["stack a 0 10000 20000 main", "stack b 0 20000 30000 log", "task 30000 40000 can"] {
    session.hear(1, line, 0)
  }

  for parent in 1..=2 {
    session.hear(parent, "forking {parent} a", 0)
    session.hear(parent + 1, "child {parent}", 0)
  }

  session.hear(3, "exit", 8192)
  session.abandon_all()
  expect session.inherited() == [
    ("main", :measured, 8192),
    ("can", :measured, 8192),
    ("main", :unfinished, 0),
    ("can", :unfinished, 0),
  ]
}

test "a child that never speaks leaves a lower bound, unless the fork failed" {
  errno = each(0, 11)
  var session = Session.new()
  for line in ["task 10000 20000 can", "forking f a", "forked f {errno}"] {
    session.hear(1, line, 0)
  }

  session.abandon_all()
  expect session.inherited() == if errno == 0 { [("can", :unfinished, 0)] } else { [] }
}

test "a child doesn't inherit memory that it doesn't have, or from a fork that's unknown" {
  var session = Session.new()
  for line in ["forking f a", "task 10000 20000 can"] { session.hear(1, line, 0) }
  session.handle(2, :child(15), _ => :missing(:unmapped))
  expect session.hear(3, "child f", 0) fails :unknown_fork
  session.abandon_all()
  expect session.inherited() == []
}

test "unloading a library leaves lower bounds of just its own stacks, in just that process" {
  var session = Session.new()
  for line in ["stack a c 10000 20000 can", "stack b d 20000 30000 log", "forking f a"] {
    session.hear(1, line, 0)
  }

  session.hear(2, "child f", 0)
  session.hear(1, "unload c", 4096)
  session.hear(1, "exit", 8192)
  session.hear(2, "unload c", 12288)
  expect session.results() == [("can", :unloaded, 4096), ("log", :measured, 8192)]
  expect session.inherited() == [("can", :unloaded, 12288)]
}
