// The stacks of one run. Each method takes a function that looks at a range of one process's
// memory.
part proofs/session

import ./gauge { Gauge, Look }
import ./pages { Range }
import ./protocol { Message, Refusal }
import ./runs { Measurement, Name }

data Watched { pid: Int, gauge: Gauge }

// A stack as it was announced, which no look changes.
spec data Stack { pid: Int, range: Range, task: Name, copies: Int }

// What a stack's measurement has to repeat of its announcement.
pub spec data Label { task: Name, size: Int, copies: Int }

spec fn Watched.stack(self) -> Stack {
  Stack { pid: @pid, range: @gauge.range, task: @gauge.task, copies: @gauge.copies }
}

spec fn Stack.label(self) -> Label { Label { task: @task, size: @range.size(), copies: @copies } }

spec fn stacks_in(watched: [Watched]) -> [Stack] { watched.map(each => each.stack()) }

spec fn watched_as(watched: [Watched], label: Label) -> Int {
  watched.count(each => each.stack().label() == label)
}

pub spec fn measured_as(finished: [Measurement], label: Label) -> Int {
  finished.count(each => Label { task: each.task, size: each.size, copies: each.copies } == label)
}

pub type Session {
  watched: List<Watched> = [],
  pub readonly finished: List<Measurement> = [],
  pub readonly announced: ProofOnly<List<Label>> = proof_only([]),
}
  // Each announced stack is either being watched or has one measurement, and nothing else is.
  claim every label: Label {
    @announced.count_of(label) == measured_as(@finished, label) + watched_as(@watched, label)
  }

  // No task has more stacks alive at once than one of its measurements will say.
  claim every task: Name {
    alive = stacks_in(@watched).count(stack => stack.task == task)
    alive == 0 or any label in @announced { label.task == task and label.copies >= alive }
  }

pub fn Session.new() -> Session {
  claim result.announced.size == 0

  Session {}
}

// The stacks that have been announced, and haven't ended.
spec fn Session.alive(self) -> [Stack] { stacks_in(@watched) }

// All that's known of the stacks of other processes.
spec fn Session.apart_from(self, pid: Int) -> [Watched] { @watched.filter(each => each.pid != pid) }

// Looks at the stacks of one process that `is_picked` picks.
fn Session.observe<E>(
  edit self,
  pid: Int,
  is_picked: fn(Range) -> Bool,
  look: fn(Range) -> Look fails E,
) {
  claim identical(@finished, old @finished) and identical(@announced, old @announced)
  claim identical(@alive(), (old self).alive())
  claim identical(@apart_from(pid), (old self).apart_from(pid))

  for edit stack in @watched {
    if stack.pid == pid and is_picked(stack.gauge.range) {
      stack.gauge.observe(look(stack.gauge.range))
    }
  }
}

// Stops watching the stacks of one process that `is_over` picks, and keeps their measurements.
fn Session.end(edit self, pid: Int, is_over: fn(Range) -> Bool) {
  claim identical(@announced, old @announced)
  claim identical(@apart_from(pid), (old self).apart_from(pid))
  claim identical(
    @alive(),
    (old self).alive().filter(stack => stack.pid != pid or not is_over(stack.range)),
  )
  claim (old @finished).is_prefix_of(@finished)

  for at, stack in @watched {
    invariant (old @finished).is_prefix_of(@finished)
    invariant every label: Label {
      measured_as(@finished, label)
        == measured_as(old @finished, label) + ending_as(@watched[..at], pid, is_over, label)
    }

    if stack.pid == pid and is_over(stack.gauge.range) { @finished.push(stack.gauge.measurement()) }
  }

  spec before = @watched
  @watched.retain(stack => stack.pid != pid or not is_over(stack.gauge.range))
  proof others_stay(before, pid, is_over)
  prove every label: Label {
    watched_as(before, label)
      == watched_as(@watched, label) + ending_as(before, pid, is_over, label)
  } by {
    each_stays_or_ends(before, pid, is_over, label)
  }
}

// Looks at all of a process's stacks, so that something is known of them if it crashes.
pub fn Session.sample<E>(edit self, pid: Int, look: fn(Range) -> Look fails E) {
  claim identical(@finished, old @finished) and identical(@announced, old @announced)
  claim identical(@alive(), (old self).alive())
  claim identical(@apart_from(pid), (old self).apart_from(pid))

  @observe(pid, _ => true, look)
}

// Takes a last look at the stacks that `is_over` picks, and stops watching them.
fn Session.finish<E>(
  edit self,
  pid: Int,
  is_over: fn(Range) -> Bool,
  look: fn(Range) -> Look fails E,
) {
  @observe(pid, is_over, look)
  @end(pid, is_over)
}

pub fn Session.finish_process<E>(edit self, pid: Int, look: fn(Range) -> Look fails E) {
  claim (old @finished).is_prefix_of(@finished)
  claim identical(@apart_from(pid), (old self).apart_from(pid))
  claim if succeeds { has_obeyed(old self, self, pid, :exit) }

  @finish(pid, _ => true, look)
}

// Ends every task that's left, with what has been seen of it.
pub fn Session.abandon_all(edit self) {
  claim identical(@announced, old @announced)
  claim every label: Label { measured_as(@finished, label) == @announced.count_of(label) }

  while @watched.first()?.pid is some(pid) { @finish_process(pid, _ => :gone) }
}

// Whether a message ends its own process's stack at `range`.
spec fn ends(message: Message, range: Range) -> Bool {
  match message {
    :task(_, newer) => range.overlaps(newer)
    :done(low) => range.low == low
    :exit => true
  }
}

// Whether a message ended just the stacks that it should, and began just the one that it announced.
// That one's copies are itself and its namesakes that live on, in any process.
spec fn has_obeyed(before: Session, after: Session, pid: Int, message: Message) -> Bool {
  left = before.alive().filter(stack => stack.pid != pid or not ends(message, stack.range))
  if message is :task(task, range) {
    new = Stack { pid, range, task, copies: 1 + left.count(stack => stack.task == task) }
    identical(after.alive(), left + [new])
      and identical(after.announced, before.announced + [new.label()])
  } else {
    identical(after.alive(), left) and identical(after.announced, before.announced)
  }
}

fn Session.announce(edit self, pid: Int, task: Name, range: Range, first_look: Look) {
  claim fails == (first_look is :missing)
  claim if succeeds { has_obeyed(old self, self, pid, :task(task, range)) }
  claim identical(@apart_from(pid), (old self).apart_from(pid))
  claim (old @finished).is_prefix_of(@finished)

  // A stack whose memory has gone to a new task can't be measured any further.
  @finish(pid, older => older.overlaps(range), _ => :missing)
  prove identical(
    @alive(),
    (old self).alive()
      .filter(stack => stack.pid != pid or not ends(:task(task, range), stack.range)),
  )

  copies = 1 + @watched.count(stack => stack.gauge.task == task)
  prove copies == 1 + @alive().count(stack => stack.task == task)
  gauge = Gauge.start(task, range, copies, first_look) else fail Refusal.not_writable
  spec left = @alive()
  @watched.push(Watched { pid, gauge })
  prove identical(@alive(), left + [Stack { pid, range, task, copies }])
  @announced = proof_only(@announced + [Label { task, size: range.size(), copies }])
}

pub fn Session.handle<E>(edit self, pid: Int, message: Message, look: fn(Range) -> Look fails E) {
  claim if succeeds { has_obeyed(old self, self, pid, message) }

  // No message changes another process's stack, or a measurement that has been made.
  claim identical(@apart_from(pid), (old self).apart_from(pid))
  claim (old @finished).is_prefix_of(@finished)

  match message {
    :task(task, range) => @announce(pid, task, range, look(range))
    // This may find no stack, as when a thread ends while its process is exiting.
    :done(low) => @finish(pid, range => range.low == low, look)
    :exit => @finish_process(pid, look)
  }
}
