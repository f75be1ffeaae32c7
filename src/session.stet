// The stacks of one run. Each method takes a function that looks at a range of one process's
// memory.
part proofs/session

import ./forks { Forks }
import ./gauge { Gauge, Look }
import ./pages { Address, Range }
import ./protocol { Id, Message, Owner, Refusal }
import ./runs { Measurement, Name, Status }

// A stack is inherited if another process announced it, and this one has it through a fork.
pub data Watched { pid: Int, gauge: Gauge, owner: Owner, is_inherited: Bool = false }

// A stack as it was announced, which no look changes.
spec data Stack {
  pid: Int,
  range: Range,
  task: Name,
  copies: Int,
  owner: Owner,
  is_inherited: Bool,
}

// What a stack's measurement has to repeat of its announcement.
pub spec data Label { task: Name, size: Int, copies: Int }

spec fn Watched.stack(self) -> Stack {
  Stack {
    pid: @pid,
    range: @gauge.range,
    task: @gauge.task,
    copies: @gauge.copies,
    owner: @owner,
    is_inherited: @is_inherited,
  }
}

spec fn Stack.label(self) -> Label { Label { task: @task, size: @range.size(), copies: @copies } }

spec fn Stack.is_copy_of(self, task: Name) -> Bool { @task == task and not @is_inherited }

pub spec fn label_of(stack: Measurement) -> Label {
  Label { task: stack.task, size: stack.size, copies: stack.copies }
}

spec fn stacks_in(watched: [Watched]) -> [Stack] { watched.map(each => each.stack()) }

pub spec fn are_announced(watched: [Watched], announced: [Label]) -> Bool {
  every each in watched { announced.has(each.stack().label()) }
}

spec fn watched_as(watched: [Watched], label: Label) -> Int {
  watched.count(each => not each.is_inherited and each.stack().label() == label)
}

pub spec fn measured_as(finished: [Measurement], label: Label) -> Int {
  finished.count(each => label_of(each) == label)
}

// `from_children` has the measurements of inherited stacks. It's a set, since a test runner may
// fork thousands of times, and most of its children find the same.
pub type Session {
  watched: List<Watched> = [],
  forks: Forks = Forks.new(),
  pub readonly from_children: Set<Measurement> = Set(),
  pub readonly finished: List<Measurement> = [],
  pub readonly announced: ProofOnly<List<Label>> = proof_only([]),
}
  // Each announced stack is either being watched or has one measurement, and nothing else is,
  // apart from inherited stacks.
  claim every label: Label {
    @announced.count_of(label) == measured_as(@finished, label) + watched_as(@watched, label)
  }

  // A fork makes up no task, size or copy.
  claim are_announced(@watched, @announced)
  claim @forks.has_only(@announced)
  claim every stack in @from_children { @announced.has(label_of(stack)) }

  // No task has more stacks alive at once than one of its measurements will say.
  claim every task: Name {
    alive = stacks_in(@watched).count(stack => stack.is_copy_of(task))
    alive == 0 or any label in @announced { label.task == task and label.copies >= alive }
  }

pub fn Session.new() -> Session {
  claim result.announced.size == 0

  Session {}
}

// The stacks that have been announced, and haven't ended.
spec fn Session.alive(self) -> [Stack] { stacks_in(@watched) }

// All that's known of the stacks of other processes.
spec fn Session.apart_from(self, pid: Int) -> [Watched] { @watched.filter(each => each.pid != pid) }

// Looks at the stacks of one process that `is_picked` picks.
fn Session.observe<E>(
  edit self,
  pid: Int,
  is_picked: fn(Watched) -> Bool,
  look: fn(Range) -> Look fails E,
) {
  claim identical(@finished, old @finished) and identical(@announced, old @announced)
  claim identical(@alive(), (old self).alive())
  claim identical(@apart_from(pid), (old self).apart_from(pid))

  for edit stack in @watched {
    if stack.pid == pid and is_picked(stack) { stack.gauge.observe(look(stack.gauge.range)) }
  }
}

// Leaves lower bounds of the stacks of one process that `is_picked` picks.
fn Session.doubt(edit self, pid: Int, is_picked: fn(Watched) -> Bool, reason: Status) {
  proved require reason is :reannounced | :unloaded
  claim identical(@finished, old @finished) and identical(@announced, old @announced)
  claim identical(@alive(), (old self).alive())
  claim identical(@apart_from(pid), (old self).apart_from(pid))

  for edit stack in @watched {
    if stack.pid == pid and is_picked(stack) { stack.gauge.doubt(reason) }
  }
}

// Stops watching the stacks of one process that `is_over` picks, and keeps their measurements.
fn Session.end(edit self, pid: Int, is_over: fn(Range, Owner) -> Bool) {
  claim identical(@announced, old @announced)
  claim identical(@apart_from(pid), (old self).apart_from(pid))
  claim identical(
    @alive(),
    (old self).alive().filter(stack => stack.pid != pid or not is_over(stack.range, stack.owner)),
  )
  claim (old @finished).is_prefix_of(@finished)

  for at, stack in @watched {
    invariant (old @finished).is_prefix_of(@finished)
    invariant every label: Label {
      measured_as(@finished, label)
        == measured_as(old @finished, label) + ending_as(@watched[..at], pid, is_over, label)
    }

    if stack.pid != pid or not is_over(stack.gauge.range, stack.owner) { continue }
    measurement = stack.gauge.measurement()
    if stack.is_inherited { @from_children.add(measurement) } else { @finished.push(measurement) }
  }

  spec before = @watched
  @watched.retain(stack => stack.pid != pid or not is_over(stack.gauge.range, stack.owner))
  proof others_stay(before, pid, is_over)
  prove every label: Label {
    watched_as(before, label)
      == watched_as(@watched, label) + ending_as(before, pid, is_over, label)
  } by {
    each_stays_or_ends(before, pid, is_over, label)
  }
}

// Looks at all of a process's stacks, so that something is known of them if it crashes.
pub fn Session.sample<E>(edit self, pid: Int, look: fn(Range) -> Look fails E) {
  claim identical(@finished, old @finished) and identical(@announced, old @announced)
  claim identical(@alive(), (old self).alive())
  claim identical(@apart_from(pid), (old self).apart_from(pid))

  @observe(pid, _ => true, look)
}

// Takes a last look at the stacks that `is_over` picks, and stops watching them.
fn Session.finish<E>(
  edit self,
  pid: Int,
  is_over: fn(Range, Owner) -> Bool,
  look: fn(Range) -> Look fails E,
) {
  @observe(pid, stack => is_over(stack.gauge.range, stack.owner), look)
  @end(pid, is_over)
}

// This may find no stack, as when a thread ends while its process is exiting.
pub fn Session.finish_stack<E>(edit self, pid: Int, low: Address, look: fn(Range) -> Look fails E) {
  claim (old @finished).is_prefix_of(@finished)
  claim identical(@apart_from(pid), (old self).apart_from(pid))
  claim if succeeds { has_obeyed(old self, self, pid, :done(low)) }

  @finish(pid, (range, _) => range.low == low, look)
}

pub fn Session.finish_process<E>(edit self, pid: Int, look: fn(Range) -> Look fails E) {
  claim (old @finished).is_prefix_of(@finished)
  claim identical(@apart_from(pid), (old self).apart_from(pid))
  claim if succeeds { has_obeyed(old self, self, pid, :exit) }

  @forks.end_all_of(pid)
  @finish(pid, (_, _) => true, look)
}

// A child that hasn't started by the time that a run is stopped is no part of it.
pub fn Session.forget_forks(edit self) { @forks = Forks.new() }

// Ends every task that's left, with what has been seen of it.
pub fn Session.abandon_all(edit self) {
  claim identical(@announced, old @announced)
  claim every label: Label { measured_as(@finished, label) == @announced.count_of(label) }

  for stack in @forks.unclaimed() {
    invariant every kept in @from_children { @announced.has(label_of(kept)) }

    heir = stack.gauge.inherit(:process_left) else panic("only missing memory isn't inherited")
    @from_children.add(heir.measurement())
  }

  while @watched.first()?.pid is some(pid) { @finish_process(pid, _ => :process_left) }
}

// Whether a message ends its own process's stack.
spec fn ends(message: Message, stack: Stack) -> Bool {
  match message {
    :task(_, newer, _) => stack.range.overlaps(newer)
    :done(low) => stack.range.low == low
    :exit => true
    :unload(library) => stack.owner.library == library
    :forking(_, _) | :forked(_, _) | :child(_) => false
  }
}

// Whether a message ended just the stacks that it should, and began just the one that it announced.
// That one's copies are itself and its announced namesakes that live on, in any process.
spec fn has_obeyed(before: Session, after: Session, pid: Int, message: Message) -> Bool {
  left = before.alive().filter(stack => stack.pid != pid or not ends(message, stack))
  match message {
    :task(task, range, owner) => {
      copies = 1 + left.count(stack => stack.is_copy_of(task))
      new = Stack { pid, range, task, copies, owner, is_inherited: false }
      identical(after.alive(), left + [new])
        and identical(after.announced, before.announced + [new.label()])
    }
    :child(_) => before.watched.is_prefix_of(after.watched)
      and (every heir in after.watched[before.watched.size..] {
        heir.pid == pid and heir.is_inherited
      })
      and identical(after.announced, before.announced)
    else => identical(after.alive(), left) and identical(after.announced, before.announced)
  }
}

// Whether this is an inherited stack that its process is now announcing itself.
fn Watched.is_taken_over(self, range: Range, owner: Owner) -> Bool {
  @is_inherited
    and (@gauge.range == range or (owner.thread is not none and owner.thread == @owner.thread))
}

fn Session.announce(edit self, pid: Int, task: Name, range: Range, owner: Owner, first_look: Look) {
  claim fails == (first_look is :missing(_))
  claim if succeeds { has_obeyed(old self, self, pid, :task(task, range, owner)) }
  claim identical(@apart_from(pid), (old self).apart_from(pid))
  claim (old @finished).is_prefix_of(@finished)

  // A stack whose memory has gone to a new task can't be measured any further.
  @doubt(
    pid,
    older => older.gauge.range.overlaps(range) and not older.is_taken_over(range, owner),
    :reannounced,
  )
  @end(pid, (older, _) => older.overlaps(range))
  prove identical(
    @alive(),
    (old self).alive()
      .filter(stack => stack.pid != pid or not ends(:task(task, range, owner), stack)),
  )

  copies = 1 + @watched.count(stack => stack.gauge.task == task and not stack.is_inherited)
  prove copies == 1 + @alive().count(stack => stack.is_copy_of(task))
  gauge = Gauge.start(task, range, copies, first_look) else fail Refusal.not_writable
  spec left = @alive()
  stack = Watched { pid, gauge, owner }
  @forks.add(stack)
  @watched.push(stack)
  prove identical(@alive(), left + [Stack { pid, range, task, copies, owner, is_inherited: false }])
  @announced = proof_only(@announced + [Label { task, size: range.size(), copies }])
}

// With the library gone, a thread's end or a fork would go unreported.
fn Session.unload<E>(edit self, pid: Int, library: Id, look: fn(Range) -> Look fails E) {
  claim if succeeds { has_obeyed(old self, self, pid, :unload(library)) }
  claim identical(@apart_from(pid), (old self).apart_from(pid))
  claim (old @finished).is_prefix_of(@finished)

  @observe(pid, stack => stack.owner.library == library, look)
  @doubt(pid, stack => stack.owner.library == library, :unloaded)
  @end(pid, (_, owner) => owner.library == library)
}

fn Session.inherit<E>(edit self, pid: Int, ticket: Id, look: fn(Range) -> Look fails E) {
  claim has_obeyed(old self, self, pid, :child(ticket))
  claim identical(@apart_from(pid), (old self).apart_from(pid))
  claim identical(@finished, old @finished)

  // Each library with the header reports the same fork, so the child may have a stack already.
  known = @watched.filter_map(stack => if stack.pid == pid { stack.gauge.range } else { none })
  for stack in @forks.hand_over(ticket) {
    if known.any(range => range.overlaps(stack.gauge.range)) { continue }
    gauge = stack.gauge.inherit(look(stack.gauge.range)) else continue
    @watched.push(Watched { pid, gauge, owner: stack.owner, is_inherited: true })
  }
}

pub fn Session.handle<E>(edit self, pid: Int, message: Message, look: fn(Range) -> Look fails E) {
  claim if succeeds { has_obeyed(old self, self, pid, message) }

  // No message changes another process's stack, or a measurement that has been made.
  claim identical(@apart_from(pid), (old self).apart_from(pid))
  claim (old @finished).is_prefix_of(@finished)

  match message {
    :task(task, range, owner) => {
      // What a child has used so far counts for the old task, unless the new one carries it on.
      @observe(
        pid,
        older => older.is_taken_over(range, owner)
          and (older.gauge.task != task or older.gauge.range != range),
        look,
      )
      @announce(pid, task, range, owner, look(range))
    }
    :done(low) => @finish_stack(pid, low, look)
    :exit => @finish_process(pid, look)
    :unload(library) => @unload(pid, library, look)
    :forking(ticket, thread) => {
      // The child skips a stack that's missing, so the parent has to note that.
      @sample(pid, look)
      @forks.begin(ticket, pid, thread, @watched)
    }
    :forked(ticket, has_failed) => @forks.end(ticket, has_failed)
    :child(ticket) => @inherit(pid, ticket, look)
  }
}
