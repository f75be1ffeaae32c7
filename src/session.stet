// The stacks of one run. Each method takes a function that looks at a range of one process's
// memory.
import ./gauge { Gauge, Look }
import ./pages { Range }
import ./protocol { Message, Refusal }
import ./runs { Measurement, Name }

data Watched { pid: Int, gauge: Gauge }

pub type Session { watched: List<Watched> = [], pub readonly finished: List<Measurement> = [] }

pub fn Session.new() -> Session { Session {} }

// Looks at all of a process's stacks, so that something is known of them if it crashes.
pub fn Session.sample<E>(edit self, pid: Int, look: fn(Range) -> Look fails E) {
  for edit stack in @watched {
    if stack.pid == pid { stack.gauge.observe(look(stack.gauge.range)) }
  }
}

// Takes a last look at the stacks that `is_over` picks, and stops watching them.
fn Session.finish<E>(
  edit self,
  pid: Int,
  is_over: fn(Range) -> Bool,
  look: fn(Range) -> Look fails E,
) {
  for edit stack in @watched {
    if stack.pid != pid or not is_over(stack.gauge.range) { continue }
    stack.gauge.observe(look(stack.gauge.range))
    @finished.push(stack.gauge.measurement())
  }

  @watched.retain(stack => stack.pid != pid or not is_over(stack.gauge.range))
}

pub fn Session.finish_process<E>(edit self, pid: Int, look: fn(Range) -> Look fails E) {
  @finish(pid, _ => true, look)
}

// Ends every task that's left, with what has been seen of it.
pub fn Session.abandon_all(edit self) {
  while @watched.first()?.pid is some(pid) { @finish_process(pid, _ => :gone) }
}

fn Session.announce(edit self, pid: Int, task: Name, range: Range, first_look: Look) {
  // A stack whose memory has gone to a new task can't be measured any further.
  @finish(pid, older => older.overlaps(range), _ => :missing)

  copies = 1 + @watched.count(stack => stack.gauge.task == task)
  gauge = Gauge.start(task, range, copies, first_look) else fail Refusal.not_writable
  @watched.push(Watched { pid, gauge })
}

pub fn Session.handle<E>(edit self, pid: Int, message: Message, look: fn(Range) -> Look fails E) {
  match message {
    :task(task, range) => @announce(pid, task, range, look(range))
    // This may find no stack, as when a thread ends while its process is exiting.
    :done(low) => @finish(pid, range => range.low == low, look)
    :exit => @finish_process(pid, look)
  }
}
