// Answers a test build's messages from the real page tables of its processes.
import error
import system { unquoted_line }
import ./address_space { AddressSpace, Listing }
import ./pages { Range }
import ./protocol { Message, Refusal }
import ./runs { Measurement }
import ./session { Label, Session, label_of, measured_as }
import ./sizing { PageSize }

// `active` has the ID of each process that has sent a message about its tasks, and not only about
// forks. It moves to `active_before` when the process leaves its address space.
pub type Recorder {
  page_size: PageSize,
  session: Session,
  spaces: Map<Int, AddressSpace>,
  active: Set<Int> = Set(),
  active_before: Set<Int> = Set(),
}

pub fn Recorder.new(page_size: PageSize) -> Recorder {
  Recorder { page_size, session: Session.new(), spaces: Map() }
}

// Ends the tasks of a process that has left, since its ID may be used again.
fn Recorder.forget(edit self, pid: Int) {
  @session.finish_process(pid, _ => :process_left)
  _ = @spaces.swap_remove(pid)
  if @active.swap_remove(pid) { @active_before.add(pid) }
}

fn Recorder.forget_if_left(edit self, pid: Int) {
  if @spaces.get(pid) is some(space) and space.has_process_left() { @forget(pid) }
}

// This is quick enough for every message, but misses a process whose memory lives on in another.
fn Recorder.forget_freed(edit self) {
  for pid in @spaces.keys() {
    if @spaces.get(pid) is some(space) and space.is_freed() { @forget(pid) }
  }
}

// Attaches the program that a sender is now, if it's new, and returns its mappings.
fn Recorder.attach(edit self, pid: Int) -> Listing? {
  if @spaces.get(pid) is some(space) {
    listing = space.listing()
    if listing.maps is not none { return listing }
  }

  @forget_if_left(pid)
  if not @spaces.has(pid) { @spaces[pid] = try AddressSpace.attach(pid, @page_size) }
  (try @spaces.get(pid)).listing()
}

// The message of a process that has died since still counts, but there's nothing left to look at.
fn Recorder.handle_from_dead(edit self, pid: Int, message: Message) {
  @session.handle(pid, message, _ => :process_left)
  @session.finish_process(pid, _ => :process_left)
}

// A thread may announce its stack just before an exec takes them both away. That stack ends as a
// lower bound, but the process's others are the new program's, and go on.
fn Recorder.handle_overtaken(edit self, pid: Int, announcement: Message, stack: Range) {
  @session.handle(pid, announcement, _ => :process_left)
  @session.finish_stack(pid, stack.low, _ => :process_left)
}

fn Recorder.handle_message(edit self, pid: Int, message: Message) {
  @forget_freed()
  var listing = @attach(pid) else return @handle_from_dead(pid, message)
  space = @spaces.get(pid) else panic("it has just been attached")
  if message is :task(_, _, _) | :done(_) | :exit { @active.add(pid) }

  if message is :task(_, stack, _)
      and @active_before.has(pid)
      and space.look(edit listing, stack) is :missing(_) {
    @handle_overtaken(pid, message, stack)
  } else {
    @session.handle(pid, message, range => space.look(edit listing, range))
  }
}

// A refused message fails the run, or its task would be silently missing from the budget.
pub fn Recorder.handle(edit self, pid: Int, line: [u8]) {
  @handle_message(pid, protocol.parse(line)) catch Refusal(refusal) {
    fail error.other("the program sent {line.utf8_lossy()}: {unquoted_line(refusal.reason)}")
  }
}

// Looks at every stack, so that a crash still leaves a lower bound.
pub fn Recorder.sample(edit self) {
  @forget_freed()
  var may_have_left = List<Int>()
  for pid, space in @spaces {
    var listing = space.listing()
    @session.sample(pid, range => space.look(edit listing, range))
    if listing.maps is none { may_have_left.push(pid) }
  }

  for pid in may_have_left { @forget_if_left(pid) }
}

// Measures every task as it stands, for a program that doesn't end by itself.
pub fn Recorder.finish_all(edit self) {
  @session.forget_forks()
  for pid, space in @spaces {
    var listing = space.listing()
    @session.finish_process(pid, range => space.look(edit listing, range))
  }
}

// Returns the run's measurements, once its processes have ended.
pub fn Recorder.into_measurements(take self) -> List<Measurement> {
  // Each stack that was announced has exactly one. The rest are its children's, which add no task,
  // size or copy.
  claim any count in 0..=result.size {
    every label: Label {
      measured_as(result[..count], label) == (old @session.announced).count_of(label)
    }
  }

  claim every stack in result { (old @session.announced).has(label_of(stack)) }

  var session = take @session
  session.abandon_all()
  spec own = session.finished
  all = session.finished + session.from_children.keys()
  prove identical(all[..own.size], own)
  all
}
