// The socket that a test build sends its messages to. Each connection brings one line, and its
// sender waits for the reply, so a stack holds still while it's looked at.
import conns { Conns }
import error
import net
import sockets { Sockets }

// The kernel says which process sent it, so a build can run under a script, or fork.
pub data Letter { id: Int, pid: Int, line: List<u8> }

pub type Inbox {
  listener: net.Conn,
  senders: Conns<Int>,
  unfinished: Map<Int, Letter>,
  next_id: Int,
  last_admitted: MonotonicTime,
}

const max_connections = 256

pub fn Inbox.open(path: Path) -> Inbox {
  // Further senders wait their turn. A sender may be paused in a debugger for any length of time.
  limits = conns.Limits {
    max_unsent_bytes: 16,
    max_connections,
    idle_timeout: forever,
    write_timeout: forever,
  }

  Inbox {
    listener: net.listen_at(path),
    senders: Conns<Int>.new(limits),
    unfinished: Map(),
    next_id: 0,
    last_admitted: Clock.monotonic(),
  }
}

// Waits until `next` may have something. Canceling it loses nothing.
pub fn Inbox.wait(edit self) { @senders.wait_and_accept([@listener.id()]) }

fn Inbox.admit(edit self, take sender: net.Conn) {
  :known(peer) = Sockets.peer_credentials(sender) else fail error.other("a sender is unknown")
  if peer.process == 0 {
    fail error.other("a sender is in a PID namespace that can't be seen")
  }

  if not @senders.add(@next_id, take sender) { panic("a connection is only accepted if it fits") }
  @unfinished[@next_id] = Letter { id: @next_id, pid: peer.process, line: [] }
  @next_id += 1
  @last_admitted = Clock.monotonic()
}

// Whether every connection is taken by a sender that has yet to finish its line.
pub fn Inbox.is_full(self) -> Bool { @unfinished.size >= max_connections }

// Fails if silent senders are keeping all the others waiting.
pub fn Inbox.check(self) {
  if @is_full() and Clock.monotonic() - @last_admitted >= 1s {
    fail error.other("the program has {max_connections} connections open that send no line")
  }
}

// Returns the letter if these bytes complete it.
fn Inbox.receive(edit self, id: Int, bytes: [u8]) -> Letter? {
  (text, after_newline) = bytes.cut('\n')
  edit letter = @unfinished.get(id) else return none
  letter.line.extend(text)
  if after_newline is none { return none }
  if after_newline is some([_, ..]) {
    fail error.other("the program sent two lines on one connection")
  }

  @unfinished.swap_remove(id)
}

// A sender that ends without a whole line was killed as it wrote, or has left out the newline.
fn Inbox.hang_up(edit self, id: Int) {
  letter = @unfinished.swap_remove(id) else return
  @senders.close(id)
  if not letter.line.is_empty() {
    fail error.other("the program sent {letter.line.utf8_lossy()} without a newline")
  }
}

// Returns a letter that has arrived, without waiting.
pub fn Inbox.next(edit self) -> Letter? {
  while take @senders.next() is some(event) {
    match take event {
      :accepted(sender, _) => @admit(take sender)
      :data(id, bytes) => if take @receive(id, bytes) is some(letter) { return letter }
      :read_closed(id) | :closed(id, _) => @hang_up(id)
      :writable(_) => {}
    }
  }

  none
}

// Lets the sender go on. If it has died meanwhile, there's nobody to tell.
pub fn Inbox.acknowledge(edit self, letter: Letter) {
  _ = @senders.send(letter.id, "ok\n")
  @senders.close(letter.id)
}
