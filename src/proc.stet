// Reads what /proc says of a process, apart from its page table.
import error
import io

// Returns none if the process or thread has exited.
pub fn read(id: Int, file: Str) -> List<u8>? {
  contents = io.read("/proc/{id}/{file}") catch e {
    if e.reason is not :missing and io.exists("/proc/{id}") { fail e }
    return none
  }

  if contents.is_empty() { none } else { contents }
}

// Returns none if the thread has exited.
pub fn has_locked_memory(thread_id: Int) -> Bool? {
  status = try read(thread_id, "status")
  line = try status.split('\n').first_where(each => each.starts_with("VmLck:"))
  line.words().get(1) != "0".bytes
}

// Tells apart the programs that have had one process ID. `stack_start` is none once the main thread
// has begun to exit.
pub data Identity { start_time: u64, has_called_exec: Bool, stack_start: u64? }

pub fn Identity.is_still(self, now: Identity) -> Bool {
  (@start_time, @has_called_exec) == (now.start_time, now.has_called_exec)
    and (now.stack_start is none or now.stack_start == @stack_start)
}

// `foreground_group` is that of its terminal, if it has one. `stop_signal` is what has stopped it,
// or 0 once its parent has been told.
pub data Stat {
  identity: Identity,
  parent: Int,
  group: Int,
  foreground_group: Int?,
  stop_signal: Int?,
}

// These are PF_EXITING and PF_FORKNOEXEC, from the kernel's include/linux/sched.h.
const exiting_flag: u64 = 0x4
const no_exec_flag: u64 = 0x40

// Fields are numbered as in proc(5). The second is a name, which may have any character.
fn parse_stat(line: [u8]) -> Stat? {
  words = (try line.cut_last(')').1).words().list()
  flags = try field(words, 9).to_u64()
  identity = Identity {
    start_time: try field(words, 22).to_u64(),
    has_called_exec: (flags & no_exec_flag) == 0,
    stack_start: if (flags & exiting_flag) == 0 { try field(words, 28).to_u64() } else { none },
  }

  Stat {
    identity,
    parent: try field(words, 4).to_int(),
    group: try field(words, 5).to_int(),
    foreground_group: if field(words, 7) == "0".bytes {
      none
    } else {
      try field(words, 8).to_int()
    },
    stop_signal: if field(words, 3) == "T".bytes { try field(words, 52).to_int() } else { none },
  }
}

fn field(words: [[u8]], number: Int) -> [u8] { words.get(number - 3) else "".bytes }

// Returns none if the process has ended.
pub fn stat(pid: Int) -> Stat? {
  parse_stat(try read(pid, "stat"))
    else fail error.other("the state of process {pid} isn't in a known format")
}

// Returns these processes and all their descendants.
pub fn families(heads: [Int]) -> Map<Int, Stat> {
  var all = Map<Int, Stat>()
  for pid in io.list_names("/proc").filter_map(name => name.to_int()) {
    // The system may hide other users' processes.
    all[pid] = (stat(pid) catch io.Error { reason: :denied, .. } { none }) else continue
  }

  var found = Map<Int, Stat>()
  loop {
    count = found.size
    for pid, process in all {
      if heads.has(pid) or found.has(process.parent) { found[pid] = process }
    }

    if found.size == count { return found }
  }
}
