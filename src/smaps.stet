// Reads the flags in /proc/PID/smaps. That file is slow, since the kernel counts every page for it.
import ./maps { MainParts, parse_range }
import ./pages { Range }

// A mapping is only `is_locked` if that makes all of its pages present, which MCL_ONFAULT doesn't.
// Every part of the main stack `grows_down`, however it has been split.
pub data Flags { range: Range, is_locked: Bool, grows_down: Bool }

// It leaves out the kernel's own mappings, which are beyond user space.
pub fn parse(contents: [u8]) -> List<Flags> {
  var all = List<Flags>(), range: Range? = none
  for line in contents.split('\n') {
    first = line.words().first() else continue
    if not first.ends_with(":") { range = parse_range(first) }
    if first != "VmFlags:".bytes { continue }
    all.push(Flags {
      range: range else continue,
      is_locked: line.words().has("lo".bytes) and not line.words().has("lf".bytes),
      grows_down: line.words().has("gd".bytes),
    })
  }

  all
}

pub fn is_locked(all: [Flags], address: Int) -> Bool {
  all.any(flags => flags.is_locked and flags.range.low <= address < flags.range.high)
}

// Returns none if no mapping grows down, as when a program has mapped other memory over its stack.
pub fn main_parts(all: [Flags]) -> MainParts? {
  MainParts.of(all.filter_map(flags => if flags.grows_down { flags.range } else { none }))
}
