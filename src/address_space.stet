// Looks at another process's stacks through /proc.
//
// A process *leaves* an address space when it ends or becomes another program. The space is *freed*
// when its last process leaves, which is later if it's shared, as with a child from vfork.
import error
import io
import unix
import ./gauge { Look, MainStack }
import ./maps { Loss, Maps, UnknownFormat }
import ./page_table { Errno, PageTable, PageTables }
import ./pages { Range }
import ./proc { Identity }
import ./sizing { PageSize }
import ./smaps { Flags }

pub type AddressSpace { pid: Int, identity: Identity, page_size: PageSize, page_table: PageTable }

fn unreadable(pid: Int, errno: Errno) -> error.Error {
  error.other(
    "can't read the page table of process {pid}: {unix.SystemError { number: errno.number }}"
  )
}

// Returns the first answer that one of a process's threads gives. That's usually the main one, but
// after main calls pthread_exit, only the others still lead to the memory.
fn ask_threads<T: Owned, E>(pid: Int, ask: fn(Int) -> T? fails E | io.Error) -> T? {
  if take ask(pid) is some(answer) { return answer }
  names = io.list_names("/proc/{pid}/task") catch e {
    if e.reason is not :missing and io.exists("/proc/{pid}") { fail e }
    return none
  }

  for thread_id in names.filter_map(name => name.to_int()) {
    if take ask(thread_id) is some(answer) { return answer }
  }

  none
}

// Returns none if the process has ended.
pub fn AddressSpace.attach(pid: Int, page_size: PageSize) -> AddressSpace? {
  // This comes first, so that an exec in between can't tie the new program to the old page table.
  identity = try proc.stat(pid)?.identity
  ask_threads(pid, thread_id => {
    page_table = PageTables.open(thread_id) catch errno {
      if proc.read(thread_id, "maps") is none { return none }
      fail unreadable(pid, errno)
    }

    // Some kernels open an exited thread's page table, and give it no entries.
    space = AddressSpace { pid, identity, page_size, page_table }
    if space.is_freed() { none } else { space }
  })
}

fn AddressSpace.entries(self, first: Int, count: Int) -> List<u64>? {
  entries = @page_table.entries(first, count) catch errno { fail unreadable(@pid, errno) }
  if entries.size == count { entries } else { none }
}

pub fn AddressSpace.is_freed(self) -> Bool { @entries(0, 1) is none }

// This costs more than `is_freed`.
pub fn AddressSpace.has_process_left(self) -> Bool {
  @is_freed() or not @identity.is_still(proc.stat(@pid)?.identity else return true)
}

// These return none if the process has left.
fn AddressSpace.read(self, file: Str) -> List<u8>? {
  contents = try ask_threads(@pid, thread_id => proc.read(thread_id, file))

  // This comes after the read, so that the file is known to be whole, and this process's.
  if @has_process_left() { none } else { contents }
}

fn AddressSpace.flags(self) -> List<Flags>? { smaps.parse(try @read("smaps")) }

fn AddressSpace.is_locked(self, address: Int) -> Bool? {
  has_locks = try ask_threads(@pid, thread_id => proc.has_locked_memory(thread_id))
  has_locks and smaps.is_locked(try @flags(), address)
}

fn AddressSpace.maps(self) -> Maps? {
  Maps.parse(try @read("maps")) catch UnknownFormat {} {
    fail error.other("the mappings of process {@pid} aren't in a known format")
  }
}

// Looks at a stack that's all private memory.
fn AddressSpace.survey(self, maps: Maps, stack: Range) -> Look? {
  found = try pages.survey(stack, @page_size, (first, count) => @entries(first, count))
  mapped_depth = maps.main_depth(stack) else return :seen(found, none)

  // This comes after the page table is read, since a lock shows before the pages that it brings.
  is_locked = found.depth > 0 and try @is_locked(stack.high - found.depth)
  :seen(found, MainStack { mapped_depth, is_locked })
}

fn AddressSpace.loss(self, maps: Maps, stack: Range) -> Loss? {
  if maps.reaches_main_stack(stack) and smaps.main_parts(try @flags()) is some(parts) {
    return maps.main_loss(stack, parts)
  }

  maps.loss(stack)
}

// The mappings for one round of looks, or none if the process has left the address space.
pub type Listing { pub readonly maps: Maps?, rereads: Int = 0 }

pub fn AddressSpace.listing(self) -> Listing { Listing { maps: @maps() } }

// The kernel's listing can skip a mapping that another thread is splitting, so one reading doesn't
// show that a stack is missing.
const max_rereads = 2

pub fn AddressSpace.look(self, edit listing: Listing, stack: Range) -> Look {
  while listing.rereads < max_rereads and listing.maps?.backing(stack) is some(:missing) {
    listing = Listing { maps: @maps(), rereads: listing.rereads + 1 }
  }

  maps = listing.maps else return :process_left
  match maps.backing(stack) {
    :missing => :missing(@loss(maps, stack) else return :process_left)
    :shared => :shared
    :private => @survey(maps, stack) else :process_left
  }
}
