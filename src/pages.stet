// Works out a stack's depth from its entries in /proc/PID/pagemap.
import ./sizing { Bytes, PageSize }

pub type Address = Int where 0 <= it <= 1 << 56

// A stack's addresses, from `low` up to but not including `high`. It grows down from `high`.
pub data Range { low: Address, high: Address } where low < high

pub fn Range.size(self) -> Bytes { @high - @low }

pub fn Range.overlaps(self, other: Range) -> Bool {
  // They overlap just if some address is in both, and so if the higher of their lowest ones is.
  claim result == (max(@low, other.low) < min(@high, other.high))

  @low < other.high and other.low < @high
}

// These are from the kernel's Documentation/admin-guide/mm/pagemap.rst.
const present_bit: u64 = 1 << 63
const swapped_bit: u64 = 1 << 62
const file_bit: u64 = 1 << 61
const guard_bit: u64 = 1 << 58

// Whether a page is in memory or swapped out. The kernel shows a guard page from MADV_GUARD_INSTALL
// as swapped, though nothing can touch it.
pub fn is_present(entry: u64) -> Bool {
  claim result == ((entry >> 63) == 1 or ((entry >> 62) == 1 and ((entry >> 58) & 1) == 0))

  (entry & present_bit) != 0 or (entry & (swapped_bit | guard_bit)) == swapped_bit
}

// A read of one page of a file, as in .data, makes its neighbors present too. A write gives the
// process a copy of its own, so a page that's still the file's has never held a frame.
pub fn is_touched(entry: u64) -> Bool {
  claim result == (is_present(entry) and ((entry >> 61) & 1) == 0)

  is_present(entry) and (entry & file_bit) == 0
}

// What the page table says of one stack. `depth` reaches from its top to the far end of its deepest
// touched page, since any byte of that page may have been used. But a last page that holds other
// memory too is left out, since nobody can tell who touched it.
pub data Survey {
  depth: Bytes = 0,
  is_fully_present: Bool = true,
  is_last_present: Bool = false,
  is_shared_page_touched: Bool = false,
}

// Whether this page holds the stack's lowest byte, and some byte that's outside the stack.
spec fn is_shared_last(page: Int, page_size: Int, range: Range) -> Bool {
  (start, end) = (page * page_size, (page + 1) * page_size)
  start <= range.low < end and (start < range.low or range.high < end)
}

spec fn depth_to(page: Int, page_size: Int, range: Range) -> Int {
  range.high - max(page * page_size, range.low)
}

// Whether `depth` takes in each touched page of a batch, apart from a shared last one.
spec fn reaches_all(depth: Int, range: Range, page_size: Int, first: Int, entries: [u64]) -> Bool {
  every at, entry in entries {
    if is_touched(entry) and not is_shared_last(first + at, page_size, range) {
      depth >= depth_to(first + at, page_size, range)
    }
  }
}

// Whether `depth` is that of a touched page of a batch, which isn't a shared last one.
spec fn reaches_one(depth: Int, range: Range, page_size: Int, first: Int, entries: [u64]) -> Bool {
  any at, entry in entries {
    is_touched(entry)
      and not is_shared_last(first + at, page_size, range)
      and depth == depth_to(first + at, page_size, range)
  }
}

spec fn touches_shared_page(range: Range, page_size: Int, first: Int, entries: [u64]) -> Bool {
  any at, entry in entries {
    is_touched(entry) and is_shared_last(first + at, page_size, range)
  }
}

spec fn shows_last_page(range: Range, page_size: Int, first: Int, entries: [u64]) -> Bool {
  any at, entry in entries {
    is_present(entry) and (first + at) * page_size <= range.low < (first + at + 1) * page_size
  }
}

// Takes in the entries of the stack's pages from number `first` on.
fn Survey.add(edit self, range: Range, page_size: PageSize, first: Address, entries: [u64]) {
  require range.low < (first + 1) * page_size
    and (first + entries.size - 1) * page_size < range.high
  claim @depth >= old @depth and reaches_all(@depth, range, page_size, first, entries)
  claim @depth == old @depth or reaches_one(@depth, range, page_size, first, entries)
  claim @is_shared_page_touched
    == (old @is_shared_page_touched or touches_shared_page(range, page_size, first, entries))
  claim @depth <= max(old @depth, range.size())

  // A stack is only ever found used up if all of its last page is its own.
  claim if old @depth < range.size() and @depth >= range.size() {
    range.low % page_size == 0 and range.size() >= page_size
  }

  claim @is_fully_present
    == (old @is_fully_present and every entry in entries { is_present(entry) })
  claim @is_last_present
    == (old @is_last_present or shows_last_page(range, page_size, first, entries))

  @is_fully_present = @is_fully_present and entries.all(entry => is_present(entry))
  if first * page_size <= range.low and entries is [last, ..] and is_present(last) {
    @is_last_present = true
  }

  var deepest = entries.find_where(entry => is_touched(entry)) else return
  start = (first + deepest) * page_size
  if start < range.low or (start == range.low and range.size() < page_size) {
    @is_shared_page_touched = true
    deepest = 1 + (entries[1..].find_where(entry => is_touched(entry)) else return)
  }

  @depth = max(@depth, range.high - (first + deepest) * page_size)
}

// A stack may be gigabytes of untouched address space, so its entries are read in pieces.
const pages_per_read = 8192

// Every read goes through here, so that claims can name the reads.
fn read_batch<E>(
  first: Int,
  count: Int,
  read_entries: fn(Int, Int) -> List<u64>? fails E,
) -> List<u64>? {
  claim if succeeds and result is some(entries) { entries.size == count }

  entries = try read_entries(first, count)
  if entries.size != count { panic("a read gives all of its entries, or none") }
  entries
}

// Whether this page's entry has been read.
spec fn was_read(page: Int) -> Bool {
  any read_batch(first, _, _) returned batch {
    batch is some(entries) and first <= page < first + entries.size
  }
}

// Whether `found` says just what the reads so far have shown, whichever batch had which page.
spec fn matches_reads(found: Survey, range: Range, page_size: PageSize) -> Bool {
  (every read_batch(first, _, _) returned batch {
    batch is some(entries) and reaches_all(found.depth, range, page_size, first, entries)
  })
    and (found.depth == 0 or any read_batch(first, _, _) returned batch {
      batch is some(entries) and reaches_one(found.depth, range, page_size, first, entries)
    })
    and found.is_shared_page_touched == (any read_batch(first, _, _) returned batch {
      batch is some(entries) and touches_shared_page(range, page_size, first, entries)
    })
    and found.is_last_present == (any read_batch(first, _, _) returned batch {
      batch is some(entries) and shows_last_page(range, page_size, first, entries)
    })
    and found.is_fully_present == every read_batch(_, _, _) returned batch {
      batch is some(entries) and every entry in entries { is_present(entry) }
    }
}

// `read_entries(first, count)` returns that many entries, or none if the memory has been freed.
pub fn survey<E>(
  range: Range,
  page_size: PageSize,
  read_entries: fn(Int, Int) -> List<u64>? fails E,
) -> Survey? {
  // All of the stack's pages are read, and no others are.
  claim if succeeds and result is not none {
    every page in range.low / page_size..range.high.ceil_div(page_size) { was_read(page) }
  }

  claim before read_batch(first, count, _) {
    count > 0
      and range.low < (first + 1) * page_size
      and (first + count - 1) * page_size < range.high
  }

  claim if succeeds and result is some(found) { matches_reads(found, range, page_size) }
  claim if succeeds { (result is none) == (read_batch returned none) }

  // No depth is beyond the stack, and a stack whose last page is shared is never found used up.
  claim if succeeds and result is some(found) {
    found.depth < range.size()
      or (found.depth == range.size() and range.low % page_size == 0 and range.size() >= page_size)
  }

  var found = Survey {}
  end = range.high.ceil_div(page_size)
  for first in range.low / page_size..end by pages_per_read {
    // Each batch begins where the last one ended, and `found` sums up all of them so far.
    invariant every page in range.low / page_size..min(first, end) { was_read(page) }
    invariant matches_reads(found, range, page_size)

    entries = try read_batch(first, min(pages_per_read, end - first), read_entries)
    found.add(range, page_size, first, entries)
  }

  found
}
