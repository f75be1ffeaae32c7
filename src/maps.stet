// Reads /proc/PID/maps, to tell whether a stack's page table can be believed.
import ./pages { Address, Range }
import ./sizing { Bytes }

// The pagemap shows a swapped page of shared memory as if it had never been touched.
pub type Backing = private | shared | missing

// What has happened to a stack that's now `:missing`.
pub type Loss = unmapped | protected | intruded

// The main thread's stack is only mapped as far down as it has grown. A lock can split it, and only
// the top part keeps the name, so `is_main_stack` also takes in the private memory right below
// that.
data Mapping { range: Range, is_shared: Bool, is_main_stack: Bool }

// The main stack's mappings, as smaps knows them. `is_main_stack` is a guess that's quick enough
// for every look, but it stops at an unwritable page or a hole, and takes in other memory that
// touches the stack. Those are just the cases that `main_loss` has to tell apart, so it needs this
// instead.
pub type MainParts = List<Range> where not it.is_empty()

// A process's writable mappings, and the unbroken stretches of all its mappings, writable or not.
pub type Maps { writable: List<Mapping>, mapped: List<Range> }
  // They're in order, and don't overlap.
  claim every later, upper in @writable {
    every lower in @writable[..later] { lower.range.high <= upper.range.low }
  }

pub data UnknownFormat {}

// Reads a line such as "7ffd1000-7ffd3000 rw-p 00000000 00:00 0  [stack]", and says whether it's
// writable. Returns none for the kernel's own mappings, which are beyond user space.
fn parse_line(line: [u8]) -> (Mapping, Bool)? {
  (addresses, some(rest)) = line.cut(' ') else fail UnknownFormat {}
  [_, write_flag, _, share_flag] = rest.cut(' ').0 else fail UnknownFormat {}
  range = parse_range(addresses) else {
    if write_flag == 'w' { fail UnknownFormat {} }
    return none
  }

  is_main_stack = line.ends_with("[stack]") and line.words().get(5) == "[stack]".bytes
  (Mapping { range, is_shared: share_flag == 's', is_main_stack }, write_flag == 'w')
}

pub fn parse_range(addresses: [u8]) -> Range? {
  (low_digits, high_digits) = addresses.cut('-')
  (low, high) = (try parse_address(low_digits), try parse_address(try high_digits))
  if low < high { Range { low, high } } else { none }
}

fn parse_address(digits: [u8]) -> Address? { Address.of(try digits.parse_digits(16)) }

fn add_stretch(edit mapped: List<Range>, range: Range) {
  if edit mapped.last() is some(last) and range.low <= last.high {
    last = Range { low: last.low, high: max(last.high, range.high) }
  } else {
    mapped.push(range)
  }
}

fn is_split_from_main(lower: Mapping, upper: Mapping) -> Bool {
  upper.is_main_stack and lower.range.high == upper.range.low and not lower.is_shared
}

pub fn Maps.parse(contents: [u8]) -> Maps {
  var writable = List<Mapping>(), mapped = List<Range>(), listed_to: Address = 0
  for line in contents.split('\n') {
    // The search finds this invariant by itself, but slowly.
    invariant every earlier in writable { earlier.range.high <= listed_to }

    if line.is_empty() { continue }
    (mapping, is_writable) = parse_line(line) else continue
    add_stretch(edit mapped, mapping.range)
    if not is_writable { continue }

    // Mappings that merge while the file is being read are listed again.
    if mapping.range.high <= listed_to { continue }
    range = Range { low: max(mapping.range.low, listed_to), high: mapping.range.high }
    writable.push(Mapping { ..mapping, range })
    listed_to = range.high
  }

  for at in reverse 1..writable.size {
    if is_split_from_main(writable[at - 1], writable[at]) { writable[at - 1].is_main_stack = true }
  }

  Maps { writable, mapped }
}

// The writable mappings that have some of this range, from the lowest up.
fn Maps.within(self, stack: Range) -> [Mapping] {
  rest = @writable[@writable.partition_point(mapping => mapping.range.high <= stack.low)..]
  rest[..rest.find_where(mapping => mapping.range.low >= stack.high) else rest.size]
}

// How far down from its top a range takes in the main stack's mapping, or none for any other stack.
pub fn Maps.main_depth(self, stack: Range) -> Bytes? {
  lowest = try @within(stack).first_where(mapping => mapping.is_main_stack)
  stack.high - max(lowest.range.low, stack.low)
}

spec fn Maps.is_writable(self, address: Int) -> Bool {
  any mapping in @writable { mapping.range.low <= address < mapping.range.high }
}

// Whether the stack is writable from some address up to its top, and nowhere below that.
spec fn Maps.is_unbroken(self, stack: Range) -> Bool {
  every address in stack.low + 1..stack.high {
    if @is_writable(address - 1) { @is_writable(address) }
  }
}

// A stack is `:missing` unless all of it is writable memory, or room for the main stack to grow.
pub fn Maps.backing(self, stack: Range) -> Backing {
  claim (result is not :missing)
    == (@is_unbroken(stack)
      and (@is_writable(stack.low)
        or any mapping in @writable { mapping.is_main_stack and mapping.range.overlaps(stack) }))
  claim if result is not :missing {
    (result is :shared)
      == any mapping in @writable { mapping.is_shared and mapping.range.overlaps(stack) }
  }

  // A stack that's all writable memory is never refused.
  claim if every address in stack.low..stack.high { @is_writable(address) } {
    result is not :missing
  }

  var covered_from = stack.high, is_shared = false, can_grow = false
  end = @writable.partition_point(mapping => mapping.range.low < stack.high)
  for at, mapping in reverse @writable[..end] {
    invariant covered_from <= stack.high
    invariant every address in covered_from..stack.high { @is_writable(address) }
    invariant every upper in @writable[at..] { upper.range.low >= covered_from }
    invariant every upper in @writable[at..end] { upper.range.overlaps(stack) }
    invariant is_shared == any upper in @writable[at..end] { upper.is_shared }
    invariant can_grow == any upper in @writable[at..end] { upper.is_main_stack }

    if mapping.range.high <= stack.low { break }

    // The main stack can't grow through other memory, whose pages would pass for its own.
    if mapping.range.high < covered_from {
      prove @is_writable(mapping.range.high - 1) and not @is_writable(mapping.range.high)
      return :missing
    }

    covered_from = mapping.range.low
    is_shared = is_shared or mapping.is_shared
    can_grow = can_grow or mapping.is_main_stack
  }

  if covered_from > stack.low and not can_grow { return :missing }
  if is_shared { :shared } else { :private }
}

// Whether a range has some of the main stack, even if that's no longer writable.
pub fn Maps.reaches_main_stack(self, stack: Range) -> Bool {
  top = @writable.last_where(mapping => mapping.is_main_stack) else return false
  @mapped.any(stretch => stretch.overlaps(top.range) and stretch.overlaps(stack))
}

// Says why a stack that was once all mapped is `:missing`.
pub fn Maps.loss(self, stack: Range) -> Loss {
  is_whole = @mapped.any(stretch => stretch.low <= stack.low and stack.high <= stretch.high)
  if is_whole { :protected } else { :unmapped }
}

// Says the same of the main stack, whose room to grow was never mapped.
pub fn Maps.main_loss(self, stack: Range, parts: MainParts) -> Loss {
  inside = @within(stack)
  if inside.any(mapping => not parts.any(part => part.overlaps(mapping.range))) { return :intruded }

  grown_to = max(stack.low, inside.first()?.range.low else stack.high - 1)
  @loss(Range { low: grown_to, high: stack.high })
}
