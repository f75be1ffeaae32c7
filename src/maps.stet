// Reads /proc/PID/maps, to tell whether a stack's page table can be believed.
import ./pages { Address, Range }

// The pagemap shows a swapped page of shared memory as if it had never been touched.
pub type Backing = private | shared | missing

// The main thread's stack is only mapped as far down as it has grown.
data Mapping { range: Range, is_shared: Bool, is_main_stack: Bool }

// A process's writable mappings, in order and without overlaps.
pub type Maps { writable: List<Mapping> }

pub data UnknownFormat {}

// Reads a line such as "7ffd1000-7ffd3000 rw-p 00000000 00:00 0  [stack]".
fn writable_mapping(line: [u8]) -> Mapping? {
  [addresses, [_, write_flag, _, share_flag], ..] = line.words().list() else fail UnknownFormat {}
  if write_flag != 'w' { return none }

  (low_digits, some(high_digits)) = addresses.cut('-') else fail UnknownFormat {}
  low = parse_address(low_digits) else fail UnknownFormat {}
  high = parse_address(high_digits) else fail UnknownFormat {}
  if low >= high { fail UnknownFormat {} }
  is_main_stack = line.words().get(5) == "[stack]".bytes
  Mapping { range: Range { low, high }, is_shared: share_flag == 's', is_main_stack }
}

fn parse_address(digits: [u8]) -> Address? { Address.of(try digits.parse_digits(16)) }

pub fn Maps.parse(contents: [u8]) -> Maps {
  var writable = List<Mapping>(), listed_to: Address = 0
  for line in contents.split('\n') {
    if line.is_empty() { continue }
    mapping = writable_mapping(line) else continue

    // Mappings that merge while the file is being read are listed again.
    if mapping.range.high <= listed_to { continue }
    range = Range { low: max(mapping.range.low, listed_to), high: mapping.range.high }
    writable.push(Mapping { ..mapping, range })
    listed_to = range.high
  }

  Maps { writable }
}

// A stack is `:missing` unless all of it is writable memory, or room for the main stack to grow.
pub fn Maps.backing(self, stack: Range) -> Backing {
  var covered_from = stack.high, is_shared = false, can_grow = false
  end = @writable.partition_point(mapping => mapping.range.low < stack.high)
  for mapping in reverse @writable[..end] {
    if mapping.range.high <= stack.low { break }

    // The main stack can't grow through other memory, whose pages would pass for its own.
    if mapping.range.high < covered_from { return :missing }
    covered_from = mapping.range.low
    is_shared = is_shared or mapping.is_shared
    can_grow = can_grow or mapping.is_main_stack
  }

  if covered_from > stack.low and not can_grow { return :missing }
  if is_shared { :shared } else { :private }
}
