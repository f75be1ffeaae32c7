const listing = """
  00001000-00002000 r-xp 00000000 fe:00 247026   /opt/my ecu
  00002000-00004000 rw-p 00001000 fe:00 247026   /opt/my [stack]
  00004000-00008000 rw-p 00000000 00:00 0
  00008000-00009000 ---p 00000000 00:00 0
  00009000-0000c000 rw-p 00000000 00:00 0
  0000c000-0000e000 rw-s 00000000 00:01 1027     /dev/zero (deleted)
  00030000-00034000 rw-p 00000000 00:00 0        [stack]
  ffffffffff600000-ffffffffff601000 --xp 00000000 00:00 0  [vsyscall]

  """

fn backing_of(low: Address, high: Address) -> Backing {
  Maps.parse(listing).backing(Range { low, high })
}

test backing_of {
  0x9000, 0xc000   => :private
  0x9010, 0x9020   => :private
  0x3000, 0x5000   => :private  // across two mappings
  0x20000, 0x33000 => :private  // the main stack, with room to grow
  0xb000, 0xd000   => :shared
  0x8000, 0xc000   => :missing  // with its guard page
  0x1000, 0x3000   => :missing
  0xd000, 0xf000   => :missing
  0x30000, 0x35000 => :missing
  0x20000, 0x30000 => :missing
  0xe000, 0x33000  => :private  // all the room that the main stack has
  0xd000, 0x33000  => :missing  // past that room, into shared memory
  0x2000, 0x33000  => :missing  // and into the program's own data
}

test "the main stack takes in the parts that a lock has split off" {
  maps = Maps.parse(
    "1-2 rw-p 0 00:00 0\n4-6 rw-p 0 00:00 0\n6-7 rw-p 0 00:00 0\n7-9 rw-p 0 00:00 0 [stack]"
  )
  expect maps.backing(Range { low: 2, high: 7 }) == :private
  expect maps.main_depth(Range { low: 2, high: 7 }) == 3
  expect maps.main_depth(Range { low: 6, high: 8 }) == 2
  expect maps.main_depth(Range { low: 1, high: 2 }) is none
}

test "a mapping that's listed again after a merge" {
  maps =
    Maps.parse("2000-3000 rw-p 0 00:00 0\n1000-5000 rw-p 0 00:00 0\n4000-5000 rw-p 0 00:00 0\n")
  expect maps.backing(Range { low: 0x2000, high: 0x5000 }) == :private
}

test "a line that isn't a mapping is refused" {
  expect Maps.parse(each("x", "1000 rw-p", "2000-1000 rw-p", "1000-z rw-p")) fails UnknownFormat {}
}

// A small world: six addresses, each with a line of its own unless it's a hole.
table Cell | flags: Str | name: Str {
  hole     | ""         | ""
  guard    | "---p"     | ""
  code     | "r-xs"     | "/opt/ecu"
  heap     | "rw-p"     | "[heap]"
  shared   | "rw-s"     | "/dev/zero (deleted)"
  main     | "rw-p"     | "[stack]"
}

fn expected_backing(cells: [Cell]) -> Backing {
  // The main stack can grow into what's below it, as far as the next writable memory.
  used_from = cells.find_where(cell => cell is :heap | :shared | :main) else return :missing
  if used_from > 0 and not cells.has(:main) { return :missing }
  if cells[used_from..].any(cell => cell is :hole | :guard | :code) { return :missing }
  if cells.has(:shared) { :shared } else { :private }
}

fn listing_of(memory: [Cell]) -> Text {
  var text = ""
  for at, cell in memory {
    if cell is not :hole {
      text.add("{at}-{at + 1} {cell.flags} 0 00:00 0   {cell.name}\n")
    }
  }

  text
}

test "any listing and range agree with a look at every address" (memory: [Cell; 6]) {
  // Private memory that's right below the main stack is taken for a part of it.
  var cells = memory
  for at in reverse 0..5 {
    if cells[at] is :heap and cells[at + 1] is :main { cells[at] = :main }
  }

  maps = Maps.parse(listing_of(memory))
  for low in 0..6 {
    for high in low + 1..=6 {
      expect maps.backing(Range { low, high }) == expected_backing(cells[low..high])
      expect maps.main_depth(Range { low, high })
        == cells[low..high].find(:main).map(at => high - low - at)
    }
  }
}

test "a stack is only said to be unmapped if it has a hole" (memory: [Cell; 6]) {
  maps = Maps.parse(listing_of(memory))
  for low in 0..6 {
    for high in low + 1..=6 {
      expect maps.loss(Range { low, high })
        == if memory[low..high].has(:hole) { Loss.unmapped } else { Loss.protected }
    }
  }
}

fn main_loss(cells: [Cell]) -> Loss {
  var parts = List<Range>()
  for at, cell in cells {
    if cell is :main { parts.push(Range { low: at, high: at + 1 }) }
  }

  Maps.parse(listing_of(cells)).main_loss(Range { low: 0, high: cells.size }, parts)
}

test main_loss {
  [:hole, :heap, :hole, :main]   => :intruded
  [:hole, :heap, :guard, :main]  => :intruded
  [:hole, :main, :guard, :main]  => :protected
  [:guard, :hole, :main, :guard] => :protected
  [:hole, :main, :hole, :main]   => :unmapped
}
