const listing = """
  00001000-00002000 r-xp 00000000 fe:00 247026   /opt/my ecu
  00002000-00004000 rw-p 00001000 fe:00 247026   /opt/my [stack]
  00004000-00008000 rw-p 00000000 00:00 0
  00008000-00009000 ---p 00000000 00:00 0
  00009000-0000c000 rw-p 00000000 00:00 0
  0000c000-0000e000 rw-s 00000000 00:01 1027     /dev/zero (deleted)
  00030000-00034000 rw-p 00000000 00:00 0        [stack]
  ffffffffff600000-ffffffffff601000 --xp 00000000 00:00 0  [vsyscall]

  """

fn backing_of(low: Address, high: Address) -> Backing {
  Maps.parse(listing).backing(Range { low, high })
}

test backing_of {
  0x9000, 0xc000   => :private
  0x9010, 0x9020   => :private
  0x3000, 0x5000   => :private  // across two mappings
  0x20000, 0x33000 => :private  // the main stack, with room to grow
  0xb000, 0xd000   => :shared
  0x8000, 0xc000   => :missing  // with its guard page
  0x1000, 0x3000   => :missing
  0xd000, 0xf000   => :missing
  0x30000, 0x35000 => :missing
  0x20000, 0x30000 => :missing
}

test "a mapping that's listed again after a merge" {
  maps =
    Maps.parse("2000-3000 rw-p 0 00:00 0\n1000-5000 rw-p 0 00:00 0\n4000-5000 rw-p 0 00:00 0\n")
  expect maps.backing(Range { low: 0x2000, high: 0x5000 }) == :private
}

test "a line that isn't a mapping is refused" {
  expect Maps.parse(each("x", "1000 rw-p", "2000-1000 rw-p", "1000-z rw-p")) fails UnknownFormat {}
}
