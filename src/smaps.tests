const listing = """
  00001000-00002000 rw-p 00000000 fe:00 247026   /opt/my lo
  Locked:                0 kB
  VmFlags: rd wr mr mw me ac
  00002000-00004000 rw-p 00000000 00:00 0
  Size:                  8 kB
  VmFlags: rd wr mr mw me gd lo ac
  00004000-00005000 rw-p 00000000 00:00 0        [stack]
  VmFlags: rd wr mr mw me gd lo lf ac
  ffffffffff600000-ffffffffff601000 --xp 00000000 00:00 0  [vsyscall]
  VmFlags: ex

  """

fn is_locked_at(address: Int) -> Bool { is_locked(parse(listing), address) }

test is_locked_at {
  0x1fff => false
  0x2000 => true
  0x3fff => true
  0x4000 => false
}

expect (main_parts(parse(listing)) else panic("two grow down")).map(range => range.low)
  == [0x2000, 0x4000]

expect main_parts(parse(listing.replace(" gd", ""))) is none
