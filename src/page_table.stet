// Reads /proc/PID/pagemap at an offset. page_table.c answers the port, because std opens a file in
// /proc only if every user may read it. The module has to be `trusted`, since the kernel shows no
// other process's page table to a sandbox.

pub data Errno { number: Int }

// It stays with the address space that it was opened on, even if the process ID is used again.
pub foreign type PageTable

pub port PageTables {
  open(thread_id: Int) readonly -> PageTable fails Errno

  // Returns the entries of `count` pages from number `first` on. There are fewer at the end of user
  // space, and none once the address space has been freed.
  PageTable.entries(self, first: Int, count: Int) readonly -> List<u64> fails Errno
    require 0 <= first <= 1 << 56, 0 < count <= 1 << 20
}
