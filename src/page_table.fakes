// A page table that a test fills in. There's only one, since a fake can't tell handles apart.
pub shared type FakePageTable {
  pub is_alive: Bool = false,
  pub is_unreadable: Bool = false,
  pub by_page: Map<Int, u64> = Map(),  // Any other page is absent.
}

pub FakePageTable is PageTables {
  fn open(self, _thread_id: Int) -> PageTable fails Errno {
    if not @is_alive { fail Errno { number: 2 } }
    PageTable { number: 0 }
  }

  fn entries(self, _table: PageTable, first: Int, count: Int) -> List<u64> fails Errno {
    if @is_unreadable { fail Errno { number: 5 } }
    if @is_alive { List.filled_by(count, at => @by_page.get(first + at) else 0) } else { [] }
  }
}
