// Entries as the kernel writes them. A file's page is one that nobody has written to.
table Page    | entry: u64            | is_there: Bool | is_used: Bool {
  absent      | 0                     | false          | false
  soft_dirty  | 0x0080_0000_0000_0000 | false          | false
  guard       | 0x4400_0000_0000_009f | false          | false
  file        | 0xa180_0000_0012_3456 | true           | false
  moving_file | 0x6080_0000_0000_041d | true           | false
  present     | 0x8180_0000_0012_3456 | true           | true
  swapped     | 0x4080_0000_0000_0420 | true           | true
}

fn survey_of(memory: [Page], low: Address, high: Address, page_size: PageSize = 4096) -> Survey? {
  survey(
    Range { low, high },
    page_size,
    (first, count) => memory[first..first + count].map(page => page.entry),
  )
}

test "the deepest touched page counts, even past untouched ones" {
  memory: [Page] = [:absent, :present, :absent, :absent, :present]
  expect survey_of(memory, 0, 20480) == Survey { depth: 16384, is_fully_present: false }
}

test "a swapped page counts as touched, and a guard page doesn't" {
  expect survey_of([:guard, :swapped, :present], 0, 12288)?.depth == 8192
  expect survey_of([:swapped, :present], 0, 8192)
    == Survey { depth: 8192, is_fully_present: true, is_last_present: true }
}

test "a stack that takes several reads" {
  var memory = List.filled(20_000, Page.absent)
  deepest = each(0, 8191, 8192, 16_384, 19_999)
  memory[deepest] = :swapped
  memory[19_999] = :present
  expect survey_of(memory, 0, 20_000 * 4096)?.depth == (20_000 - deepest) * 4096
}

test "only the first of several reads has a shared last page" {
  var memory = List.filled(20_000, Page.absent)
  deepest = each(1, 8191, 8192, 16_384, 19_999)
  memory[0] = each(:present, :swapped)
  memory[deepest] = :present
  expect survey_of(memory, 200, 20_000 * 4096) == Survey {
    depth: (20_000 - deepest) * 4096,
    is_fully_present: false,
    is_last_present: true,
    is_shared_page_touched: true,
  }
}

test "memory that has been freed has no survey" {
  expect survey(Range { low: 0, high: 4096 }, 4096, (_, _) => none) is none
}

type Offset = Int where 0 <= it < 32

test "a survey agrees with a look at every byte" (memory: [Page; 8], a: Offset, b: Offset) {
  (low, high) = (min(a, b), max(a, b) + 1)
  is_last_shared = [0, 1, 2, 3].any(offset => not (low <= low / 4 * 4 + offset < high))
  var expected = Survey { is_last_present: memory[low / 4].is_there }
  for address in reverse low..high {
    if not memory[address / 4].is_there { expected.is_fully_present = false }
    if not memory[address / 4].is_used { continue }
    if address / 4 == low / 4 and is_last_shared {
      expected.is_shared_page_touched = true
    } else {
      expected.depth = high - address
    }
  }

  expect survey_of(memory, low, high, 4) == expected
}
