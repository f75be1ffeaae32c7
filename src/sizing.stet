// Turns a depth into a suggested stack size.

// A number of bytes in one address space. No Linux process has more than 2^56.
pub type Bytes = Int where 0 <= it <= 1 << 56
pub type PageSize = Int where 1 <= it <= 1 << 30
pub type Percent = Int where 0 <= it <= 10_000

// The room to leave beyond the deepest use: a share of that depth, or a fixed amount.
pub type Margin = percent(Percent) | bytes(Bytes)

pub Margin is Shown {
  fn text(self) -> Text {
    match self {
      :percent(percent) => "{percent}%"
      :bytes(bytes) => "{bytes}"
    }
  }
}

pub Margin is FromText {
  misfit = "must be a number of bytes, or a percentage from 0% to 10000%"

  fn read(text: Str) -> Margin? {
    if text.strip_suffix("%") is some(digits) {
      return :percent(try Percent.of(try digits.parse_digits(10)))
    }

    :bytes(try Bytes.of(try text.parse_digits(10)))
  }
}

// Whether `size` has room for `depth` and the margin, with nothing rounded.
pub spec fn has_room(size: Int, depth: Int, margin: Margin) -> Bool {
  match margin {
    :percent(percent) => size * 100 >= depth * (100 + percent)
    :bytes(bytes) => size >= depth + bytes
  }
}

// The margin for this depth, rounded up to a whole byte.
pub fn Margin.bytes_for(self, depth: Bytes) -> Int {
  claim 0 <= result <= 100 << 56
  claim has_room(depth + result, depth, self) and not has_room(depth + result - 1, depth, self)

  match self {
    // Splitting the depth keeps the product inside an Int.
    :percent(percent) => depth / 100 * percent + (depth % 100 * percent + 99) / 100
    :bytes(bytes) => bytes
  }
}

pub fn suggested_size(depth: Bytes, margin: Margin, page_size: PageSize) -> Int {
  claim result % page_size == 0
  claim has_room(result, depth, margin)

  // No page is wasted.
  claim result == page_size or not has_room(result - page_size, depth, margin)

  // Whatever the margin, the task that was observed fits, and no task is left without a stack.
  claim result >= depth and result >= page_size

  max((depth + margin.bytes_for(depth)).ceil_div(page_size), 1) * page_size
}
