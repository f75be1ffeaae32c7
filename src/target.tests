test "each form of line is read, in any order" {
  lines = [
    "# Body controller",
    "ram 196608",
    "task 90112 1 can_rx",
    "task 16384 4 diag worker",
    "margin 50% can_rx",
    "host main",
  ]

  expect Target.parse(each(lines.join("\n"), lines.reversed().join("\n"))) == Target {
    tasks: Map.of_pairs([
      ("can_rx", Stacks { size: 90112, count: 1, margin: :percent(50) }),
      ("diag worker", Stacks { size: 16384, count: 4 }),
    ]),
    hosts: Set.of(["main"]),
    ram: 196608,
  }
}

test "white space, blank lines, comments and a byte-order mark are ignored" {
  text = each(
    " \ttask \t 8\t2  can \t\r\n",
    "\r\n \n\t# task 1 1 log\ntask 8 2 can\r",
    "\u{c}task 008 2 can\u{b}\r\r\n#",
    "\u{feff}task 8 2 can",
  )

  expect Target.parse(text) == Target.parse("task 8 2 can")
}

test "a name is the rest of its line, as it's written" {
  name: Text = each("diag  worker", "a\tb", "can # rx", "#1", "7", "host", "Tür")
  target = Target.parse("task 8 2 {name}\nmargin 0 {name}")
  expect target.tasks == Map.of_pairs([(name, Stacks { size: 8, count: 2, margin: :bytes(0) })])
}

test "only a comment may be in another encoding" {
  latin: [u8] = [0xfc]
  expect Target.parse(concat(["task 8 2 can\n# T", latin, "r"])) == Target.parse("task 8 2 can")
  expect Target.parse(concat(["task 8 2 T", latin, "r"])) fails BadTarget.line(1, :not_utf8)
}

test "numbers go from 1 to 4294967296, in decimal" {
  limit: Amount = each(1, 4294967296)
  target = Target.parse("task {limit} {limit} can\nram {limit}")
  expect target.tasks.get("can") == Stacks { size: limit, count: limit } and target.ram == limit

  bad = each("0", "4294967297", "18446744073709551617", "-1", "+1", "0x10", "1_000", "4K", "1.0")
  expect Target.parse(
    each("task {bad} 1 can", "task 1 {bad} can", "ram {bad}")
  ) fails BadTarget.line(1, :bad_amount)
}

test "a line of no known form is refused, and ignored lines count toward its number" {
  line = each("task", "task 8", "task 8 2 ", "host\t", "margin 5%", "ram", "Host a", "stack 8 2 a")
  expect Target.parse("# ECU\r\n\ntask 8 2 can\n{line}\n") fails BadTarget.line(4, :unknown_form)
}

fn refusal(text: Str) -> BadTarget? {
  _ = Target.parse(text) catch e { return e }
  none
}

test refusal {
  "ram 8 bytes"                        => :line(1, :bad_amount)
  "task 8 2 a\nmargin 10001% a"        => :line(2, :bad_margin)
  "task 8 2 a\nmargin 4294967297 a"    => none
  "ram 8\ntask 8 2 a\nram 8"           => :line(3, :second_ram)
  "task 8 2 a\ntask 8 2 a"             => :line(2, :second_listing)
  "task 8 2 a\nhost a"                 => :line(2, :second_listing)
  "host a\ntask 8 2 a"                 => :line(2, :second_listing)
  "host a\nhost a"                     => :line(2, :second_listing)
  "margin 1 a\ntask 8 2 a\nmargin 1 a" => :line(3, :second_margin)
  "margin 1 c\nmargin 1 b\ntask 8 2 a" => :line(1, :stray_margin)
  "task 8 2 a\nhost b\nmargin 1 b"     => :line(3, :stray_margin)
  "margin 1 a"                         => :line(1, :stray_margin)
  "margin 1 a\ntask 8K 2 a"            => :line(2, :bad_amount)
  ""                                   => :no_tasks
  "# task 8 2 a\nhost b\nram 8"        => :no_tasks
}
