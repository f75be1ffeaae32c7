test "each message is read" {
  expect parse("task 7f00 0x8F00 CAN rx")
    == :task("CAN rx", Range { low: 0x7f00, high: 0x8f00 }, Owner {})
  expect parse("done 7f00") == :done(0x7f00)
  expect parse("exit") == :exit
  expect parse("stack 0 0 1 2 a") == parse("task 1 2 a")
  expect parse("stack b c 1 2 a")
    == :task("a", Range { low: 1, high: 2 }, Owner { thread: 11, library: 12 })
  expect parse("unload c") == :unload(12)
  expect parse("forking a b") == :forking(10, 11)
  expect parse("forked a 0") == :forked(10, false)
  expect parse("forked a b") == :forked(10, true)
  expect parse("child a") == :child(10)
}

test "a wrong message says what's wrong" {
  expect parse(each("", "exit now", "done", "task 1 2", "TASK 1 2 a")) fails :unknown_message
  expect parse(
    each("stack 1", "stack 1 2 a", "forking 1", "forked 1", "child")
  ) fails :unknown_message
  expect parse(each("done -1", "done 0x", "task 1 ffffffffffffffff a")) fails :bad_address
  expect parse(each("task 2 2 a", "task 2 1 a")) fails :empty_range
  expect parse(each("task 1 2 ", "task 1 2 a\tb")) fails :bad_name
}
