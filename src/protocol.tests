test "each message is read" {
  expect parse("task 7f00 0x8F00 CAN rx") == :task("CAN rx", Range { low: 0x7f00, high: 0x8f00 })
  expect parse("done 7f00") == :done(0x7f00)
  expect parse("exit") == :exit
}

test "a wrong message says what's wrong" {
  expect parse(each("", "exit now", "done", "task 1 2", "TASK 1 2 a")) fails :unknown_message
  expect parse(each("done -1", "done 0x", "task 1 ffffffffffffffff a")) fails :bad_address
  expect parse(each("task 2 2 a", "task 2 1 a")) fails :empty_range
  expect parse(each("task 1 2 ", "task 1 2 a\tb")) fails :bad_name
}
