const line = "7 (a) b (c) S 5 6 4 34816 9 4194368 1 0 0 0 0 0 0 0 20 0 1 0 1234 2 3 18446744073709551615 4 5 8192 0 0 0 0 0 0 0 0 0 17 3 0 0 0 0 0 6 7 8 9 10 11 12 0\n"

fn identity_in(text: Str) -> Identity { parse_stat(text)?.identity else panic("it's well formed") }

test "a process's state is read, whatever its name" {
  expect identity_in(line)
    == Identity { start_time: 1234, has_called_exec: false, stack_start: 8192 }
  expect parse_stat(each("", "7 (a)", line[..60], line.replace("1234", "x"))) is none
}

test "so is its place at a terminal" {
  running = parse_stat(line) else panic("it's well formed")
  expect (running.parent, running.group, running.foreground_group) == (5, 6, 9)
  expect running.stop_signal is none
  expect parse_stat(line.replace("34816 9", "0 -1"))?.foreground_group is none
  expect parse_stat(line.replace(") S", ") T").replace("12 0\n", "12 22\n"))?.stop_signal == 22
}

test "a program is over after an exec, or when its ID is used again" {
  (from, to) =
    each(("4194368", "4194304"), (" 8192 ", " 4096 "), (" 8192 ", " 0 "), ("1234", "1235"))
  expect not identity_in(line).is_still(identity_in(line.replace(from, to)))
}

test "a program outlives its main thread" {
  later = each(line, line.replace("4194368", "4194372").replace(" 8192 ", " 0 "))
  expect identity_in(line).is_still(identity_in(later))
}
