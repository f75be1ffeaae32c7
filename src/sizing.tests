test suggested_size {
  8192, :percent(0), 4096   => 8192
  8192, :percent(25), 4096  => 12288
  16384, :percent(25), 4096 => 20480
  16385, :percent(25), 4096 => 24576
  8192, :bytes(4096), 4096  => 12288
  8192, :bytes(4097), 4096  => 16384
  8192, :percent(25), 65536 => 65536
  0, :percent(25), 4096     => 4096
}

test "a percentage is rounded up" {
  expect Margin.percent(25).bytes_for(1) == 1
  expect Margin.percent(10).bytes_for(4096) == 410
}

test "the largest depth and margin don't overflow" {
  expect suggested_size(1 << 56, :percent(10_000), 4096) == 101 << 56
  expect suggested_size(1 << 56, :bytes(1 << 56), 4096) == 1 << 57
}

test "a margin is read as a percentage or as bytes" {
  expect Margin.read("25%") == :percent(25)
  expect Margin.read("2048") == :bytes(2048)
  expect Margin.read(each("", "%", "-1", "-1%", "1.5%", "4K", "10001%")) is none
}
