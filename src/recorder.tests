// These tests give the recorder a made-up /proc, for what the scripts in test/ can't make a real
// kernel do on cue.
import system { FakeDisk }
import unix { FileControl, FileInfo }
import ./page_table { FakePageTable, PageTables }
import ./runs { Status }

with Fs, Disk, FileInfo, FileControl = FakeDisk.new(), PageTables = FakePageTable {}

const present: u64 = 0x8180_0000_0012_3456
const swapped: u64 = 0x4080_0000_0000_0420
const unwritten: u64 = 0xa180_0000_0012_3456

fn set_start_time(pid: Int, time: Int) {
  Fs.files["/proc/{pid}/stat"] =
    concat(["{pid} (ecu) S", " 0".repeat(18), " {time}", " 0".repeat(30)])
}

// Starts process 7, with 256 MiB to put stacks in, from page 0x10 up to page 0x10010.
fn start() {
  PageTables.is_alive = true
  PageTables.by_page = Map()
  set_start_time(7, 100)
  Fs.files["/proc/7/maps"] = copy "10000-10010000 rw-p 00000000 00:00 0\n".bytes
}

fn Recorder.results(take self) -> List<(Text, Status, Int?)> {
  @into_measurements().map(stack => (stack.task, stack.status, stack.depth))
}

test "a page that has been swapped out still counts, in any batch of a large stack" {
  deepest = each(0x11, 0x200f, 0x2010, 0x1000f)
  var recorder = Recorder.new(4096)
  start()
  recorder.handle(7, "task 10000 10010000 can")
  PageTables.by_page[deepest] = each(present, swapped)
  if each(false, true) { recorder.sample() }
  PageTables.by_page[deepest] = swapped
  recorder.handle(7, "done 10000")
  expect recorder.results() == [("can", :measured, (0x10010 - deepest) * 4096)]
}

test "a stack that's all present or swapped out at the start is unmeasurable" {
  var recorder = Recorder.new(4096)
  start()
  for page in 0x10..0x12 { PageTables.by_page[page] = each(present, swapped, unwritten) }
  recorder.handle(7, "task 10000 12000 can")
  recorder.handle(7, "exit")
  expect recorder.results() == [("can", :fully_present, none)]
}

test "so is one whose last page alone is there, even if it's still a file's" {
  var recorder = Recorder.new(4096)
  start()
  PageTables.by_page[0x10] = each(present, swapped, unwritten)
  recorder.handle(7, each("task 10000 12000 can", "task 10100 12000 can"))
  recorder.handle(7, "exit")
  expect recorder.results() == [("can", :last_present, none)]
}

test "a process ID that's used again doesn't complete the dead process's stack" {
  var recorder = Recorder.new(4096)
  start()
  recorder.handle(7, "task 10000 20000 can")
  PageTables.by_page[0x1e] = present
  recorder.sample()
  PageTables.is_alive = false
  recorder.sample()

  start()
  PageTables.by_page[0x18] = present
  recorder.handle(7, "done 10000")
  expect recorder.results() == [("can", :unfinished, 8192)]
}

test "nor does it if that process's memory lives on in another" {
  var recorder = Recorder.new(4096)
  start()
  recorder.handle(7, "task 10000 20000 can")
  set_start_time(7, 200)
  PageTables.by_page[0x18] = present
  if each(false, true) { recorder.sample() }
  recorder.handle(7, "done 10000")
  expect recorder.results() == [("can", :unfinished, 0)]
}

test "a process that dies as it announces has its stack measured, and isn't counted as alive" {
  var recorder = Recorder.new(4096)
  recorder.handle(7, "task 10000 20000 worker")
  recorder.handle(8, "task 10000 20000 worker")

  cut_short = Measurement { task: "worker", size: 65536, copies: 1, status: :unfinished, depth: 0 }
  expect recorder.into_measurements() == [cut_short, cut_short]
}

test "a page table that can't be read fails the run" {
  var recorder = Recorder.new(4096)
  start()
  recorder.handle(7, "task 10000 20000 can")
  PageTables.is_unreadable = true
  expect recorder.handle(7, "done 10000") fails error.Error { .. }
  expect recorder.sample() fails error.Error { .. }
}

test "no message that an exec overtook ends the run, or changes the new program's measurement" {
  var recorder = Recorder.new(4096)
  start()
  recorder.handle(7, "task 10000 20000 can")
  recorder.handle(7, "exit")
  PageTables.is_alive = false
  recorder.sample()

  // The new program has nothing, or only a part, of what the old one announced.
  start()
  overtaken = each("task 20000000 20010000 can", "task 0 20000 can", "done 10000", "exit")
  for _ in 0..each(1, 2) { recorder.handle(7, overtaken) }
  recorder.handle(7, "task 30000 40000 can")
  PageTables.by_page[0x1e] = present
  PageTables.by_page[0x3d] = present
  recorder.handle(7, "exit")

  var stacks = recorder.into_measurements()
  expect stacks.pop() == Measurement { task: "can", size: 65536, status: :measured, depth: 12288 }
  cut_short = stacks[1..]
  expect cut_short.is_empty() == (not overtaken.starts_with("task"))
  expect cut_short.all(stack => stack.status is :unfinished and stack.depth == 0)
}

test "a range that isn't writable ends the run, even if another process has gone" {
  var recorder = Recorder.new(4096)
  start()
  Fs.files["/proc/8/maps"] = copy "10000-20000 rw-p 00000000 00:00 0\n".bytes
  set_start_time(8, 100)
  recorder.handle(8, "exit")
  PageTables.is_alive = false
  recorder.sample()

  start()
  expect recorder.handle(7, "task 0 20000 can") fails error.Error { .. }
}

test "so does one from a program that a forked child has become" {
  var recorder = Recorder.new(4096)
  recorder.handle(8, "forking f a")
  start()
  recorder.handle(7, "child f")
  PageTables.is_alive = false
  recorder.sample()

  start()
  expect recorder.handle(7, "task 0 20000 can") fails error.Error { .. }
}
