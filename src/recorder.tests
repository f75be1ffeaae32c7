// These tests give the recorder a made-up /proc, for what the scripts in test/ can't make a real
// kernel do on cue.
import system { FakeDisk }
import unix { FileControl, FileInfo }
import ./page_table { FakePageTable, PageTables }
import ./runs { Status }

with Fs, Disk, FileInfo, FileControl = FakeDisk.new(), PageTables = FakePageTable {}

const present: u64 = 0x8180_0000_0012_3456
const swapped: u64 = 0x4080_0000_0000_0420

// Starts process 7, with 256 MiB to put stacks in, from page 0x10 up to page 0x10010.
fn start() {
  PageTables.is_alive = true
  PageTables.by_page = Map()
  Fs.files["/proc/7/maps"] = copy "10000-10010000 rw-p 00000000 00:00 0\n".bytes
}

fn Recorder.results(take self) -> List<(Text, Status, Int?)> {
  @into_measurements().map(stack => (stack.task, stack.status, stack.depth))
}

test "a page that has been swapped out still counts, in any batch of a large stack" {
  deepest = each(0x11, 0x200f, 0x2010, 0x1000f)
  var recorder = Recorder.new(4096)
  start()
  recorder.handle(7, "task 10000 10010000 can")
  PageTables.by_page[deepest] = each(present, swapped)
  if each(false, true) { recorder.sample() }
  PageTables.by_page[deepest] = swapped
  recorder.handle(7, "done 10000")
  expect recorder.results() == [("can", :measured, (0x10010 - deepest) * 4096)]
}

test "a stack that's all present or swapped out at the start is unmeasurable" {
  var recorder = Recorder.new(4096)
  start()
  for page in 0x10..0x12 { PageTables.by_page[page] = each(present, swapped) }
  recorder.handle(7, "task 10000 12000 can")
  recorder.handle(7, "exit")
  expect recorder.results() == [("can", :fully_present, none)]
}

test "a process ID that's used again doesn't complete the dead process's stack" {
  var recorder = Recorder.new(4096)
  start()
  recorder.handle(7, "task 10000 20000 can")
  PageTables.by_page[0x1e] = present
  recorder.sample()
  PageTables.is_alive = false
  recorder.sample()

  start()
  PageTables.by_page[0x18] = present
  recorder.handle(7, "done 10000")
  expect recorder.results() == [("can", :unfinished, 8192)]
}

test "a process that dies as it announces has its stack measured, and isn't counted as alive" {
  var recorder = Recorder.new(4096)
  recorder.handle(7, "task 10000 20000 worker")
  recorder.handle(8, "task 10000 20000 worker")

  cut_short = Measurement { task: "worker", size: 65536, copies: 1, status: :unfinished, depth: 0 }
  expect recorder.into_measurements() == [cut_short, cut_short]
}

test "a page table that can't be read fails the run" {
  var recorder = Recorder.new(4096)
  start()
  recorder.handle(7, "task 10000 20000 can")
  PageTables.is_unreadable = true
  expect recorder.handle(7, "done 10000") fails error.Error { .. }
  expect recorder.sample() fails error.Error { .. }
}
