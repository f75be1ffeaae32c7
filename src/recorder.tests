// The scripts in test/ record real programs. This is for a race that they can't cause on cue.
import system { FakeDisk }
import unix { FileControl, FileInfo }

// This machine's /proc is empty, as if every process had gone.
with Fs, Disk, FileInfo, FileControl = FakeDisk.new()

// No real process has an ID this high.
const dead_pid = 1 << 30

test "a process that dies as it announces has its stack measured, and isn't counted as alive" {
  var recorder = Recorder.new(4096)
  recorder.handle(dead_pid, "task 10000 20000 worker")
  recorder.handle(dead_pid + 1, "task 10000 20000 worker")

  cut_short = Measurement { task: "worker", size: 65536, copies: 1, status: :unfinished, depth: 0 }
  expect recorder.into_measurements() == [cut_short, cut_short]
}
