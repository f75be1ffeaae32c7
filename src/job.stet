// The test build's processes, and their place at the terminal.
import error
import exec { Exec }
import system
import tasks
import unix { Process, ProcessControl, SignalKind }
import ./proc
import ./runs { Outcome }

// A job is a tree with a process group of its own, except in a terminal's foreground. A tree can't
// be given the terminal, so there the job shares the recorder's group, and Ctrl-C reaches them
// both. The recorder then has to find the job's other processes itself.
pub type Job { child: exec.Child, place: Place }

type Place = no_terminal | background | foreground

fn own_place() -> Place {
  own = proc.stat(Process.pid()) else fail error.other("the recorder can't find itself in /proc")
  foreground_group = own.foreground_group else return :no_terminal
  if foreground_group == own.group { :foreground } else { :background }
}

pub fn Job.start(program: Str, command: exec.Command, take settings: List<exec.EnvVar>) -> Job {
  place = own_place()
  if place is :foreground and Exec.adopt_orphans() is :failed(reason) {
    fail error.other("can't keep track of the processes of {program}: {reason}")
  }

  group: exec.ProcessGroup = if place is :foreground { :inherit } else { :tree(0s) }
  options = exec.Start { input: :inherit, output: :inherit, error: :inherit, group, settings }
  match exec.start(command, options) {
    :started(child) => Job { child, place }
    :not_runnable => fail error.other("{program} isn't a program")
    :failed(reason) => fail error.other("can't start {program}: {reason}")
  }
}

// The kernel sends these to a group that reads a terminal, or sets its mode, in the background.
fn is_terminal_stop(signal: Int) -> Bool { SignalKind.of_number(signal) is some(:ttin | :ttou) }

// Some process of the job is waiting for the terminal, which nobody will give it.
pub data NeedsTerminal {}

pub NeedsTerminal is Shown {
  fn text(self) -> LogLine {
    "the program was stopped for using the terminal from the background, so it can't be recorded"
  }
}

pub type Change = ended(Outcome) | needs_terminal

// Returns none if it's canceled, which loses nothing.
pub fn Job.wait(self) -> Change? {
  loop {
    match Exec.wait(@child) {
      :exited(code) => return :ended(:exited(code))
      :killed(signal) => return :ended(:killed(signal))
      :stopped(signal) => if is_terminal_stop(signal) { return :needs_terminal }
      :closed => panic("nothing waits for a job that has ended")
      else => return none
    }
  }
}

fn reap_orphans() {
  while Exec.reap() is :exited(_, _) | :killed(_, _) {}
}

// Fails if the terminal has stopped a process that `wait` doesn't hear of. It also frees the IDs of
// adopted processes that have ended.
pub fn Job.check(self) {
  if @place is :no_terminal { return }
  if @place is :foreground { reap_orphans() }

  for _, process in proc.families([Process.pid()]) {
    if process.stop_signal is some(signal) and is_terminal_stop(signal) { fail NeedsTerminal {} }
  }
}

fn Job.orphans(self) -> List<Int> {
  if @place is not :foreground { return [] }
  match Exec.adopted() {
    :ok(pids) => pids
    :failed(reason) => fail error.other("can't list the program's processes: {reason}")
  }
}

// Sends SIGTERM. A process that misses it is left to `kill`.
pub fn Job.terminate(self) {
  if @place is not :foreground {
    _ = Exec.signal(@child, :term, true)
    return
  }

  for pid, _ in proc.families([Exec.pid(@child)] + @orphans()) {
    _ = ProcessControl.signal(pid, :term)
  }
}

pub fn Job.is_running(self) -> Bool { not Exec.has_ended(@child) or not @orphans().is_empty() }

// Ends all that's left of the job, even in a canceled task.
pub fn Job.kill(self) {
  _ = exec.stop(@child, :kill, 0s)
  if @place is :foreground {
    exec.stop_adopted(:kill, 0s) catch e {
      Log.line("stackdepth: can't end all of the program's processes: {e}")
    }

    reap_orphans()
  }
}
