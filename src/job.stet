// The test build's processes, and their place at the terminal.
import error
import exec { Exec }
import io
import system
import tasks
import unix { Process, ProcessControl, SignalKind }
import ./proc
import ./runs { Outcome }

// What to run, and what to add to its environment. `program` is its name in messages.
pub data Launch { program: Text, command: exec.Command, settings: List<exec.EnvVar> }

fn start_child(take launch: Launch, group: exec.ProcessGroup) -> exec.Child {
  settings = take launch.settings
  options = exec.Start { input: :inherit, output: :inherit, error: :inherit, group, settings }
  match exec.start(launch.command, options) {
    :started(child) => child
    :not_runnable => fail error.other("{launch.program} isn't a program")
    :failed(reason) => fail error.other("can't start {launch.program}: {reason}")
  }
}

// The recorder's place decides which kind of job it starts.
pub type Place = no_terminal | background | foreground

pub fn own_place() -> Place {
  own = proc.stat(Process.pid()) else fail error.other("the recorder can't find itself in /proc")
  foreground_group = own.foreground_group else return :no_terminal
  if foreground_group == own.group { :foreground } else { :background }
}

// The kernel sends these to a group that reads a terminal, or sets its mode, in the background.
fn is_terminal_stop(signal: Int) -> Bool { SignalKind.of_number(signal) is some(:ttin | :ttou) }

// Some process of the job is waiting for the terminal, which nobody will give it.
pub data NeedsTerminal {}

pub NeedsTerminal is Shown {
  fn text(self) -> LogLine {
    "the program was stopped for using the terminal from the background, so it can't be recorded"
  }
}

// Fails if the terminal has stopped a process that `wait` doesn't hear of.
fn check_terminal_stops() {
  for _, process in proc.families([Process.pid()]) {
    if process.stop_signal is some(signal) and is_terminal_stop(signal) { fail NeedsTerminal {} }
  }
}

// A test build's first process, and all that it starts.
pub trait Job: Owned {
  first_process(self) -> read exec.Child

  // Fails if any of it is waiting for the terminal.
  check(self) fails NeedsTerminal | error.Error | io.Error

  // Sends SIGTERM. A process that misses it is left to `kill`.
  terminate(self) fails error.Error | io.Error

  is_running(self) -> Bool fails error.Error

  // Ends all that's left of it, even in a canceled task.
  kill(self)
}

pub type Change = ended(Outcome) | needs_terminal

// Returns none if it's canceled, which loses nothing.
pub fn Job.wait(self) -> Change? {
  loop {
    match Exec.wait(@first_process()) {
      :exited(code) => return :ended(:exited(code))
      :killed(signal) => return :ended(:killed(signal))
      :stopped(signal) => if is_terminal_stop(signal) { return :needs_terminal }
      :closed => panic("nothing waits for a job that has ended")
      else => return none
    }
  }
}

// The usual job, which has a process group of its own.
pub type TreeJob { child: exec.Child, has_terminal: Bool }

pub fn TreeJob.start(take launch: Launch, has_terminal: Bool) -> TreeJob {
  TreeJob { child: start_child(launch, :tree(0s)), has_terminal }
}

pub TreeJob is Job {
  fn first_process(self) -> read exec.Child { @child }

  fn check(self) {
    if @has_terminal { check_terminal_stops() }
  }

  fn terminate(self) { _ = Exec.signal(@child, :term, true) }

  fn is_running(self) -> Bool { not Exec.has_ended(@child) }

  fn kill(self) { _ = exec.stop(@child, :kill, 0s) }
}

// A tree can't be given the terminal, so in its foreground the job shares the recorder's group, and
// Ctrl-C reaches them both. The recorder then has to adopt the job's orphans, and find its other
// processes itself.
pub type ForegroundJob { child: exec.Child }

pub fn ForegroundJob.start(take launch: Launch) -> ForegroundJob {
  if Exec.adopt_orphans() is :failed(reason) {
    fail error.other("can't keep track of the processes of {launch.program}: {reason}")
  }

  ForegroundJob { child: start_child(launch, :inherit) }
}

fn orphans() -> List<Int> {
  match Exec.adopted() {
    :ok(pids) => pids
    :failed(reason) => fail error.other("can't list the program's processes: {reason}")
  }
}

// Frees the IDs of those that have ended.
fn reap_orphans() {
  while Exec.reap() is :exited(_, _) | :killed(_, _) {}
}

pub ForegroundJob is Job {
  fn first_process(self) -> read exec.Child { @child }

  fn check(self) {
    reap_orphans()
    check_terminal_stops()
  }

  fn terminate(self) {
    for pid, _ in proc.families([Exec.pid(@child)] + orphans()) {
      _ = ProcessControl.signal(pid, :term)
    }
  }

  fn is_running(self) -> Bool { not Exec.has_ended(@child) or not orphans().is_empty() }

  fn kill(self) {
    _ = exec.stop(@child, :kill, 0s)
    exec.stop_adopted(:kill, 0s) catch e {
      Log.line("stackdepth: can't end all of the program's processes: {e}")
    }

    reap_orphans()
  }
}
