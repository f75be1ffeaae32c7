// The `record` command: runs a test build, measures the stacks that it announces, and saves them.
import error
import exec
import file_changes
import io
import sockets
import system { unquoted_line }
import tasks
import unix { Machine }
import ./inbox { Inbox }
import ./job { Job, NeedsTerminal }
import ./recorder { Recorder }
import ./runs { Name, Outcome, Run }
import ./sizing { PageSize }

pub data Plan {
  scenario: Name,
  program: Text,
  arguments: List<Text>,
  interval: Duration,
  duration: Duration?,
}

// How long a program has to obey SIGTERM before it's killed.
const shutdown_time = 2s

// The time between checks that the program isn't being held up.
const check_interval = 250ms

fn host_page_size() -> PageSize {
  :ok(memory) = Machine.memory() else fail error.other("can't find out the page size")
  PageSize.of(memory.page) else panic("no machine has pages over 1 GiB")
}

const cache_size_tunable = "glibc.pthread.stack_cache_size"

// glibc would give a new thread an ended one's stack, which may be larger and is partly touched.
fn without_stack_reuse(tunables: Str) -> Text {
  if tunables.split(':').any(each => each.starts_with("{cache_size_tunable}=")) { return tunables }
  if tunables.is_empty() { "{cache_size_tunable}=0" } else { "{tunables}:{cache_size_tunable}=0" }
}

fn start(plan: Plan, socket: Path) -> Job {
  Job.start(plan.program, exec.any_program(plan.program, plan.arguments), [
    exec.any_env("STACKDEPTH_SOCKET", "{socket}"),
    exec.any_env("GLIBC_TUNABLES", without_stack_reuse(Env.get("GLIBC_TUNABLES") else "")),
  ])
}

// Answers the program's messages until it ends, or returns none if it's still running at
// `deadline`.
fn serve(
  job: Job,
  edit inbox: Inbox,
  edit recorder: Recorder,
  deadline: MonotonicTime,
) -> Outcome? {
  loop {
    (_, change, _) = tasks.race(
      () => inbox.wait(),
      () => job.wait(),
      () => tasks.sleep(deadline - Clock.monotonic()),
    )

    while inbox.next() is some(letter) {
      recorder.handle(letter.pid, letter.line)
      inbox.acknowledge(letter)
    }

    match change {
      some(:ended(outcome)) => return outcome
      some(:needs_terminal) => fail NeedsTerminal {}
      none => if tasks.is_canceled() { fail error.other("interrupted") }
    }

    if Clock.monotonic() >= deadline { return none }
  }
}

// What a program does as it shuts down isn't part of the scenario, but its messages need answers.
fn shut_down(job: Job, edit inbox: Inbox) {
  job.terminate()
  deadline = Clock.monotonic() + shutdown_time
  while job.is_running() and Clock.monotonic() < deadline and not tasks.is_canceled() {
    _ = tasks.race(() => inbox.wait(), () => tasks.sleep(10ms))
    while inbox.next() is some(letter) { inbox.acknowledge(letter) }
  }
}

// `resumes` has a signal for each time that the recorder has been paused.
fn watch(
  plan: Plan,
  job: Job,
  edit inbox: Inbox,
  edit recorder: Recorder,
  resumes: sockets.SignalQueue,
) -> Outcome {
  var now = Clock.monotonic()
  var end = now + (plan.duration else forever)
  var next_sample = now + plan.interval, next_check = now + check_interval
  loop {
    deadline = min(min(next_sample, next_check), end)
    if serve(job, edit inbox, edit recorder, deadline) is some(outcome) { return outcome }
    before = replace(edit now, Clock.monotonic())

    // The program may have been waiting for the recorder, and is owed that time.
    if resumes.next(wait: 0s) is not none { end = end + (now - before) }

    // A full inbox either clears soon, or fails its check.
    if now >= end and inbox.is_full() { end = now + check_interval }

    if now >= min(next_check, end) {
      job.check()
      inbox.check()
      next_check = Clock.monotonic() + check_interval
    }

    if now >= end { break }
    if now >= next_sample {
      recorder.sample()
      next_sample = Clock.monotonic() + plan.interval
    }
  }

  recorder.finish_all()
  shut_down(job, edit inbox)
  :stopped
}

fn measure(plan: Plan, socket: Path) -> Run {
  page_size = host_page_size()
  var inbox = Inbox.open(socket), recorder = Recorder.new(page_size)
  job = start(plan, socket)
  outcome = sockets.receive_signals(
    [:cont],
    resumes => watch(plan, job, edit inbox, edit recorder, resumes),
  ) catch e {
    job.kill()
    fail e
  }

  job.kill()
  stacks = recorder.into_measurements()
  if stacks.is_empty() {
    fail error.other(
      "{plan.program} {unquoted_line(outcome.failure() else "ended")} without announcing a stack"
    )
  }

  Run { scenario: plan.scenario, page_size, outcome, stacks }
}

// Linux's `sun_path` has room for this many bytes, and a zero.
const max_socket_path = 107

// Whether a program can connect to this path, whatever its working folder is.
fn is_reachable(socket: Str) -> Bool { socket.starts_with("/") and socket.size <= max_socket_path }

// Calls `f` with a path in a private folder, which is in /tmp if $TMPDIR won't do.
fn with_socket_path<E>(f: fn(Path) -> Run fails E | io.Error) -> Run {
  io.with_temp_folder(folder => {
    if is_reachable("{folder}/socket") { return f("{folder}/socket") }
    file_changes.with_temp_folder_in("/tmp", (name, _) => f("/tmp/{name}/socket"))
  })
}

data Writable {}

// Tries a save and gives it up, so that a wrong path is found before a long run and not after it.
fn check_writable(out: Path) {
  io.save_with(out, _ => fail Writable {}) catch Writable {} {}
}

// Returns true if the scenario ran to its end.
pub fn save(plan: Plan, out: Path) -> Bool {
  check_writable(out)

  // A signal ends the program under test and removes the socket, and nothing is saved.
  (run, signal) = sockets.until_signal([:int, :term, :hup], 5s, () => {
    with_socket_path(socket => measure(plan, socket))
  })

  // Ctrl-C may have ended the program before `measure` noticed it.
  if signal is some(kind) {
    Signals.exit_with_signal(kind)
    fail error.other("interrupted")
  }

  io.save(out, run.encode())
  failure = run.outcome.failure() else return true
  Log.line("stackdepth: {plan.program} {unquoted_line(failure)}")
  false
}
