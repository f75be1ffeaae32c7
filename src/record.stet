// The `record` command: runs a test build, measures the stacks that it announces, and saves them.
import error
import exec { Exec }
import file_changes
import io
import sockets
import system { unquoted_line }
import tasks
import unix { Machine, Terminal }
import ./inbox { Inbox, Letter }
import ./recorder { Recorder }
import ./runs { Name, Outcome, Run }
import ./sizing { PageSize }

pub data Plan {
  scenario: Name,
  program: Text,
  arguments: List<Text>,
  interval: Duration,
  duration: Duration?,
}

// How long a program has to obey SIGTERM before it's killed.
const shutdown_time = 2s

fn host_page_size() -> PageSize {
  :ok(memory) = Machine.memory() else fail error.other("can't find out the page size")
  PageSize.of(memory.page) else panic("no machine has pages over 1 GiB")
}

const cache_size_tunable = "glibc.pthread.stack_cache_size"

// glibc would give a new thread an ended one's stack, which may be larger and is partly touched.
fn without_stack_reuse(tunables: Str) -> Text {
  if tunables.split(':').any(each => each.starts_with("{cache_size_tunable}=")) { return tunables }
  if tunables.is_empty() { "{cache_size_tunable}=0" } else { "{tunables}:{cache_size_tunable}=0" }
}

fn start(plan: Plan, socket: Path) -> exec.Child {
  options = exec.Start {
    // A tree isn't in the terminal's foreground, so a read from the terminal would stop it.
    input: if Terminal.is_terminal(:input) { :discard } else { :inherit },
    output: :inherit,
    error: :inherit,
    group: :tree(0s),
    settings: [
      exec.any_env("STACKDEPTH_SOCKET", "{socket}"),
      exec.any_env("GLIBC_TUNABLES", without_stack_reuse(Env.get("GLIBC_TUNABLES") else "")),
    ],
  }

  match exec.start(exec.any_program(plan.program, plan.arguments), options) {
    :started(child) => child
    :not_runnable => fail error.other("{plan.program} isn't a program")
    :failed(reason) => fail error.other("can't start {plan.program}: {reason}")
  }
}

// Answers the program's messages until it ends, or returns none if it's still running at
// `deadline`.
fn serve<E>(
  child: exec.Child,
  edit inbox: Inbox,
  deadline: MonotonicTime,
  handle: fn(Letter) fails E,
) -> Outcome? {
  loop {
    (_, ending, _) = tasks.race(
      () => inbox.wait(),
      () => exec.wait_for_end(child),
      () => tasks.sleep(deadline - Clock.monotonic()),
    )

    while inbox.next() is some(letter) {
      handle(letter)
      inbox.acknowledge(letter)
    }

    match ending {
      :exited(code) => return :exited(code)
      :killed(signal) => return :killed(signal)
      :gone => panic("only this loop waits for the child")
      :timed_out => if tasks.is_canceled() { fail error.other("interrupted") }
    }

    if Clock.monotonic() >= deadline { return none }
  }
}

// What a program does as it shuts down isn't part of the scenario, but its messages need answers.
fn shut_down(child: exec.Child, edit inbox: Inbox) {
  _ = Exec.signal(child, :term, true)  // If this fails, the kill below ends it.
  if serve(child, edit inbox, Clock.monotonic() + shutdown_time, _ => {}) is none {
    _ = exec.stop(child, :kill, 0s)
  }
}

fn watch(plan: Plan, child: exec.Child, edit inbox: Inbox, edit recorder: Recorder) -> Outcome {
  end = Clock.monotonic() + (plan.duration else forever)
  while Clock.monotonic() < end {
    next_sample = min(Clock.monotonic() + plan.interval, end)
    ending =
      serve(child, edit inbox, next_sample, letter => recorder.handle(letter.pid, letter.line))
    if ending is some(outcome) { return outcome }
    recorder.sample()
  }

  recorder.finish_all()
  shut_down(child, edit inbox)
  :stopped
}

fn measure(plan: Plan, socket: Path) -> Run {
  page_size = host_page_size()
  var inbox = Inbox.open(socket), recorder = Recorder.new(page_size)
  outcome = watch(plan, start(plan, socket), edit inbox, edit recorder)
  stacks = recorder.into_measurements()
  if stacks.is_empty() {
    fail error.other(
      "{plan.program} {unquoted_line(outcome.failure() else "ended")} without announcing a stack"
    )
  }

  Run { scenario: plan.scenario, page_size, outcome, stacks }
}

// Linux's `sun_path` has room for this many bytes, and a zero.
const max_socket_path = 107

// Whether a program can connect to this path, whatever its working folder is.
fn is_reachable(socket: Str) -> Bool { socket.starts_with("/") and socket.size <= max_socket_path }

// Calls `f` with a path in a private folder, which is in /tmp if $TMPDIR won't do.
fn with_socket_path<E>(f: fn(Path) -> Run fails E | io.Error) -> Run {
  io.with_temp_folder(folder => {
    if is_reachable("{folder}/socket") { return f("{folder}/socket") }
    file_changes.with_temp_folder_in("/tmp", (name, _) => f("/tmp/{name}/socket"))
  })
}

data Writable {}

// Tries a save and gives it up, so that a wrong path is found before a long run and not after it.
fn check_writable(out: Path) {
  io.save_with(out, _ => fail Writable {}) catch Writable {} {}
}

// Returns true if the scenario ran to its end.
pub fn save(plan: Plan, out: Path) -> Bool {
  check_writable(out)

  // A signal ends the program under test and removes the socket, and nothing is saved.
  (run, signal) = sockets.until_signal([:int, :term, :hup], 5s, () => {
    with_socket_path(socket => measure(plan, socket))
  })

  if signal is some(kind) { Signals.exit_with_signal(kind) }
  io.save(out, run.encode())
  failure = run.outcome.failure() else return true
  Log.line("stackdepth: {plan.program} {unquoted_line(failure)}")
  false
}
