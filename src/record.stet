// The `record` command: runs a test build, measures the stacks that it announces, and saves them.
import error
import exec
import file_changes
import io
import sockets
import system { unquoted_line }
import unix { Machine }
import ./inbox { Inbox }
import ./job { ForegroundJob, Launch, TreeJob, own_place }
import ./recorder { Recorder }
import ./runs { Name, Run }
import ./sizing { PageSize }
import ./watch { Watch }

pub data Plan {
  scenario: Name,
  program: Text,
  arguments: List<Text>,
  interval: Duration,
  duration: Duration?,
}

fn host_page_size() -> PageSize {
  :ok(memory) = Machine.memory() else fail error.other("can't find out the page size")
  PageSize.of(memory.page) else panic("no machine has pages over 1 GiB")
}

const cache_size_tunable = "glibc.pthread.stack_cache_size"

// glibc would give a new thread an ended one's stack, which may be larger and is partly touched.
fn without_stack_reuse(tunables: Str) -> Text {
  if tunables.split(':').any(each => each.starts_with("{cache_size_tunable}=")) { return tunables }
  if tunables.is_empty() { "{cache_size_tunable}=0" } else { "{tunables}:{cache_size_tunable}=0" }
}

fn launch_of(plan: Plan, socket: Path) -> Launch {
  Launch {
    program: plan.program,
    command: exec.any_program(plan.program, plan.arguments),
    settings: [
      exec.any_env("STACKDEPTH_SOCKET", "{socket}"),
      exec.any_env("GLIBC_TUNABLES", without_stack_reuse(Env.get("GLIBC_TUNABLES") else "")),
    ],
  }
}

fn measure(plan: Plan, socket: Path) -> Run {
  page_size = host_page_size()
  (inbox, recorder) = (Inbox.open(socket), Recorder.new(page_size))
  launch = launch_of(plan, socket)
  place = own_place()
  (outcome, stacks) = if place is :foreground {
    Watch.new(ForegroundJob.start(launch), inbox, recorder, plan.interval).measure(plan.duration)
  } else {
    tree = TreeJob.start(launch, has_terminal: place is :background)
    Watch.new(tree, inbox, recorder, plan.interval).measure(plan.duration)
  }

  if stacks.is_empty() {
    fail error.other(
      "{plan.program} {unquoted_line(outcome.failure() else "ended")} without announcing a stack"
    )
  }

  Run { scenario: plan.scenario, page_size, outcome, stacks }
}

// Linux's `sun_path` has room for this many bytes, and a zero.
const max_socket_path = 107

// Whether a program can connect to this path, whatever its working folder is.
fn is_reachable(socket: Str) -> Bool { socket.starts_with("/") and socket.size <= max_socket_path }

// Calls `f` with a path in a private folder, which is in /tmp if $TMPDIR won't do.
fn with_socket_path<E>(f: fn(Path) -> Run fails E | io.Error) -> Run {
  io.with_temp_folder(folder => {
    if is_reachable("{folder}/socket") { return f("{folder}/socket") }
    file_changes.with_temp_folder_in("/tmp", (name, _) => f("/tmp/{name}/socket"))
  })
}

data Writable {}

// Tries a save and gives it up, so that a wrong path is found before a long run and not after it.
fn check_writable(out: Path) {
  io.save_with(out, _ => fail Writable {}) catch Writable {} {}
}

// Returns true if the scenario ran to its end.
pub fn save(plan: Plan, out: Path) -> Bool {
  check_writable(out)

  // A signal ends the program under test and removes the socket, and nothing is saved.
  (run, signal) = sockets.until_signal([:int, :term, :hup], 5s, () => {
    with_socket_path(socket => measure(plan, socket))
  })

  // Ctrl-C may have ended the program before `measure` noticed it.
  if signal is some(kind) {
    Signals.exit_with_signal(kind)
    fail error.other("interrupted")
  }

  io.save(out, run.encode())
  failure = run.outcome.failure() else return true
  Log.line("stackdepth: {plan.program} {unquoted_line(failure)}")
  false
}
