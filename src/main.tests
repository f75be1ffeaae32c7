// These tests run the real main on a simulated machine. The scripts in test/ record real programs.
import server/scenarios { CommandResult, run_command, write_file }
import ./model { Trial }
import ./runs { Copies, Measurement, Name, Run, Status }
import ./samples { run_of, stack }
import ./sizing { Bytes }

// Runs a test's commands on a machine that has each run in runs/SCENARIO.json.
fn with_runs(saved: [Run], scene: fn()) {
  scenarios.run(main, autostart: false, () => {
    for run in saved { write_file("runs/{run.scenario}.json", run.encode()) }
    scene()
  })
}

fn idle() -> Run { run_of("idle", [stack("log", 12288), stack("can", 4096)]) }
fn storm() -> Run { run_of("storm", [stack("can", 20480), stack("log", 8192)]) }

test "a clean budget, from files or their folder" with scenarios {
  with_runs([idle(), storm()], () => {
    expected = """
      Host measurements in bytes. Page size: 4096. Margin: 25%.

      TASK  STACK  DEEPEST  SCENARIO  MARGIN  SUGGESTED  STATUS
      can   65536    20480  storm       5120      28672  ok
      log   65536    12288  idle        3072      16384  ok

      Total suggested: 45056

      """
    expect run_command("report runs") == CommandResult { stdout: expected }
    expect run_command("report runs/storm.json runs/idle.json")
      == CommandResult { stdout: expected }
  })
}

test "a budget that needs attention says why, and exits with 1" with scenarios {
  crash = run_of("crash", [
    stack("can", 8192, :unfinished),
    stack("dma", none, :fully_present),
    stack("spare", 0, :unchanged),
    stack("tick", 4096, :unchanged),
    Measurement { ..stack("worker", 61440), copies: 2 },
  ])

  with_runs([idle(), Run { ..crash, outcome: :killed(11) }], () => {
    expected = """
      Host measurements in bytes. Page size: 4096. Margin: 5000.

      TASK         STACK  DEEPEST  SCENARIO  MARGIN  SUGGESTED  STATUS
      can          65536   >=8192  crash       5000    >=16384  incomplete
      dma          65536        -  -              -          -  unmeasurable
      log          65536    12288  idle        5000      20480  ok
      spare        65536        0  crash       5000       8192  never ran
      tick         65536     4096  crash       5000      12288  ok
      worker (x2)  65536    61440  crash       5000      69632  too small

      Total suggested: >=196608
      Note: scenario crash was killed by signal 11
      Note: can in crash: the process ended before the task was done
      Note: dma in crash: its stack was already fully present at the start
      Note: tick in crash: no deeper than at the start, so it may need less

      """
    expect run_command("report runs --margin 5000")
      == CommandResult { exit_code: 1, stdout: expected }
  })
}

test "a baseline adds its columns, and a regression exits with 1" with scenarios {
  with_runs([idle(), storm(), run_of("update", [stack("flash", 4096)])], () => {
    write_file("old/idle.json", run_of("idle", [stack("can", 16384), stack("log", 16384)]).encode())
    expected = """
      Host measurements in bytes. Page size: 4096. Margin: 25%.

      TASK   STACK  DEEPEST  SCENARIO  MARGIN  SUGGESTED  BASELINE  CHANGE  STATUS
      can    65536    20480  storm       5120      28672     16384   +4096  regression
      flash  65536     4096  update      1024       8192         -     new  ok
      log    65536    12288  idle        3072      16384     16384   -4096  ok

      Total suggested: 53248

      """
    expect run_command("report runs -b old") == CommandResult { exit_code: 1, stdout: expected }
    expect run_command("report runs -b old --tolerance 4096")
      == CommandResult { stdout: expected.replace("regression", "ok") }
  })
}

test "growth counts over a baseline's lower bound, but not if it's unmeasurable" with scenarios {
  earlier = run_of("drive", [
    stack("brake", 16384),
    stack("can_rx", 16384),
    stack("flash", none, :already_locked),
    stack("lamp", 8192, :locked),
  ])

  stacks = [
    stack("brake", 20480),
    stack("can_rx", 24576),
    stack("flash", 90112),
    stack("lamp", 16384),
    stack("wiper", 8192),
  ]

  expected = """
    Host measurements in bytes. Page size: 4096. Margin: 25%.

    TASK     STACK  DEEPEST  SCENARIO  MARGIN  SUGGESTED  BASELINE  CHANGE  STATUS
    brake   131072    20480  drive       5120      28672     16384   +4096  ok
    can_rx  131072    24576  drive       6144      32768     16384   +8192  regression
    flash   131072    90112  drive      22528     114688         -       -  ok
    lamp    131072    16384  drive       4096      20480    >=8192   +8192  regression
    wiper   131072     8192  drive       2048      12288         -     new  ok

    Total suggested: 208896

    """
  with_runs([run_of("drive", stacks.map(each => Measurement { ..each, size: 131072 }))], () => {
    write_file("old.json", earlier.encode())
    expect run_command("report runs --baseline old.json --tolerance 4096")
      == CommandResult { exit_code: 1, stdout: expected }
  })
}

test "a failed scenario is enough to exit with 1" with scenarios {
  with_runs([Run { ..idle(), outcome: :exited(3) }], () => {
    result = run_command("report runs")
    expect result.exit_code == 1
    expect result.stdout.ends_with("Note: scenario idle exited with 3\n")
  })
}

test "a task that a crash cut short isn't said to have never run" with scenarios {
  check = Run { ..run_of("check", [stack("control", 0, :unfinished)]), outcome: :killed(6) }
  with_runs([check], () => {
    expected = """
      Host measurements in bytes. Page size: 4096. Margin: 25%.

      TASK     STACK  DEEPEST  SCENARIO  MARGIN  SUGGESTED  STATUS
      control  65536      >=0  check          0     >=4096  incomplete

      Total suggested: >=4096
      Note: scenario check was killed by signal 6
      Note: control in check: the process ended before the task was done

      """
    expect run_command("report runs") == CommandResult { exit_code: 1, stdout: expected }
  })
}

test "a task only never ran if every scenario could tell" with scenarios {
  spare = stack("spare", 0, :unchanged)
  saved = [
    run_of("idle", [stack("flash", 0, :unchanged), spare]),
    run_of("update", [stack("flash", none, :fully_present), spare]),
  ]

  with_runs(saved, () => {
    expected = """
      Host measurements in bytes. Page size: 4096. Margin: 25%.

      TASK   STACK  DEEPEST  SCENARIO  MARGIN  SUGGESTED  STATUS
      flash  65536      >=0  idle           0     >=4096  incomplete
      spare  65536        0  idle           0       4096  never ran

      Total suggested: >=8192
      Note: flash in update: its stack was already fully present at the start

      """
    expect run_command("report runs") == CommandResult { exit_code: 1, stdout: expected }
  })
}

// Saves each run under its position, since a scenario may have several.
fn write_runs(folder: Str, saved: [Run]) {
  for number, run in saved { write_file("{folder}/{number}.json", run.encode()) }
}

test "the whole report and its exit code agree with a simple model" (trial: Trial) with scenarios {
  scenarios.run(main, autostart: false, () => {
    write_runs("runs", trial.runs())
    write_runs("old", trial.baseline())
    if trial.target_text() is some(text) { write_file("ecu.txt", text) }
    (stdout, exit_code) = trial.expected()
    expect run_command("report runs {trial.options("old", "ecu.txt")}")
      == CommandResult { exit_code, stdout }
  })
}

fn refusal(message: Str) -> CommandResult {
  CommandResult { exit_code: 2, stderr: "stackdepth: {message}\n" }
}

test "input that can't be used prints no budget, and exits with 2" with scenarios {
  with_runs([idle(), Run { ..storm(), page_size: 16384 }], () => {
    write_file("other/notes.txt", "[]")
    expect run_command("report runs/idle.json x") == refusal(`"x": no such file or folder`)
    expect run_command("report other") == refusal(`"other" has no .json files`)
    expect run_command("report other/notes.txt")
      == refusal(`"other/notes.txt" isn't a saved run: must be an object`)
    expect run_command(each("report runs", "report runs/idle.json --baseline runs/storm.json"))
      == refusal("runs with pages of 4096 and 16384 bytes can't be combined")
    expect run_command("report runs/idle.json --margin lots").exit_code == 2
    expect run_command("report").exit_code == 2
    expect run_command("report -b runs/idle.json").exit_code == 2
  })
}

test "a run that no recording could give is refused, even as a baseline" with scenarios {
  too_deep = run_of("deep", [Measurement { ..stack("can", 8192), size: 4096 }])
  with_runs([idle(), too_deep, Run { ..storm(), page_size: 3 }], () => {
    expect run_command(each("report runs", "report runs/idle.json -b runs/deep.json"))
      == refusal(`"runs/deep.json" isn't a saved run: task can is deeper than its stack`)
    expect run_command("report runs/storm.json")
      == refusal(`"runs/storm.json" isn't a saved run: no machine has pages of 3 bytes`)
  })
}

test "a tie goes to a scenario that's known to have moved the stack" with scenarios {
  saved = [
    run_of("a", [stack("can", 8192, :unchanged), stack("log", 8192, :unchanged)]),
    run_of("b", [stack("can", 8192, :unfinished), stack("log", 8192, :unfinished)]),
    run_of("c", [stack("can", 8192), stack("log", 4096)]),
  ]

  with_runs(saved, () => {
    expected = """
      Host measurements in bytes. Page size: 4096. Margin: 25%.

      TASK  STACK  DEEPEST  SCENARIO  MARGIN  SUGGESTED  STATUS
      can   65536   >=8192  c           2048    >=12288  incomplete
      log   65536   >=8192  b           2048    >=12288  incomplete

      Total suggested: >=24576
      Note: can in b: the process ended before the task was done
      Note: log in b: the process ended before the task was done

      """
    expect run_command("report runs") == CommandResult { exit_code: 1, stdout: expected }
  })
}

const misplaced_runs = "current runs go first, and each baseline needs its own --baseline"

test "a wildcard after --baseline doesn't pass old runs off as new" with scenarios {
  with_runs([run_of("idle", [stack("can", 8192)])], () => {
    write_file("old/idle.json", run_of("idle", [stack("can", 49152)]).encode())
    write_file("old/storm.json", run_of("storm", [stack("can", 40960)]).encode())
    for command in [
      "report runs --baseline old/idle.json old/storm.json",
      "report -b old/idle.json old/storm.json runs",
      "report runs --baseline=old/idle.json --margin 25% old/storm.json",
    ] {
      expect run_command(command) == refusal(misplaced_runs)
    }

    expected = """
      Host measurements in bytes. Page size: 4096. Margin: 25%.

      TASK  STACK  DEEPEST  SCENARIO  MARGIN  SUGGESTED  BASELINE  CHANGE  STATUS
      can   65536     8192  idle        2048      12288     49152  -40960  ok

      Total suggested: 12288
      Note: scenario storm is only in the baseline

      """
    expect run_command("report -b old/idle.json -b old/storm.json runs")
      == CommandResult { exit_code: 1, stdout: expected }
  })
}

// Each letter of an order is a current run (r), a baseline (b), another option (m) or `--` (e).
test "a current run may follow a baseline only if it's the only one" with scenarios {
  allowed = ["rb", "br", "bmr", "ber", "brb", "bbr", "rrb", "rmrbb", "rrbe"]
  refused = ["rbr", "brr", "rbmr", "rber", "berr", "brbr", "rbrb", "rrbr", "bbrr"]
  is_allowed = each(true, false)
  order = each(if is_allowed { allowed } else { refused })
  baseline = each("-b old", "-bold", "--baseline old", "--baseline=old")
  words = order.bytes.map(letter => match letter {
    'r' => "runs"
    'b' => baseline
    'm' => "-m 25%"
    else => "--"
  })

  with_runs([idle()], () => {
    write_runs("old", [idle(), storm()])
    expect run_command("report {words.join(" ")}")
      == if is_allowed { run_command("report runs -b old") } else { refusal(misplaced_runs) }
  })
}

// A thread with the host's usual 8 MiB.
fn thread(
  task: Name,
  depth: Bytes?,
  status: Status = :measured,
  copies: Copies = 1,
) -> Measurement {
  Measurement { task, size: 8388608, copies, status, depth }
}

test "a task's own margin holds throughout its row" with scenarios {
  brake = Measurement { ..thread("brake", 20480), size: 32768 }
  drive = run_of("drive", [brake, thread("lamp", 8192), thread("seat heater", 8192)])
  target = [
    "margin 100% brake",
    "  task\t45000\t1\tbrake ",
    "  # comfort",
    "task 9192 1 lamp",
    "task  8192  2  seat heater",
    "margin 0 seat heater",
  ]

  expected = """
    Host measurements in bytes. Page size: 4096. Margin: 1000.

    TASK           STACK  DEEPEST  SCENARIO  MARGIN  SUGGESTED  TARGET  SPARE  STATUS
    brake          32768    20480  drive      20480      40960   45000   4040  too small
    lamp         8388608     8192  drive       1000      12288    9192      0  ok
    seat heater  8388608     8192  drive          0       8192    8192      0  ok

    Total suggested: 69632
    Target total: 70576

    """
  with_runs([drive], () => {
    write_file("ecu.txt", target.join("\r\n"))
    expect run_command("report --target ecu.txt -m 1000 runs")
      == CommandResult { exit_code: 1, stdout: expected }
  })
}

test "a target that can't be used is named, with its bad line" with scenarios {
  with_runs([idle()], () => {
    write_file("ecu.txt", "# Body controller\ntask 24576 1 logger\n\nhost logger\n")
    write_file("hosts.txt", "host can\nhost log\n")
    expect run_command("report runs --target ecu.txt")
      == refusal(`"ecu.txt" isn't a target: line 4: this task is already listed`)
    expect run_command("report runs --target hosts.txt")
      == refusal(`"hosts.txt" isn't a target: it has no task on the hardware`)
    expect run_command("report runs --target x") == refusal(`"x": no such file or folder`)
  })
}

test "a second --target is refused, though other options can still be repeated" with scenarios {
  with_runs([idle()], () => {
    for name in ["a", "b"] { write_file(name, "task 8192 1 can\nhost log\n") }
    first = each("--target a", "--target=a", "--target b")
    expect run_command("report {first} runs {each("--target b", "--target=b")}")
      == refusal(`"b" is a second --target, and only one is allowed`)

    write_file("--target", idle().encode())
    once = run_command("report runs {first}")
    expect once.exit_code == 0
    expect run_command("report -m 9000 -m 25% {first} -- --target") == once
  })
}

fn expect_report(saved: [Run], target: Str, expected: CommandResult, options: Str = "") {
  with_runs(saved, () => {
    write_file("ecu.txt", target)
    expect run_command("report runs --target ecu.txt {options}") == expected
  })
}

fn body_controller() -> List<Run> {
  [
    run_of("idle", [thread("can_rx", 12288), thread("diag worker", 12288), thread("main", 208896)]),
    run_of("storm", [
      thread("can_rx", 69632),
      thread("diag worker", 8192),
      thread("diag worker", 8192, copies: 2),
      thread("main", 16384),
    ]),
  ]
}

test "stacks may fit exactly, and the totals leave out host tasks" with scenarios {
  target = "ram 152576\n\ntask 87040 1 can_rx\ntask 16384 4 diag worker\nhost main\nhost fuzzer\n"
  expected = """
    Host measurements in bytes. Page size: 4096. Margin: 25%.

    TASK                STACK  DEEPEST  SCENARIO  MARGIN  SUGGESTED  TARGET  SPARE  STATUS
    can_rx            8388608    69632  storm      17408      90112   87040      0  ok
    diag worker (x2)  8388608    12288  idle        3072      16384   16384   1024  ok
    main              8388608   208896  idle       52224     262144    host      -  ok

    Total suggested: 155648
    Target total: 152576 of 152576

    """
  expect_report(body_controller(), target, CommandResult { stdout: expected })
}

test "a target's columns come before a baseline's, and its statuses after" with scenarios {
  earlier = run_of("storm", [thread("can_rx", 49152), thread("diag worker", 12288)])
  expected = """
    Host measurements in bytes. Page size: 4096. Margin: 25%.

    TASK                STACK  DEEPEST  SCENARIO  MARGIN  SUGGESTED  TARGET  SPARE  BASELINE  CHANGE  STATUS
    can_rx            8388608    69632  storm      17408      90112   87039     -1     49152  +20480  regression, over target
    diag worker (x2)  8388608    12288  idle        3072      16384   16384   1024     12288       0  too many
    main              8388608   208896  idle       52224     262144       -      -         -     new  unlisted

    Total suggested: 385024
    Target total: 103423

    """
  with_runs(body_controller(), () => {
    write_runs("old", [earlier])
    write_file("ecu.txt", "task 87039 1 can_rx\ntask 16384 1 diag worker\n")
    expect run_command("report runs --baseline old --target ecu.txt")
      == CommandResult { exit_code: 1, stdout: expected }
  })
}

test "incomplete and unmeasurable tasks are checked against the target too" with scenarios {
  boot = run_of("boot", [
    thread("adc", 8192, :released),
    thread("can_rx", 16384, :released),
    thread("can_rx", 4096, copies: 2),
    thread("flash", none, :fully_present),
    thread("flash", none, :fully_present, 2),
    thread("spare", 0, :unchanged),
    thread("trace", none, :last_present),
  ])

  target = "task 16384 1 adc\ntask 16384 1 can_rx\ntask 8192 1 flash\ntask 512 1 spare\nram 65536\n"
  expected = """
    Host measurements in bytes. Page size: 4096. Margin: 25%.

    TASK           STACK  DEEPEST  SCENARIO  MARGIN  SUGGESTED  TARGET    SPARE  STATUS
    adc          8388608   >=8192  boot        2048    >=12288   16384   <=6144  incomplete
    can_rx (x2)  8388608  >=16384  boot        4096    >=20480   16384  <=-4096  incomplete, over target, too many
    flash (x2)   8388608        -  -              -          -    8192        -  unmeasurable, too many
    spare        8388608        0  boot           0       4096     512      512  never ran
    trace        8388608        -  -              -          -       -        -  unmeasurable, unlisted

    Total suggested: >=57344
    Target total: 41472 of 65536
    Note: adc in boot: its pages were given back before the task was done
    Note: can_rx in boot: its pages were given back before the task was done
    Note: flash in boot: its stack was already fully present at the start
    Note: trace in boot: its last page was already present at the start

    """
  expect_report([boot], target, CommandResult { exit_code: 1, stdout: expected })
}

test "a host task in doubt needs attention, but doesn't mark the total" with scenarios {
  run = run_of("idle", [
    thread("logger", 16384),
    thread("main", 12288, :unfinished),
    thread("plant", none, :fully_present),
  ])

  target = "host main\nhost plant\ntask 24576 1 logger\n"
  expected = """
    Host measurements in bytes. Page size: 4096. Margin: 25%.

    TASK      STACK  DEEPEST  SCENARIO  MARGIN  SUGGESTED  TARGET  SPARE  STATUS
    logger  8388608    16384  idle        4096      20480   24576   4096  ok
    main    8388608  >=12288  idle        3072    >=16384    host      -  incomplete
    plant   8388608        -  -              -          -    host      -  unmeasurable

    Total suggested: 20480
    Target total: 24576
    Note: main in idle: the process ended before the task was done
    Note: plant in idle: its stack was already fully present at the start

    """
  expect_report([run], target, CommandResult { exit_code: 1, stdout: expected })
}

test "stacks that are over the RAM are enough to exit with 1" with scenarios {
  run = run_of("idle", [thread("logger", 16384)])
  target = "ram 49151\ntask 24576 2 logger\n"
  expected = """
    Host measurements in bytes. Page size: 4096. Margin: 25%.

    TASK      STACK  DEEPEST  SCENARIO  MARGIN  SUGGESTED  TARGET  SPARE  STATUS
    logger  8388608    16384  idle        4096      20480   24576   4096  ok

    Total suggested: 40960
    Target total: 49152 of 49151
    Note: the target's stacks are over its RAM by 1

    """
  expect_report([run], target, CommandResult { exit_code: 1, stdout: expected })
}

test "a hardware task that no run has gets a note, and marks the total" with scenarios {
  run = run_of("idle", [thread("logger", 8192, :unchanged)])
  target = "ram 65536\ntask 12288 1 logger\ntask 8192 2 watchdog\ntask 4096 1 bootloader\n"
  expected = """
    Host measurements in bytes. Page size: 4096. Margin: 25%.

    TASK      STACK  DEEPEST  SCENARIO  MARGIN  SUGGESTED  TARGET  SPARE  STATUS
    logger  8388608     8192  idle        2048      12288   12288   2048  ok

    Total suggested: >=12288
    Target total: 32768 of 65536
    Note: task bootloader is in the target, but in no current run
    Note: task watchdog is in the target, but in no current run
    Note: logger in idle: no deeper than at the start, so it may need less

    """
  expect_report([run], target, CommandResult { exit_code: 1, stdout: expected })
}

test "--sizes prints just a line for each task, wherever it's given" with scenarios {
  expected = "task 90112 1 can_rx\ntask 16384 2 diag worker\ntask 262144 1 main\n"
  with_runs(body_controller(), () => {
    expect run_command(
      "report {each("runs --sizes", "--sizes runs", "--sizes --tolerance 1 runs")}"
    ) == CommandResult { stdout: expected }
  })
}

test "sizes go by the margin and the page size, in the table's order" with scenarios {
  drive = run_of("drive", [thread("lamp", 16384), thread("Wiper", 49152)])
  with_runs([Run { ..drive, page_size: 16384 }], () => {
    expect run_command("report --sizes -m 16385 runs")
      == CommandResult { stdout: "task 81920 1 Wiper\ntask 49152 1 lamp\n" }
  })
}

test "sizes take a target's margins and counts, and leave out host tasks" with scenarios {
  target =
    "ram 262144\ntask 131072 1 can_rx\nmargin 50% can_rx\ntask 20000 4 diag worker\nhost main\n"
  expected = "task 106496 1 can_rx\ntask 16384 4 diag worker\n"
  expect_report(body_controller(), target, CommandResult { stdout: expected }, "--sizes")
}

test "an outgrown target gets new sizes, with its unlisted tasks, and exits with 1" with scenarios {
  target = "task 65536 1 can_rx\ntask 16384 1 diag worker\n"
  expected = "task 90112 1 can_rx\ntask 16384 2 diag worker\ntask 262144 1 main\n"
  expect_report(
    body_controller(),
    target,
    CommandResult { exit_code: 1, stdout: expected },
    "--sizes",
  )
}

test "a stack that's too small gets its new size, and exits with 1" with scenarios {
  stacks =
    [stack("brake", 28672), stack("lamp", 4096)].map(each => Measurement { ..each, size: 32768 })
  with_runs([run_of("drive", stacks)], () => {
    expect run_command("report runs --sizes")
      == CommandResult { exit_code: 1, stdout: "task 36864 1 brake\ntask 8192 1 lamp\n" }
  })
}

test "a task that never ran gets a page, and subfolders and .JSON are skipped" with scenarios {
  with_runs([run_of("idle", [stack("can", 8192), stack("spare", 0, :unchanged)])], () => {
    for path in ["runs/STORM.JSON", "runs/more/storm.json"] { write_file(path, storm().encode()) }
    expect run_command("report runs --sizes")
      == CommandResult { exit_code: 1, stdout: "task 12288 1 can\ntask 4096 1 spare\n" }
  })
}

test "a task that's in no current run gets no size, even if that leaves none" with scenarios {
  expect_report(
    [idle()],
    "task 8192 1 boot\nhost can\nhost log\n",
    CommandResult { exit_code: 1 },
    "--sizes",
  )
}

test "a size that's only a lower bound never reaches a build" with scenarios {
  status: Status = each(:unfinished, :released, :exhausted, :last_shared, :unloaded, :fully_present)
  depth: Bytes? = match status {
    :exhausted => 65536
    :fully_present => none
    else => 4096
  }

  saved = [idle(), storm(), run_of("crash", [stack("can", depth, status)])]
  target = each("task 90112 1 can\nhost log\n", "task 16384 1 log\n")
  expect_report(
    saved,
    target,
    refusal("--sizes needs complete measurements, but can is incomplete"),
    "--sizes",
  )
}

test "--sizes names each task in doubt, and doesn't drop an unmeasurable one" with scenarios {
  boot = run_of("boot", [stack("dma rx", none, :fully_present), stack("log", 4096, :released)])
  with_runs([idle(), boot], () => {
    expect run_command("report runs --sizes") == refusal(
      "--sizes needs complete measurements, but dma rx is unmeasurable, log is incomplete"
    )
  })
}

test "a host task in doubt doesn't hold up the sizes" with scenarios {
  boot = run_of("boot", [stack("main", 4096, :unfinished), stack("plant", none, :fully_present)])
  target = "task 8192 1 can\ntask 16384 1 log\nhost main\nhost plant\n"
  expected = "task 8192 1 can\ntask 16384 1 log\n"
  expect_report([idle(), boot], target, CommandResult { exit_code: 1, stdout: expected }, "--sizes")
}

test "--sizes refuses a baseline, and names both options" with scenarios {
  baseline = each("--baseline old/0.json", "-b old", "--baseline=missing", "-b old old")
  with_runs(body_controller(), () => {
    write_runs("old", [storm()])
    expect run_command(each("report runs {baseline} --sizes", "report --sizes {baseline} runs"))
      == refusal("--sizes can't be used with --baseline, which has no bearing on sizes")
  })
}

test "input that can't be used prints no sizes" with scenarios {
  target = "task 90112 1 can_rx\ntask 16384 0 diag worker\n"
  reason = "line 2: a size or a count has to be in decimal, from 1 to 4294967296"
  expect_report(
    body_controller(),
    target,
    refusal(`"ecu.txt" isn't a target: ` + reason),
    "--sizes",
  )
}

test "the sizes and their exit code agree with a simple model" (drawn: Trial) with scenarios {
  trial = drawn.without_baseline()
  expected = if trial.doubts().is_empty() {
    CommandResult { exit_code: trial.expected().1, stdout: trial.expected_sizes() }
  } else {
    refusal("--sizes needs complete measurements, but {trial.doubts().join(", ")}")
  }

  scenarios.run(main, autostart: false, () => {
    write_runs("runs", trial.runs())
    if trial.target_text() is some(text) { write_file("ecu.txt", text) }
    expect run_command("report runs --sizes {trial.options("old", "ecu.txt")}") == expected
  })
}
