// Attends to a running test build, and decides when its run stops.
import error
import sockets { SignalQueue }
import tasks
import ./inbox { Inbox }
import ./job { Job, NeedsTerminal }
import ./recorder { Recorder }
import ./runs { Measurement, Outcome }

// How long a program has to obey SIGTERM before it's killed.
const shutdown_time = 2s

// The time between checks that the program isn't being held up.
const check_interval = 250ms

// Something that's done again and again, with `period` from the end of one time to the next.
type Chore { period: Duration, due: MonotonicTime }

fn Chore.new(period: Duration) -> Chore { Chore { period, due: Clock.monotonic() + period } }

fn Chore.put_off(edit self) { @due = Clock.monotonic() + @period }

pub type Watch<J: Job> {
  job: J,
  inbox: Inbox,
  recorder: Recorder,
  sampling: Chore,
  checking: Chore,
}

pub fn Watch.new(
  take job: J,
  take inbox: Inbox,
  take recorder: Recorder,
  interval: Duration,
) -> Watch<J> {
  Watch { job, inbox, recorder, sampling: Chore(interval), checking: Chore(check_interval) }
}

// Answers the program's messages until it ends, or returns none if it's still running at
// `deadline`.
fn Watch.answer_until(edit self, deadline: MonotonicTime) -> Outcome? {
  loop {
    (_, change, _) = tasks.race(
      () => @inbox.wait(),
      () => @job.wait(),
      () => tasks.sleep(deadline - Clock.monotonic()),
    )

    while @inbox.next() is some(letter) {
      @recorder.handle(letter.pid, letter.line)
      @inbox.acknowledge(letter)
    }

    match change {
      some(:ended(outcome)) => return outcome
      some(:needs_terminal) => fail NeedsTerminal {}
      none => if tasks.is_canceled() { fail error.other("interrupted") }
    }

    if Clock.monotonic() >= deadline { return none }
  }
}

// Fails if the program is being held up.
fn Watch.check(self) {
  @job.check()
  @inbox.check()
}

fn Watch.next_chore(self) -> MonotonicTime { min(@sampling.due, @checking.due) }

fn Watch.do_chores(edit self, now: MonotonicTime) {
  if now >= @checking.due {
    @check()
    @checking.put_off()
  }

  if now >= @sampling.due {
    @recorder.sample()
    @sampling.put_off()
  }
}

// Lets the program run for this long, and returns none if it hasn't ended by then. `resumes` has a
// signal for each time that the recorder has been paused.
fn Watch.run_for(edit self, span: Duration, resumes: SignalQueue) -> Outcome? {
  var now = Clock.monotonic()
  var end = now + span
  loop {
    if @answer_until(min(@next_chore(), end)) is some(outcome) { return outcome }
    before = replace(edit now, Clock.monotonic())

    // The program may have been waiting for the recorder, and is owed that time.
    if resumes.next(wait: 0s) is not none { end = end + (now - before) }
    if now >= end { return none }
    @do_chores(now)
  }
}

// What a program does as it shuts down isn't part of the scenario, but its messages need answers.
fn Watch.shut_down(edit self) {
  @job.terminate()
  deadline = Clock.monotonic() + shutdown_time
  while @job.is_running() and Clock.monotonic() < deadline and not tasks.is_canceled() {
    _ = tasks.race(() => @inbox.wait(), () => tasks.sleep(10ms))
    while @inbox.next() is some(letter) { @inbox.acknowledge(letter) }
  }
}

// A run stops when its program ends, or else once its time is up and nobody is being kept waiting.
fn Watch.run(edit self, duration: Duration?, resumes: SignalQueue) -> Outcome {
  if @run_for(duration else forever, resumes) is some(outcome) { return outcome }

  // A full inbox either clears soon, or fails its check.
  while @inbox.is_full() {
    if @run_for(check_interval, resumes) is some(outcome) { return outcome }
  }

  @check()
  @recorder.finish_all()
  @shut_down()
  :stopped
}

// Returns how the run ended, and its measurements. Even if it fails, none of the job is left.
pub fn Watch.measure(take self, duration: Duration?) -> (Outcome, List<Measurement>) {
  var watch = take self
  outcome = sockets.receive_signals([:cont], resumes => watch.run(duration, resumes)) catch e {
    watch.job.kill()
    fail e
  }

  watch.job.kill()
  (outcome, (take watch.recorder).into_measurements())
}
