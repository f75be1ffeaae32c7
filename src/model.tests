// A plain model of `report`, from README.md and NOTES.md. It shares no logic with the program.
import ./rows { Policy }
import ./runs { Measurement, Outcome, Run, Status }
import ./sizing { Margin }
import ./target { Target }

// There are few names and numbers, so that ties and near misses are common.
type TaskName = can | log | worker
type ScenarioName = idle | storm | update
type Ending = finished | stopped | failed | crashed
type Few = Int where 0 <= it <= 3
type Percentage = Int where 0 <= it <= 200
type Amount = Int where 0 <= it <= 20_000
type DrawnMargin = usual | percent(Percentage) | bytes(Amount) | pages(Few)

// A stack with no `status` is complete, or hardly any report would be clean.
data DrawnStack {
  task: TaskName,
  status: Status?,
  has_moved: Bool,
  pages: Few,
  spare: Few,
  is_aligned: Bool,
  others: Few,
}

type DrawnStacks = List<DrawnStack> where 1 <= it.size <= 4
data DrawnRun { scenario: ScenarioName, ending: Ending?, stacks: DrawnStacks }
type DrawnRuns = List<DrawnRun> where it.size <= 3

// A size or the RAM is drawn by how it compares with what's needed.
table Fit   | extra: Int {
  exact     | 0
  ample     | 5000
  short     | -1
  far_short | -5000
}

data DrawnHardware { fit: Fit, fewer: Few, margin: DrawnMargin? }
type DrawnPlace = hardware(DrawnHardware) | host | unlisted

// A target needs one task on the hardware.
data DrawnTarget {
  can: DrawnHardware,
  log: DrawnPlace,
  worker: DrawnPlace,
  ram: Fit?,
  is_reversed: Bool,
}

pub type Trial {
  first: DrawnRun,
  rest: DrawnRuns,
  earlier: DrawnRuns,
  margin: DrawnMargin,
  tolerance_pages: Few,
  has_large_pages: Bool,
  target: DrawnTarget?,
}

fn DrawnStack.saved(self, page: Int) -> Measurement {
  status: Status = @status else if @has_moved { :measured } else { :unchanged }
  pages = if status is :measured | :exhausted { max(@pages, 1) } else { @pages }
  depth = if pages == 0 or @is_aligned { pages * page } else { pages * page - 200 }
  Measurement {
    task: @task.name,
    size: if status is :exhausted { depth } else { depth + (@spare * @spare + 1) * page },
    copies: @others + 1,
    status,
    depth: if status is :fully_present | :last_present | :shared_memory | :already_locked {
      none
    } else {
      depth
    },
  }
}

fn DrawnRun.saved(self, page: Int) -> Run {
  outcome: Outcome = match @ending else :finished {
    :finished => :exited(0)
    :stopped => :stopped
    :failed => :exited(3)
    :crashed => :killed(11)
  }

  Run {
    scenario: @scenario.name,
    page_size: page,
    outcome,
    stacks: @stacks.map(stack => stack.saved(page)),
  }
}

fn Trial.page(self) -> Int {
  if @has_large_pages { 16384 } else { 4096 }
}

pub fn Trial.runs(self) -> List<Run> { ([@first] + @rest).map(run => run.saved(@page())) }

pub fn Trial.baseline(self) -> List<Run> { @earlier.map(run => run.saved(@page())) }

fn Trial.margin_text(self, margin: DrawnMargin) -> Text {
  match margin {
    :usual => "25%"
    :percent(percent) => "{percent}%"
    :bytes(bytes) => "{bytes}"
    :pages(pages) => "{pages * @page()}"
  }
}

fn Trial.place(self, task: Str) -> DrawnPlace? {
  target = try @target
  match task {
    "can" => :hardware(target.can)
    "log" => target.log
    else => target.worker
  }
}

fn Trial.hardware(self, task: Str) -> DrawnHardware? {
  if @place(task) is some(:hardware(drawn)) { drawn } else { none }
}

fn Trial.margin_for(self, task: Str, depth: Int) -> Int {
  match @hardware(task)?.margin else @margin {
    :usual => depth.ceil_div(4)
    :percent(percent) => (depth * percent).ceil_div(100)
    :bytes(bytes) => bytes
    :pages(pages) => pages * @page()
  }
}

data TaskLine { size: Int, count: Int }

fn Trial.task_line(self, task: Str) -> TaskLine? {
  drawn = try @hardware(task)
  depth = deepest(sightings(@runs(), task)) else 0
  TaskLine {
    size: max(depth + @margin_for(task, depth) + drawn.fit.extra, 1),
    count: 4 - drawn.fewer,
  }
}

fn Trial.target_total(self) -> Int {
  TaskName.all.filter_map(task => @task_line(task.name)).sum(line => line.size * line.count)
}

fn Trial.ram(self) -> Int? { max(@target_total() + (try @target?.ram).extra, 1) }

pub fn Trial.target_text(self) -> Text? {
  target = try @target
  var lines = List<Text>()
  if @ram() is some(ram) { lines.push("ram {ram}") }
  for task in TaskName.all {
    name = task.name
    if @place(name) == :host { lines.push("host {name}") }
    if @task_line(name) is some(line) { lines.push("task {line.size} {line.count} {name}") }
    if @hardware(name)?.margin is some(own) { lines.push("margin {@margin_text(own)} {name}") }
  }

  if target.is_reversed { lines.reverse() }
  lines.join("\n")
}

pub fn Trial.options(self, baseline_folder: Str, target_file: Str) -> Text {
  var words: List<Text> = ["--tolerance {@tolerance_pages * @page()}"]
  if @margin is not :usual { words.push("--margin {@margin_text(@margin)}") }
  if not @earlier.is_empty() { words.push("--baseline {baseline_folder}") }
  if @target is not none { words.push("--target {target_file}") }
  words.join(" ")
}

// What those options mean.
pub fn Trial.policy(self) -> Policy {
  Policy {
    margin: Margin.read(@margin_text(@margin)) else panic("it's a margin"),
    tolerance: @tolerance_pages * @page(),
    target: @target_text().map(text => Target.parse(text)),
  }
}

data Sighting { scenario: Text, stack: Measurement }

fn sightings(saved: [Run], task: Str) -> List<Sighting> {
  saved.flat_map(run => run.stacks
    .filter(stack => stack.task == task)
    .map(stack => Sighting { scenario: run.scenario, stack }))
}

fn Sighting.is_doubtful(self) -> Bool { @stack.status is not :measured | :unchanged }

fn Sighting.note(self) -> Text { "{@stack.task} in {@scenario}: {@stack.status.explanation}" }

fn mark(seen: [Sighting]) -> Text {
  if seen.any(each => each.is_doubtful()) { ">=" } else { "" }
}

fn deepest(seen: [Sighting]) -> Int? { seen.filter_map(each => each.stack.depth).max() }

// The row's share of the total is `suggested` times `copies`.
data ModelRow { cells: List<Text>, suggested: Int, copies: Int, notes: List<Text> }

// The nine columns that there are without a target.
fn Trial.plain_row(self, task: Str) -> ModelRow {
  (seen, earlier) = (sightings(@runs(), task), sightings(@baseline(), task))
  size = seen.map(each => each.stack.size).min() else panic("the task was seen")
  copies = seen.map(each => each.stack.copies).max() else panic("the task was seen")
  before = deepest(earlier)
  var cells: List<Text> = [task, "{size}", "-", "-", "-", "-", "-", "-", "unmeasurable"]
  if copies > 1 { cells[0] = "{task} (x{copies})" }
  if before is some(bytes) { cells[6] = "{mark(earlier)}{bytes}" }
  if earlier.is_empty() { cells[7] = "new" }
  var notes =
    Set.of(seen.filter(each => each.is_doubtful()).map(each => each.note())).keys().sorted()
  depth = deepest(seen) else return ModelRow { cells, suggested: 0, copies, notes }

  tied = seen.filter(each => each.stack.depth == depth).sorted_by(each => each.scenario[..])
  named = tied.first_where(each => each.stack.status is :measured)
    else tied.first_where(each => each.is_doubtful())
    else tied[0]
  if named.stack.status is :unchanged and depth > 0 { notes.insert(0, named.note()) }

  margin = @margin_for(task, depth)
  var suggested = @page()
  while suggested < depth + margin { suggested += @page() }
  cells[2] = "{mark(seen)}{depth}"
  cells[3] = named.scenario
  cells[4] = "{margin}"
  cells[5] = "{mark(seen)}{suggested}"

  var statuses = List<Text>()
  if before is some(bytes) {
    cells[7] = if depth > bytes { "+{depth - bytes}" } else { "{depth - bytes}" }
    if depth > bytes + @tolerance_pages * @page() { statuses.push("regression") }
  }

  if mark(seen) != "" {
    statuses.push("incomplete")
  } else if depth == 0 {
    statuses.push("never ran")
  }

  if size < depth + margin { statuses.push("too small") }
  cells[8] = if statuses.is_empty() { "ok" } else { statuses.join(", ") }
  ModelRow { cells, suggested, copies, notes }
}

// All eleven columns.
fn Trial.row(self, task: Str) -> ModelRow {
  seen = sightings(@runs(), task)
  var row = @plain_row(task), target = "-", spare = "-"
  var statuses = row.cells[8..].filter(status => status != "ok")
  if @task_line(task) is some(line) {
    target = "{line.size}"
    if deepest(seen) is some(depth) {
      left = line.size - depth - @margin_for(task, depth)
      spare = if mark(seen) == "" { "{left}" } else { "<={left}" }
      if left < 0 { statuses.push("over target") }
    }

    if row.copies > line.count { statuses.push("too many") } else { row.copies = line.count }
  } else if @place(task) == :host {
    target = "host"
    row.copies = 0
  } else if @target is not none {
    statuses.push("unlisted")
  }

  status = if statuses.is_empty() { "ok" } else { statuses.join(", ") }
  row.cells = row.cells[..6] + [target, spare] + row.cells[6..8] + [status]
  row
}

fn Trial.is_absent(self, task: Str) -> Bool {
  @task_line(task) is not none and sightings(@runs(), task).is_empty()
}

fn Trial.marks_total(self, task: Str) -> Bool {
  @is_absent(task) or (@place(task) != :host and mark(sightings(@runs(), task)) != "")
}

fn Trial.warnings(self) -> List<Text> {
  var lines = Set<Text>()
  for run in [@first] + @rest {
    if run.ending == :failed { lines.add("scenario {run.scenario.name} exited with 3") }
    if run.ending == :crashed {
      lines.add("scenario {run.scenario.name} was killed by signal 11")
    }
  }

  for earlier in @baseline() {
    if @runs().all(run => run.scenario != earlier.scenario) {
      lines.add("scenario {earlier.scenario} is only in the baseline")
    }

    for stack in earlier.stacks {
      if sightings(@runs(), stack.task).is_empty() {
        lines.add("task {stack.task} is only in the baseline")
      }
    }
  }

  for task in TaskName.all.filter(task => @is_absent(task.name)) {
    lines.add("task {task.name} is in the target, but in no current run")
  }

  if @ram() is some(ram) and @target_total() > ram {
    lines.add("the target's stacks are over its RAM by {@target_total() - ram}")
  }

  lines.keys().sorted()
}

// Words go to the left of their columns, and numbers to the right.
fn lay_out(rows: [ModelRow], has_target: Bool, has_baseline: Bool) -> Text {
  titles =
    "TASK STACK DEEPEST SCENARIO MARGIN SUGGESTED TARGET SPARE BASELINE CHANGE STATUS".words()
      .map(word => copy word)
  lines = [titles] + rows.map(row => row.cells)
  var text = ""
  for cells in lines {
    for column in 0..10 {
      if (column is 6 | 7 and not has_target) or (column is 8 | 9 and not has_baseline) { continue }
      width = lines.map(line => line[column].size).max() else 0
      text.add(
        if column is 0 | 3 { cells[column].pad_end(width) } else { cells[column].pad_start(width) }
      )
      text.add("  ")
    }

    text.add("{cells[10]}\n")
  }

  text
}

// What `report` should print, and its exit code.
pub fn Trial.expected(self) -> (Text, u8) {
  tasks = TaskName.all.filter(task => not sightings(@runs(), task.name).is_empty())
  rows = tasks.map(task => @row(task.name))
  total_mark = if TaskName.all.any(task => @marks_total(task.name)) { ">=" } else { "" }
  var text =
    "Host measurements in bytes. Page size: {@page()}. Margin: {@margin_text(@margin)}.\n\n"
  text.add(lay_out(rows, @target is not none, not @earlier.is_empty()))
  text.add("\nTotal suggested: {total_mark}{rows.sum(row => row.suggested * row.copies)}\n")
  if @target is not none {
    text.add("Target total: {@target_total()}{@ram().map(ram => " of {ram}") else ""}\n")
  }

  for line in @warnings() + rows.flat_map(row => row.notes) { text.add("Note: {line}\n") }
  (text, if @warnings().is_empty() and rows.all(row => row.cells[10] == "ok") { 0 } else { 1 })
}

// `--sizes` takes no baseline.
pub fn Trial.without_baseline(self) -> Trial { Trial { ..self, earlier: [] } }

fn Trial.sized_tasks(self) -> List<TaskName> {
  TaskName.all.filter(
    task => @place(task.name) != :host and not sightings(@runs(), task.name).is_empty()
  )
}

// Why `report --sizes` should refuse these runs. It's empty if it shouldn't.
pub fn Trial.doubts(self) -> List<Text> {
  var doubts = List<Text>()
  for task in @sized_tasks() {
    seen = sightings(@runs(), task.name)
    if deepest(seen) is none {
      doubts.push("{task.name} is unmeasurable")
    } else if mark(seen) != "" {
      doubts.push("{task.name} is incomplete")
    }
  }

  doubts
}

// What it should print otherwise. Each size is the table's own cell.
pub fn Trial.expected_sizes(self) -> Text {
  var text = ""
  for task in @sized_tasks() {
    row = @row(task.name)
    text.add("task {row.cells[5]} {row.copies} {task.name}\n")
  }

  text
}
