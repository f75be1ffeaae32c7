// The hardware that a budget is checked against, and the file that describes it.
import ./sizing { Margin }

// A SIZE, a COUNT or the RAM.
pub type Amount = Int where 1 <= it <= 1 << 32

// What the hardware has for one task. `margin` replaces the report's.
pub data Stacks { size: Amount, count: Amount, margin: Margin? = none }

pub data Target { tasks: Map<Text, Stacks> = Map(), hosts: Set<Text> = Set(), ram: Amount? = none }

pub type Place = hardware(Stacks) | host | unlisted

pub fn Target.place_of(self, task: Str) -> Place {
  if @tasks.get(task) is some(stacks) { return :hardware(stacks) }
  if @hosts.has(task) { :host } else { :unlisted }
}

pub spec fn memory_for(target: Target) -> Int {
  target.tasks.values().sum(stacks => stacks.size * stacks.count)
}

pub spec fn fits_ram(target: Target) -> Bool {
  if target.ram is some(ram) { memory_for(target) <= ram }
}

// The memory for all of the hardware's stacks.
pub fn Target.total(self) -> i128 {
  claim result == memory_for(self)

  var total: i128 = 0
  for _, stacks in @tasks { total += i128(stacks.size) * stacks.count }
  total
}

// How far the stacks are over the RAM, or none if they fit or it isn't given.
pub fn Target.excess(self) -> i128? {
  claim (result is none) == fits_ram(self)
  claim if result is some(bytes) { @ram is some(ram) and ram + bytes == memory_for(self) }

  excess = @total() - (try @ram)
  if excess > 0 { excess } else { none }
}

pub table Problem | reason: LogLine {
  not_utf8        | "it isn't UTF-8"
  unknown_form    | "expected task SIZE COUNT NAME, host NAME, margin MARGIN NAME or ram BYTES"
  bad_amount      | "a size or a count has to be in decimal, from 1 to 4294967296"
  bad_margin      | "a margin has to be a number of bytes, or a percentage from 0% to 10000%"
  second_ram      | "the RAM is already given"
  second_listing  | "this task is already listed"
  second_margin   | "this task already has a margin"
  stray_margin    | "this margin isn't for a task on the hardware"
}

pub type BadTarget = line(Int, Problem) | no_tasks

pub BadTarget is Shown {
  fn text(self) -> LogLine {
    match self {
      :line(number, problem) => "line {number}: {problem.reason}"
      :no_tasks => "it has no task on the hardware"
    }
  }
}

type Entry = task(Text, Stacks) | host(Text) | margin(Text, Margin) | ram(Amount)

const separators = ascii_set(" \t")
const white_space = ascii_set(" \t\r\u{b}\u{c}")

// Returns the first field of a trimmed line, and the rest, which can't be missing.
fn cut_field(text: Str) -> (Str, Str) {
  end = text.find_in(separators) else fail Problem.unknown_form
  (text[..end], text[end..].trim_chars(separators))
}

fn parse_amount(word: Str) -> Amount {
  number = word.parse_digits(10) else fail Problem.bad_amount
  Amount.of(number) else fail Problem.bad_amount
}

fn parse_entry(line: [u8]) -> Entry {
  match cut_field(line.utf8() else fail Problem.not_utf8) {
    ("task", fields) => {
      (size, rest) = cut_field(fields)
      (count, name) = cut_field(rest)
      :task(name, Stacks { size: parse_amount(size), count: parse_amount(count) })
    }
    ("host", name) => :host(name)
    ("margin", fields) => {
      (margin, name) = cut_field(fields)
      :margin(name, Margin.read(margin) else fail Problem.bad_margin)
    }
    ("ram", bytes) => :ram(parse_amount(bytes))
    else => fail Problem.unknown_form
  }
}

// A margin may come before its task, so each waits in `margins`, with its line's number.
type Draft { target: Target = Target {}, margins: Map<Text, (Margin, Int)> = Map() }

fn Draft.add(edit self, entry: Entry, number: Int) {
  match entry {
    :task(name, _) | :host(name) if @target.tasks.has(name) or @target.hosts.has(name) =>
      fail Problem.second_listing
    :task(name, stacks) => @target.tasks[name] = stacks
    :host(name) => @target.hosts.add(name)
    :margin(name, _) if @margins.has(name) => fail Problem.second_margin
    :margin(name, margin) => @margins[name] = (margin, number)
    :ram(_) if @target.ram is not none => fail Problem.second_ram
    :ram(bytes) => @target.ram = bytes
  }
}

pub fn Target.parse(contents: [u8]) -> Target {
  var draft = Draft {}
  for index, whole_line in (contents.strip_prefix("\u{feff}") else contents).split('\n').list() {
    line = whole_line.trim_chars(white_space)
    if line.is_empty() or line.starts_with("#") { continue }
    number = index + 1
    draft.add(parse_entry(line), number) catch problem { fail BadTarget.line(number, problem) }
  }

  for name, (margin, number) in draft.margins {
    edit stacks = draft.target.tasks.get(name) else fail BadTarget.line(number, :stray_margin)
    stacks.margin = margin
  }

  if draft.target.tasks.is_empty() { fail BadTarget.no_tasks }
  draft.target
}
