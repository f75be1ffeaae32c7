// Lays a budget out as a table, with its total and notes below, or as just its sizes.
import unicode { Align }
import ./allotments { Allotment }
import ./budget { Budget }
import ./rows { Row, growth, spare }
import ./runs { Status }
import ./target { Target }
import ./usage { Usage }

table Column | title: Str  | align: Align {
  task       | "TASK"      | :left
  stack      | "STACK"     | :right
  deepest    | "DEEPEST"   | :right
  scenario   | "SCENARIO"  | :left
  margin     | "MARGIN"    | :right
  suggested  | "SUGGESTED" | :right
  target     | "TARGET"    | :right
  spare      | "SPARE"     | :right
  baseline   | "BASELINE"  | :right
  change     | "CHANGE"    | :right
  status     | "STATUS"    | :left
}

const no_value = "-"

fn bounded(bytes: i128, is_lower_bound: Bool) -> Text {
  if is_lower_bound { ">={bytes}" } else { "{bytes}" }
}

// A number that rests on a task's peak, and so is only a lower bound if the task has gaps.
fn estimate(bytes: Int, usage: Usage) -> Text { bounded(bytes, not usage.gaps.is_empty()) }

fn signed(bytes: Int) -> Text {
  if bytes > 0 { "+{bytes}" } else { "{bytes}" }
}

fn cell(row: Row, column: Column) -> Text? {
  usage = row.usage
  match column {
    :task => if usage.copies > 1 { "{row.task} (x{usage.copies})" } else { row.task }
    :stack => "{usage.size}"
    :deepest => estimate((try usage.peak).depth, usage)
    :scenario => (try usage.peak).scenario
    :margin => "{row.margin.bytes_for((try usage.peak).depth)}"
    :suggested => estimate(try row.suggested, usage)
    :target => match try row.place {
      :hardware(stacks) => "{stacks.size}"
      :host => "host"
      :unlisted => none
    }
    :spare => {
      bytes = try spare(usage, try row.place, row.margin)
      if usage.gaps.is_empty() { "{bytes}" } else { "<={bytes}" }
    }
    :baseline => estimate((try row.baseline?.peak).depth, try row.baseline)
    :change => if row.baseline is none { "new" } else { signed(try growth(usage, row.baseline)) }
    :status => if row.findings.is_empty() {
      "ok"
    } else {
      row.findings.map(finding => finding.label).join(", ")
    }
  }
}

fn is_shown(column: Column, budget: Budget) -> Bool {
  match column {
    :target | :spare => budget.target is not none
    :baseline | :change => budget.has_baseline
    else => true
  }
}

fn table_text(budget: Budget) -> Text {
  columns = Column.all.filter(column => is_shown(column, budget))
  var lines: List<List<Text>> = [columns.map(column => copy column.title)]
  for row in budget.rows {
    lines.push(columns.map(column => cell(row, column) else no_value))
  }

  unicode.format_table(lines, columns.map(column => column.align))
}

fn note(task: Str, scenario: Str, status: Status) -> Text {
  "{task} in {scenario}: {status.explanation}"
}

fn notes(budget: Budget) -> List<Text> {
  var lines = budget.warnings.sorted()
  for row in budget.rows {
    if row.usage.peak is some(peak) and peak.status is :unchanged and peak.depth > 0 {
      lines.push(note(row.task, peak.scenario, peak.status))
    }

    lines.append(row.usage.gaps.map(gap => note(row.task, gap.scenario, gap.status)).sorted())
  }

  lines.dedup()
  lines
}

fn target_total(target: Target) -> Text {
  if target.ram is some(ram) { "{target.total()} of {ram}" } else { "{target.total()}" }
}

pub fn render(budget: Budget) -> Text {
  var text =
    "Host measurements in bytes. Page size: {budget.page_size}. Margin: {budget.margin}.\n\n"
  text.add(table_text(budget))
  text.add("\nTotal suggested: {bounded(budget.total(), budget.is_total_lower_bound())}\n")
  if budget.target is some(target) { text.add("Target total: {target_total(target)}\n") }
  for line in notes(budget) { text.add("Note: {line}\n") }
  text
}

// These are a target's `task` lines.
pub fn render_sizes(sizes: [Allotment]) -> Text {
  sizes.map(each => "task {each.size} {each.count} {each.task}\n").join("")
}
