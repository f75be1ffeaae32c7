// What `--sizes` gives a build.
import system { unquoted_line }
import ./rows { Finding, Row }
import ./rules { copies_to_ship }

// The stacks that a build should give one task.
pub data Allotment { task: Text, size: Int, count: Int }

// The tasks that can't be given a size to build with, each with the finding that says why.
pub data InDoubt { tasks: List<(Text, Finding)> }

pub InDoubt is Shown {
  fn text(self) -> LogLine {
    reasons = @tasks.map(((task, finding)) => "{task} is {finding.label}")
    "--sizes needs complete measurements, but {unquoted_line(reasons.join(", "))}"
  }
}

fn doubt_about(row: Row) -> Finding? {
  row.findings.first_where(finding => finding is :unmeasurable | :incomplete)
}

// The stacks for all but the host's tasks. A build can't tell a lower bound from a full size, and
// may not miss a task that's left out, so this fails if any of those tasks is in doubt.
pub fn allot(rows: [Row]) -> List<Allotment> {
  spec listed = rows.filter(row => row.place != :host)
  claim fails == any row in listed {
    row.findings.has(:unmeasurable) or row.findings.has(:incomplete)
  }

  claim if succeeds {
    result.size == listed.size and every at, row in listed {
      result[at].task == row.task
        and row.suggested == result[at].size
        and result[at].count == copies_to_ship(row)
    }
  }

  shipped = rows.filter(row => row.place != :host)
  doubts = shipped.filter_map(row => doubt_about(row).map(finding => (row.task, finding)))
  if not doubts.is_empty() { fail InDoubt { tasks: doubts } }

  shipped.map(row => Allotment {
    task: row.task,
    size: row.suggested else panic("only an unmeasurable task has no size"),
    count: row.counted_copies(),
  })
}
