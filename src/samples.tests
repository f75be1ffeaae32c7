// Short ways to write the runs that tests need.
import ./runs { Measurement, Name, Run, Status }
import ./sizing { Bytes }

pub fn stack(task: Name, depth: Bytes?, status: Status = :measured) -> Measurement {
  Measurement { task, size: 65536, status, depth }
}

pub fn run_of(scenario: Name, stacks: [Measurement]) -> Run {
  Run { scenario, page_size: 4096, outcome: :exited(0), stacks: copy stacks }
}
