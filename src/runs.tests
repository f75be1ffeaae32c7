const sample = `{"scenario":"idle","page_size":4096,"outcome":{"exited":0},"stacks":[{"task":"can","size":65536,"copies":2,"status":"measured","depth":8192}]}`

test "a saved run is read" {
  expect Run.decode(sample) == Run {
    scenario: "idle",
    page_size: 4096,
    outcome: :exited(0),
    stacks: [Measurement { task: "can", size: 65536, copies: 2, status: :measured, depth: 8192 }],
  }
}

test "a saved run that reached a last page keeps its depth, whether or not the page was shared" {
  saved = sample.replace("65536", "20000").replace("8192", "20000").replace("measured", "exhausted")
  expect Run.decode(saved).stacks
    == [Measurement { task: "can", size: 20000, copies: 2, status: :exhausted, depth: 20000 }]
}

test "a run reads back as it was saved" (run: Run) { expect Run.decode(run.encode()) == run }

test "a run that makes no sense is refused" {
  (from, to) = each(
    (`"depth":8192`, `"depth":-1`),
    (`,"depth":8192`, ""),
    (`"measured"`, `"fully_present"`),
    (`"page_size":4096`, `"page_size":0`),
    (`"can"`, `"a\nb"`),
    (`"idle"`, `" "`),
  )
  expect Run.decode(sample.replace(from, to)) fails json.Error { .. }
}
