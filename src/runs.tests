const sample = `{"scenario":"idle","page_size":4096,"outcome":{"exited":0},"stacks":[{"task":"can","size":65536,"copies":2,"status":"measured","depth":8192}]}`

test "a saved run is read" {
  expect Run.decode(sample) == Run {
    scenario: "idle",
    page_size: 4096,
    outcome: :exited(0),
    stacks: [Measurement { task: "can", size: 65536, copies: 2, status: :measured, depth: 8192 }],
  }
}

test "a saved run that reached a last page keeps its depth, whether or not the page was shared" {
  saved = sample.replace("65536", "20000").replace("8192", "20000").replace("measured", "exhausted")
  expect Run.decode(saved).stacks
    == [Measurement { task: "can", size: 20000, copies: 2, status: :exhausted, depth: 20000 }]
}

test "a run reads back as it was saved, unless it has a flaw" (drawn: Run) {
  // Hardly any drawn run has a page size and an outcome that are both possible.
  run = each(drawn, Run { ..drawn, page_size: 4096, outcome: :stopped })
  run.check() catch flaw {
    expect Run.decode(run.encode()) fails Flaw(found) and found == flaw
    return
  }

  expect Run.decode(run.encode()) == run
}

test "a run that makes no sense is refused" {
  (from, to) = each(
    (`"depth":8192`, `"depth":-1`),
    (`,"depth":8192`, ""),
    (`"measured"`, `"fully_present"`),
    (`"page_size":4096`, `"page_size":0`),
    (`"can"`, `"a\nb"`),
    (`"idle"`, `" "`),
  )
  expect Run.decode(sample.replace(from, to)) fails json.Error { .. }
}

test "numbers that no recording could give are refused" {
  (from, to, flaw) = each(
    (`"size":65536`, `"size":4096`, Flaw.too_deep("can")),
    (`"size":65536`, `"size":8191`, Flaw.too_deep("can")),
    (`"size":65536`, `"size":0`, Flaw.empty("can")),
    (`"size":65536`, `"size":8192`, Flaw.status("can")),
    (`"measured"`, `"exhausted"`, Flaw.status("can")),
    (`"depth":8192`, `"depth":0`, Flaw.status("can")),
    (`"page_size":4096`, `"page_size":3`, Flaw.page_size(3)),
    (`"page_size":4096`, `"page_size":2048`, Flaw.page_size(2048)),
    (`"page_size":4096`, `"page_size":12288`, Flaw.page_size(12288)),
    (`"exited":0`, `"exited":256`, Flaw.outcome),
    (`"exited":0`, `"exited":-1`, Flaw.outcome),
    (`"exited":0`, `"killed":0`, Flaw.outcome),
  )
  expect Run.decode(sample.replace(from, to)) fails Flaw(found) and found == flaw
}

test "the extremes that a recording could give are read" {
  (from, to) = each(
    (`"size":65536`, `"size":8193`),
    (`"depth":8192`, `"depth":1`),
    (`"page_size":4096`, `"page_size":16384`),
    (`"page_size":4096`, `"page_size":65536`),
    (`"exited":0`, `"exited":255`),
    (`"exited":0`, `"killed":64`),
  )
  run = Run.decode(sample.replace(from, to))
  expect Run.decode(run.encode()) == run
}
