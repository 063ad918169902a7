import ./samples { hearing_after, outline_of, sale_after, sale_json }

fn progress_after(called: [Id], answers: [Str]) -> Progress {
  found = sale_after(answers)
  Progress(found, hearing_after(found, called))
}

test "at first everything is open and needed" {
  progress = progress_after([], [])
  expect (progress.facts + progress.exhibits).all(
    topic => topic.status == :open and topic.is_needed
  )
  expect progress.facts[0].witnesses_left == ["clerk", "driver"]
  expect progress.exhibits[0].missing_preliminaries == ["signature"]
  expect progress.claims[0].line == ["price"]
}

test "a denied preliminary blocks its exhibit, and the claim falls back on its next line" {
  progress = progress_after(["clerk"], ["clerk denied signature"])
  expect progress.exhibits[0].status == :blocked
  expect progress.claims[0].status == :open and progress.claims[0].line == ["handshake"]
}

test "once a fallback establishes the claim, the exhibit isn't needed" {
  progress = progress_after(["driver"], ["driver admitted handshake"])
  expect progress.claims[0].status == :established and progress.claims[0].line == ["handshake"]
  expect progress.exhibits[0].status == :open and not progress.exhibits[0].is_needed
}

test "a claim is blocked when its last witness has gone, and open again if they're recalled" {
  progress = progress_after(["clerk", "driver"], [])
  expect progress.witnesses.map(witness => witness.stage) == [:finished, :in_the_box]
  expect progress.claims[2].status == :blocked and progress.claims[2].line.is_empty()
  expect progress_after(["clerk", "driver", "clerk"], []).claims[2].status == :open
}

test "an exhibit is blocked if its witness comes before the one who knows its preliminary" {
  edited =
    sale_json.replace(`signature", "witnesses": ["clerk"]`, `signature", "witnesses": ["driver"]`)
  found = Evidence(outline_of(edited), [])
  expect Progress(found, hearing_after(found, [])).exhibits[0].status == :blocked
  expect Progress(found, hearing_after(found, ["driver"])).exhibits[0].status == :open
}
