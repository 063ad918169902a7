import ./samples { sale_after }

fn unasked_ids(witness: Id, answers: [Str]) -> Text {
  unasked(sale_after(answers), witness).map(point => point.topic).join(" ")
}

test "the warning has a required claim's topics and their preliminaries, but no optional ones" {
  expect unasked_ids("clerk", []) == "delivered signature contract price"
  expect unasked(sale_after([]), "clerk")[2].missing_preliminaries == ["signature"]
}

test "a point has been asked whatever the answer was, until that's struck out" {
  expect unasked_ids("driver", ["driver uncertain delivered", "driver denied handshake"]) == ""
  expect unasked_ids("driver", ["driver denied delivered struck"]) == "delivered handshake"
}

test "another witness's answer only excuses a point if it's an admission" {
  expect unasked_ids("driver", ["clerk denied delivered"]) == "delivered handshake"
  expect unasked_ids("driver", ["clerk admitted delivered"]) == "handshake"
}

test "an established claim needs nothing more, but a blocked line is still warned of" {
  expect unasked_ids("clerk", ["driver admitted handshake"]) == "delivered"
  expect unasked_ids("clerk", ["clerk denied signature"]) == "delivered contract price"
}

test "an exhibit's refusal counts if any witness's earlier admission of its preliminary stands" {
  refused = ["clerk admitted delivered", "driver admitted signature", "clerk denied contract"]
  expect unasked_ids("clerk", refused) == "price"
  expect unasked_ids("clerk", refused + ["clerk admitted signature"]) == "price"

  // The admission that stands is now the later one.
  expect unasked_ids("clerk", refused + ["driver admitted signature"]) == "contract price"
}

// The answer isn't flagged as early, as none is that was saved before the flag was.
test "an older answer on a fact only counts if it came after its preliminaries" {
  laid = ["clerk admitted delivered", "clerk admitted signature", "clerk admitted contract"]
  expect unasked_ids("clerk", ["clerk uncertain price"] + laid) == "price"
  expect unasked_ids("clerk", laid + ["clerk uncertain price"]) == ""
}
