import ./samples { sale_after }

// The topics that these answers establish, and then the claims.
fn conclusions(answers: [Str]) -> Text {
  found = sale_after(answers)
  claims = found.outline.claims.filter(each => found.establishes(each)).map(each => each.id)
  (found.established.keys() + claims).join(" ")
}

test "only an admission establishes a fact" {
  expect conclusions([]) == ""
  expect conclusions(["clerk admitted delivered"]) == "delivered delivery"
  expect conclusions(["clerk denied delivered", "driver uncertain delivered"]) == ""
}

test "one witness's denial doesn't undo another's admission" {
  expect conclusions(["clerk admitted delivered", "driver denied delivered"])
    == "delivered delivery"
}

test "a witness's last word stands, unless it's struck out" {
  expect conclusions(["clerk admitted late", "clerk uncertain late"]) == ""
  expect conclusions(["clerk denied late", "clerk admitted late"]) == "late delay"
  expect conclusions(["clerk admitted late", "clerk denied late struck"]) == "late delay"
}

test "an exhibit and what it shows only count once its preliminaries are established" {
  expect conclusions(["clerk admitted contract", "clerk admitted price"]) == ""
  expect conclusions([
    "clerk admitted contract",
    "clerk admitted price",
    "clerk admitted signature",
  ]) == "signature contract price sale"
}

test "a struck preliminary takes down all that rested on it, and nothing else" {
  answers = ["clerk admitted signature struck", "clerk admitted contract", "clerk admitted price"]
  expect conclusions(answers) == ""
  expect conclusions(["driver admitted handshake"] + answers) == "handshake sale"
}
