import ./samples { sale_after }

fn numbers(citations: [Citation]) -> List<Int> { citations.map(citation => citation.answer) }

test "a claim is submitted on the line that established it, or else shows what's missing" {
  closing = Closing(sale_after(["clerk denied signature", "driver admitted handshake"]))
  expect closing.claims[0] == Submission {
    id: "sale",
    text: "There was a sale",
    is_established: true,
    line: ["handshake"],
    missing: [],
  }

  expect not closing.claims[1].is_established and closing.claims[1].missing == ["delivered"]
}

test "answers for and against are both cited, and struck ones aren't" {
  closing = Closing(sale_after([
    "clerk uncertain delivered",
    "clerk admitted delivered",
    "driver denied delivered",
    "driver admitted delivered struck",
    "clerk uncertain late",
  ]))

  delivered = closing.topics[0].answers
  expect numbers(delivered.admitted) == [2] and numbers(delivered.denied) == [3]
  expect numbers(delivered.superseded) == [1] and delivered.uncertain.is_empty()
  expect numbers(closing.topics[1].answers.uncertain) == [5]
}
