import ./outline { Minutes, Outline, Topic }
import ./samples { draft_of, fact, optional, required }

// Each claim's status and line, before anyone is called. There's one witness.
fn summary(minutes: Int, topics: [Topic], claims: [Claim]) -> Text {
  Plan(Evidence(Outline(draft_of([minutes], topics, claims)), []), Hearing()).claims
    .map(each => copy "{each.status.name} {each.line.join("")}".trim())
    .join(", ")
}

// Her topics are p, q and so on, and take these minutes.
fn facts(minutes: [Minutes]) -> List<Topic> {
  List.filled_by(minutes.size, at => fact(Id("pqrs"[at..at + 1]), minutes[at], ["a"]))
}

test "required claims get the time first, and then those that come first in the outline" {
  claims = [optional("one", [["p"]]), required("two", [["q"]]), required("three", [["r"]])]
  expect summary(2, facts([2, 2, 2]), claims) == "no_time, planned q, no_time"
}

test "a claim gets a fallback if the line ahead of it doesn't fit, and a shared topic is free" {
  claims = [required("one", [["p"]]), required("two", [["q"], ["p", "r"]])]
  expect summary(4, facts([3, 2, 1]), claims) == "planned p, planned pr"
}

test "the shortest lines are only used if they get more claims" {
  for other in [required("two", [["r"]]), optional("two", [["r"]])] {
    claims = [required("one", [["p"], ["q"]]), other]
    expect summary(6, facts([4, 1, 2]), claims) == "planned p, planned r"
    expect summary(5, facts([4, 1, 2]), claims) == "planned q, planned r"
  }
}

test "the shortest lines aren't used to get optional claims at the cost of a required one" {
  claims = [
    required("one", [["p"], ["q"]]),
    required("two", [["p"]]),
    optional("three", [["q"]]),
    optional("four", [["r"]]),
  ]

  expect summary(3, facts([3, 1, 1]), claims) == "planned p, planned p, no_time, no_time"
}

test "lines are ranked by all of their own work, with ties in their order" {
  claims = [
    required("one", [["p"]]),
    required("two", [["s"], ["p", "q"], ["r"], ["q"]]),
    required("three", [["q", "r"]]),
  ]

  expect summary(6, facts([2, 1, 1, 4]), claims) == "planned p, planned r, planned qr"
}

test "an empty outline has an empty plan" {
  expect Plan(Evidence(Outline.empty(), []), Hearing()) == Plan { witnesses: [], claims: [] }
}

// a has 3 minutes and b has 2. The one claim needs x, which rests on s.
fn passes_check(for_a: List<Id>, for_b: List<Id>, spare: [Int], line: List<Id> = ["x"]) -> Bool {
  topics = [fact("s", 2, ["a", "b"]), fact("x", 1, ["a", "b"], after: ["s"]), fact("p", 1, ["a"])]
  found = Evidence(Outline(draft_of([3, 2], topics, [required("one", [["x"]])])), [])
  Plan {
    witnesses: [
      Slot { id: "a", topics: for_a, spare: spare[0] },
      Slot { id: "b", topics: for_b, spare: spare[1] },
    ],
    claims: [ClaimPlan { id: "one", status: :planned, line }],
  }.is_sound(found)
}

test "the check refuses a plan that can't be followed" {
  expect passes_check(["s", "x"], [], [0, 2]) and passes_check(["s"], ["x"], [1, 1])

  // Out of order.
  expect not passes_check(["x", "s"], [], [0, 2]) and not passes_check(["x"], ["s"], [2, 0])

  // The claim isn't established.
  expect not passes_check(["s"], [], [1, 2]) and not passes_check(["s"], [], [1, 2], line: ["s"])

  // Over time, with the wrong time to spare, and to a witness who doesn't know it.
  expect not passes_check([], ["s", "x"], [3, -1]) and not passes_check(["s", "x"], [], [0, 1])
  expect not passes_check(["s", "x"], ["p"], [0, 1])
}
