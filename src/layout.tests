import ./evidence { Answer }
import ./hearing { Hearing }
import ./outline { Outline, Topic }
import ./samples { answer_of, draft_of, fact }

// Each witness's topics and spare minutes, when the work of these lines is laid out.
fn summary(minutes: [Int], topics: [Topic], lines: [List<Id>], answers: [Answer] = []) -> Text {
  found = Evidence(Outline(draft_of(minutes, topics, [])), answers)
  workload = Workload(found, Forecast(found, Hearing()))
  var work = workload.no_work()
  for line in lines { work.add(workload.work_of(line) else return "not due") }

  laid_out = workload.lay_out(work) else return "no room"
  List
    .filled_by(minutes.size, turn => {
      "{laid_out.given_to(turn).map(at => topics[at].id).join("")} {laid_out.spare[turn]}"
    })
    .join(", ")
}

test "a topic goes to the first witness who still has the minutes" {
  topics = [fact("p", 2, ["a", "b"]), fact("q", 2, ["a", "b"]), fact("r", 1, ["a", "b"])]
  expect summary([3, 2], topics, [["p", "q", "r"]]) == "pr 0, q 0"
  expect summary([2, 2], topics, [["p", "q", "r"]]) == "no room"
}

test "the topic that's due soonest is given out first" {
  topics = [fact("p", 2, ["a", "b"]), fact("q", 2, ["a"])]
  expect summary([2, 2], topics, [["p"], ["q"]]) == "q 0, p 0"
  expect summary([4, 2], topics, [["p"], ["q"]]) == "qp 0,  2"

  // It isn't due at a witness whose time doesn't cover it.
  expect summary([4, 1], topics, [["p"], ["q"]]) == "pq 0,  1"
}

test "a preliminary is due by the time that what rests on it is, and counts once" {
  topics = [fact("p", 2, ["a", "c"]), fact("s", 2, ["a", "c"]), fact("x", 3, ["b"], after: ["s"])]
  expect summary([2, 3, 2], topics, [["p"], ["s"], ["x"]]) == "s 0, x 0, p 0"
  expect summary([1, 3, 2], topics, [["x"]]) == "not due"
}

test "a topic comes no earlier than what it rests on, even through one that's admitted" {
  topics = [
    fact("s", 1, ["b"]),
    fact("x", 1, ["a"], after: ["s"]),
    fact("f", 1, ["a", "b"], after: ["x"]),
  ]

  expect summary([5, 5], topics, [["f"]]) == "not due"
  expect summary([5, 5], topics, [["f"]], [answer_of("a admitted x")]) == " 4, sf 3"
}

test "a witness who has overrun can still take a topic of no minutes" {
  topics = [fact("p", 1, ["a"]), fact("q", 0, ["a"]), fact("r", 1, ["a"])]
  overrun = [Answer { ..answer_of("a admitted p"), minutes: 9 }]
  expect summary([2], topics, [["p", "q"]], overrun) == "q 0"
  expect summary([2], topics, [["r"]], overrun) == "not due"
}
