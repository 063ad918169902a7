// Calling a witness, finishing with them, and undoing a call.
import json
import tasks
import server/scenarios { anonymous }
import /src/main { with_server }
import /src/model { Step }
import /src/samples { answer_of, draft_of, fact, required }
import ./court { is_conflict, mistaken_court, open_court, restart, sign_up }

test "only the barrister calls a witness, and only one at a time" with scenarios {
  with_server(() => {
    court = open_court()
    expect court.call("clerk").status() == 204
    expect court.call("driver").text_at("error") == "box_occupied"
    expect court.call("nobody").status() == 404
    expect court.sent_by(court.junior).call("clerk").status() == 403
  })
}

test "a witness stays in the box until each unasked point is knowingly left" with scenarios {
  with_server(() => {
    court = open_court()
    for topic in ["signature", "contract"] { _ = court.mark("clerk admitted {topic}") }
    warned = court.finish("clerk")
    expect warned.status() == 409 and warned.int_at("unasked.size") == 2
    expect court.finish("clerk", []).body == warned.body
    expect court.finish("clerk", ["delivered"]).status() == 409

    // The warning has changed since she read it.
    _ = court.strike(2)
    expect court.finish("clerk", ["delivered", "price"]).text_at("unasked.1.topic") == "contract"
    expect court.call("driver").status() == 409

    finished = court.finish("clerk", ["delivered", "contract", "price"])
    expect finished.status() == 200 and finished.int_at("unasked.size") == 3
    expect court.finish("clerk").text_at("error") == "not_in_the_box"
    expect court.call("driver").status() == 204
  })
}

test "a finished witness's answer can be marked late, and they can be recalled" with scenarios {
  with_server(() => {
    court = open_court()
    for topic in ["delivered", "signature", "contract", "price"] {
      _ = court.mark("clerk admitted {topic}")
    }

    expect court.sent_by(court.junior).finish("clerk").status() == 403
    expect court.finish("clerk").body == `{"unasked":[]}`
    expect court.mark("clerk admitted late").status() == 201

    _ = court.strike(4)
    expect court.call("clerk").status() == 204
    expect court.finish("clerk").text_at("unasked.0.topic") == "price"
  })
}

// ## Calling the wrong witness

test "only the barrister can uncall a witness, and only the one in the box" with scenarios {
  with_server(() => {
    court = mistaken_court()
    for id in ["a", "nobody", "not%20an%20id", "b".repeat(41)] {
      expect is_conflict(court.uncall(id), "not_in_the_box")
    }

    expect court.sent_by(court.junior).uncall("b").status() == 403
    expect court.sent_by(sign_up("bo")).uncall("b").status() == 404
    expect court.sent_by(anonymous()).uncall("b").status() == 401
    expect court.stages() == "waiting in_the_box"
  })
}

test "a witness who is uncalled is waiting again, but one who has an answer stays" with scenarios {
  with_server(() => {
    court = mistaken_court()
    expect court.uncall("b").status() == 204 and court.stages() == "waiting waiting"

    restart()
    expect court.stages() == "waiting waiting" and court.slots() == "a [s] 8, b [x] 7"
    expect is_conflict(court.mark("b admitted x"), "not_called")

    expect court.call("a").status() == 204 and court.prompted() == "s"
    _ = court.mark("a admitted s")
    _ = court.strike(1)
    expect is_conflict(court.uncall("a"), "has_answers")
    expect court.stages() == "in_the_box waiting"
  })
}

test "a witness who was finished with and recalled is uncalled as if he'd never come"
    with scenarios {
  with_server(() => {
    court = mistaken_court()
    expect court.finish("b", ["x"]).status() == 200 and court.statuses() == "blocked []"
    expect is_conflict(court.uncall("b"), "not_in_the_box")

    expect court.call("b").status() == 204 and court.uncall("b").status() == 204
    expect court.stages() == "waiting waiting" and court.statuses() == "planned [x]"

    without_b = draft_of([10], [fact("s", 2, ["a"])], [required("one", [["s"]])])
    expect court.save(json.encode(without_b)).status() == 204
  })
}

test "of an answer and an uncall at once, just one gets through" with scenarios {
  with_server(() => {
    court = mistaken_court()
    steps: List<Step> = [:mark(answer_of("b admitted x")), :uncall("b")]
    replies = simulate(only: [], () => tasks.map_index(2, at => court.play(steps[at])))
    expect (replies[0].status(), replies[1].status(), court.stages())
      == if court.answers().is_empty() {
        (409, 204, "waiting waiting")
      } else {
        (201, 409, "waiting in_the_box")
      }
  })
}
