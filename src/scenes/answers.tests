// Marking answers, and listing them.
import tasks
import server/scenarios
import /src/main { with_server }
import ./court { open_court, restart }

test "answers are numbered, and are only taken from a witness who has been called" with scenarios {
  with_server(() => {
    court = open_court()
    expect court.mark("clerk admitted signature").int_at("number") == 1
    expect court.mark("driver admitted delivered").text_at("error") == "not_called"
    expect court.mark("clerk admitted nothing").text_at("field") == "topic"
    expect court.mark("clerk denied contract").int_at("minutes") == 3

    restart()
    first = court.get("answers?limit=1")
    expect first.text_at("answers.0.topic") == "signature"
    expect court.get("answers?from={first.text_at("next")}").int_at("answers.0.number") == 2
  })
}

test "each answer is on one page, and a cursor that isn't one gets the first page" with scenarios {
  with_server(() => {
    court = open_court()
    expect court.get("answers").body == `{"answers":[],"next":null}`
    for _ in 0..4 { _ = court.mark("clerk admitted late") }

    first = court.get("answers?limit=2")
    last = court.get("answers?limit=2&from={first.text_at("next")}")
    expect first.int_at("answers.size") == 2 and first.int_at("answers.1.number") == 2
    expect last.int_at("answers.size") == 2 and last.int_at("answers.1.number") == 4
    expect last.json_at("next") == "null"
    for cursor in ["-1", "5", "x", "99999999999999999999"] {
      expect court.get("answers?limit=2&from={cursor}").body == first.body
    }
  })
}

test "whatever fails, answers that are marked at once are each kept once" with scenarios {
  set_time_limit(5m)
  with_server(() => {
    court = open_court()
    markers = [
      court.with_key("first"),
      court.sent_by(court.barrister).with_key("second"),
      court.with_key("third"),
    ]
    replies = simulate(() => tasks.map_index(3, at => markers[at].mark("clerk admitted late")))
    saved = court.get("answers").int_at("answers.size")
    expect replies.all(reply => reply.end is not :status(201) or reply.int_at("number") <= saved)

    // Someone who got no reply can't tell if their answer was saved, so they try again.
    numbers = tasks.map_index(3, at => markers[at].mark("clerk admitted late").int_at("number"))
    expect numbers.sorted() == [1, 2, 3]
    expect court.get("answers").int_at("answers.size") == 3
  })
}
