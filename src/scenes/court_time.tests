// The plan, and each prompt's fit, when the court's time is short.
import server/scenarios
import /src/main { with_server }
import /src/samples { draft_of, exhibit, fact, optional, required }
import ./court { changes_in, court_for, exhibit_court, sign_up, warning_in }

test "a line that's too long gives way to two short ones, for all the team to see" with scenarios {
  with_server(() => {
    court = court_for(
      draft_of(
        [5],
        [fact("p", 3, ["a"]), fact("q", 3, ["a"]), fact("r", 2, ["a"]), fact("s", 2, ["a"])],
        [required("big", [["p", "q"]]), required("one", [["r"]]), required("two", [["s"]])],
      )
    )

    expect court.get("plan").body
      == `{"witnesses":[{"id":"a","topics":["r","s"],"spare":1}],`
        + `"claims":[{"id":"big","status":"no_time","line":[]},`
        + `{"id":"one","status":"planned","line":["r"]},`
        + `{"id":"two","status":"planned","line":["s"]}]}`
    expect court.cues() == [
      "r required_last_chance planned",
      "s required_last_chance planned",
      "p required_last_chance no_time",
      "q required_last_chance no_time",
    ]
    expect warning_in(court.finish("a")) == "p q r s"

    court.allow(0, 8)
    expect court.slots() == "a [p q r] 0"
    expect court.statuses() == "planned [p q], planned [r], no_time []"
    expect court.junior.get("{court.case}/plan").body == court.get("plan").body
    expect sign_up("bo").get("{court.case}/plan").status() == 404
  })
}

test "a required point isn't left to a witness who has no time" with scenarios {
  with_server(() => {
    court = court_for(
      draft_of(
        [5, 0],
        [fact("p", 5, ["a"]), fact("q", 3, ["a", "b"])],
        [optional("extra", [["p"]]), required("main", [["q"]])],
      )
    )

    expect court.slots() == "a [q] 2, b [] 0" and court.statuses() == "no_time [], planned [q]"
    expect court.cues() == ["q required planned", "p optional_last_chance no_time"]

    court.allow(1, 3)
    expect court.slots() == "a [p] 0, b [q] 0" and court.statuses() == "planned [p], planned [q]"
    expect court.cues() == ["p optional_last_chance planned", "q required no_time"]
  })
}

test "a shorter fallback is used if it makes room for another claim" with scenarios {
  with_server(() => {
    court = court_for(
      draft_of(
        [5],
        [fact("p", 4, ["a"]), fact("q", 1, ["a"]), fact("r", 2, ["a"])],
        [required("one", [["p"], ["q"]]), required("two", [["r"]])],
      )
    )

    expect court.slots() == "a [q r] 2" and court.statuses() == "planned [q], planned [r]"
    expect court.cues() == [
      "r required_last_chance planned",
      "q time_fallback planned",
      "p required_last_chance no_time",
    ]
    expect court.get("prompt").int_at("minutes.planned") == 6

    court.allow(0, 6)
    expect court.statuses() == "planned [p], planned [r]"
    expect court.cues() == ["p required_last_chance planned", "r required_last_chance planned"]
  })
}

test "there's time for a precaution if a later witness can take over the plan" with scenarios {
  with_server(() => {
    court = court_for(
      draft_of(
        [2, 10],
        [fact("p", 2, ["a", "b"]), fact("q", 2, ["b"]), fact("r", 2, ["a"])],
        [required("one", [["p"]]), required("two", [["q"], ["r"]])],
      )
    )

    expect court.slots() == "a [p] 0, b [q] 8"
    expect court.cues() == ["r required_precaution spare", "p required planned"]

    _ = court.mark("a denied r")
    expect court.slots() == "a [] 0, b [p q] 6"
    expect court.cues() == ["p required no_time"]
  })
}

test "a preliminary gets the time before its exhibit, and a strike doesn't give that back"
    with scenarios {
  with_server(() => {
    court = court_for(
      draft_of(
        [2, 3, 2],
        [fact("p", 2, ["a", "c"]), fact("s", 2, ["a", "c"]), exhibit("x", 3, ["b"], ["s"])],
        [required("one", [["p"]]), required("two", [["x"]])],
      )
    )

    expect court.slots() == "a [s] 0, b [x] 0, c [p] 0"

    _ = court.mark("a admitted s")
    _ = court.strike(1)
    expect court.slots() == "a [] 0, b [] 3, c [p] 0"
    expect court.statuses() == "planned [p], no_time []"
    expect court.get("progress").text_at("claims.1.status") == "open"
    expect court.cues() == ["s required_last_chance no_time", "p required no_time"]
  })
}

test "a reinstated preliminary needs no time in the plan" with scenarios {
  with_server(() => {
    court = court_for(
      draft_of(
        [2, 3],
        [fact("s", 2, ["a"]), exhibit("x", 3, ["b"], ["s"])],
        [required("one", [["x"]])],
      )
    )

    _ = court.mark("a admitted s")
    _ = court.strike(1)
    expect court.statuses() == "no_time []"
    expect changes_in(court.reinstate(1)) == "reopened [], restored [s]"
    expect court.slots() == "a [] 0, b [x] 0" and court.statuses() == "planned [x]"
  })
}

test "a witness who has overrun only gets what takes no time" with scenarios {
  with_server(() => {
    court = court_for(
      draft_of(
        [2],
        [fact("p", 1, ["a"]), fact("q", 1, ["a"]), fact("r", 0, ["a"]), fact("s", 1, ["a"])],
        [
          required("one", [["p"]]),
          required("two", [["q"]]),
          required("three", [["r"]]),
          required("four", [["s"]]),
        ],
      )
    )

    expect court.mark("a admitted p", minutes: 5).status() == 201
    _ = court.mark("a denied s")
    expect court.get("prompt").int_at("minutes.left") == -4 and court.slots() == "a [r] 0"
    expect court.statuses() == "established [], no_time [], planned [r], blocked []"

    expect court.finish("a", ["q", "r"]).status() == 200
    expect court.get("plan").json_at("witnesses") == "[]"
    expect court.statuses() == "established [], blocked [], blocked [], blocked []"
  })
}

test "a slip in an answer's minutes is only made good by allowing more" with scenarios {
  with_server(() => {
    court = exhibit_court()
    _ = court.mark("a admitted s", minutes: 20)
    _ = court.strike(1)
    _ = court.mark("a admitted s")
    expect court.get("prompt").int_at("minutes.left") == -12
    expect court.cues() == ["x required_last_chance no_time"]
    expect court.statuses() == "no_time [], established []"

    court.allow(0, 30)
    expect court.get("prompt").int_at("minutes.left") == 8
    expect court.cues() == ["x required_last_chance planned"]
    expect court.statuses() == "planned [x], established []"
  })
}

test "the plan is made again after each answer, even if that loses a planned claim" with scenarios {
  with_server(() => {
    court = court_for(
      draft_of(
        [3],
        [fact("r", 1, ["a"]), fact("q", 2, ["a"]), fact("s", 2, ["a"])],
        [
          required("one", [["q", "r"], ["s"]]),
          required("two", [["s"]]),
          required("three", [["r"]]),
        ],
      )
    )

    expect court.slots() == "a [r s] 0"
    expect court.statuses() == "planned [s], planned [s], planned [r]"

    _ = court.mark("a admitted r")
    expect court.slots() == "a [q] 0"
    expect court.statuses() == "planned [q r], no_time [], established []"
  })
}
