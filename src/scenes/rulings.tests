// Striking an answer out, and reinstating it. outlines.tests has what a rewording does to that.
import json
import random
import tasks
import server/scenarios { Reply, anonymous }
import /src/main { with_server }
import /src/samples { contract_json }
import ./court { changes_in, exhibit_court, open_court, restart, sign_up }

// ## Striking out

test "striking out an answer reopens all that depended solely on it" with scenarios {
  with_server(() => {
    court = open_court()
    for topic in ["signature", "contract", "price", "late"] {
      _ = court.mark("clerk admitted {topic}")
    }

    expect court.strike(1).json_at("reopened")
      == `{"topics":["signature","contract","price"],"claims":["sale"]}`
    expect court.strike(1).json_at("reopened") == `{"topics":[],"claims":[]}`
    expect court.strike(5).status() == 404
    expect court.get("answers").json_at("answers.0.is_struck") == "true"
  })
}

test "striking out a denial lists what the earlier admission establishes again" with scenarios {
  with_server(() => {
    court = open_court(contract_json)
    for line in ["clerk admitted signature", "clerk admitted contract", "clerk denied signature"] {
      _ = court.mark(line)
    }

    everything = `{"topics":["signature","contract"],"claims":["sale"]}`
    nothing = `{"topics":[],"claims":[]}`
    for (number, reopened, restored) in [
      (3, nothing, everything),
      (3, nothing, nothing),
      (1, everything, nothing),
    ] {
      reply = court.strike(number)
      expect reply.json_at("reopened") == reopened and reply.json_at("restored") == restored
    }
  })
}

test "of two admissions that are struck out at once, only the later reopens the fact"
    with scenarios {
  with_server(() => {
    court = open_court()
    for _ in 0..2 { _ = court.mark("clerk admitted late") }
    replies = simulate(only: [], () => tasks.map_index(2, at => court.strike(at + 1)))
    expect replies.map(reply => reply.json_at("reopened.claims")).sorted() == [`["delay"]`, "[]"]
  })
}

fn ids_at(reply: Reply, name: Str) -> Set<Text> {
  lists = json.parse(reply.json_at(name))
  Set.of(lists.at("topics").decode<List<Text>>() + lists.at("claims").decode<List<Text>>())
}

// With just two topics, a strike often lets an earlier answer stand again.
test "a strike's reply tells of every change in what's established" (seed: u64) with scenarios {
  set_time_limit(2m)
  with_server(() => {
    court = open_court(contract_json)
    var rng = random.new(seed), numbers = List.filled_by(8, at => at + 1)
    for _ in numbers {
      mark = ["admitted", "admitted", "denied", "uncertain"][rng.below(4)]
      _ = court.mark("clerk {mark} {["signature", "contract"][rng.below(2)]}")
    }

    rng.shuffle(edit numbers)
    for number in numbers {
      before = court.established()
      reply = court.strike(number)
      after = court.established()
      expect ids_at(reply, "reopened") == before.difference(after)
      expect ids_at(reply, "restored") == after.difference(before)
    }
  })
}

// ## Reinstating

test "a reinstated answer is cited as it was marked, and uses no more minutes" with scenarios {
  with_server(() => {
    court = exhibit_court()
    expect court.mark("a admitted s", reference: "p. 4", words: "Yes").status() == 201
    _ = court.mark("a admitted x")
    _ = court.strike(1)
    expect court.reinstate(1).body
      == `{"number":1,"reopened":{"topics":[],"claims":[]},`
        + `"restored":{"topics":["s","x"],"claims":["one","two"]},"same_reference":[]}`
    expect court.answers().map(each => each.is_struck) == [false, false]
    expect court.get("closing").json_at("topics.0.answers.admitted")
      == `[{"answer":1,"witness":"a","reference":"p. 4","words":"Yes"}]`
    expect court.get("prompt").int_at("minutes.left") == 5
  })
}

test "a reinstated denial reopens what the admission before it established" with scenarios {
  with_server(() => {
    court = exhibit_court()
    for line in ["a admitted s", "a denied s"] { _ = court.mark(line) }
    _ = court.strike(2)
    expect changes_in(court.reinstate(2)) == "reopened [s two], restored []"
    expect court.citations() == ["2 denied", "1 superseded"]
  })
}

test "a later answer still stands over one that's reinstated" with scenarios {
  with_server(() => {
    court = exhibit_court()
    _ = court.mark("a admitted s")
    _ = court.strike(1)
    _ = court.mark("a denied s")
    expect changes_in(court.reinstate(1)) == "reopened [], restored []"
    expect court.citations() == ["2 denied", "1 superseded"]
    expect changes_in(court.strike(2)) == "reopened [], restored [s two]"
  })
}

test "a finished witness's answer can be reinstated, and struck out again" with scenarios {
  with_server(() => {
    court = exhibit_court()
    for line in ["a admitted s", "a admitted x"] { _ = court.mark(line) }
    _ = court.strike(2)
    expect court.finish("a", ["x"]).status() == 200
    expect changes_in(court.reinstate(2)) == "reopened [], restored [x one]"
    expect court.get("progress").text_at("witnesses.0.stage") == "finished"

    restart()
    expect court.established() == Set.of<Text>(["s", "x", "one", "two"])
    expect changes_in(court.strike(2)) == "reopened [x one], restored []"
  })
}

test "reinstating needs an answer and a place on the team, but not a strike" with scenarios {
  with_server(() => {
    court = exhibit_court()
    _ = court.mark("a admitted s")
    expect changes_in(court.reinstate(1)) == "reopened [], restored []"
    for number in [0, 2, Int.min_value(), Int.max_value()] {
      expect court.reinstate(number).status() == 404
    }

    _ = court.strike(1)
    expect court.sent_by(sign_up("bo")).reinstate(1).status() == 404
    expect court.sent_by(anonymous()).reinstate(1).status() == 401
    expect court.answers()[0].is_struck
    expect changes_in(court.sent_by(court.barrister).reinstate(1))
      == "reopened [], restored [s two]"
  })
}

test "of two who reinstate an answer at once, only one is told that it's restored" with scenarios {
  with_server(() => {
    court = exhibit_court()
    _ = court.mark("a admitted s")
    _ = court.strike(1)
    replies = simulate(only: [], () => tasks.map_index(2, _ => court.reinstate(1)))
    expect replies.map(reply => reply.json_at("restored.claims")).sorted() == [`["two"]`, "[]"]
  })
}

// ## Answers that are marked twice

test "a strike and a reinstatement name the unstruck answers with the same reference"
    with scenarios {
  with_server(() => {
    court = exhibit_court()
    for (topic, reference) in [("s", "p. 4"), ("s", "p. 4"), ("x", "p. 4"), ("x", "P. 4")] {
      expect court.mark("a admitted {topic}", reference).status() == 201
    }

    for _ in 0..2 { _ = court.mark("a admitted s") }

    struck = court.strike(2)
    expect struck.json_at("same_reference") == "[1,3]"
    expect changes_in(struck) == "reopened [], restored []"
    expect court.strike(2).json_at("same_reference") == "[1,3]"
    expect court.strike(1).json_at("same_reference") == "[3]"
    expect court.reinstate(2).json_at("same_reference") == "[3]"
    expect court.strike(5).json_at("same_reference") == "[]"
    expect court.answers().map(each => each.is_struck) == [true, false, false, false, true, false]
  })
}

test "another witness's answer is no copy, even with the same reference" with scenarios {
  with_server(() => {
    court = exhibit_court(minutes: [10, 10])
    _ = court.mark("a admitted s", reference: "p. 4")
    expect court.finish("a", ["x"]).status() == 200 and court.call("b").status() == 204
    expect court.mark("b admitted s", reference: "p. 4").status() == 201

    struck = court.strike(1)
    expect struck.json_at("same_reference") == "[]"
    expect changes_in(struck) == "reopened [], restored []" and court.citations() == ["2 admitted"]
    expect changes_in(court.strike(2)) == "reopened [s two], restored []"
  })
}
