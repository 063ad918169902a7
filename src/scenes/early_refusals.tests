// Topics that are denied or doubted before their preliminaries are established.
import json
import random
import server/scenarios
import /src/main { with_server }
import /src/model { Model, Step }
import /src/outline { Ids }
import /src/samples { answer_of, contract_json, draft_of, exhibit, fact, required }
import ./court {
  Court, changes_in, court_for, exhibit_court, open_court, restart, topics_at, warning_in,
}

test "an exhibit that's refused before its preliminaries is offered again after them"
    with scenarios {
  with_server(() => {
    court = open_court(contract_json)
    _ = court.mark("clerk denied contract")
    expect court.first_claim_status() == "open"
    prompt = court.get("prompt")
    expect prompt.text_at("next.topic") == "signature"
    expect prompt.text_at("next.reason") == "required_last_chance"
    expect prompt.int_at("minutes.left") == 9
    expect court.get("closing").int_at("topics.1.answers.denied.0.answer") == 1

    warned = court.finish("clerk")
    expect warning_in(warned) == "signature contract"
    expect warned.json_at("unasked.1.missing_preliminaries") == `["signature"]`

    _ = court.mark("clerk admitted signature")
    expect court.get("prompt").text_at("next.topic") == "contract"
    expect warning_in(court.finish("clerk")) == "contract"

    _ = court.mark("clerk admitted contract")
    expect court.first_claim_status() == "established"
    expect court.get("closing").int_at("topics.1.answers.superseded.0.answer") == 1
  })
}

test "an exhibit is only revisited if she was uncertain after its preliminaries" with scenarios {
  with_server(() => {
    court = open_court(contract_json)
    for line in ["clerk uncertain contract", "clerk admitted signature"] { _ = court.mark(line) }
    expect court.prompted() == "contract" and topics_at(court.get("prompt"), "revisit") == ""
    expect court.get("progress").json_at("exhibits.0.witnesses_left") == `["clerk"]`

    _ = court.mark("clerk uncertain contract")
    expect court.prompted() == "" and topics_at(court.get("prompt"), "revisit") == "contract"
    expect court.finish("clerk").status() == 200
  })
}

test "a fact that's denied before its preliminaries is asked again after them" with scenarios {
  with_server(() => {
    court = open_court(contract_json.replace(`"exhibit"`, `"fact"`))
    for line in ["clerk denied contract", "clerk admitted signature"] { _ = court.mark(line) }
    expect court.prompted() == "contract" and court.first_claim_status() == "open"
  })
}

test "a fact that she doubts before she's seen its exhibit is next once that's admitted"
    with scenarios {
  with_server(() => {
    court = court_for(
      draft_of(
        [10],
        [fact("s", 2, ["a"]), exhibit("x", 3, ["a"], ["s"]), fact("d", 1, ["a"], ["x"])],
        [required("one", [["d"]]), required("two", [["s"]])],
      )
    )

    for line in ["a admitted s", "a uncertain d"] { _ = court.mark(line) }
    expect court.prompted() == "x" and court.statuses() == "planned [d], established []"

    _ = court.mark("a admitted x")
    prompt = court.get("prompt")
    expect prompt.text_at("next.topic") == "d" and topics_at(prompt, "revisit") == ""
    expect warning_in(court.finish("a")) == "d"
    expect court.get("closing").int_at("topics.2.answers.uncertain.0.answer") == 2

    _ = court.mark("a uncertain d")
    expect court.prompted() == "" and topics_at(court.get("prompt"), "revisit") == "d"
    expect court.finish("a").status() == 200
  })
}

test "an exhibit that's refused early stays in the plan, and one that's admitted early leaves it"
    with scenarios {
  with_server(() => {
    court = court_for(
      draft_of(
        [4],
        [fact("s", 1, ["a"]), exhibit("x", 2, ["a"], ["s"]), fact("f", 1, ["a"], ["x"])],
        [required("one", [["f"]])],
      )
    )

    expect court.slots() == "a [s x f] 0" and court.prompted() == "s"
    before = court.plan()
    expect court.mark("a denied x", minutes: 0).status() == 201
    expect court.plan() == before

    _ = court.mark("a admitted x")
    expect court.slots() == "a [s f] 0" and court.prompted() == "s"
  })
}

test "an early refusal is listed like any other, and can't be marked as one" with scenarios {
  with_server(() => {
    court = exhibit_court()
    listed = `{"number":1,"witness":"a","topic":"x","mark":"denied","reference":"","words":"",`
      + `"minutes":3,"is_struck":false}`
    expect court.mark("a denied x").body == listed
    expect court.get("answers").json_at("answers") == "[{listed}]"

    for flagged in [
      `{"witness":"a","topic":"s","mark":"denied","is_early":true}`,
      `{"witness":"a","topic":"s","mark":"denied","was_early_when_marked":true}`,
    ] {
      expect court.junior.post("{court.case}/answers", flagged).status() == 400
    }
  })
}

// ## Later rulings and outlines

test "an exhibit's refusal stops counting when the preliminary before it is struck out"
    with scenarios {
  with_server(() => {
    court = open_court(contract_json)
    for line in ["clerk admitted signature", "clerk denied contract"] { _ = court.mark(line) }
    expect court.prompted() == "" and court.first_claim_status() == "blocked"

    _ = court.strike(1)
    expect court.prompted() == "signature" and court.first_claim_status() == "open"
    _ = court.mark("clerk admitted signature")
    expect court.prompted() == "contract"
  })
}

test "a reinstated preliminary still comes before its exhibit's refusal" with scenarios {
  with_server(() => {
    court = exhibit_court()
    for line in ["a admitted s", "a denied x"] { _ = court.mark(line) }
    _ = court.strike(1)
    expect changes_in(court.reinstate(1)) == "reopened [], restored [s two]"
    expect court.prompted() == "" and court.statuses() == "blocked [], established []"
    expect court.first_claim_status() == "blocked"
    expect court.finish("a").status() == 200
  })
}

test "an exhibit that's refused while its preliminary is struck out is next once that's reinstated"
    with scenarios {
  restarts = each(false, true)
  with_server(() => {
    court = exhibit_court()
    _ = court.mark("a admitted s")
    _ = court.strike(1)
    _ = court.mark("a denied x")
    expect changes_in(court.reinstate(1)) == "reopened [], restored [s two]"
    if restarts { restart() }

    expect court.cues() == ["x required_last_chance planned"]
    expect court.get("prompt").int_at("minutes.left") == 5
    expect court.statuses() == "planned [x], established []"
      and warning_in(court.finish("a")) == "x"

    _ = court.mark("a denied x")
    expect court.prompted() == "" and court.statuses() == "blocked [], established []"
    expect court.finish("a").status() == 200
  })
}

test "an early refusal reopens an exhibit that was refused in good time, until it's struck out"
    with scenarios {
  with_server(() => {
    court = exhibit_court()
    for line in ["a admitted s", "a denied x"] { _ = court.mark(line) }
    expect court.prompted() == ""

    _ = court.strike(1)
    _ = court.mark("a denied x")
    _ = court.reinstate(1)
    expect court.cues() == ["x required_last_chance no_time"]
    expect court.get("prompt").int_at("minutes.left") == 2
    expect warning_in(court.finish("a")) == "x"
    expect court.citations(topic: 1) == ["3 denied", "2 superseded"]

    _ = court.strike(3)
    expect court.prompted() == "" and court.statuses() == "blocked [], established []"
    expect court.finish("a").status() == 200
  })
}

test "an exhibit that's doubted while its preliminary is denied is next once that's struck out"
    with scenarios {
  with_server(() => {
    court = exhibit_court()
    for line in ["a admitted s", "a denied s", "a uncertain x"] { _ = court.mark(line) }
    _ = court.strike(2)
    prompt = court.get("prompt")
    expect prompt.text_at("next.topic") == "x" and topics_at(prompt, "revisit") == ""
    expect prompt.int_at("minutes.left") == 3 and warning_in(court.finish("a")) == "x"
  })
}

test "an exhibit that's refused too early is still prompted once it needs no preliminary"
    with scenarios {
  with_server(() => {
    court = exhibit_court()
    _ = court.mark("a denied x")
    var draft = court.outline()
    draft.topics[1].preliminaries = []
    expect court.save(json.encode(draft)).status() == 204
    expect court.cues() == ["s required_last_chance planned", "x required_last_chance planned"]

    _ = court.mark("a admitted s")
    expect warning_in(court.finish("a")) == "x"
    _ = court.mark("a denied x")
    expect court.prompted() == ""

    _ = court.strike(3)
    expect court.cues() == ["x required_last_chance no_time"]
    expect court.get("prompt").int_at("minutes.left") == 2
  })
}

// ## Random trials

// With just three topics, a preliminary is often struck out, reinstated, dropped or put back.
fn random_foundation(edit rng: random.Rng, model: Model) -> Step {
  number = 1 + rng.below(max(model.answers.size, 1))
  var draft = copy model.draft
  at = rng.below(3)
  match rng.below(8) {
    0..=2 => {
      mark = ["admitted", "admitted", "denied"][rng.below(3)]
      :mark(answer_of("a {mark} {draft.topics[min(at, rng.below(3))].id}"))
    }
    3 | 4 => :strike(number)
    5 => :reinstate(number)
    else => {
      var earlier = draft.topics[..at].map(topic => topic.id)
      rng.shuffle(edit earlier)
      draft.topics[at].preliminaries = Ids(earlier[..rng.below(at + 1)])
      :replace_outline(draft)
    }
  }
}

// All that tells the barrister what to ask, with the reply to finishing. That lets the witness go
// if there's no warning, so she's then recalled.
fn Court.guidance_on_finishing(self) -> List<Text> {
  reports = ["prompt", "plan", "progress"].map(path => @get(path).body) + [@finish("a").body]
  expect @call("a").status() == 204
  reports
}

// The harm of counting a refusal too soon. Two cases take the same steps, but in one of them the
// witness also refuses, in no time, topics that she hasn't been asked and that aren't ready.
test "whatever is struck, reinstated or saved later, it's as if an early refusal was never given" (
  seed: u64,
) with scenarios {
  set_time_limit(2m)
  with_server(() => {
    draft = draft_of(
      [60],
      [fact("s", 1, ["a"]), exhibit("x", 1, ["a"], ["s"]), fact("d", 1, ["a"], ["x"])],
      [required("one", [["d"]]), required("two", [["x"]])],
    )

    plain = court_for(draft)
    hasty = Court(plain.barrister, plain.junior)
    hasty.begin(json.encode(draft), "a")

    var rng = random.new(seed), model = Model { draft }.after(:call("a"))
    var hasty_numbers = List<Int>()  // for each of the plain case's answers
    for _ in 0..20 {
      topic = model.draft.topics[1 + rng.below(2)]
      is_unasked = model.answers.all(each => each.topic != topic.id)
      if is_unasked and not model.has_all(topic.preliminaries) {
        mark = ["denied", "uncertain"][rng.below(2)]
        expect hasty.mark("a {mark} {topic.id}", minutes: 0).status() == 201
      }

      step = random_foundation(edit rng, model)
      if not model.allows(step) { continue }
      reply = match step {
        :strike(number) => hasty.strike(hasty_numbers[number - 1])
        :reinstate(number) => hasty.reinstate(hasty_numbers[number - 1])
        else => hasty.play(step)
      }

      expect reply.status() < 300 and plain.play(step).status() < 300
      if step is :mark(_) { hasty_numbers.push(reply.int_at("number")) }
      model = model.after(step)
      expect hasty.guidance_on_finishing() == plain.guidance_on_finishing()
    }
  })
}
