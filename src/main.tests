// These tests run the real server on a simulated network, disk and clock.
import json
import random
import server/access_test { Customer }
import server/request_search
import server/scenarios { Reply, anonymous, wait }
import server/two_worlds
import ./closing { Citations, Closing }
import ./evidence { Answer }
import ./model { Model, Step }
import ./outline { Draft, Ids }
import ./samples {
  answer_of, contract_json, draft_of, exhibit, fact, optional, required, sale_json,
}
import ./scenes/court {
  Court, add_junior, changes_in, court_for, exhibit_court, mistaken_court, open_case, open_court,
  restart, sign_up, topics_at, warning_in,
}
import ./trials

pub fn with_server(scene: fn()) { scenarios.run(main, scene) }

// Each setting is an environment variable, as "NAME=value".
pub fn with_settings(settings: [Str], autostart: Bool = true, scene: fn()) {
  scenarios.run(main, autostart, settings, scene)
}

// ## In court

test "a retried answer isn't shown once its case is deleted" with scenarios {
  with_server(() => {
    court = open_court()
    expect court.with_key("mark").mark("clerk admitted late").status() == 201
    expect court.barrister.delete(court.case).status() == 204
    expect court.with_key("mark").mark("clerk admitted late").status() == 404
  })
}

test "an outsider can't spoil the reply to my retry" with scenarios {
  with_server(() => {
    (court, bo) = (open_court(), sign_up("bo"))
    first = court.with_key("mark").mark("clerk admitted late")
    expect bo.delete(add_junior(bo, open_case(bo), "jo")).status() == 204
    expect court.with_key("mark").mark("clerk admitted late").body == first.body
  })
}

// Makes each kind of write that the barrister can, and always under the same key.
fn Court.barristers_replies(self) -> List<Reply> {
  [
    @with_key("outline").save(sale_json),
    @with_key("junior").barrister.post("{@case}/juniors", `{"name":"bo"}`),
    @with_key("finish").finish("clerk", ["delivered", "signature", "contract", "price"]),
    @with_key("call").call("driver"),
    @with_key("uncall").uncall("driver"),
  ]
}

fn Court.juniors_replies(self) -> List<Reply> {
  [
    @with_key("mark").mark("clerk admitted late"),
    @with_key("strike").strike(1),
    @with_key("reinstate").reinstate(1),
  ]
}

fn expect_retries(retries: [Reply], first: [Reply], is_on_team: Bool) {
  for at, retry in retries {
    expect first[at].status() < 300
    if is_on_team {
      expect retry.status() == first[at].status() and retry.body == first[at].body
    } else {
      expect retry.status() == 404
    }
  }
}

type Parting = removed | left | case_deleted | account_deleted

// Ends a junior's place on a case.
fn Court.part(self, parting: Parting) {
  place = "{@case}/juniors/{@barrister.get(@case).text_at("juniors.0.id")}"
  reply = match parting {
    :removed => @barrister.delete(place)
    :left => @junior.delete(place)
    :case_deleted => @barrister.delete(@case)
    :account_deleted => @barrister.delete("/me")
  }

  expect reply.status() == 204
  wait(1m)
}

test "a retry gets its first reply just while its caller is on that case" with scenarios {
  parting = each(Parting.all)
  with_server(() => {
    (court, bo) = (open_court(), sign_up("bo"))
    (barristers, juniors) = (court.barristers_replies(), court.juniors_replies())

    other = Court(bo, court.junior)
    _ = add_junior(bo, other.case, "ann")
    other.part(parting)
    expect_retries(court.barristers_replies(), barristers, is_on_team: true)
    expect_retries(court.juniors_replies(), juniors, is_on_team: true)

    court.part(parting)
    expect_retries(court.juniors_replies(), juniors, is_on_team: false)
    if parting != :account_deleted {
      expect_retries(court.barristers_replies(), barristers, is_on_team: parting != :case_deleted)
    }
  })
}

// ## Exhibits that are refused

test "an exhibit that's refused before its preliminaries is offered again after them"
    with scenarios {
  with_server(() => {
    court = open_court(contract_json)
    _ = court.mark("clerk denied contract")
    expect court.first_claim_status() == "open"
    prompt = court.get("prompt")
    expect prompt.text_at("next.topic") == "signature"
    expect prompt.text_at("next.reason") == "required_last_chance"
    expect prompt.int_at("minutes.left") == 9
    expect court.get("closing").int_at("topics.1.answers.denied.0.answer") == 1

    warned = court.finish("clerk")
    expect warning_in(warned) == "signature contract"
    expect warned.json_at("unasked.1.missing_preliminaries") == `["signature"]`

    _ = court.mark("clerk admitted signature")
    expect court.get("prompt").text_at("next.topic") == "contract"
    expect warning_in(court.finish("clerk")) == "contract"

    _ = court.mark("clerk admitted contract")
    expect court.first_claim_status() == "established"
    expect court.get("closing").int_at("topics.1.answers.superseded.0.answer") == 1
  })
}

test "an exhibit's refusal stops counting when the preliminary before it is struck out"
    with scenarios {
  with_server(() => {
    court = open_court(contract_json)
    for line in ["clerk admitted signature", "clerk denied contract"] { _ = court.mark(line) }
    expect court.prompted() == "" and court.first_claim_status() == "blocked"

    _ = court.strike(1)
    expect court.prompted() == "signature" and court.first_claim_status() == "open"
    _ = court.mark("clerk admitted signature")
    expect court.prompted() == "contract"
  })
}

test "an exhibit is only revisited if she was uncertain after its preliminaries" with scenarios {
  with_server(() => {
    court = open_court(contract_json)
    for line in ["clerk uncertain contract", "clerk admitted signature"] { _ = court.mark(line) }
    expect court.prompted() == "contract" and topics_at(court.get("prompt"), "revisit") == ""
    expect court.get("progress").json_at("exhibits.0.witnesses_left") == `["clerk"]`

    _ = court.mark("clerk uncertain contract")
    expect court.prompted() == "" and topics_at(court.get("prompt"), "revisit") == "contract"
    expect court.finish("clerk").status() == 200
  })
}

test "a fact that's denied before its preliminaries is asked again after them" with scenarios {
  with_server(() => {
    court = open_court(contract_json.replace(`"exhibit"`, `"fact"`))
    for line in ["clerk denied contract", "clerk admitted signature"] { _ = court.mark(line) }
    expect court.prompted() == "contract" and court.first_claim_status() == "open"
  })
}

// ## The court's time

test "a line that's too long gives way to two short ones, for all the team to see" with scenarios {
  with_server(() => {
    court = court_for(
      draft_of(
        [5],
        [fact("p", 3, ["a"]), fact("q", 3, ["a"]), fact("r", 2, ["a"]), fact("s", 2, ["a"])],
        [required("big", [["p", "q"]]), required("one", [["r"]]), required("two", [["s"]])],
      )
    )

    expect court.get("plan").body
      == `{"witnesses":[{"id":"a","topics":["r","s"],"spare":1}],`
        + `"claims":[{"id":"big","status":"no_time","line":[]},`
        + `{"id":"one","status":"planned","line":["r"]},`
        + `{"id":"two","status":"planned","line":["s"]}]}`
    expect court.cues() == [
      "r required_last_chance planned",
      "s required_last_chance planned",
      "p required_last_chance no_time",
      "q required_last_chance no_time",
    ]
    expect warning_in(court.finish("a")) == "p q r s"

    court.allow(0, 8)
    expect court.slots() == "a [p q r] 0"
    expect court.statuses() == "planned [p q], planned [r], no_time []"
    expect court.junior.get("{court.case}/plan").body == court.get("plan").body
    expect sign_up("bo").get("{court.case}/plan").status() == 404
  })
}

test "a required point isn't left to a witness who has no time" with scenarios {
  with_server(() => {
    court = court_for(
      draft_of(
        [5, 0],
        [fact("p", 5, ["a"]), fact("q", 3, ["a", "b"])],
        [optional("extra", [["p"]]), required("main", [["q"]])],
      )
    )

    expect court.slots() == "a [q] 2, b [] 0" and court.statuses() == "no_time [], planned [q]"
    expect court.cues() == ["q required planned", "p optional_last_chance no_time"]

    court.allow(1, 3)
    expect court.slots() == "a [p] 0, b [q] 0" and court.statuses() == "planned [p], planned [q]"
    expect court.cues() == ["p optional_last_chance planned", "q required no_time"]
  })
}

test "a shorter fallback is used if it makes room for another claim" with scenarios {
  with_server(() => {
    court = court_for(
      draft_of(
        [5],
        [fact("p", 4, ["a"]), fact("q", 1, ["a"]), fact("r", 2, ["a"])],
        [required("one", [["p"], ["q"]]), required("two", [["r"]])],
      )
    )

    expect court.slots() == "a [q r] 2" and court.statuses() == "planned [q], planned [r]"
    expect court.cues() == [
      "r required_last_chance planned",
      "q time_fallback planned",
      "p required_last_chance no_time",
    ]
    expect court.get("prompt").int_at("minutes.planned") == 6

    court.allow(0, 6)
    expect court.statuses() == "planned [p], planned [r]"
    expect court.cues() == ["p required_last_chance planned", "r required_last_chance planned"]
  })
}

test "there's time for a precaution if a later witness can take over the plan" with scenarios {
  with_server(() => {
    court = court_for(
      draft_of(
        [2, 10],
        [fact("p", 2, ["a", "b"]), fact("q", 2, ["b"]), fact("r", 2, ["a"])],
        [required("one", [["p"]]), required("two", [["q"], ["r"]])],
      )
    )

    expect court.slots() == "a [p] 0, b [q] 8"
    expect court.cues() == ["r required_precaution spare", "p required planned"]

    _ = court.mark("a denied r")
    expect court.slots() == "a [] 0, b [p q] 6"
    expect court.cues() == ["p required no_time"]
  })
}

test "a preliminary gets the time before its exhibit, and a strike doesn't give that back"
    with scenarios {
  with_server(() => {
    court = court_for(
      draft_of(
        [2, 3, 2],
        [fact("p", 2, ["a", "c"]), fact("s", 2, ["a", "c"]), exhibit("x", 3, ["b"], ["s"])],
        [required("one", [["p"]]), required("two", [["x"]])],
      )
    )

    expect court.slots() == "a [s] 0, b [x] 0, c [p] 0"

    _ = court.mark("a admitted s")
    _ = court.strike(1)
    expect court.slots() == "a [] 0, b [] 3, c [p] 0"
    expect court.statuses() == "planned [p], no_time []"
    expect court.get("progress").text_at("claims.1.status") == "open"
    expect court.cues() == ["s required_last_chance no_time", "p required no_time"]
  })
}

test "an exhibit that's refused early stays in the plan, and one that's admitted early leaves it"
    with scenarios {
  with_server(() => {
    court = court_for(
      draft_of(
        [4],
        [fact("s", 1, ["a"]), exhibit("x", 2, ["a"], ["s"]), fact("f", 1, ["a"], ["x"])],
        [required("one", [["f"]])],
      )
    )

    expect court.slots() == "a [s x f] 0" and court.prompted() == "s"
    before = court.plan()
    expect court.mark("a denied x", minutes: 0).status() == 201
    expect court.plan() == before

    _ = court.mark("a admitted x")
    expect court.slots() == "a [s f] 0" and court.prompted() == "s"
  })
}

test "a witness who has overrun only gets what takes no time" with scenarios {
  with_server(() => {
    court = court_for(
      draft_of(
        [2],
        [fact("p", 1, ["a"]), fact("q", 1, ["a"]), fact("r", 0, ["a"]), fact("s", 1, ["a"])],
        [
          required("one", [["p"]]),
          required("two", [["q"]]),
          required("three", [["r"]]),
          required("four", [["s"]]),
        ],
      )
    )

    expect court.mark("a admitted p", minutes: 5).status() == 201
    _ = court.mark("a denied s")
    expect court.get("prompt").int_at("minutes.left") == -4 and court.slots() == "a [r] 0"
    expect court.statuses() == "established [], no_time [], planned [r], blocked []"

    expect court.finish("a", ["q", "r"]).status() == 200
    expect court.get("plan").json_at("witnesses") == "[]"
    expect court.statuses() == "established [], blocked [], blocked [], blocked []"
  })
}

// ## Reinstating an answer

test "a reinstated preliminary still comes before its exhibit's refusal" with scenarios {
  with_server(() => {
    court = exhibit_court()
    for line in ["a admitted s", "a denied x"] { _ = court.mark(line) }
    _ = court.strike(1)
    expect changes_in(court.reinstate(1)) == "reopened [], restored [s two]"
    expect court.prompted() == "" and court.statuses() == "blocked [], established []"
    expect court.first_claim_status() == "blocked"
    expect court.finish("a").status() == 200
  })
}

test "a reinstated preliminary needs no time in the plan" with scenarios {
  with_server(() => {
    court = court_for(
      draft_of(
        [2, 3],
        [fact("s", 2, ["a"]), exhibit("x", 3, ["b"], ["s"])],
        [required("one", [["x"]])],
      )
    )

    _ = court.mark("a admitted s")
    _ = court.strike(1)
    expect court.statuses() == "no_time []"
    expect changes_in(court.reinstate(1)) == "reopened [], restored [s]"
    expect court.slots() == "a [] 0, b [x] 0" and court.statuses() == "planned [x]"
  })
}

test "a late retry doesn't undo the ruling that came after it" with scenarios {
  with_server(() => {
    court = exhibit_court()
    _ = court.mark("a admitted s")
    struck = court.with_key("strike").strike(1)
    reinstated = court.with_key("reinstate").reinstate(1)
    expect court.with_key("strike").strike(1).body == struck.body
    expect not court.answers()[0].is_struck

    _ = court.strike(1)
    expect court.with_key("reinstate").reinstate(1).body == reinstated.body
    expect court.answers()[0].is_struck
  })
}

// ## Refusals that come too early

test "an exhibit that's refused while its preliminary is struck out is next once that's reinstated"
    with scenarios {
  restarts = each(false, true)
  with_server(() => {
    court = exhibit_court()
    _ = court.mark("a admitted s")
    _ = court.strike(1)
    _ = court.mark("a denied x")
    expect changes_in(court.reinstate(1)) == "reopened [], restored [s two]"
    if restarts { restart() }

    expect court.cues() == ["x required_last_chance planned"]
    expect court.get("prompt").int_at("minutes.left") == 5
    expect court.statuses() == "planned [x], established []"
      and warning_in(court.finish("a")) == "x"

    _ = court.mark("a denied x")
    expect court.prompted() == "" and court.statuses() == "blocked [], established []"
    expect court.finish("a").status() == 200
  })
}

test "an exhibit that's doubted while its preliminary is denied is next once that's struck out"
    with scenarios {
  with_server(() => {
    court = exhibit_court()
    for line in ["a admitted s", "a denied s", "a uncertain x"] { _ = court.mark(line) }
    _ = court.strike(2)
    prompt = court.get("prompt")
    expect prompt.text_at("next.topic") == "x" and topics_at(prompt, "revisit") == ""
    expect prompt.int_at("minutes.left") == 3 and warning_in(court.finish("a")) == "x"
  })
}

test "an exhibit that's refused too early is still prompted once it needs no preliminary"
    with scenarios {
  with_server(() => {
    court = exhibit_court()
    _ = court.mark("a denied x")
    var draft = court.outline()
    draft.topics[1].preliminaries = []
    expect court.save(json.encode(draft)).status() == 204
    expect court.cues() == ["s required_last_chance planned", "x required_last_chance planned"]

    _ = court.mark("a admitted s")
    expect warning_in(court.finish("a")) == "x"
    _ = court.mark("a denied x")
    expect court.prompted() == ""

    _ = court.strike(3)
    expect court.cues() == ["x required_last_chance no_time"]
    expect court.get("prompt").int_at("minutes.left") == 2
  })
}

test "a fact that she doubts before she's seen its exhibit is next once that's admitted"
    with scenarios {
  with_server(() => {
    court = court_for(
      draft_of(
        [10],
        [fact("s", 2, ["a"]), exhibit("x", 3, ["a"], ["s"]), fact("d", 1, ["a"], ["x"])],
        [required("one", [["d"]]), required("two", [["s"]])],
      )
    )

    for line in ["a admitted s", "a uncertain d"] { _ = court.mark(line) }
    expect court.prompted() == "x" and court.statuses() == "planned [d], established []"

    _ = court.mark("a admitted x")
    prompt = court.get("prompt")
    expect prompt.text_at("next.topic") == "d" and topics_at(prompt, "revisit") == ""
    expect warning_in(court.finish("a")) == "d"
    expect court.get("closing").int_at("topics.2.answers.uncertain.0.answer") == 2

    _ = court.mark("a uncertain d")
    expect court.prompted() == "" and topics_at(court.get("prompt"), "revisit") == "d"
    expect court.finish("a").status() == 200
  })
}

test "an early refusal is listed like any other, and can't be marked as one" with scenarios {
  with_server(() => {
    court = exhibit_court()
    listed = `{"number":1,"witness":"a","topic":"x","mark":"denied","reference":"","words":"",`
      + `"minutes":3,"is_struck":false}`
    expect court.mark("a denied x").body == listed
    expect court.get("answers").json_at("answers") == "[{listed}]"

    flagged = `{"witness":"a","topic":"s","mark":"denied","is_early":true}`
    expect court.junior.post("{court.case}/answers", flagged).status() == 400
  })
}

// ## Calling the wrong witness

test "a late retry of an uncall doesn't undo the call that came after it" with scenarios {
  with_server(() => {
    court = mistaken_court()
    expect court.with_key("uncall").uncall("b").status() == 204 and court.call("b").status() == 204
    expect court.with_key("uncall").uncall("b").status() == 204
    expect court.stages() == "waiting in_the_box"
  })
}

// ## Random trials

// The numbers under which the closing quotes this answer's place in the transcript.
fn quoted_as(closing: Closing, answer: Answer) -> List<Int> {
  closing.topics
    .map(topic => topic.answers)
    .flat_map(cited => cited.admitted + cited.denied + cited.uncertain + cited.superseded)
    .filter(each => each.reference != "")
    .filter(each => each.witness == answer.witness and each.reference == answer.reference)
    .map(each => each.answer)
    .sorted()
}

fn Court.expect_step(self, model: Model, step: Step) {
  reply = @play(step)
  expect if model.allows(step) { reply.status() < 300 } else { 400 <= reply.status() < 500 }
  if step is :finish(witness, _) and model.in_the_box == witness {
    expect reply.json_at("unasked") == json.encode(model.warnings(witness))
  }

  next = model.after(step)
  if step is :strike(number) | :reinstate(number) and model.allows(step) {
    expect reply.json_at("reopened") == json.encode(model.lost_in(next))
    expect reply.json_at("restored") == json.encode(next.lost_in(model))

    // The team is told of every other way in which the closing quotes the same place.
    others = quoted_as(next.closing(), model.answers[number - 1]).filter(each => each != number)
    expect reply.json_at("same_reference") == json.encode(others)
  }

  expect @get("outline").body == json.encode(next.draft)
  expect @get("prompt").body == json.encode(next.prompt())
  expect @get("plan").body == json.encode(next.plan())
  expect @get("progress").body == json.encode(next.progress())
  expect @get("closing").body == json.encode(next.closing())
}

test "the server agrees with the model throughout a trial" (seed: u64) with scenarios {
  set_time_limit(2m)
  with_server(() => {
    court = Court(sign_up("ann"), sign_up("jo"))
    var rng = random.new(seed), model = Model { draft: trials.random_draft(edit rng) }
    expect court.play(:replace_outline(model.draft)).status() == 204
    for _ in 0..30 {
      step = trials.random_step(edit rng, model)
      court.expect_step(model, step)
      model = model.after(step)
    }

    expect json.encode(court.answers()) == json.encode(model.answers)
  })
}

// All that the team can read. Finishing would move the witness, so the warning is only read if it
// keeps them in the box.
fn Court.reports_and_warning(self, model: Model) -> List<Text> {
  var reports = ["answers", "prompt", "plan", "progress", "closing"].map(path => @get(path).body)
  if model.in_the_box is some(witness) and not model.warnings(witness).is_empty() {
    reports.push(@finish(witness).body)
  }

  reports
}

// With just two topics that have three meanings each, one is often reworded, and often put back.
fn random_ruling(edit rng: random.Rng, model: Model) -> Step {
  number = 1 + rng.below(max(model.answers.size, 1))
  var draft = copy model.draft
  at = rng.below(2)
  match rng.below(8) {
    0 => :mark(answer_of("clerk {["admitted", "denied"][rng.below(2)]} {draft.topics[at].id}"))
    1..=3 => :strike(number)
    4 | 5 => :reinstate(number)
    else => {
      meaning = rng.below(3)
      draft.topics[at].kind = if meaning == 0 { :exhibit } else { :fact }
      draft.topics[at].text = if meaning == 1 { "It was red" } else { "It was green" }
      :replace_outline(draft)
    }
  }
}

test "whatever is reworded, a strike can be undone at once and no answer is misquoted" (seed: u64)
    with scenarios {
  set_time_limit(2m)
  with_server(() => {
    court = open_court(contract_json)
    var rng = random.new(seed)
    var model = Model { draft: json.decode<Draft>(contract_json) }.after(:call("clerk"))
    for _ in 0..30 {
      step = random_ruling(edit rng, model)
      if step is :strike(number) and model.answers.get(number - 1)?.is_struck == false {
        before = court.reports_and_warning(model)
        expect court.strike(number).status() == 200 and court.reinstate(number).status() == 200
        expect court.reports_and_warning(model) == before
      }

      court.expect_step(model, step)
      model = model.after(step)
      for topic in court.closing().topics {
        Citations { admitted, denied, uncertain, superseded } = topic.answers
        for cited in admitted + denied + uncertain + superseded {
          asked = model.questions[cited.answer - 1]
          expect asked.text == topic.text and asked.kind == topic.kind
        }
      }
    }

    expect json.encode(court.answers()) == json.encode(model.answers)
  })
}

// With just three topics, a preliminary is often struck out, reinstated, dropped or put back.
fn random_foundation(edit rng: random.Rng, model: Model) -> Step {
  number = 1 + rng.below(max(model.answers.size, 1))
  var draft = copy model.draft
  at = rng.below(3)
  match rng.below(8) {
    0..=2 => {
      mark = ["admitted", "admitted", "denied"][rng.below(3)]
      :mark(answer_of("a {mark} {draft.topics[min(at, rng.below(3))].id}"))
    }
    3 | 4 => :strike(number)
    5 => :reinstate(number)
    else => {
      var earlier = draft.topics[..at].map(topic => topic.id)
      rng.shuffle(edit earlier)
      draft.topics[at].preliminaries = Ids(earlier[..rng.below(at + 1)])
      :replace_outline(draft)
    }
  }
}

// All that tells the barrister what to ask, with the reply to finishing. That lets the witness go
// if there's no warning, so she's then recalled.
fn Court.guidance_on_finishing(self) -> List<Text> {
  reports = ["prompt", "plan", "progress"].map(path => @get(path).body) + [@finish("a").body]
  expect @call("a").status() == 204
  reports
}

// The harm of counting a refusal too soon. Two cases take the same steps, but in one of them the
// witness also refuses, in no time, topics that she hasn't been asked and that aren't ready.
test "whatever is struck, reinstated or saved later, it's as if an early refusal was never given" (
  seed: u64,
) with scenarios {
  set_time_limit(2m)
  with_server(() => {
    draft = draft_of(
      [60],
      [fact("s", 1, ["a"]), exhibit("x", 1, ["a"], ["s"]), fact("d", 1, ["a"], ["x"])],
      [required("one", [["d"]]), required("two", [["x"]])],
    )

    plain = court_for(draft)
    hasty = Court(plain.barrister, plain.junior)
    hasty.begin(json.encode(draft), "a")

    var rng = random.new(seed), model = Model { draft }.after(:call("a"))
    var hasty_numbers = List<Int>()  // for each of the plain case's answers
    for _ in 0..20 {
      topic = model.draft.topics[1 + rng.below(2)]
      is_unasked = model.answers.all(each => each.topic != topic.id)
      if is_unasked and not model.has_all(topic.preliminaries) {
        mark = ["denied", "uncertain"][rng.below(2)]
        expect hasty.mark("a {mark} {topic.id}", minutes: 0).status() == 201
      }

      step = random_foundation(edit rng, model)
      if not model.allows(step) { continue }
      reply = match step {
        :strike(number) => hasty.strike(hasty_numbers[number - 1])
        :reinstate(number) => hasty.reinstate(hasty_numbers[number - 1])
        else => hasty.play(step)
      }

      expect reply.status() < 300 and plain.play(step).status() < 300
      if step is :mark(_) { hasty_numbers.push(reply.int_at("number")) }
      model = model.after(step)
      expect hasty.guidance_on_finishing() == plain.guidance_on_finishing()
    }
  })
}

// ## Every route
// These tests find each route by themselves.

fn set_up_chambers(name: Str) -> Customer {
  (barrister, junior, spare) = (sign_up(name), sign_up("{name}-junior"), sign_up("{name}-spare"))
  court = Court(barrister, junior)
  outline = sale_json
    .replace("Cara", name)
    .replace("delay", "{name}-delay")  // The plan shows nothing but ids.
    .replace(`["price"]`, `["price", "delivered"]`)
  court.begin(outline, "clerk")
  expect court.mark("clerk admitted signature").status() == 201
  expect court.finish("clerk", ["delivered", "contract", "price"]).status() == 200
  expect court.call("driver").status() == 204 and court.uncall("driver").status() == 204
  expect court.call("clerk").status() == 204
  spares_place = add_junior(barrister, court.case, "{name}-spare")
  Customer {
    people: [barrister, junior],
    leavers: [(spare, barrister.new_request("DELETE", spares_place, ""))],
  }
}

test "each route keeps teams apart" with scenarios {
  set_time_limit(5m)

  // A barrister may take any member as a junior, so members' names are no team's secret.
  access_test.run(with_server, set_up_chambers, [:shared_input("POST /cases/:id/juniors", "name")])
}

// Bo has a trial of his own, with the same ids in it, and Kit used to be Ann's junior.
test "no outsider can tell what happens in my case" with scenarios {
  set_time_limit(5m)
  two_worlds.run(with_server, worlds => {
    court = open_court()
    (bo, kit) = (sign_up("bo"), sign_up("kit"))
    expect court.barrister.delete(add_junior(court.barrister, court.case, "kit")).status() == 204
    other = Court { barrister: bo, junior: bo, case: open_case(bo) }
    other.begin(sale_json, "clerk")

    outsiders = [bo, kit, anonymous()]
    steps: List<Step> = [
      :mark(answer_of("clerk admitted signature")),
      :mark(answer_of("clerk denied late")),
      :strike(1),
      :reinstate(1),
      :finish("clerk", ["delivered", "signature", "contract", "price"]),
      :call("driver"),
      :uncall("driver"),
      :replace_outline(json.decode<Draft>(sale_json.replace("Cara", "Secret"))),
    ]

    for step in steps {
      _ = worlds.secretly(court.barrister, outsiders, () => court.play(step))
    }

    expect other.mark("clerk admitted late").int_at("number") == 1
    worlds.also_get(["{other.case}/answers?limit=1"])
  })
}

test "no outsider can tell that my case exists" with scenarios {
  set_time_limit(5m)
  two_worlds.run(with_server, worlds => {
    (ann, bo) = (sign_up("ann"), sign_up("bo"))
    _ = open_case(bo)
    opened =
      worlds.secretly(ann, [bo, anonymous()], () => ann.post("/cases", `{"title":"Hale v Marsh"}`))
    _ = open_case(bo)

    intruder = Court { barrister: bo, junior: bo, case: "/cases/{opened.text_at("id")}" }
    expect intruder.save(sale_json).status() == 404
    expect intruder.mark("clerk admitted late").status() == 404
    expect intruder.uncall("clerk").status() == 404
    expect intruder.finish("clerk").status() == 404
    worlds.also_get(["/cases?limit=1"])
  })
}

test "no sequence of requests breaks a rule" (seed: request_search.Seed) with scenarios {
  request_search.run(with_server, seed, set_up_chambers)
}
