// These tests run the real server on a simulated network, disk and clock.
import json
import random
import server/access_test { Customer }
import server/request_search
import server/scenarios { Reply, anonymous, wait }
import server/two_worlds
import ./closing { Citations, Closing }
import ./evidence { Answer }
import ./model { Model, Step }
import ./outline { Draft }
import ./samples { answer_of, contract_json, sale_json }
import ./scenes/court {
  Court, add_junior, exhibit_court, mistaken_court, open_case, open_court, sign_up,
}
import ./trials

pub fn with_server(scene: fn()) { scenarios.run(main, scene) }

// Each setting is an environment variable, as "NAME=value".
pub fn with_settings(settings: [Str], autostart: Bool = true, scene: fn()) {
  scenarios.run(main, autostart, settings, scene)
}

// ## In court

test "a retried answer isn't shown once its case is deleted" with scenarios {
  with_server(() => {
    court = open_court()
    expect court.with_key("mark").mark("clerk admitted late").status() == 201
    expect court.barrister.delete(court.case).status() == 204
    expect court.with_key("mark").mark("clerk admitted late").status() == 404
  })
}

test "an outsider can't spoil the reply to my retry" with scenarios {
  with_server(() => {
    (court, bo) = (open_court(), sign_up("bo"))
    first = court.with_key("mark").mark("clerk admitted late")
    expect bo.delete(add_junior(bo, open_case(bo), "jo")).status() == 204
    expect court.with_key("mark").mark("clerk admitted late").body == first.body
  })
}

// Makes each kind of write that the barrister can, and always under the same key.
fn Court.barristers_replies(self) -> List<Reply> {
  [
    @with_key("outline").save(sale_json),
    @with_key("junior").barrister.post("{@case}/juniors", `{"name":"bo"}`),
    @with_key("finish").finish("clerk", ["delivered", "signature", "contract", "price"]),
    @with_key("call").call("driver"),
    @with_key("uncall").uncall("driver"),
  ]
}

fn Court.juniors_replies(self) -> List<Reply> {
  [
    @with_key("mark").mark("clerk admitted late"),
    @with_key("strike").strike(1),
    @with_key("reinstate").reinstate(1),
  ]
}

fn expect_retries(retries: [Reply], first: [Reply], is_on_team: Bool) {
  for at, retry in retries {
    expect first[at].status() < 300
    if is_on_team {
      expect retry.status() == first[at].status() and retry.body == first[at].body
    } else {
      expect retry.status() == 404
    }
  }
}

type Parting = removed | left | case_deleted | account_deleted

// Ends a junior's place on a case.
fn Court.part(self, parting: Parting) {
  place = "{@case}/juniors/{@barrister.get(@case).text_at("juniors.0.id")}"
  reply = match parting {
    :removed => @barrister.delete(place)
    :left => @junior.delete(place)
    :case_deleted => @barrister.delete(@case)
    :account_deleted => @barrister.delete("/me")
  }

  expect reply.status() == 204
  wait(1m)
}

test "a retry gets its first reply just while its caller is on that case" with scenarios {
  parting = each(Parting.all)
  with_server(() => {
    (court, bo) = (open_court(), sign_up("bo"))
    (barristers, juniors) = (court.barristers_replies(), court.juniors_replies())

    other = Court(bo, court.junior)
    _ = add_junior(bo, other.case, "ann")
    other.part(parting)
    expect_retries(court.barristers_replies(), barristers, is_on_team: true)
    expect_retries(court.juniors_replies(), juniors, is_on_team: true)

    court.part(parting)
    expect_retries(court.juniors_replies(), juniors, is_on_team: false)
    if parting != :account_deleted {
      expect_retries(court.barristers_replies(), barristers, is_on_team: parting != :case_deleted)
    }
  })
}

// ## Reinstating an answer

test "a late retry doesn't undo the ruling that came after it" with scenarios {
  with_server(() => {
    court = exhibit_court()
    _ = court.mark("a admitted s")
    struck = court.with_key("strike").strike(1)
    reinstated = court.with_key("reinstate").reinstate(1)
    expect court.with_key("strike").strike(1).body == struck.body
    expect not court.answers()[0].is_struck

    _ = court.strike(1)
    expect court.with_key("reinstate").reinstate(1).body == reinstated.body
    expect court.answers()[0].is_struck
  })
}

// ## Calling the wrong witness

test "a late retry of an uncall doesn't undo the call that came after it" with scenarios {
  with_server(() => {
    court = mistaken_court()
    expect court.with_key("uncall").uncall("b").status() == 204 and court.call("b").status() == 204
    expect court.with_key("uncall").uncall("b").status() == 204
    expect court.stages() == "waiting in_the_box"
  })
}

// ## Random trials

// The numbers under which the closing quotes this answer's place in the transcript.
fn quoted_as(closing: Closing, answer: Answer) -> List<Int> {
  closing.topics
    .map(topic => topic.answers)
    .flat_map(cited => cited.admitted + cited.denied + cited.uncertain + cited.superseded)
    .filter(each => each.reference != "")
    .filter(each => each.witness == answer.witness and each.reference == answer.reference)
    .map(each => each.answer)
    .sorted()
}

fn Court.expect_step(self, model: Model, step: Step) {
  reply = @play(step)
  expect if model.allows(step) { reply.status() < 300 } else { 400 <= reply.status() < 500 }
  if step is :finish(witness, _) and model.in_the_box == witness {
    expect reply.json_at("unasked") == json.encode(model.warnings(witness))
  }

  next = model.after(step)
  if step is :strike(number) | :reinstate(number) and model.allows(step) {
    expect reply.json_at("reopened") == json.encode(model.lost_in(next))
    expect reply.json_at("restored") == json.encode(next.lost_in(model))

    // The team is told of every other way in which the closing quotes the same place.
    others = quoted_as(next.closing(), model.answers[number - 1]).filter(each => each != number)
    expect reply.json_at("same_reference") == json.encode(others)
  }

  expect @get("outline").body == json.encode(next.draft)
  expect @get("prompt").body == json.encode(next.prompt())
  expect @get("plan").body == json.encode(next.plan())
  expect @get("progress").body == json.encode(next.progress())
  expect @get("closing").body == json.encode(next.closing())
}

test "the server agrees with the model throughout a trial" (seed: u64) with scenarios {
  set_time_limit(2m)
  with_server(() => {
    court = Court(sign_up("ann"), sign_up("jo"))
    var rng = random.new(seed), model = Model { draft: trials.random_draft(edit rng) }
    expect court.play(:replace_outline(model.draft)).status() == 204
    for _ in 0..30 {
      step = trials.random_step(edit rng, model)
      court.expect_step(model, step)
      model = model.after(step)
    }

    expect json.encode(court.answers()) == json.encode(model.answers)
  })
}

// All that the team can read. Finishing would move the witness, so the warning is only read if it
// keeps them in the box.
fn Court.reports_and_warning(self, model: Model) -> List<Text> {
  var reports = ["answers", "prompt", "plan", "progress", "closing"].map(path => @get(path).body)
  if model.in_the_box is some(witness) and not model.warnings(witness).is_empty() {
    reports.push(@finish(witness).body)
  }

  reports
}

// With just two topics that have three meanings each, one is often reworded, and often put back.
fn random_ruling(edit rng: random.Rng, model: Model) -> Step {
  number = 1 + rng.below(max(model.answers.size, 1))
  var draft = copy model.draft
  at = rng.below(2)
  match rng.below(8) {
    0 => :mark(answer_of("clerk {["admitted", "denied"][rng.below(2)]} {draft.topics[at].id}"))
    1..=3 => :strike(number)
    4 | 5 => :reinstate(number)
    else => {
      meaning = rng.below(3)
      draft.topics[at].kind = if meaning == 0 { :exhibit } else { :fact }
      draft.topics[at].text = if meaning == 1 { "It was red" } else { "It was green" }
      :replace_outline(draft)
    }
  }
}

test "whatever is reworded, a strike can be undone at once and no answer is misquoted" (seed: u64)
    with scenarios {
  set_time_limit(2m)
  with_server(() => {
    court = open_court(contract_json)
    var rng = random.new(seed)
    var model = Model { draft: json.decode<Draft>(contract_json) }.after(:call("clerk"))
    for _ in 0..30 {
      step = random_ruling(edit rng, model)
      if step is :strike(number) and model.answers.get(number - 1)?.is_struck == false {
        before = court.reports_and_warning(model)
        expect court.strike(number).status() == 200 and court.reinstate(number).status() == 200
        expect court.reports_and_warning(model) == before
      }

      court.expect_step(model, step)
      model = model.after(step)
      for topic in court.closing().topics {
        Citations { admitted, denied, uncertain, superseded } = topic.answers
        for cited in admitted + denied + uncertain + superseded {
          asked = model.questions[cited.answer - 1]
          expect asked.text == topic.text and asked.kind == topic.kind
        }
      }
    }

    expect json.encode(court.answers()) == json.encode(model.answers)
  })
}

// ## Every route
// These tests find each route by themselves.

fn set_up_chambers(name: Str) -> Customer {
  (barrister, junior, spare) = (sign_up(name), sign_up("{name}-junior"), sign_up("{name}-spare"))
  court = Court(barrister, junior)
  outline = sale_json
    .replace("Cara", name)
    .replace("delay", "{name}-delay")  // The plan shows nothing but ids.
    .replace(`["price"]`, `["price", "delivered"]`)
  court.begin(outline, "clerk")
  expect court.mark("clerk admitted signature").status() == 201
  expect court.finish("clerk", ["delivered", "contract", "price"]).status() == 200
  expect court.call("driver").status() == 204 and court.uncall("driver").status() == 204
  expect court.call("clerk").status() == 204
  spares_place = add_junior(barrister, court.case, "{name}-spare")
  Customer {
    people: [barrister, junior],
    leavers: [(spare, barrister.new_request("DELETE", spares_place, ""))],
  }
}

test "each route keeps teams apart" with scenarios {
  set_time_limit(5m)

  // A barrister may take any member as a junior, so members' names are no team's secret.
  access_test.run(with_server, set_up_chambers, [:shared_input("POST /cases/:id/juniors", "name")])
}

// Bo has a trial of his own, with the same ids in it, and Kit used to be Ann's junior.
test "no outsider can tell what happens in my case" with scenarios {
  set_time_limit(5m)
  two_worlds.run(with_server, worlds => {
    court = open_court()
    (bo, kit) = (sign_up("bo"), sign_up("kit"))
    expect court.barrister.delete(add_junior(court.barrister, court.case, "kit")).status() == 204
    other = Court { barrister: bo, junior: bo, case: open_case(bo) }
    other.begin(sale_json, "clerk")

    outsiders = [bo, kit, anonymous()]
    steps: List<Step> = [
      :mark(answer_of("clerk admitted signature")),
      :mark(answer_of("clerk denied late")),
      :strike(1),
      :reinstate(1),
      :finish("clerk", ["delivered", "signature", "contract", "price"]),
      :call("driver"),
      :uncall("driver"),
      :replace_outline(json.decode<Draft>(sale_json.replace("Cara", "Secret"))),
    ]

    for step in steps {
      _ = worlds.secretly(court.barrister, outsiders, () => court.play(step))
    }

    expect other.mark("clerk admitted late").int_at("number") == 1
    worlds.also_get(["{other.case}/answers?limit=1"])
  })
}

test "no outsider can tell that my case exists" with scenarios {
  set_time_limit(5m)
  two_worlds.run(with_server, worlds => {
    (ann, bo) = (sign_up("ann"), sign_up("bo"))
    _ = open_case(bo)
    opened =
      worlds.secretly(ann, [bo, anonymous()], () => ann.post("/cases", `{"title":"Hale v Marsh"}`))
    _ = open_case(bo)

    intruder = Court { barrister: bo, junior: bo, case: "/cases/{opened.text_at("id")}" }
    expect intruder.save(sale_json).status() == 404
    expect intruder.mark("clerk admitted late").status() == 404
    expect intruder.uncall("clerk").status() == 404
    expect intruder.finish("clerk").status() == 404
    worlds.also_get(["/cases?limit=1"])
  })
}

test "no sequence of requests breaks a rule" (seed: request_search.Seed) with scenarios {
  request_search.run(with_server, seed, set_up_chambers)
}
