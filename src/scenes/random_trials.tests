// Plays random trials through the server, and compares each reply with the slow model's.
import json
import random
import server/scenarios
import /src/closing { Citations, Closing }
import /src/evidence { Answer }
import /src/main { with_server }
import /src/model { Model, Step }
import /src/outline { Draft }
import /src/samples { answer_of, contract_json }
import /src/trials
import ./court { Court, open_court, sign_up }

// The numbers under which the closing quotes this answer's place in the transcript.
fn quoted_as(closing: Closing, answer: Answer) -> List<Int> {
  closing.topics
    .map(topic => topic.answers)
    .flat_map(cited => cited.admitted + cited.denied + cited.uncertain + cited.superseded)
    .filter(each => each.reference != "")
    .filter(each => each.witness == answer.witness and each.reference == answer.reference)
    .map(each => each.answer)
    .sorted()
}

fn Court.expect_step(self, model: Model, step: Step) {
  reply = @play(step)
  expect if model.allows(step) { reply.status() < 300 } else { 400 <= reply.status() < 500 }
  if step is :finish(witness, _) and model.in_the_box == witness {
    expect reply.json_at("unasked") == json.encode(model.warnings(witness))
  }

  next = model.after(step)
  if step is :strike(number) | :reinstate(number) and model.allows(step) {
    expect reply.json_at("reopened") == json.encode(model.lost_in(next))
    expect reply.json_at("restored") == json.encode(next.lost_in(model))

    // The team is told of every other way in which the closing quotes the same place.
    others = quoted_as(next.closing(), model.answers[number - 1]).filter(each => each != number)
    expect reply.json_at("same_reference") == json.encode(others)
  }

  expect @get("outline").body == json.encode(next.draft)
  expect @get("prompt").body == json.encode(next.prompt())
  expect @get("plan").body == json.encode(next.plan())
  expect @get("progress").body == json.encode(next.progress())
  expect @get("closing").body == json.encode(next.closing())
}

test "the server agrees with the model throughout a trial" (seed: u64) with scenarios {
  set_time_limit(2m)
  with_server(() => {
    court = Court(sign_up("ann"), sign_up("jo"))
    var rng = random.new(seed), model = Model { draft: trials.random_draft(edit rng) }
    expect court.play(:replace_outline(model.draft)).status() == 204
    for _ in 0..30 {
      step = trials.random_step(edit rng, model)
      court.expect_step(model, step)
      model = model.after(step)
    }

    expect json.encode(court.answers()) == json.encode(model.answers)
  })
}

// ## Trials that are full of rulings and rewordings

// All that the team can read. Finishing would move the witness, so the warning is only read if it
// keeps them in the box.
fn Court.reports_and_warning(self, model: Model) -> List<Text> {
  var reports = ["answers", "prompt", "plan", "progress", "closing"].map(path => @get(path).body)
  if model.in_the_box is some(witness) and not model.warnings(witness).is_empty() {
    reports.push(@finish(witness).body)
  }

  reports
}

// With just two topics that have three meanings each, one is often reworded, and often put back.
fn random_ruling(edit rng: random.Rng, model: Model) -> Step {
  number = 1 + rng.below(max(model.answers.size, 1))
  var draft = copy model.draft
  at = rng.below(2)
  match rng.below(8) {
    0 => :mark(answer_of("clerk {["admitted", "denied"][rng.below(2)]} {draft.topics[at].id}"))
    1..=3 => :strike(number)
    4 | 5 => :reinstate(number)
    else => {
      meaning = rng.below(3)
      draft.topics[at].kind = if meaning == 0 { :exhibit } else { :fact }
      draft.topics[at].text = if meaning == 1 { "It was red" } else { "It was green" }
      :replace_outline(draft)
    }
  }
}

test "whatever is reworded, a strike can be undone at once and no answer is misquoted" (seed: u64)
    with scenarios {
  set_time_limit(2m)
  with_server(() => {
    court = open_court(contract_json)
    var rng = random.new(seed)
    var model = Model { draft: json.decode<Draft>(contract_json) }.after(:call("clerk"))
    for _ in 0..30 {
      step = random_ruling(edit rng, model)
      if step is :strike(number) and model.answers.get(number - 1)?.is_struck == false {
        before = court.reports_and_warning(model)
        expect court.strike(number).status() == 200 and court.reinstate(number).status() == 200
        expect court.reports_and_warning(model) == before
      }

      court.expect_step(model, step)
      model = model.after(step)
      for topic in court.closing().topics {
        Citations { admitted, denied, uncertain, superseded } = topic.answers
        for cited in admitted + denied + uncertain + superseded {
          asked = model.questions[cited.answer - 1]
          expect asked.text == topic.text and asked.kind == topic.kind
        }
      }
    }

    expect json.encode(court.answers()) == json.encode(model.answers)
  })
}
