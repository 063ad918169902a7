// Tries random trials against the slow model in model.tests.
import random
import ./closing { Closing }
import ./evidence { Answer, Evidence, Mark, Reference, Words }
import ./hearing { Hearing }
import ./model { Model, Step }
import ./outline {
  Claim, Claims, Draft, Id, Ids, Kind, Line, Lines, Minutes, Outline, Topic, Topics, Wording,
  Witness, Witnesses,
}
import ./plan { Plan }
import ./progress { Progress }
import ./prompts { Prompt }
import ./samples { hearing_after }
import ./striking { Changes }
import ./warnings

// ## Random outlines

// Every outline draws on these, so that one can often replace another.
const witness_ids: List<Id> = ["v", "w", "x", "y", "z"]
const topic_ids: List<Id> = ["a", "b", "c", "d", "e", "f", "g", "h", "i"]

// From one to `most` of the ids, in any order.
fn some_of(edit rng: random.Rng, ids: [Id], most: Int) -> List<Id> {
  var chosen = copy ids
  rng.shuffle(edit chosen)
  chosen.truncate(1 + rng.below(most))
  chosen
}

// The ids that are `kept` and some others, in any order. That may be none, but is more often many.
fn random_ids(edit rng: random.Rng, ids: [Id], kept: [Id]) -> List<Id> {
  count = max(rng.below(ids.size + 1), rng.below(ids.size + 1))
  var chosen = copy ids[..count]
  for id in kept { chosen.push_unique(id) }
  rng.shuffle(edit chosen)
  chosen
}

fn random_topic(edit rng: random.Rng, id: Id, witnesses: [Id], earlier: [Id]) -> Topic {
  Topic {
    id,
    kind: Kind.all[rng.below(2)],
    text: Wording("Topic {id}"),
    witnesses: Ids(if rng.below(20) == 0 { [] } else { some_of(edit rng, witnesses, 3) }),
    preliminaries: Ids(if rng.below(2) == 0 { some_of(edit rng, earlier, 2) } else { [] }),
    minutes: Minutes(rng.below(5)),
  }
}

fn random_claim(edit rng: random.Rng, id: Id, topics: [Id]) -> Claim {
  var lines = List<Line>()
  for _ in 0..=rng.below(3) { lines.push(Line(some_of(edit rng, topics, 3))) }
  Claim { id, text: Wording("Claim {id}"), is_required: rng.below(3) > 0, lines: Lines(lines) }
}

pub fn random_draft(
  edit rng: random.Rng,
  kept_witnesses: [Id] = [],
  kept_topics: [Id] = [],
) -> Draft {
  cast = random_ids(edit rng, witness_ids, kept_witnesses)
  ids = random_ids(edit rng, topic_ids, kept_topics)
  var witnesses = List<Witness>(), topics = List<Topic>(), claims = List<Claim>()
  for id in cast {
    witnesses.push(Witness { id, name: Wording("Witness {id}"), minutes: Minutes(rng.below(12)) })
  }

  for at, id in ids { topics.push(random_topic(edit rng, id, cast, ids[..at])) }
  if not ids.is_empty() {
    for id in random_ids(edit rng, topic_ids[..4], []) {
      claims.push(random_claim(edit rng, id, ids))
    }
  }

  Draft { witnesses: Witnesses(witnesses), topics: Topics(topics), claims: Claims(claims) }
}

// ## Random steps

fn one_of(edit rng: random.Rng, likely: [Id], all: [Id]) -> Id {
  ids = if likely.is_empty() or rng.below(10) == 0 { all } else { likely }
  ids[rng.below(ids.size)]
}

// Answers often share one, or nearly do.
const references: List<Reference> = ["p. 4", "p. 4", "p. 4", "P. 4", "p. 4 ", "p. 41", "", ""]

// It may be marked late, for a witness who has finished.
fn random_answer(edit rng: random.Rng, model: Model) -> Answer {
  speakers: List<Id> = if model.in_the_box is some(id) and rng.below(4) > 0 {
    [id]
  } else {
    model.called
  }

  Answer {
    witness: one_of(edit rng, speakers, witness_ids),
    topic: one_of(edit rng, model.draft.topics.map(topic => topic.id), topic_ids),
    mark: [Mark.admitted, :admitted, :admitted, :denied, :uncertain][rng.below(5)],
    reference: references[rng.below(references.size)],
    words: Words("Answer {model.answers.size}"),
    minutes: Minutes(rng.below(4)),
  }
}

// A new outline with all of the witnesses and topics that are on the record. Half of the time, one
// of those topics has other words or is of the other kind.
fn random_revision(edit rng: random.Rng, model: Model) -> Draft {
  answered = model.answers.map(each => each.topic)
  changed = if rng.below(2) == 0 { rng.choice(answered) } else { none }
  var draft = random_draft(edit rng, model.called, answered)
  for at in 0..draft.topics.size {
    was = model.draft.topics.first_where(each => each.id == draft.topics[at].id) else continue
    if not answered.has(was.id) { continue }

    var topic = Topic { ..draft.topics[at], kind: was.kind, text: was.text }
    if changed == was.id and rng.below(2) == 0 {
      topic.text = Wording("{was.text}, reworded")
    } else if changed == was.id {
      topic.kind = if was.kind == :fact { :exhibit } else { :fact }
    }

    draft.topics[at] = topic
  }

  draft
}

// It's more often that of an answer which is struck out, and may be no answer's.
fn random_number(edit rng: random.Rng, model: Model) -> Int {
  number = rng.below(model.answers.size + 2)
  struck = model.answers.find_last_where(each => each.is_struck) else return number
  if rng.below(2) == 0 { struck + 1 } else { number }
}

// Most steps are allowed, and some aren't.
pub fn random_step(edit rng: random.Rng, model: Model) -> Step {
  cast = model.draft.witnesses.map(witness => witness.id)
  if model.in_the_box is none and rng.below(2) == 0 {
    return :call(one_of(edit rng, cast, witness_ids))
  }

  match rng.below(25) {
    0 => :replace_outline(random_draft(edit rng))
    1 | 2 => :replace_outline(random_revision(edit rng, model))
    3 => :call(one_of(edit rng, cast, witness_ids))
    4 => :finish(one_of(edit rng, model.called, witness_ids), some_of(edit rng, topic_ids, 9))
    5 | 6 => :finish(model.in_the_box else "v", topic_ids)
    7..=9 => :strike(rng.below(model.answers.size + 2))
    10 | 11 => :reinstate(random_number(edit rng, model))
    12 | 13 => :uncall(one_of(edit rng, model.upcoming().first_items(1), witness_ids))
    else => :mark(random_answer(edit rng, model))
  }
}

// ## Trials

fn expect_agreement(model: Model, found: Evidence, hearing: Hearing) {
  expect Prompt(found, hearing) == model.prompt()
  expect Plan(found, hearing) == model.plan()
  expect Progress(found, hearing) == model.progress()
  expect Closing(found) == model.closing()
  for witness in model.draft.witnesses {
    expect warnings.unasked(found, witness.id) == model.warnings(witness.id)
  }
}

// scenes/random_trials.tests plays such trials through the server, which also refuses bad steps.
test "the reports agree with the model throughout a trial" (seed: u64) {
  var rng = random.new(seed), hearing = Hearing(), model = Model { draft: random_draft(edit rng) }
  for _ in 0..30 {
    found = Evidence(Outline(model.draft), model.answers)
    expect_agreement(model, found, hearing)

    step = random_step(edit rng, model)
    next = model.after(step)
    match step {
      :call(witness) => expect (hearing.call(found.outline, witness) succeeds) == model.allows(step)
      :uncall(witness) => if model.allows(step) { hearing.uncall(witness) }
      :finish(witness, leave_unasked) => if model.in_the_box == witness {
        expect hearing.finish(found, witness, leave_unasked).is_finished == model.allows(step)
      }
      :strike(_) | :reinstate(_) => expect striking.changes(
        found,
        Evidence(found.outline, next.answers),
      ) == Changes { reopened: model.lost_in(next), restored: next.lost_in(model) }
      :replace_outline(_) | :mark(_) => {}
    }

    model = next
  }
}

// The harm that the order of the prompts is there to prevent.
test "with time only for what's urgent, willing witnesses establish every claim that they can" (
  seed: u64,
) {
  var rng = random.new(seed), hearing = Hearing(), answers = List<Answer>()
  draft = random_draft(edit rng)
  witnesses = draft.witnesses.map(witness => witness.id)
  for witness in witnesses {
    hearing.call(Outline(draft), witness)
    loop {
      prompt = Prompt(Evidence(Outline(draft), answers), hearing)
      cue = prompt.topics.first_where(each => each.reason.is_urgent) else break
      answers.push(Answer { witness, topic: cue.topic, mark: :admitted, minutes: 1 })
    }

    _ = hearing.finish(
      Evidence(Outline(draft), answers),
      witness,
      draft.topics.map(topic => topic.id),
    )
  }

  best = Model { draft }.at_best(witnesses)
  ended = Model { draft, answers }
  expect draft.claims.all(each => ended.has_claim(each) == best.has_claim(each))
}

// After these answers, each topic that has a preliminary which nobody has admitted is refused by
// each witness who hasn't yet been asked it. That takes no time.
fn early_refusals(draft: Draft, answers: [Answer], mark: Mark) -> List<Answer> {
  admitted = answers.filter(each => each.mark == :admitted).map(each => each.topic)
  draft.topics
    .filter(topic => topic.preliminaries.any(id => not admitted.has(id)))
    .flat_map(
      topic => topic.witnesses
        .filter(id => not answers.any(each => each.witness == id and each.topic == topic.id))
        .map(witness => Answer { witness, topic: topic.id, mark, minutes: 0 })
    )
}

// The harm of counting a refusal too soon.
test "an early refusal changes no later prompt, progress report or warning" (seed: u64) {
  var rng = random.new(seed), model = Model { draft: random_draft(edit rng) }
  for _ in 0..30 {
    model = model.after(random_step(edit rng, model))
    at = rng.below(model.answers.size + 1)
    refusals = early_refusals(model.draft, model.answers[..at], [Mark.denied, :uncertain][at % 2])
    plain = Evidence(Outline(model.draft), model.answers)
    refused = Evidence(plain.outline, model.answers[..at] + refusals + model.answers[at..])

    hearing = hearing_after(plain, model.called)
    expect Prompt(refused, hearing) == Prompt(plain, hearing)
    expect Progress(refused, hearing) == Progress(plain, hearing)
    for witness in model.draft.witnesses {
      expect warnings.unasked(refused, witness.id) == warnings.unasked(plain, witness.id)
    }
  }
}

// ## Trials that are short of time

// A trial that's some way in, where up to nine claims compete for the witnesses' few minutes.
fn crowded_trial(edit rng: random.Rng) -> Model {
  var draft = random_draft(edit rng, witness_ids[..2], topic_ids), claims = List<Claim>()
  for at in 0..draft.witnesses.size { draft.witnesses[at].minutes = Minutes(rng.below(9)) }
  for id in random_ids(edit rng, topic_ids, []) {
    claims.push(random_claim(edit rng, id, topic_ids))
  }

  draft.claims = Claims(claims)

  var model = Model { draft }.after(:call(draft.witnesses[rng.below(2)].id))
  for _ in 0..rng.below(4) { model = model.after(:mark(random_answer(edit rng, model))) }
  model
}

fn evidence_of(model: Model) -> Evidence { Evidence(Outline(model.draft), model.answers) }

fn plan_of(model: Model) -> Plan {
  found = evidence_of(model)
  Plan(found, hearing_after(found, model.called))
}

test "the reports agree with the model when time is short" (seed: u64) {
  var rng = random.new(seed)
  for _ in 0..10 {
    model = crowded_trial(edit rng)
    found = evidence_of(model)
    expect_agreement(model, found, hearing_after(found, model.called))
  }
}

test "following the plan establishes each planned claim, in order and in time" (seed: u64) {
  var rng = random.new(seed)
  for _ in 0..10 {
    var model = crowded_trial(edit rng)
    plan = plan_of(model)
    for slot in plan.witnesses {
      time = max(model.minutes_left(slot.id), 0)
      topics = slot.topics.map(id => model.topic(id))
      expect topics.sum(topic => Int(topic.minutes)) <= time
      for topic in topics {
        expect topic.witnesses.has(slot.id) and model.has_all(topic.preliminaries)
        model.answers.push(Answer {
          witness: slot.id,
          topic: topic.id,
          mark: :admitted,
          minutes: topic.minutes,
        })
      }
    }

    for at, each in plan.claims {
      expect each.status != :planned or model.has_claim(model.draft.claims[at])
    }
  }
}

fn required_planned(model: Model) -> Int {
  required = model.draft.claims.filter(each => each.is_required).map(each => each.id)
  plan_of(model).claims.count(each => each.status == :planned and required.has(each.id))
}

test "as many required claims are planned with the optional ones as without" (seed: u64) {
  var rng = random.new(seed)
  for _ in 0..10 {
    model = crowded_trial(edit rng)
    var without = copy model
    without.draft.claims = Claims(model.draft.claims.filter(each => each.is_required))
    expect required_planned(model) == required_planned(without)
  }
}

// Each prompt's topic and reason, other than those that are only there for lack of time.
fn reasons_of(model: Model) -> Map<Id, Text> {
  found = evidence_of(model)
  cues = Prompt(found, hearing_after(found, model.called)).topics
  Map.of(cues.filter(cue => cue.reason != :time_fallback), cue => (cue.topic, "{cue.reason.name}"))
}

test "lack of time hides no prompt or warning" (seed: u64) {
  var rng = random.new(seed)
  for _ in 0..10 {
    model = crowded_trial(edit rng)
    var unhurried = copy model
    for at in 0..model.draft.witnesses.size { unhurried.draft.witnesses[at].minutes = 100_000 }

    expect reasons_of(model) == reasons_of(unhurried)
    for witness in model.draft.witnesses {
      expect warnings.unasked(evidence_of(model), witness.id)
        == warnings.unasked(evidence_of(unhurried), witness.id)
    }
  }
}

// The layout works on 32 topics at a time, and the other trials have only nine.
test "topics that no claim needs change no plan or prompt, wherever they're listed" (seed: u64) {
  var rng = random.new(seed)
  model = crowded_trial(edit rng)
  var topics: List<Topic> = copy model.draft.topics
  for number in 0..rng.below(200) {
    topics.insert(rng.below(topics.size + 1), samples.fact(Id("idle{number}"), 1, ["v", "w"]))
  }

  padded = Model { ..model, draft: Draft { ..model.draft, topics: Topics(topics) } }
  found = evidence_of(padded)
  expect plan_of(padded) == model.plan()
  expect Prompt(found, hearing_after(found, model.called)) == model.prompt()
}
