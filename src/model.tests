// Tries random trials against a slow model. The model works out no deadlines: it plays the rest of
// the trial through, with and without each question, and sees what would be lost.
import random
import ./closing { Closing }
import ./evidence { Answer, Evidence, Mark }
import ./hearing { Hearing }
import ./outline { Claim, Draft, Id, Ids, Kind, Line, Lines, Outline, Topic, Witness }
import ./planner { Reason }
import ./progress { Progress }
import ./prompts { Prompt }
import ./warnings

// ## The model

data Model { draft: Draft, answers: List<Answer> = [], upcoming: List<Id> }

fn Model.topic(self, id: Id) -> Topic {
  @draft.topics.first_where(topic => topic.id == id) else panic("the outline is valid")
}

fn Model.last_word(self, witness: Id, topic: Id) -> Mark? {
  @answers.last_where(
    each => each.witness == witness and each.topic == topic and not each.is_struck
  )?.mark
}

fn Model.is_admitted(self, topic: Id) -> Bool {
  @draft.witnesses.any(witness => @last_word(witness.id, topic) == :admitted)
}

fn Model.has_all(self, topics: [Id]) -> Bool {
  topics.all(id => @is_admitted(id) and @has_all(@topic(id).preliminaries))
}

fn Model.has_claim(self, asserted: Claim) -> Bool { asserted.lines.any(line => @has_all(line)) }

fn Model.leads_to(self, topic: Id, goals: [Id]) -> Bool {
  goals.any(goal => goal == topic or @leads_to(topic, @topic(goal).preliminaries))
}

fn Model.is_unasked(self, witness: Id, topic: Topic) -> Bool {
  topic.witnesses.has(witness)
    and @last_word(witness, topic.id) is none
    and not @is_admitted(topic.id)
}

// The trial once these witnesses have admitted all that they can be asked, if the first of them
// isn't asked about `skipped`.
fn Model.at_best(self, witnesses: [Id], skipped: Id? = none) -> Model {
  var future = copy self
  for turn, witness in witnesses {
    for topic in @draft.topics {
      if turn == 0 and skipped == topic.id { continue }
      if future.is_unasked(witness, topic) and future.has_all(topic.preliminaries) {
        future.answers.push(Answer { witness, topic: topic.id, mark: :admitted, minutes: 1 })
      }
    }
  }

  future
}

fn Model.reasons(self, topic: Id) -> List<Reason> {
  (best, without) = (@at_best(@upcoming), @at_best(@upcoming, topic))
  with_this_witness = @at_best(@upcoming[..1])
  var reasons = List<Reason>()
  for each in @draft.claims.filter(each => not @has_claim(each)) {
    lines = each.lines.filter(line => best.has_all(line))
    main = lines.first() else continue
    if @leads_to(topic, main) {
      reasons.push(if each.is_required { :required } else { :optional })
    }

    if not without.has_all(main) {
      reasons.push(if each.is_required { :required_last_chance } else { :optional_last_chance })
    }

    if not with_this_witness.has_all(main) and lines[1..].any(line => not without.has_all(line)) {
      reasons.push(if each.is_required { :required_precaution } else { :optional_precaution })
    }
  }

  reasons
}

fn Model.cues(self) -> List<(Id, Reason)> {
  witness = @upcoming.first() else return []
  @draft.topics
    .filter(topic => @is_unasked(witness, topic) and @has_all(topic.preliminaries))
    .filter_map(topic => (topic.id, try @reasons(topic.id).min_by(reason => Int(reason))))
    .sorted_by(((_, reason)) => Int(reason))
}

fn Model.warnings(self, witness: Id) -> List<Id> {
  open = @draft.claims.filter(each => each.is_required and not @has_claim(each))
  @draft.topics
    .filter(topic => @is_unasked(witness, topic))
    .filter(topic => open.any(each => each.lines.any(line => @leads_to(topic.id, line))))
    .map(topic => topic.id)
}

// ## Random trials

fn some_of(edit rng: random.Rng, ids: [Id], most: Int) -> List<Id> {
  var chosen = copy ids
  rng.shuffle(edit chosen)
  chosen.truncate(1 + rng.below(most))
  chosen
}

fn random_draft(edit rng: random.Rng) -> Draft {
  witnesses: List<Id> = ["x", "y", "z"]
  ids: List<Id> = ["a", "b", "c", "d", "e", "f", "g"]
  var topics = List<Topic>(), claims = List<Claim>()
  for at, id in ids {
    topics.push(Topic {
      id,
      kind: Kind.all[rng.below(2)],
      text: "A topic",
      witnesses: Ids(some_of(edit rng, witnesses, 3)),
      preliminaries: Ids(if rng.below(2) == 0 { some_of(edit rng, ids[..at], 2) } else { [] }),
    })
  }

  for id in ids[..3] {
    var lines = List<Line>()
    for _ in 0..=rng.below(3) { lines.push(Line(some_of(edit rng, ids, 2))) }
    claims.push(Claim { id, text: "A claim", is_required: rng.below(3) > 0, lines: Lines(lines) })
  }

  Draft {
    witnesses: witnesses.map(id => Witness { id, name: "A witness", minutes: 9 }),
    topics,
    claims,
  }
}

fn expect_agreement(model: Model, found: Evidence, hearing: Hearing) {
  expect Prompt(found, hearing).topics.map(cue => (cue.topic, cue.reason)) == model.cues()
  for witness in model.draft.witnesses {
    expect warnings.unasked(found, witness.id).map(point => point.topic)
      == model.warnings(witness.id)
  }

  (progress, closing, best) =
    (Progress(found, hearing), Closing(found), model.at_best(model.upcoming))
  for at, each in model.draft.claims {
    expect closing.claims[at].is_established == model.has_claim(each)
    expect (progress.claims[at].status == :established) == model.has_claim(each)
    expect (progress.claims[at].status == :blocked) == not best.has_claim(each)
  }

  for topic in progress.facts + progress.exhibits {
    expect (topic.status == :established) == model.has_all([topic.id])
    expect (topic.status == :blocked) == not best.has_all([topic.id])
  }

  cited = closing.topics.map(topic => topic.answers)
  expect cited.sum(each => (each.admitted + each.denied + each.uncertain + each.superseded).size)
    == model.answers.count(answer => not answer.is_struck)
}

test "the reports agree with the model throughout a trial" (seed: u64) {
  var rng = random.new(seed), hearing = Hearing()
  draft = random_draft(edit rng)
  var model = Model { draft, upcoming: draft.witnesses.map(witness => witness.id) }
  for _ in 0..14 {
    found = Evidence(Outline(draft), model.answers)
    expect_agreement(model, found, hearing)

    anyone = draft.witnesses[rng.below(3)].id
    witness = hearing.in_the_box else {
      hearing.call(found.outline, anyone)
      model.upcoming = [anyone] + model.upcoming.filter(id => id != anyone)
      continue
    }

    match rng.below(8) {
      0 => {
        _ = hearing.finish(found, copy witness, draft.topics.map(topic => topic.id))
        model.upcoming.remove(0)
      }
      1 if not model.answers.is_empty() =>
        model.answers[rng.below(model.answers.size)].is_struck = true
      else => {
        mark = [Mark.admitted, :admitted, :denied, :uncertain][rng.below(4)]
        model.answers.push(Answer {
          witness,
          topic: draft.topics[rng.below(7)].id,
          mark,
          minutes: 1,
        })
      }
    }
  }
}

// The harm that the order of the prompts is there to prevent.
test "with time only for last chances, willing witnesses establish every claim that they can" (
  seed: u64,
) {
  var rng = random.new(seed), hearing = Hearing(), answers = List<Answer>()
  draft = random_draft(edit rng)
  witnesses = draft.witnesses.map(witness => witness.id)
  for witness in witnesses {
    hearing.call(Outline(draft), witness)
    while Prompt(Evidence(Outline(draft), answers), hearing).next is some(cue)
        and cue.reason.is_last_chance {
      answers.push(Answer { witness, topic: cue.topic, mark: :admitted, minutes: 1 })
    }

    _ = hearing.finish(
      Evidence(Outline(draft), answers),
      witness,
      draft.topics.map(topic => topic.id),
    )
  }

  best = Model { draft, upcoming: [] }.at_best(witnesses)
  ended = Model { draft, answers, upcoming: [] }
  expect draft.claims.all(each => ended.has_claim(each) == best.has_claim(each))
}
