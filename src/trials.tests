// Tries random trials against the slow model in model.tests.
import random
import ./closing { Closing }
import ./evidence { Answer, Evidence, Mark }
import ./hearing { Hearing }
import ./model { Model }
import ./outline { Claim, Draft, Id, Ids, Kind, Line, Lines, Outline, Topic, Witness }
import ./progress { Progress }
import ./prompts { Prompt }
import ./warnings

fn some_of(edit rng: random.Rng, ids: [Id], most: Int) -> List<Id> {
  var chosen = copy ids
  rng.shuffle(edit chosen)
  chosen.truncate(1 + rng.below(most))
  chosen
}

fn random_draft(edit rng: random.Rng) -> Draft {
  witnesses: List<Id> = ["x", "y", "z"]
  ids: List<Id> = ["a", "b", "c", "d", "e", "f", "g"]
  var topics = List<Topic>(), claims = List<Claim>()
  for at, id in ids {
    topics.push(Topic {
      id,
      kind: Kind.all[rng.below(2)],
      text: "A topic",
      witnesses: Ids(some_of(edit rng, witnesses, 3)),
      preliminaries: Ids(if rng.below(2) == 0 { some_of(edit rng, ids[..at], 2) } else { [] }),
    })
  }

  for id in ids[..3] {
    var lines = List<Line>()
    for _ in 0..=rng.below(3) { lines.push(Line(some_of(edit rng, ids, 2))) }
    claims.push(Claim { id, text: "A claim", is_required: rng.below(3) > 0, lines: Lines(lines) })
  }

  Draft {
    witnesses: witnesses.map(id => Witness { id, name: "A witness", minutes: 9 }),
    topics,
    claims,
  }
}

fn expect_agreement(model: Model, found: Evidence, hearing: Hearing) {
  expect Prompt(found, hearing) == model.prompt()
  expect Progress(found, hearing) == model.progress()
  expect Closing(found) == model.closing()
  for witness in model.draft.witnesses {
    expect warnings.unasked(found, witness.id) == model.warnings(witness.id)
  }
}

test "the reports agree with the model throughout a trial" (seed: u64) {
  var rng = random.new(seed), hearing = Hearing()
  draft = random_draft(edit rng)
  var model = Model { draft }
  for _ in 0..14 {
    found = Evidence(Outline(draft), model.answers)
    expect_agreement(model, found, hearing)

    anyone = draft.witnesses[rng.below(3)].id
    witness = hearing.in_the_box else {
      hearing.call(found.outline, anyone)
      model.in_the_box = anyone
      model.called.push_unique(anyone)
      continue
    }

    match rng.below(8) {
      0 => {
        _ = hearing.finish(found, copy witness, draft.topics.map(topic => topic.id))
        model.in_the_box = none
      }
      1 if not model.answers.is_empty() =>
        model.answers[rng.below(model.answers.size)].is_struck = true
      else => {
        mark = [Mark.admitted, :admitted, :denied, :uncertain][rng.below(4)]
        model.answers.push(Answer {
          witness,
          topic: draft.topics[rng.below(7)].id,
          mark,
          minutes: 1,
        })
      }
    }
  }
}

// The harm that the order of the prompts is there to prevent.
test "with time only for last chances, willing witnesses establish every claim that they can" (
  seed: u64,
) {
  var rng = random.new(seed), hearing = Hearing(), answers = List<Answer>()
  draft = random_draft(edit rng)
  witnesses = draft.witnesses.map(witness => witness.id)
  for witness in witnesses {
    hearing.call(Outline(draft), witness)
    while Prompt(Evidence(Outline(draft), answers), hearing).next is some(cue)
        and cue.reason.is_last_chance {
      answers.push(Answer { witness, topic: cue.topic, mark: :admitted, minutes: 1 })
    }

    _ = hearing.finish(
      Evidence(Outline(draft), answers),
      witness,
      draft.topics.map(topic => topic.id),
    )
  }

  best = Model { draft }.at_best(witnesses)
  ended = Model { draft, answers }
  expect draft.claims.all(each => ended.has_claim(each) == best.has_claim(each))
}
