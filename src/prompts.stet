// What the barrister sees while she's on her feet.
import json { Json }
import ./evidence { Evidence }
import ./forecast { Forecast }
import ./hearing { Hearing, Stage }
import ./outline { Id, Kind, Topic }
import ./planner { Plan, Reason }

pub data Cue { topic: Id, kind: Kind, text: Text, reason: Reason }
pub data CurrentWitness { id: Id, name: Text, stage: Stage }

// `witness` is the one in the box, or else the next to be called. `topics` is all that can be put
// to them now, best first, and `next` is the first of those.
pub data Prompt { witness: CurrentWitness? = none, next: Cue? = none, topics: List<Cue> = [] }
pub Prompt is Json { writes_null = true }

// The id is that of a topic whose preliminaries are all established.
pub spec fn is_ready(evidence: Evidence, id: Id) -> Bool {
  (any topic in evidence.outline.topics { topic.id == id })
    and every topic in evidence.outline.topics {
      topic.id != id or every needed in topic.preliminaries { evidence.established.has(needed) }
    }
}

pub fn Prompt.new(evidence: Evidence, hearing: Hearing) -> Prompt {
  // Nothing is prompted before its preliminaries, whatever the planner would like.
  claim every cue in result.topics { is_ready(evidence, cue.topic) }
  claim result.next == result.topics.first()

  // No time is spent on what's been admitted.
  claim every cue in result.topics { not evidence.is_admitted(cue.topic) }

  // A last chance never comes after a topic that can wait.
  claim every at, cue in result.topics {
    not cue.reason.is_last_chance
      or every earlier in 0..at { result.topics[earlier].reason.is_last_chance }
  }

  id = hearing.upcoming(evidence.outline).first() else return Prompt {}
  witness = evidence.outline.witness(id) else panic("a witness who is called stays in the outline")
  plan = Plan(evidence, Forecast(evidence, hearing))
  topics = ready_cues(evidence, plan, id).sorted_by(cue => Int(cue.reason))
  Prompt {
    witness: CurrentWitness { id, name: witness.name, stage: hearing.stage(id) },
    next: topics.first(),
    topics,
  }
}

fn ready_cues(evidence: Evidence, plan: Plan, witness: Id) -> List<Cue> {
  claim every cue in result {
    is_ready(evidence, cue.topic) and not evidence.is_admitted(cue.topic)
  }

  var cues = List<Cue>()
  for topic in evidence.outline.topics {
    if not (evidence.can_ask(witness, topic) and evidence.has_preliminaries(topic)) { continue }
    reason = plan.reason(topic.id) else continue
    cues.push(Cue { topic: topic.id, kind: topic.kind, text: topic.text, reason })
  }

  cues
}
