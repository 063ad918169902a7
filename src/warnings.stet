// The required points that a witness hasn't been asked.
import json { Json }
import ./evidence { Evidence, was_admitted, was_asked }
import ./needs
import ./outline { Id, Kind, Topic }

// A point with `missing_preliminaries` can't be put to the witness yet.
pub data Unasked is Json { topic: Id, kind: Kind, text: Text, missing_preliminaries: List<Id> }

pub spec fn is_unasked(evidence: Evidence, witness: Id, topic: Topic) -> Bool {
  topic.witnesses.has(witness)
    and not was_asked(evidence.answers, witness, topic.id)
    and not was_admitted(evidence.answers, topic.id)
}

// This doesn't ask the planner, so that a point can't be missed because the planner set it aside.
pub fn unasked(evidence: Evidence, witness: Id) -> List<Unasked> {
  claim every id: Id {
    (any point in result { point.topic == id }) == any topic in evidence.outline.topics {
      topic.id == id
        and needs.required_topics(evidence).has(id)
        and is_unasked(evidence, witness, topic)
    }
  }

  required = needs.required_topics(evidence)
  evidence.outline.topics
    .filter(topic => required.has(topic.id) and evidence.can_ask(witness, topic))
    .map(topic => Unasked {
      topic: topic.id,
      kind: topic.kind,
      text: topic.text,
      missing_preliminaries: evidence.missing(topic.preliminaries),
    })
}
