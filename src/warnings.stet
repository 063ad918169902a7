// The required points that a witness hasn't been asked.
import json { Json }
import ./evidence { Evidence, was_admitted }
import ./needs
import ./outline { Id, Kind, Topic }

// A point with `missing_preliminaries` can't be put to the witness yet.
pub data Unasked is Json { topic: Id, kind: Kind, text: Text, missing_preliminaries: List<Id> }

pub spec fn is_unasked(evidence: Evidence, witness: Id, topic: Topic) -> Bool {
  topic.witnesses.has(witness)
    and not evidence.counts_as_asked(witness, topic)
    and not was_admitted(evidence.answers, topic.id)
}

// This uses neither the reasons nor the plan, so a point can't be missed because they set it aside.
pub fn unasked(evidence: Evidence, witness: Id) -> List<Unasked> {
  claim every id: Id {
    (any point in result { point.topic == id }) == any topic in evidence.outline.topics {
      topic.id == id
        and needs.needed_topics(evidence, :required_claims).has(id)
        and is_unasked(evidence, witness, topic)
    }
  }

  required = needs.needed_topics(evidence, :required_claims)
  evidence.outline.topics
    .filter(topic => required.has(topic.id) and evidence.can_ask(witness, topic))
    .map(topic => Unasked {
      topic: topic.id,
      kind: topic.kind,
      text: topic.text,
      missing_preliminaries: evidence.missing(topic.preliminaries),
    })
}

// The harm of counting a refusal too soon. However often a witness has refused a required topic
// before anyone admitted one of its preliminaries, it's warned of until it's admitted.
pub proof fn early_refusal_is_still_warned_of(
  evidence: Evidence,
  witness: Id,
  topic: Topic,
  needed: Id,
) {
  require evidence.outline.topics.has(topic)
  require topic.witnesses.has(witness) and topic.preliminaries.has(needed)
  require needs.needed_topics(evidence, :required_claims).has(topic.id)
  require not was_admitted(evidence.answers, topic.id)
  require every at, answer in evidence.answers {
    answer.witness != witness or answer.topic != topic.id or every earlier in 0..at {
      evidence.answers[earlier].topic != needed or evidence.answers[earlier].mark != :admitted
    }
  }

  claim any point in unasked(evidence, witness) { point.topic == topic.id }
}

// The same goes for refusals that were early when they were marked, under any later outline and
// whichever answers are struck out by then.
pub proof fn once_early_is_always_warned_of(evidence: Evidence, witness: Id, topic: Topic) {
  require evidence.outline.topics.has(topic) and topic.witnesses.has(witness)
  require needs.needed_topics(evidence, :required_claims).has(topic.id)
  require not was_admitted(evidence.answers, topic.id)
  require every answer in evidence.answers {
    answer.witness != witness
      or answer.topic != topic.id
      or answer.was_early_when_marked
      or answer.is_struck
  }

  claim any point in unasked(evidence, witness) { point.topic == topic.id }
}
