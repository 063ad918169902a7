// The references for the closing speech.
import json { Json }
import ./evidence { Answer, Evidence, stands }
import ./outline { Claim, Id, Kind }

// `answer` is the answer's number.
pub data Citation { answer: Int, witness: Id, reference: Text, words: Text }

// `superseded` has the answers that their witness went on to replace. They're still in the
// transcript, so the other side may quote them.
pub data Citations {
  admitted: List<Citation> = [],
  denied: List<Citation> = [],
  uncertain: List<Citation> = [],
  superseded: List<Citation> = [],
}

pub data CitedTopic {
  id: Id,
  kind: Kind,
  text: Text,
  is_established: Bool,
  preliminaries: List<Id>,
  answers: Citations,
}

// `line` is the first of the claim's lines with the fewest topics missing.
pub data Submission { id: Id, text: Text, is_established: Bool, line: List<Id>, missing: List<Id> }

// Many claims may share a topic, so each topic is listed once, apart from them.
pub data Closing is Json { claims: List<Submission>, topics: List<CitedTopic> }

// The citation is of an answer on this topic that hasn't been struck out, and quotes it as it was
// marked.
pub spec fn is_true_to(answers: [Answer], topic: Id, citation: Citation) -> Bool {
  answers.get(citation.answer - 1) is some(answer)
    and not answer.is_struck
    and answer.topic == topic
    and citation.witness == answer.witness
    and citation.reference == answer.reference
    and citation.words == answer.words
}

pub spec fn is_sound(answers: [Answer], topic: Id, cited: Citations) -> Bool {
  (every each in cited.admitted {
    is_true_to(answers, topic, each)
      and stands(answers, each.answer - 1)
      and answers[each.answer - 1].mark == :admitted
  })
    and (every each in cited.denied { is_true_to(answers, topic, each) })
    and (every each in cited.uncertain { is_true_to(answers, topic, each) })
    and (every each in cited.superseded { is_true_to(answers, topic, each) })
}

pub fn Closing.new(evidence: Evidence) -> Closing {
  claim every topic in result.topics { is_sound(evidence.answers, topic.id, topic.answers) }

  citations = citations_by_topic(evidence)
  Closing {
    claims: evidence.outline.claims.map(each => submission(evidence, each)),
    topics: evidence.outline.topics.map(topic => CitedTopic {
      id: topic.id,
      kind: topic.kind,
      text: topic.text,
      is_established: evidence.established.has(topic.id),
      preliminaries: topic.preliminaries,
      answers: citations.get(topic.id) else Citations {},
    }),
  }
}

fn citations_by_topic(evidence: Evidence) -> Map<Id, Citations> {
  claim every topic, cited in result { is_sound(evidence.answers, topic, cited) }

  var by_topic = Map<Id, Citations>()
  for at, answer in evidence.answers {
    invariant every topic, cited in by_topic { is_sound(evidence.answers, topic, cited) }

    if answer.is_struck { continue }

    Answer { witness, reference, words, .. } = answer
    citation = Citation { answer: at + 1, witness, reference, words }
    edit citations = by_topic.get_or_insert(answer.topic, Citations {})
    match (evidence.is_standing(at), answer.mark) {
      (true, :admitted) => citations.admitted.push(citation)
      (true, :denied) => citations.denied.push(citation)
      (true, :uncertain) => citations.uncertain.push(citation)
      (false, _) => citations.superseded.push(citation)
    }
  }

  by_topic
}

fn submission(evidence: Evidence, asserted: Claim) -> Submission {
  line = asserted.lines.min_by(each => evidence.missing(each).size) else panic("a claim has a line")
  Submission {
    id: asserted.id,
    text: asserted.text,
    is_established: evidence.establishes(asserted),
    line,
    missing: evidence.missing(line),
  }
}
