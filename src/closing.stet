// The references for the closing speech.
import json { Json }
import ./evidence { Answer, Evidence, Mark, stands }
import ./outline { Claim, Id, Kind }

// `answer` is the answer's number.
pub data Citation { answer: Int, witness: Id, reference: Text, words: Text }

// `superseded` has the answers that their witness went on to replace. They're still in the
// transcript, so the other side may quote them.
pub data Citations {
  admitted: List<Citation> = [],
  denied: List<Citation> = [],
  uncertain: List<Citation> = [],
  superseded: List<Citation> = [],
}

pub data CitedTopic {
  id: Id,
  kind: Kind,
  text: Text,
  is_established: Bool,
  preliminaries: List<Id>,
  answers: Citations,
}

// `line` is the first of the claim's lines with the fewest topics missing.
pub data Submission { id: Id, text: Text, is_established: Bool, line: List<Id>, missing: List<Id> }

// Many claims may share a topic, so each topic is listed once, apart from them.
pub data Closing is Json { claims: List<Submission>, topics: List<CitedTopic> }

// The citation is of an answer on this topic that hasn't been struck out, and quotes it as it was
// marked.
pub spec fn is_true_to(answers: [Answer], topic: Id, citation: Citation) -> Bool {
  answers.get(citation.answer - 1) is some(answer)
    and not answer.is_struck
    and answer.topic == topic
    and citation.witness == answer.witness
    and citation.reference == answer.reference
    and citation.words == answer.words
}

// Each of these cites an answer that stands with this mark, or with none, one that was replaced.
// None is cited twice.
pub spec fn all_have(answers: [Answer], topic: Id, mark: Mark?, citations: [Citation]) -> Bool {
  every at, each in citations {
    is_true_to(answers, topic, each)
      and standing_mark(answers, each.answer - 1) == mark
      and (at == 0 or citations[at - 1].answer < each.answer)
  }
}

pub spec fn standing_mark(answers: [Answer], at: Int) -> Mark? {
  if stands(answers, at) { answers[at].mark } else { none }
}

pub spec fn is_sound(answers: [Answer], topic: Id, cited: Citations) -> Bool {
  all_have(answers, topic, :admitted, cited.admitted)
    and all_have(answers, topic, :denied, cited.denied)
    and all_have(answers, topic, :uncertain, cited.uncertain)
    and all_have(answers, topic, none, cited.superseded)
}

pub spec fn Citations.cites(self, number: Int) -> Bool {
  (any each in @admitted { each.answer == number })
    or (any each in @denied { each.answer == number })
    or (any each in @uncertain { each.answer == number })
    or any each in @superseded { each.answer == number }
}

pub spec fn missing_count(evidence: Evidence, line: [Id]) -> Int {
  line.count(id => not evidence.established.has(id))
}

pub spec fn is_fair(evidence: Evidence, asserted: Claim, submitted: Submission) -> Bool {
  submitted.id == asserted.id
    and submitted.text == asserted.text
    and submitted.is_established == evidence.establishes(asserted)
    and submitted.missing == submitted.line.filter(id => not evidence.established.has(id))
    and any at, line in asserted.lines {
      submitted.line == line
        and (every other in asserted.lines {
          missing_count(evidence, line) <= missing_count(evidence, other)
        })
        and every earlier in 0..at {
          missing_count(evidence, line) < missing_count(evidence, asserted.lines[earlier])
        }
    }
}

pub fn Closing.new(evidence: Evidence) -> Closing {
  claim every topic in result.topics { is_sound(evidence.answers, topic.id, topic.answers) }

  // No answer is left out unless it's struck, however much it hurts.
  claim every topic in result.topics {
    every at, answer in evidence.answers {
      answer.is_struck or answer.topic != topic.id or topic.answers.cites(at + 1)
    }
  }

  claim result.topics.size == evidence.outline.topics.size
    and every at, topic in evidence.outline.topics {
      result.topics[at].id == topic.id
        and result.topics[at].is_established == evidence.established.has(topic.id)
    }

  claim result.claims.size == evidence.outline.claims.size
    and every at, each in evidence.outline.claims { is_fair(evidence, each, result.claims[at]) }

  // She never tells the court that a claim is established unless she can cite an admission for
  // every topic on its line.
  claim every submitted in result.claims {
    submitted.is_established == submitted.missing.is_empty()
  }

  claim every submitted in result.claims {
    every id in submitted.line {
      submitted.missing.has(id)
        or any topic in result.topics { topic.id == id and not topic.answers.admitted.is_empty() }
    }
  }

  citations = citations_by_topic(evidence)
  prove every id, _ in evidence.established {
    any at, answer in evidence.answers {
      answer.topic == id and answer.mark == :admitted and stands(evidence.answers, at)
    }
  }

  prove every topic in evidence.outline.topics {
    if evidence.established.has(topic.id) {
      citations.get(topic.id) is some(cited) and not cited.admitted.is_empty()
    }
  }

  Closing {
    claims: evidence.outline.claims.map(each => submission(evidence, each)),
    topics: evidence.outline.topics.map(topic => CitedTopic {
      id: topic.id,
      kind: topic.kind,
      text: topic.text,
      is_established: evidence.established.has(topic.id),
      preliminaries: topic.preliminaries,
      answers: citations.get(topic.id) else Citations {},
    }),
  }
}

spec fn Citations.ends_by(self, number: Int) -> Bool {
  (every each in @admitted { each.answer <= number })
    and (every each in @denied { each.answer <= number })
    and (every each in @uncertain { each.answer <= number })
    and every each in @superseded { each.answer <= number }
}

fn citations_by_topic(evidence: Evidence) -> Map<Id, Citations> {
  claim every topic, cited in result { is_sound(evidence.answers, topic, cited) }
  claim every at, answer in evidence.answers {
    answer.is_struck or (result.get(answer.topic) is some(cited) and cited.cites(at + 1))
  }

  var by_topic = Map<Id, Citations>()
  for at, answer in evidence.answers {
    invariant every topic, cited in by_topic { is_sound(evidence.answers, topic, cited) }
    invariant every _, cited in by_topic { cited.ends_by(at) }
    invariant every i in 0..at {
      evidence.answers[i].is_struck
        or (by_topic.get(evidence.answers[i].topic) is some(cited) and cited.cites(i + 1))
    }

    if answer.is_struck { continue }

    Answer { witness, reference, words, .. } = answer
    citation = Citation { answer: at + 1, witness, reference, words }
    edit citations = by_topic.get_or_insert(answer.topic, Citations {})
    match (evidence.is_standing(at), answer.mark) {
      (true, :admitted) => citations.admitted.push(citation)
      (true, :denied) => citations.denied.push(citation)
      (true, :uncertain) => citations.uncertain.push(citation)
      (false, _) => citations.superseded.push(citation)
    }
  }

  by_topic
}

fn submission(evidence: Evidence, asserted: Claim) -> Submission {
  claim is_fair(evidence, asserted, result)
  claim result.is_established == result.missing.is_empty()

  at = asserted.lines.find_min_by(each => missing_from(evidence, each))
    else panic("a claim has a line")
  line = asserted.lines[at]
  Submission {
    id: asserted.id,
    text: asserted.text,
    is_established: evidence.establishes(asserted),
    line,
    missing: evidence.missing(line),
  }
}

fn missing_from(evidence: Evidence, line: [Id]) -> Int {
  claim result == missing_count(evidence, line)

  line.count(id => not evidence.established.has(id))
}
