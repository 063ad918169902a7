// What the answers so far establish. Nothing here is stored: it's all worked out afresh from the
// answers, so no conclusion can outlive the answers that it came from.
import json { Json }
import ./outline { Claim, Id, Minutes, Outline, position, Topic }

// For an exhibit, `admitted` means that it was received in evidence.
pub type Mark = admitted | denied | uncertain

pub type Reference = Text where it.char_count() <= 100, "must be at most 100 characters"
pub type Words = Text where it.char_count() <= 1_000, "must be at most 1000 characters"

// `reference` is the answer's place in the transcript, and `minutes` is the court time that it
// took.
pub data Answer {
  witness: Id,
  topic: Id,
  mark: Mark,
  reference: Reference = "",
  words: Words = "",
  minutes: Minutes,
  is_struck: Bool = false,
}

pub Answer is Json  // The team may see all of it.

// An answer stands if it's a witness's last word on a topic, leaving out what's been struck.
pub spec fn stands(answers: [Answer], at: Int) -> Bool {
  0 <= at < answers.size and not answers[at].is_struck and every later in at + 1..answers.size {
    answers[later].is_struck
      or answers[later].witness != answers[at].witness
      or answers[later].topic != answers[at].topic
  }
}

pub spec fn was_asked(answers: [Answer], witness: Str, topic: Str) -> Bool {
  any answer in answers {
    answer.witness == witness and answer.topic == topic and not answer.is_struck
  }
}

pub spec fn was_admitted(answers: [Answer], topic: Str) -> Bool {
  any at, answer in answers {
    answer.topic == topic and answer.mark == :admitted and stands(answers, at)
  }
}

// Whether this topic is established by admissions that still stand, and that came before the answer
// at `end`.
pub spec fn is_established_before(outline: Outline, answers: [Answer], id: Id, end: Int) -> Bool {
  decreases position(outline.topics, id)

  topic = outline.topics.get(position(outline.topics, id)) else return false
  is_admitted_before(answers, id, end)
    and every needed in topic.preliminaries { is_established_before(outline, answers, needed, end) }
}

pub spec fn is_admitted_before(answers: [Answer], topic: Str, end: Int) -> Bool {
  any at, answer in answers {
    at < end and answer.topic == topic and answer.mark == :admitted and stands(answers, at)
  }
}

// A witness has been asked about a topic if an answer of theirs stands. But an exhibit that they
// denied or were uncertain of only counts if its preliminaries had been established by then.
pub spec fn Evidence.counts_as_asked(self, witness: Str, topic: Topic) -> Bool {
  opaque
  any at, answer in @answers {
    answer.witness == witness
      and answer.topic == topic.id
      and stands(@answers, at)
      and (topic.kind == :fact
        or answer.mark == :admitted
        or every id in topic.preliminaries { is_established_before(@outline, @answers, id, at) })
  }
}

// The position of the answer that stands, for each witness and topic.
type LastWords = Map<(Text, Text), Int>

spec fn are_last_words(last_words: LastWords, answers: [Answer]) -> Bool {
  (every key, at in last_words {
    stands(answers, at) and key == (answers[at].witness, answers[at].topic)
  })
    and every answer in answers {
      answer.is_struck or last_words.has((answer.witness, answer.topic))
    }
}

pub type Evidence {
  pub readonly outline: Outline,
  pub readonly answers: List<Answer>,
  last_words: LastWords,
  admitted: Set<Text>,
  pub readonly established: Set<Text>,
}
  claim are_last_words(@last_words, @answers)
  claim every id: Text { @admitted.has(id) == was_admitted(@answers, id) }

  // A topic is established just when an admission of it stands and its preliminaries are
  // established.
  claim every topic in @outline.topics {
    @established.has(topic.id)
      == (was_admitted(@answers, topic.id) and topic.preliminaries.all(id => @established.has(id)))
  }

  claim every id in @established {
    any topic in @outline.topics { topic.id == id }
  }

  // Nothing is established without an admission that hasn't been struck out.
  claim every id in @established {
    any answer in @answers {
      answer.topic == id and answer.mark == :admitted and not answer.is_struck
    }
  }

// The answers are in the order that they were given.
pub fn Evidence.new(take outline: Outline, take answers: List<Answer>) -> Evidence {
  claim result.outline == outline and result.answers == answers

  last_words = find_last_words(answers)
  admitted = find_admitted(answers, last_words)
  established = find_established(outline.topics, admitted)
  Evidence { outline, answers, last_words, admitted, established }
}

fn find_last_words(answers: [Answer]) -> LastWords {
  claim are_last_words(result, answers)

  var last_words = LastWords()
  for at, answer in answers {
    if not answer.is_struck { last_words[(answer.witness, answer.topic)] = at }
  }

  last_words
}

fn find_admitted(answers: [Answer], last_words: LastWords) -> Set<Text> {
  proved require are_last_words(last_words, answers)
  claim every id: Text { result.has(id) == was_admitted(answers, id) }

  var admitted = Set<Text>()
  for at, answer in answers {
    invariant every id: Text {
      admitted.has(id) == any i in 0..at {
        answers[i].topic == id and answers[i].mark == :admitted and stands(answers, i)
      }
    }

    if answer.mark == :admitted and last_words.get((answer.witness, answer.topic)) == at {
      admitted.add(answer.topic)
    }
  }

  admitted
}

fn find_established(topics: [Topic], admitted: Set<Text>) -> Set<Text> {
  proved require outline.is_in_order(topics)
  claim every id in result {
    admitted.has(id) and any topic in topics { topic.id == id }
  }

  claim every topic in topics {
    result.has(topic.id)
      == (admitted.has(topic.id) and topic.preliminaries.all(id => result.has(id)))
  }

  var established = Set<Text>()
  for at, topic in topics {
    invariant every id in established {
      any i in 0..at { topics[i].id == id }
    }

    invariant every done in topics[..at] {
      established.has(done.id)
        == (admitted.has(done.id) and done.preliminaries.all(id => established.has(id)))
    }

    if admitted.has(topic.id) and topic.preliminaries.all(id => established.has(id)) {
      established.add(topic.id)
    }
  }

  established
}

// The mark of the witness's answer on this topic, if one stands.
pub fn Evidence.mark(self, witness: Str, topic: Str) -> Mark? {
  claim (result is not none) == was_asked(@answers, witness, topic)

  @answers[try @last_words.get((witness, topic))].mark
}

pub fn Evidence.is_standing(self, at: Int) -> Bool {
  require 0 <= at < @answers.size
  claim result == stands(@answers, at)

  @last_words.get((@answers[at].witness, @answers[at].topic)) == at
}

// A topic that's admitted needs no more asking, though it may still wait for its preliminaries.
pub fn Evidence.is_admitted(self, topic: Str) -> Bool {
  claim result == was_admitted(@answers, topic)

  @admitted.has(topic)
}

// Whether there's anything to gain by putting this topic to this witness, now or later.
pub fn Evidence.can_ask(self, witness: Id, topic: Topic) -> Bool {
  topic.witnesses.has(witness) and @mark(witness, topic.id) is none and not @is_admitted(topic.id)
}

pub fn Evidence.has_preliminaries(self, topic: Topic) -> Bool {
  topic.preliminaries.all(id => @established.has(id))
}

// Those of these topics that aren't established.
pub fn Evidence.missing(self, topics: [Id]) -> List<Id> {
  topics.filter(id => not @established.has(id))
}

pub fn Evidence.establishes(self, asserted: Claim) -> Bool {
  claim result == any line in asserted.lines {
    every id in line { @established.has(id) }
  }

  asserted.lines.any(line => line.all(id => @established.has(id)))
}
