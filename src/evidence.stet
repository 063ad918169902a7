// What the answers so far establish. Nothing here is stored: it's all worked out afresh from the
// answers, so no conclusion can outlive the answers that it came from.
part early_refusals, rehearsal

import json { Json }
import server/store
import ./outline { Claim, Id, Minutes, Outline, position, Topic, Witness }

// For an exhibit, `admitted` means that it was received in evidence.
pub type Mark = admitted | denied | uncertain

pub type Reference = Text where it.char_count() <= 100, "must be at most 100 characters"
pub type Words = Text where it.char_count() <= 1_000, "must be at most 1000 characters"

// `reference` is the answer's place in the transcript, and `minutes` is the court time that it
// took. `was_early_when_marked` is the first of the two tests in early_refusals.stet.
pub data Answer {
  witness: Id,
  topic: Id,
  mark: Mark,
  reference: Reference = "",
  words: Words = "",
  minutes: Minutes,
  is_struck: Bool = false,
  was_early_when_marked: Bool = false,
}

pub Answer is store.Row { was_early_when_marked as "is_early" }
pub Answer is Json { skip was_early_when_marked }  // The team is shown what they marked and struck.

// An answer stands if it's a witness's last word on a topic, leaving out what's been struck.
pub spec fn stands(answers: [Answer], at: Int) -> Bool {
  0 <= at < answers.size and not answers[at].is_struck and every later in at + 1..answers.size {
    answers[later].is_struck
      or answers[later].witness != answers[at].witness
      or answers[later].topic != answers[at].topic
  }
}

pub spec fn was_admitted(answers: [Answer], topic: Str) -> Bool {
  any at, answer in answers {
    answer.topic == topic and answer.mark == :admitted and stands(answers, at)
  }
}

// Whether this topic is established by admissions that still stand, and that came before the answer
// at `end`.
pub spec fn is_established_before(outline: Outline, answers: [Answer], id: Id, end: Int) -> Bool {
  decreases position(outline.topics, id)

  topic = outline.topics.get(position(outline.topics, id)) else return false
  is_admitted_before(answers, id, end)
    and every needed in topic.preliminaries { is_established_before(outline, answers, needed, end) }
}

pub spec fn is_admitted_before(answers: [Answer], topic: Str, end: Int) -> Bool {
  any at, answer in answers {
    at < end and answer.topic == topic and answer.mark == :admitted and stands(answers, at)
  }
}

// The position of the answer that stands, for each witness and topic.
type LastWords = Map<(Text, Text), Int>

spec fn are_last_words(last_words: LastWords, answers: [Answer]) -> Bool {
  (every key, at in last_words {
    stands(answers, at) and key == (answers[at].witness, answers[at].topic)
  })
    and every answer in answers {
      answer.is_struck or last_words.has((answer.witness, answer.topic))
    }
}

// For each topic that's admitted, or established, the position of the first answer by which it was.
// That only counts the admissions that still stand.
type Since = Map<Text, Int>

spec fn is_before(since: Since, id: Str, end: Int) -> Bool {
  since.get(id) is some(at) and at < end
}

spec fn are_established_since(established: Since, outline: Outline, answers: [Answer]) -> Bool {
  every topic in outline.topics {
    every end in 0..answers.size {
      is_before(established, topic.id, end)
        == is_established_before(outline, answers, topic.id, end)
    }
  }
}

pub type Evidence {
  pub readonly outline: Outline,
  pub readonly answers: List<Answer>,
  last_words: LastWords,
  admitted: Since,
  pub readonly established: Since,
}
  claim are_last_words(@last_words, @answers)
  claim every id: Text { @admitted.has(id) == was_admitted(@answers, id) }
  claim are_established_since(@established, @outline, @answers)

  // A topic is established just when an admission of it stands and its preliminaries are
  // established.
  claim every topic in @outline.topics {
    @established.has(topic.id)
      == (was_admitted(@answers, topic.id) and topic.preliminaries.all(id => @established.has(id)))
  }

  claim every id, _ in @established {
    any topic in @outline.topics { topic.id == id }
  }

  // Nothing is established without an admission that hasn't been struck out.
  claim every id, _ in @established {
    any answer in @answers {
      answer.topic == id and answer.mark == :admitted and not answer.is_struck
    }
  }

// The answers are in the order that they were given.
pub fn Evidence.new(take outline: Outline, take answers: List<Answer>) -> Evidence {
  claim result.outline == outline and result.answers == answers

  last_words = find_last_words(answers)
  admitted = find_admitted(answers, last_words)
  established = find_established(outline.topics, admitted)
  prove every topic in outline.topics {
    every end in 0..answers.size {
      is_before(established, topic.id, end)
        == is_established_before(outline, answers, topic.id, end)
    }
  } by {
    since_is_exact(outline, answers, admitted, established, topic.id, end)
  }

  Evidence { outline, answers, last_words, admitted, established }
}

proof fn since_is_exact(
  outline: Outline,
  answers: [Answer],
  admitted: Since,
  established: Since,
  id: Id,
  end: Int,
) {
  decreases position(outline.topics, id)
  require any topic in outline.topics { topic.id == id }
  require every each: Text {
    is_before(admitted, each, end) == is_admitted_before(answers, each, end)
  }

  require every topic in outline.topics { follows_from(established, admitted, topic) }
  claim is_before(established, id, end) == is_established_before(outline, answers, id, end)

  topic = outline.topics[position(outline.topics, id)]
  prove every needed in topic.preliminaries {
    is_before(established, needed, end) == is_established_before(outline, answers, needed, end)
  } by {
    since_is_exact(outline, answers, admitted, established, needed, end)
  }
}

fn find_last_words(answers: [Answer]) -> LastWords {
  claim are_last_words(result, answers)

  var last_words = LastWords()
  for at, answer in answers {
    if not answer.is_struck { last_words[(answer.witness, answer.topic)] = at }
  }

  last_words
}

fn find_admitted(answers: [Answer], last_words: LastWords) -> Since {
  proved require are_last_words(last_words, answers)
  claim every id: Text { result.has(id) == was_admitted(answers, id) }
  claim every id: Text {
    every end in 0..answers.size {
      is_before(result, id, end) == is_admitted_before(answers, id, end)
    }
  }

  var admitted = Since()
  for at, answer in answers {
    invariant every id: Text {
      admitted.has(id) == any i in 0..at {
        answers[i].topic == id and answers[i].mark == :admitted and stands(answers, i)
      }
    }

    if answer.mark == :admitted and last_words.get((answer.witness, answer.topic)) == at {
      _ = admitted.get_or_insert(answer.topic, at)
    }
  }

  admitted
}

// The topic is established from the time that it's admitted and its preliminaries are established.
spec fn follows_from(established: Since, admitted: Since, topic: Topic) -> Bool {
  every end: Int {
    is_before(established, topic.id, end)
      == (is_before(admitted, topic.id, end)
        and every id in topic.preliminaries { is_before(established, id, end) })
  }
}

fn find_established(topics: [Topic], admitted: Since) -> Since {
  proved require outline.is_in_order(topics)
  claim every id, _ in result {
    admitted.has(id) and any topic in topics { topic.id == id }
  }

  claim every topic in topics {
    result.has(topic.id)
      == (admitted.has(topic.id) and topic.preliminaries.all(id => result.has(id)))
  }

  claim every topic in topics { follows_from(result, admitted, topic) }

  var established = Since()
  for at, topic in topics {
    invariant every id, _ in established {
      any i in 0..at { topics[i].id == id }
    }

    invariant every done in topics[..at] {
      established.has(done.id)
        == (admitted.has(done.id) and done.preliminaries.all(id => established.has(id)))
    }

    invariant every done in topics[..at] { follows_from(established, admitted, done) }

    admission = admitted.get(topic.id) else continue
    established[topic.id] = latest_of(established, topic.preliminaries, admission) else continue
  }

  established
}

// The position of the first answer from `start` on by which all of these topics were established.
fn latest_of(established: Since, topics: [Id], start: Int) -> Int? {
  claim (result is not none) == every id in topics { established.has(id) }
  claim every end: Int {
    (result is some(at) and at < end)
      == (start < end and every id in topics { is_before(established, id, end) })
  }

  var latest = start
  for id in topics { latest = max(latest, try established.get(id)) }

  latest
}

pub fn Evidence.is_standing(self, at: Int) -> Bool {
  require 0 <= at < @answers.size
  claim result == stands(@answers, at)

  @last_words.get((@answers[at].witness, @answers[at].topic)) == at
}

// A topic that's admitted needs no more asking, though it may still wait for its preliminaries.
pub fn Evidence.is_admitted(self, topic: Str) -> Bool {
  claim result == was_admitted(@answers, topic)

  @admitted.has(topic)
}

// Whether there's anything to gain by putting this topic to this witness, now or later.
pub fn Evidence.can_ask(self, witness: Id, topic: Topic) -> Bool {
  topic.witnesses.has(witness)
    and not @has_been_asked(witness, topic)
    and not @is_admitted(topic.id)
}

// This is negative once the witness has overrun. An answer that's struck out still took its time.
pub fn Evidence.minutes_left(self, witness: Witness) -> Int {
  used = @answers.sum(answer => if answer.witness == witness.id { Int(answer.minutes) } else { 0 })
  witness.minutes - used
}

pub fn Evidence.has_preliminaries(self, topic: Topic) -> Bool {
  topic.preliminaries.all(id => @established.has(id))
}

// Those of these topics that aren't established.
pub fn Evidence.missing(self, topics: [Id]) -> List<Id> {
  topics.filter(id => not @established.has(id))
}

pub fn Evidence.establishes(self, asserted: Claim) -> Bool {
  claim result == any line in asserted.lines {
    every id in line { @established.has(id) }
  }

  asserted.lines.any(line => line.all(id => @established.has(id)))
}
