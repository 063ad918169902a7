// A *refusal* is an answer that's denied or uncertain. It's *early* if either of two tests says
// that it came before its topic's preliminaries, and the topic is then still to be put to that
// witness:
//
// 1. It was early when it was marked. `State.add_answer` works that out, and stores it with the
//    answer, since later rulings and outlines would hide it. Answers that were saved before that
//    field was added read as not early.
// 2. It's early as things stand, by the current outline and the admissions that still stand.
part of evidence

// A witness has been asked about a topic if an answer of theirs stands. But one that's denied or
// uncertain only counts if the topic's preliminaries had been established by then, both as things
// stood at the time and as they stand now.
pub spec fn Evidence.counts_as_asked(self, witness: Str, topic: Topic) -> Bool {
  opaque
  any at, answer in @answers {
    answer.witness == witness
      and answer.topic == topic.id
      and stands(@answers, at)
      and (answer.mark == :admitted
        or (not answer.was_early_when_marked and every id in topic.preliminaries {
          is_established_before(@outline, @answers, id, at)
        }))
  }
}

// Whether the answer at this position, which is on this topic, is an early refusal.
fn Evidence.is_early_refusal(self, at: Int, topic: Topic) -> Bool {
  require 0 <= at < @answers.size

  answer = @answers[at]
  answer.mark != :admitted
    and (answer.was_early_when_marked or @is_early_as_things_stand(at, topic))
}

// Whether some preliminary isn't established by the admissions that came before this position.
fn Evidence.is_early_as_things_stand(self, at: Int, topic: Topic) -> Bool {
  not topic.preliminaries.all(id => @established.get(id) is some(since) and since < at)
}

// The mark of the witness's answer that stands on this topic, unless that's an early refusal.
pub fn Evidence.mark_unless_early(self, witness: Str, topic: Topic) -> Mark? {
  claim (result is not none) == @counts_as_asked(witness, topic)

  at = try @last_words.get((witness, topic.id))
  if @is_early_refusal(at, topic) { none } else { @answers[at].mark }
}

pub fn Evidence.has_been_asked(self, witness: Str, topic: Topic) -> Bool {
  claim result == @counts_as_asked(witness, topic)

  @mark_unless_early(witness, topic) is not none
}
