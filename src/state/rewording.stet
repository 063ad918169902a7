// A topic is *reworded* when an outline gives it another Meaning, which is its text and its kind.
// The closing would then cite its answers for something that the witness never said. So:
//
// 1. An outline is refused if it rewords a topic that has an unstruck answer.
// 2. If the topic's answers are all struck out, the outline is saved, and the topic's old meaning
//    is kept in `first_meanings` for each of them that has none there yet.
// 3. Such an answer is only reinstated while its topic has that first meaning again.
//
// validity.stet states what that achieves, and it's proved of every change.
part of state

// ## Saving an outline

// The topics that a new outline rewords, with what each used to mean.
type Reworded = Map<Text, Meaning>

// Both outlines have this topic, and they differ in its text or its kind.
spec fn is_reworded(was: Outline, now: Outline, id: Str) -> Bool {
  opaque
  any earlier in was.topics {
    any later in now.topics {
      earlier.id == id
        and later.id == id
        and (earlier.text != later.text or earlier.kind != later.kind)
    }
  }
}

fn reworded_topics(was: Outline, now: Outline) -> Reworded {
  claim every id: Text { result.has(id) == is_reworded(was, now, id) }
  claim every id: Text {
    result.get(id) == if is_reworded(was, now, id) { was.meaning(id) } else { none }
  }

  claim every id: Text {
    if was.meaning(id) is some(earlier) and now.meaning(id) is some(later) {
      (result.get(id) else later) == earlier
    }
  }

  meanings = Map.of(was.topics, topic => (topic.id, topic.meaning()))
  var reworded = Reworded()
  for topic in now.topics {
    if meanings.get(topic.id) is some(meaning) and meaning != topic.meaning() {
      reworded[topic.id] = meaning
    }
  }

  reworded
}

spec fn State.prevents_rewording(self, case_id: Str, number: Int, reworded: Reworded) -> Bool {
  @answers.row((case_id, number)) is some(answer)
    and not answer.is_struck
    and reworded.has(answer.topic)
}

// The number of the first of the case's unstruck answers on one of these topics.
fn State.first_to_prevent_rewording(self, case_id: Str, reworded: Reworded) -> Int? {
  claim if result is some(number) {
    @prevents_rewording(case_id, number, reworded) and every earlier: Int {
      earlier >= number or not @prevents_rewording(case_id, earlier, reworded)
    }
  } else {
    every number: Int { not @prevents_rewording(case_id, number, reworded) }
  }

  if reworded.is_empty() { return none }
  for row in @answers.all().under(case_id) {
    answer = row.value()
    if not answer.is_struck and reworded.has(answer.topic) { return row.key().1 }
  }

  none
}

spec fn State.meaning_to_keep(self, case_id: Str, number: Int, reworded: Reworded) -> Meaning? {
  @first_meanings.row((case_id, number))
    else reworded.get(try @answers.row((case_id, number))?.topic)
}

// Records what each answer on these topics meant, unless an earlier rewording already has.
fn State.keep_first_meanings(edit self, case_id: Str, reworded: Reworded) {
  spec count = (old @answers).count_in(:under(case_id))
  claim identical(self, State { ..old self, first_meanings: @first_meanings })
  claim every id: Text {
    every number: Int {
      identical(
        @first_meanings.row((id, number)),
        if id == case_id and 1 <= number <= count {
          (old self).meaning_to_keep(id, number, reworded)
        } else {
          (old @first_meanings).row((id, number))
        },
      )
    }
  }

  if reworded.is_empty() { return }
  for number in 1..@answers.count_under(case_id) + 1 {
    invariant every id: Text {
      every each: Int {
        identical(
          @first_meanings.row((id, each)),
          if id == case_id and 1 <= each < number {
            (old self).meaning_to_keep(id, each, reworded)
          } else {
            (old @first_meanings).row((id, each))
          },
        )
      }
    }

    answer = @answers.get((case_id, number)) else panic("a case's answers have no gaps")
    meaning = reworded.get(answer.topic) else continue
    if not @first_meanings.has((case_id, number)) {
      @first_meanings.insert((case_id, number), meaning)
    }
  }
}

// ## Reinstating an answer

// Whether the answer's topic has another meaning than when it was given.
fn State.is_reworded_since(self, case_id: Str, number: Int) -> Bool {
  first = @first_meanings.get((case_id, number)) else return false
  answer = @answers.get((case_id, number)) else return false
  @outlines.read(case_id, outline => outline.meaning(answer.topic) == first) != true
}

// ## Rules

fn check_rewording_rules(before: State, after: State, edit tx: Tx) {
  words_are_kept = after.outlines.all_changes(before.outlines, (id, old_outline, new_outline) => {
    (some(was), some(now)) = (old_outline, new_outline) else return true
    after.first_to_prevent_rewording(id, reworded_topics(was, now)) is none
  })

  kept_words_are_kept = tx.keeps_rule(
    "a topic that has an unstruck answer keeps its words and its kind",
    words_are_kept,
  )
  proved require kept_words_are_kept

  meanings_are_fixed = after.first_meanings.all_changes(
    before.first_meanings,
    ((id, _), was, _) => {
      before.allows(tx.user_id, id, :lead) and (was is none or not after.cases.has(id))
    },
  )

  kept_meanings_are_fixed = tx.keeps_rule(
    "only its barrister records what a case's answer meant, and that never changes",
    meanings_are_fixed,
  )
  proved require kept_meanings_are_fixed

  reinstated_as_meant = after.answers.all_changes(before.answers, ((id, number), was, now) => {
    is_reinstated = was?.is_struck == true and now?.is_struck == false
    not is_reinstated or not after.is_reworded_since(id, number)
  })

  kept_reinstated_as_meant = tx.keeps_rule(
    "an answer is only reinstated under the words and the kind that it was given for",
    reinstated_as_meant,
  )
  proved require kept_reinstated_as_meant
}
