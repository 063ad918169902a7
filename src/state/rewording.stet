// Keeps an answer from being cited for words that its topic didn't have when it was given.
part of state

spec fn State.is_misquoted(self, case_id: Str, number: Int, was: Outline, now: Outline) -> Bool {
  @answers.row((case_id, number)) is some(answer)
    and not answer.is_struck
    and is_reworded(was, now, answer.topic)
}

// The number of the first of the case's unstruck answers whose topic the new outline rewords.
fn State.first_misquoted_answer(self, case_id: Str, was: Outline, now: Outline) -> Int? {
  claim if result is some(number) {
    @is_misquoted(case_id, number, was, now) and every earlier: Int {
      earlier >= number or not @is_misquoted(case_id, earlier, was, now)
    }
  } else {
    every number: Int { not @is_misquoted(case_id, number, was, now) }
  }

  reworded = reworded_topics(was, now)
  if reworded.is_empty() { return none }
  for row in @answers.all().under(case_id) {
    answer = row.value()
    if not answer.is_struck and reworded.has(answer.topic) { return row.key().1 }
  }

  none
}

// Whether the answer's topic has another text or kind than when it was given.
fn State.has_changed_meaning(self, case_id: Str, number: Int) -> Bool {
  first = @first_meanings.get((case_id, number)) else return false
  answer = @answers.get((case_id, number)) else return false
  @outlines.read(case_id, outline => outline.meaning(answer.topic) == first) != true
}

spec fn State.meaning_to_keep(
  self,
  case_id: Str,
  number: Int,
  meanings: Map<Text, Meaning>,
) -> Meaning? {
  @first_meanings.row((case_id, number))
    else meanings.get(try @answers.row((case_id, number))?.topic)
}

// Records what each answer on these topics meant, unless an earlier rewording already has.
fn State.keep_first_meanings(edit self, case_id: Str, meanings: Map<Text, Meaning>) {
  spec count = (old @answers).count_in(:under(case_id))
  claim identical(self, State { ..old self, first_meanings: @first_meanings })
  claim every id: Text {
    every number: Int {
      identical(
        @first_meanings.row((id, number)),
        if id == case_id and 1 <= number <= count {
          (old self).meaning_to_keep(id, number, meanings)
        } else {
          (old @first_meanings).row((id, number))
        },
      )
    }
  }

  if meanings.is_empty() { return }
  for number in 1..@answers.count_under(case_id) + 1 {
    invariant every id: Text {
      every each: Int {
        identical(
          @first_meanings.row((id, each)),
          if id == case_id and 1 <= each < number {
            (old self).meaning_to_keep(id, each, meanings)
          } else {
            (old @first_meanings).row((id, each))
          },
        )
      }
    }

    answer = @answers.get((case_id, number)) else panic("a case's answers have no gaps")
    meaning = meanings.get(answer.topic) else continue
    if not @first_meanings.has((case_id, number)) {
      @first_meanings.insert((case_id, number), meaning)
    }
  }
}

// ## Rules

fn check_rewording_rules(before: State, after: State, edit tx: Tx) {
  words_are_kept = after.outlines.all_changes(before.outlines, (id, old_outline, new_outline) => {
    (some(was), some(now)) = (old_outline, new_outline) else return true
    after.first_misquoted_answer(id, was, now) is none
  })

  kept_words_are_kept = tx.keeps_rule(
    "a topic that has an unstruck answer keeps its words and its kind",
    words_are_kept,
  )
  proved require kept_words_are_kept

  meanings_are_fixed = after.first_meanings.all_changes(
    before.first_meanings,
    ((id, _), was, _) => {
      before.allows(tx.user_id, id, :lead) and (was is none or not after.cases.has(id))
    },
  )

  kept_meanings_are_fixed = tx.keeps_rule(
    "only its barrister records what a case's answer meant, and that never changes",
    meanings_are_fixed,
  )
  proved require kept_meanings_are_fixed

  reinstated_as_meant = after.answers.all_changes(before.answers, ((id, number), was, now) => {
    is_reinstated = was?.is_struck == true and now?.is_struck == false
    not is_reinstated or not after.has_changed_meaning(id, number)
  })

  kept_reinstated_as_meant = tx.keeps_rule(
    "an answer is only reinstated under the words and the kind that it was given for",
    reinstated_as_meant,
  )
  proved require kept_reinstated_as_meant
}
