// Each case's answers.
part of state

pub const max_answers = 10_000  // for each case

// What's stored, for the claims on the routes.
pub spec fn State.answer_count(self, case_id: Str) -> Int { @answers.count_in(:under(case_id)) }

pub spec fn State.answer(self, case_id: Str, number: Int) -> Answer? {
  @answers.row((case_id, number))
}

// ## Marking

// This names its witness, so that an answer that's marked late can't be put down to the next one.
pub data NewAnswer is Json {
  witness: Id,
  topic: Id,
  mark: Mark,
  reference: Reference = "",
  words: Words = "",
  minutes: Minutes? = none,  // If this is left out, it took as long as the outline allows.
}

// Returns the answer's number, and the answer as it's stored.
pub fn State.add_answer(edit self, seat: Seat, new: NewAnswer) -> (Int, Answer) {
  spec count = (old @answers).count_in(:under(seat.case_id))
  spec listed = (old self).outline(seat).topics.first_where(each => each.id == new.topic)
  claim succeeds
    == (listed is not none and @hearing(seat).called().has(new.witness) and count < 10_000)
  claim if succeeds {
    result.0 == count + 1
      and @answers.row((seat.case_id, result.0)) == result.1
      and @answers.differs_only_at(old @answers, (seat.case_id, result.0))
      and identical(self, State { ..old self, answers: @answers })
  } else {
    identical(self, old self)
  }

  claim if succeeds {
    listed is some(asked)
      and result.1 == Answer {
        witness: new.witness,
        topic: new.topic,
        mark: new.mark,
        reference: new.reference,
        words: new.words,
        minutes: new.minutes else asked.minutes,
        was_early_when_marked: new.mark != :admitted
          and any id in asked.preliminaries { not (old self).evidence(seat).established.has(id) },
      }
  }

  topic = @topic(seat, new.topic)
    else fail error.with_field(error.bad_request("isn't in the outline"), "topic")
  if @hearing(seat).stage(new.witness) == :waiting {
    fail error.conflict("That witness hasn't been called.", code: "not_called")
  }

  number = @answers.count_under(seat.case_id) + 1
  if number > max_answers {
    fail error.conflict("A case has at most {max_answers} answers.", code: "too_many_answers")
  }

  answer = Answer {
    witness: new.witness,
    topic: topic.id,
    mark: new.mark,
    reference: new.reference,
    words: new.words,
    minutes: new.minutes else topic.minutes,
    was_early_when_marked: @is_early_if_marked_now(seat, new.mark, topic),
  }

  @answers.insert((seat.case_id, number), answer)
  (number, answer)
}

// The first of the two tests in early_refusals.stet.
fn State.is_early_if_marked_now(self, seat: Seat, mark: Mark, topic: Topic) -> Bool {
  claim result
    == (mark != :admitted
      and any id in topic.preliminaries { not @evidence(seat).established.has(id) })

  // Other writes wait while the evidence is worked out, so that's only done if it's needed.
  if mark == :admitted or topic.preliminaries.is_empty() { return false }
  not @evidence(seat).has_preliminaries(topic)
}

// ## Striking out and reinstating

// Strikes the answer out, or reinstates it if `is_struck` is false.
pub fn State.rule_on(edit self, seat: Seat, number: Int, is_struck: Bool) -> Ruling {
  // It's only refused if there's no such answer, or if a struck one would come back under other
  // words.
  claim succeeds
    == ((old @answers).row((seat.case_id, number)) is some(was)
      and (is_struck or not was.is_struck or (old self).is_as_given(seat.case_id, number)))

  // The answer that was asked for is ruled on, and nothing else changes.
  claim if succeeds {
    (old @answers).row((seat.case_id, number)) is some(was)
      and @answers.row((seat.case_id, number)) == Answer { ..was, is_struck }
      and @answers.differs_only_at(old @answers, (seat.case_id, number))
      and identical(self, State { ..old self, answers: @answers })
  } else {
    identical(self, old self)
  }

  // What's reported is from ruling on that same answer, in the evidence as it was stored.
  claim if succeeds {
    identical(result, Ruling((old self).evidence(seat), number - 1, is_struck))
  }

  answer = error.found(@answers.get((seat.case_id, number)))
  comes_back = answer.is_struck and not is_struck
  if comes_back and @is_reworded_since(seat.case_id, number) {
    // An id has only letters, digits, hyphens and underscores, so it's safe to send back.
    message = error.any_text(
      "The topic '{answer.topic}' has another text or kind than when answer {number} was given."
    )

    fail error.conflict(message, code: "topic_reworded")
  }

  before = @evidence(seat)
  @answers.put((seat.case_id, number), Answer { ..answer, is_struck })
  Ruling(before, number - 1, is_struck)
}

// ## Reading

pub fn State.evidence(self, seat: Seat) -> Evidence {
  claim identical(result, Evidence(@outline(seat), @answers_of(seat.case_id)))

  Evidence(@outline(seat), @answers_of(seat.case_id))
}

// All of a case's answers, each in the place that its number gives it.
fn State.answers_of(self, case_id: Str) -> List<Answer> {
  claim result.size == @answers.count_in(:under(case_id))
  claim every at, answer in result { identical(@answers.row((case_id, at + 1)), some(answer)) }

  var answers = List<Answer>()
  for row in @answers.all().under(case_id) {
    if row.key().1 != answers.size + 1 { break }
    answers.push(row.value())
  }

  if answers.size != @answers.count_under(case_id) { panic("a case's answers have no gaps") }
  answers
}

// One page of the answers, with their numbers. A cursor is the number of the last one seen, and
// anything else gets the first page. The store's own paging would hide from privacy.stet's proof
// which rows are on a page.
pub fn State.answer_page(self, seat: Seat, cursor: Str, limit: Size) -> store.Page<(Int, Answer)> {
  total = @answers.count_under(seat.case_id)
  seen = if cursor.to_int() is some(number) and 0 <= number <= total { number } else { 0 }
  count = min(limit, total - seen)
  answers = @answers_after(seat.case_id, seen, count)
  store.Page {
    items: List.filled_by(count, at => (seen + at + 1, answers[at])),
    next: if seen + count < total { "{seen + count}" } else { none },
  }
}

// The `count` answers that follow the first `skipped`.
fn State.answers_after(self, case_id: Str, skipped: Size, count: Size) -> List<Answer> {
  claim result.size == count
  claim every at, answer in result {
    identical(@answers.row((case_id, skipped + at + 1)), some(answer))
  }

  List.filled_by(count, at => {
    @answers.get((case_id, skipped + at + 1)) else panic("a case's answers have no gaps")
  })
}

// ## Rules

fn check_answer_rules(before: State, after: State, edit tx: Tx) {
  only_own_answers = after.answers.all_changes(
    before.answers,
    ((id, _), _, _) => before.allows(tx.user_id, id, :mark),
  )
  kept_only_own_answers = tx.keeps_rule("only its team can mark a case's answers", only_own_answers)
  proved require kept_only_own_answers

  answers_are_kept = after.answers.all_changes(
    before.answers,
    ((id, _), old_answer, new_answer) => {
      was = old_answer else return true
      (new_answer is some(now) and now == Answer { ..was, is_struck: now.is_struck })
        or not after.cases.has(id)
    },
  )

  kept_answers_are_kept = tx.keeps_rule(
    "an answer is never lost or rewritten, only struck out or reinstated",
    answers_are_kept,
  )
  proved require kept_answers_are_kept

  answers_are_numbered = after.answers.all_changes(
    before.answers,
    ((id, number), old_answer, _) => {
      old_answer is not none or 1 <= number <= after.answers.count_under(id)
    },
  )

  kept_answers_are_numbered =
    tx.keeps_rule("a case's answers are numbered from 1, with no gaps", answers_are_numbered)
  proved require kept_answers_are_numbered

  answers_fit = after.answers.all_changes(before.answers, ((id, _), old_answer, new_answer) => {
    (none, some(answer)) = (old_answer, new_answer) else return true
    after.has_called(id, answer.witness) and after.lists_topic(id, answer.topic)
  })

  kept_answers_fit = tx.keeps_rule(
    "an answer is from a witness who has been called, on a topic in the outline",
    answers_fit,
  )
  proved require kept_answers_fit
}
