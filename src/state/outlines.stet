// Each case's outline.
part of state

// A case's outline is empty until its barrister saves one.
pub fn State.outline(self, seat: Seat) -> Outline {
  // Other claims call this, so only this one would notice a mistake in it.
  claim identical(result, @outlines.row(seat.case_id) else Outline.empty())

  @outlines.get(seat.case_id) else Outline.empty()
}

// This doesn't copy the rest of the outline, which would hold up every answer in a large case.
pub fn State.topic(self, seat: Seat, id: Str) -> Topic? {
  claim identical(result, @outline(seat).topics.first_where(topic => topic.id == id))

  try @outlines.read(seat.case_id, outline => copy outline.topic(id))
}

// An outline may change during the trial, as long as the record still makes sense.
pub fn State.set_outline(edit self, seat: Seat, take outline: Outline) {
  claim succeeds
    == ((every id in (old self).hearing(seat).called() {
      any witness in outline.witnesses { witness.id == id }
    })
      and every number: Int {
        if (old @answers).row((seat.case_id, number)) is some(answer) {
          (any topic in outline.topics { topic.id == answer.topic })
            and (answer.is_struck
              or not is_reworded((old self).outline(seat), outline, answer.topic))
        }
      })

  claim if succeeds { @outlines.row(seat.case_id) == outline }
  claim if succeeds and (old self).is_valid() { @keeps_given_meanings(old self) }

  if @hearing(seat).called().any(id => outline.witness(id) is none) {
    fail error.conflict(
      "A witness who has been called has to stay in the outline.",
      code: "witness_in_use",
    )
  }

  misquoted =
    @outlines.read(seat.case_id, was => @first_misquoted_answer(seat.case_id, was, outline))
  if misquoted is some(some(number)) {
    answer = @answers.get((seat.case_id, number)) else panic("that answer was just found")

    // An id has only letters, digits, hyphens and underscores, so it's safe to send back.
    message = error.any_text(
      "The topic '{answer.topic}' keeps its text and its kind while answer {number} is unstruck."
    )

    fail error.conflict(message, code: "topic_in_use")
  }

  if @first_stray_answer(seat.case_id, outline) is some(number) {
    fail error.conflict(
      "The topic of answer {number} has to stay in the outline.",
      code: "topic_in_use",
    )
  }

  replaced = @outlines.read(seat.case_id, was => replaced_meanings(was, outline))
  if replaced is some(meanings) { @keep_first_meanings(seat.case_id, meanings) }
  @outlines.put(seat.case_id, outline)
}

// The number of the first of the case's answers whose topic isn't in this outline.
fn State.first_stray_answer(self, case_id: Str, outline: Outline) -> Int? {
  claim if result is some(number) {
    @answers.row((case_id, number)) is some(answer)
      and every topic in outline.topics { topic.id != answer.topic }
  } else {
    every number: Int {
      if @answers.row((case_id, number)) is some(answer) {
        any topic in outline.topics { topic.id == answer.topic }
      }
    }
  }

  claim if result is some(number) {
    every earlier: Int {
      if earlier < number and @answers.row((case_id, earlier)) is some(answer) {
        any topic in outline.topics { topic.id == answer.topic }
      }
    }
  }

  topic_ids = Set.of(outline.topics.map(topic => topic.id))
  for row in @answers.all().under(case_id) {
    if not topic_ids.has(row.value().topic) { return row.key().1 }
  }

  none
}

fn State.lists_witness(self, case_id: Str, witness: Id) -> Bool {
  @outlines.read(case_id, outline => outline.witness(witness) is not none) == true
}

fn State.lists_topic(self, case_id: Str, topic: Id) -> Bool {
  @outlines.read(case_id, outline => outline.topic(topic) is not none) == true
}

spec fn State.is_misquoted(self, case_id: Str, number: Int, was: Outline, now: Outline) -> Bool {
  @answers.row((case_id, number)) is some(answer)
    and not answer.is_struck
    and is_reworded(was, now, answer.topic)
}

// The number of the first of the case's unstruck answers whose topic the new outline rewords.
fn State.first_misquoted_answer(self, case_id: Str, was: Outline, now: Outline) -> Int? {
  claim if result is some(number) {
    @is_misquoted(case_id, number, was, now) and every earlier: Int {
      earlier >= number or not @is_misquoted(case_id, earlier, was, now)
    }
  } else {
    every number: Int { not @is_misquoted(case_id, number, was, now) }
  }

  reworded = reworded_topics(was, now)
  if reworded.is_empty() { return none }
  for row in @answers.all().under(case_id) {
    answer = row.value()
    if not answer.is_struck and reworded.has(answer.topic) { return row.key().1 }
  }

  none
}

// Whether the answer's topic has another text or kind than when it was given.
fn State.has_changed_meaning(self, case_id: Str, number: Int) -> Bool {
  first = @first_meanings.get((case_id, number)) else return false
  answer = @answers.get((case_id, number)) else return false
  @outlines.read(case_id, outline => outline.meaning(answer.topic) == first) != true
}

spec fn State.meaning_to_keep(
  self,
  case_id: Str,
  number: Int,
  meanings: Map<Text, Meaning>,
) -> Meaning? {
  @first_meanings.row((case_id, number))
    else meanings.get(try @answers.row((case_id, number))?.topic)
}

// Records what each answer on these topics meant, unless an earlier rewording already has.
fn State.keep_first_meanings(edit self, case_id: Str, meanings: Map<Text, Meaning>) {
  spec count = (old @answers).count_in(:under(case_id))
  claim identical(self, State { ..old self, first_meanings: @first_meanings })
  claim every id: Text {
    every number: Int {
      identical(
        @first_meanings.row((id, number)),
        if id == case_id and 1 <= number <= count {
          (old self).meaning_to_keep(id, number, meanings)
        } else {
          (old @first_meanings).row((id, number))
        },
      )
    }
  }

  if meanings.is_empty() { return }
  for number in 1..@answers.count_under(case_id) + 1 {
    invariant every id: Text {
      every each: Int {
        identical(
          @first_meanings.row((id, each)),
          if id == case_id and 1 <= each < number {
            (old self).meaning_to_keep(id, each, meanings)
          } else {
            (old @first_meanings).row((id, each))
          },
        )
      }
    }

    answer = @answers.get((case_id, number)) else panic("a case's answers have no gaps")
    meaning = meanings.get(answer.topic) else continue
    if not @first_meanings.has((case_id, number)) {
      @first_meanings.insert((case_id, number), meaning)
    }
  }
}
