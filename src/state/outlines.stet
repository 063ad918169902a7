// Each case's outline.
part of state

// A case's outline is empty until its barrister saves one.
pub fn State.outline(self, seat: Seat) -> Outline {
  // Other claims call this, so only this one would notice a mistake in it.
  claim identical(result, @outlines.row(seat.case_id) else Outline.empty())

  @outlines.get(seat.case_id) else Outline.empty()
}

// This doesn't copy the rest of the outline, which would hold up every answer in a large case.
pub fn State.topic(self, seat: Seat, id: Str) -> Topic? {
  claim identical(result, @outline(seat).topics.first_where(topic => topic.id == id))

  try @outlines.read(seat.case_id, outline => copy outline.topic(id))
}

// An outline may change during the trial, as long as the record still makes sense.
pub fn State.set_outline(edit self, seat: Seat, take outline: Outline) {
  claim succeeds
    == ((every id in (old self).hearing(seat).called() {
      any witness in outline.witnesses { witness.id == id }
    })
      and every number: Int {
        if (old @answers).row((seat.case_id, number)) is some(answer) {
          (any topic in outline.topics { topic.id == answer.topic })
            and (answer.is_struck
              or not is_reworded((old self).outline(seat), outline, answer.topic))
        }
      })

  claim if succeeds { @outlines.row(seat.case_id) == outline }
  claim if succeeds and (old self).is_valid() { @keeps_given_meanings(old self) }

  if @hearing(seat).called().any(id => outline.witness(id) is none) {
    fail error.conflict(
      "A witness who has been called has to stay in the outline.",
      code: "witness_in_use",
    )
  }

  reworded = @outlines.read(seat.case_id, was => reworded_topics(was, outline)) else Reworded()
  if @first_to_prevent_rewording(seat.case_id, reworded) is some(number) {
    answer = @answers.get((seat.case_id, number)) else panic("that answer was just found")

    // An id has only letters, digits, hyphens and underscores, so it's safe to send back.
    message = error.any_text(
      "The topic '{answer.topic}' keeps its text and its kind while answer {number} is unstruck."
    )

    fail error.conflict(message, code: "topic_in_use")
  }

  if @first_stray_answer(seat.case_id, outline) is some(number) {
    fail error.conflict(
      "The topic of answer {number} has to stay in the outline.",
      code: "topic_in_use",
    )
  }

  @keep_first_meanings(seat.case_id, reworded)
  @outlines.put(seat.case_id, outline)
}

// The number of the first of the case's answers whose topic isn't in this outline.
fn State.first_stray_answer(self, case_id: Str, outline: Outline) -> Int? {
  claim if result is some(number) {
    @answers.row((case_id, number)) is some(answer)
      and every topic in outline.topics { topic.id != answer.topic }
  } else {
    every number: Int {
      if @answers.row((case_id, number)) is some(answer) {
        any topic in outline.topics { topic.id == answer.topic }
      }
    }
  }

  claim if result is some(number) {
    every earlier: Int {
      if earlier < number and @answers.row((case_id, earlier)) is some(answer) {
        any topic in outline.topics { topic.id == answer.topic }
      }
    }
  }

  topic_ids = Set.of(outline.topics.map(topic => topic.id))
  for row in @answers.all().under(case_id) {
    if not topic_ids.has(row.value().topic) { return row.key().1 }
  }

  none
}

fn State.lists_witness(self, case_id: Str, witness: Id) -> Bool {
  @outlines.read(case_id, outline => outline.witness(witness) is not none) == true
}

fn State.lists_topic(self, case_id: Str, topic: Id) -> Bool {
  @outlines.read(case_id, outline => outline.topic(topic) is not none) == true
}

// ## Rules

fn check_outline_rules(before: State, after: State, edit tx: Tx) {
  only_own_outlines =
    after.outlines.all_changes(before.outlines, (id, _, _) => before.allows(tx.user_id, id, :lead))
  kept_only_own_outlines =
    tx.keeps_rule("only its barrister can change an outline", only_own_outlines)
  proved require kept_only_own_outlines

  topics_are_kept = after.outlines.all_changes(before.outlines, (id, _, new_outline) => {
    after.first_stray_answer(id, new_outline else Outline.empty()) is none
  })

  kept_topics_are_kept =
    tx.keeps_rule("a topic that has an answer stays in the outline", topics_are_kept)
  proved require kept_topics_are_kept
}
