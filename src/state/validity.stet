// What's true of every case's stored rows. A new server starts out this way, and `State.rules` has
// each change prove that it stays so.
part of state

spec fn State.is_valid(self) -> Bool {
  @called_witnesses_are_listed()
    and @nobody_is_in_two_places()
    and @nobody_waits_with_an_answer()
    and @answered_topics_are_listed()
    and @answers_have_no_gaps()
    and @only_struck_answers_are_reworded()
}

// The prompt would panic without this.
spec fn State.called_witnesses_are_listed(self) -> Bool {
  every case_id: Text {
    every id: Id {
      if @hearings.row(case_id) is some(hearing)
          and (hearing.in_the_box == id or hearing.finished.has(id)) {
        @outlines.row(case_id) is some(outline)
          and any witness in outline.witnesses { witness.id == id }
      }
    }
  }
}

// Uncalling would put a witness down as finished without this.
spec fn State.nobody_is_in_two_places(self) -> Bool {
  every case_id: Text {
    if @hearings.row(case_id) is some(hearing) and hearing.in_the_box is some(id) {
      not hearing.finished.has(id)
    }
  }
}

// An outline could drop a witness who is cited without this.
spec fn State.nobody_waits_with_an_answer(self) -> Bool {
  every case_id: Text {
    every number: Int {
      if @answers.row((case_id, number)) is some(answer) {
        @hearings.row(case_id) is some(hearing)
          and (hearing.in_the_box == answer.witness or hearing.finished.has(answer.witness))
      }
    }
  }
}

// The closing would leave an answer out without this.
spec fn State.answered_topics_are_listed(self) -> Bool {
  every case_id: Text {
    every number: Int {
      if @answers.row((case_id, number)) is some(answer) {
        @outlines.row(case_id) is some(outline)
          and any topic in outline.topics { topic.id == answer.topic }
      }
    }
  }
}

// The closing would cite the wrong numbers without this.
spec fn State.answers_have_no_gaps(self) -> Bool {
  every case_id: Text {
    every number: Int {
      (@answers.row((case_id, number)) is not none)
        == (1 <= number <= @answers.count_in(:under(case_id)))
    }
  }
}

// The text and the kind that the outline now gives an answer's topic.
spec fn State.current_meaning(self, case_id: Str, number: Int) -> Meaning? {
  answer = try @answers.row((case_id, number))
  outline = try @outlines.row(case_id)
  topic = try outline.topics.first_where(each => each.id == answer.topic)
  Meaning { kind: topic.kind, text: topic.text }
}

// The ones that it had when the answer was given, as `keeps_given_meanings` shows.
spec fn State.given_meaning(self, case_id: Str, number: Int) -> Meaning? {
  @first_meanings.row((case_id, number)) else @current_meaning(case_id, number)
}

spec fn State.is_as_given(self, case_id: Str, number: Int) -> Bool {
  @given_meaning(case_id, number) == @current_meaning(case_id, number)
}

// A new answer takes its topic's meaning as it is, and has that for as long as it's stored.
spec fn State.keeps_given_meanings(self, before: State) -> Bool {
  every case_id: Text {
    every number: Int {
      if @answers.row((case_id, number)) is not none {
        @given_meaning(case_id, number)
          == if before.answers.row((case_id, number)) is none {
            @current_meaning(case_id, number)
          } else {
            before.given_meaning(case_id, number)
          }
      }
    }
  }
}

// The closing would cite an answer for something that the witness never said without this.
spec fn State.only_struck_answers_are_reworded(self) -> Bool {
  every case_id: Text {
    every number: Int {
      if @answers.row((case_id, number)) is some(answer) {
        answer.is_struck or @is_as_given(case_id, number)
      } else {
        @first_meanings.row((case_id, number)) is none
      }
    }
  }
}

pub proof fn new_state_is_valid() { claim State {}.is_valid() }

// A strike can always be undone straight away. That leaves every row as it was, and so too the
// outline, the answers and the hearing, which are all that a report or a warning is made from.
// Nothing calls this.
pub fn State.strike_and_reinstate(edit self, seat: Seat, number: Int) -> ProofOnly<Bool> {
  proved require @is_valid() and @answer(seat.case_id, number)?.is_struck == false
  claim succeeds and result
  claim every id: Text { @has_same_case(old self, id) }

  before = (@outline(seat), @answers_of(seat.case_id), @hearing(seat))
  _ = @rule_on(seat, number, is_struck: true)
  _ = @rule_on(seat, number, is_struck: false)
  after = (@outline(seat), @answers_of(seat.case_id), @hearing(seat))
  proof_only(identical(before, after))
}
