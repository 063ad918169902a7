// What's true of every case's stored rows. A new server starts out this way, and `State.rules` has
// each change prove that it stays so.
part of state

spec fn State.is_valid(self) -> Bool {
  @called_witnesses_are_listed() and @answered_topics_are_listed() and @answers_have_no_gaps()
}

// The prompt would panic without this.
spec fn State.called_witnesses_are_listed(self) -> Bool {
  every case_id: Text {
    every id: Id {
      if @hearings.row(case_id) is some(hearing)
          and (hearing.in_the_box == id or hearing.finished.has(id)) {
        @outlines.row(case_id) is some(outline)
          and any witness in outline.witnesses { witness.id == id }
      }
    }
  }
}

// The closing would leave an answer out without this.
spec fn State.answered_topics_are_listed(self) -> Bool {
  every case_id: Text {
    every number: Int {
      if @answers.row((case_id, number)) is some(answer) {
        @outlines.row(case_id) is some(outline)
          and any topic in outline.topics { topic.id == answer.topic }
      }
    }
  }
}

// The closing would cite the wrong numbers without this.
spec fn State.answers_have_no_gaps(self) -> Bool {
  every case_id: Text {
    every number: Int {
      (@answers.row((case_id, number)) is not none)
        == (1 <= number <= @answers.count_in(:under(case_id)))
    }
  }
}

pub proof fn new_state_is_valid() { claim State {}.is_valid() }
