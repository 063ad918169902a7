// Calling each case's witnesses, and finishing with them.
part of state

// What's stored, for the claims on the routes.
pub spec fn State.in_the_box(self, case_id: Str) -> Id? { @hearings.row(case_id)?.in_the_box }

pub fn State.hearing(self, seat: Seat) -> Hearing {
  claim identical(result, @hearings.row(seat.case_id) else Hearing())

  @hearings.get(seat.case_id) else Hearing()
}

pub fn State.call_witness(edit self, seat: Seat, witness: Str) {
  claim succeeds
    == ((any each in @outline(seat).witnesses { each.id == witness })
      and if (old self).hearing(seat).in_the_box is some(current) { current == witness })
  claim if succeeds {
    @hearing(seat).in_the_box is some(current) and current == witness
  }

  var hearing = @hearing(seat)
  hearing.call(@outline(seat), witness)
  @hearings.put(seat.case_id, hearing)
}

pub fn State.uncall_witness(edit self, seat: Seat, witness: Str) {
  claim succeeds
    == ((old self).hearing(seat).in_the_box is some(current)
      and current == witness
      and every number: Int { (old self).answer(seat.case_id, number)?.witness != current })

  // The witness is waiting, and nobody else has moved.
  claim if succeeds and (old self).is_valid() {
    every id: Id {
      @hearing(seat).stage(id)
        == if id == witness { :waiting } else { (old self).hearing(seat).stage(id) }
    }
  }

  claim identical(self, State { ..old self, hearings: @hearings })

  var hearing = @hearing(seat)
  hearing.uncall(witness)
  if @has_answer_from(seat.case_id, witness) {
    fail error.conflict("That witness has an answer, so finish with them.", code: "has_answers")
  }

  @hearings.put(seat.case_id, hearing)
}

pub fn State.finish_witness(edit self, seat: Seat, witness: Id, leave_unasked: [Id]) -> Finishing {
  // The warning is from the answers as they're stored now, and she leaves only what it lists.
  claim succeeds == ((old self).hearing(seat).in_the_box == witness)
  claim if succeeds {
    result.unasked == warnings.unasked((old self).evidence(seat), witness)
      and result.is_finished == (every point in result.unasked { leave_unasked.has(point.topic) })
      and (@hearing(seat).in_the_box == witness) == not result.is_finished
  }

  var hearing = @hearing(seat)
  finishing = hearing.finish(@evidence(seat), witness, leave_unasked)
  @hearings.put(seat.case_id, hearing)
  finishing
}

// An answer that's struck out counts too.
fn State.has_answer_from(self, case_id: Str, witness: Str) -> Bool {
  claim result == any number: Int {
    @answers.row((case_id, number)) is some(answer) and answer.witness == witness
  }

  for row in @answers.all().under(case_id) {
    if row.value().witness == witness {
      prove @answers.row((case_id, row.key().1)) is some(answer) and answer.witness == witness
      return true
    }
  }

  false
}

// ## Rules

fn check_witness_rules(before: State, after: State, edit tx: Tx) {
  only_own_hearings =
    after.hearings.all_changes(before.hearings, (id, _, _) => before.allows(tx.user_id, id, :lead))
  kept_only_own_hearings = tx.keeps_rule(
    "only its barrister can call, uncall or finish with a case's witness",
    only_own_hearings,
  )
  proved require kept_only_own_hearings

  finished_or_uncalled = after.hearings.all_changes(
    before.hearings,
    (id, old_hearing, new_hearing) => {
      witness = old_hearing?.in_the_box else return true
      if not after.cases.has(id) { return true }
      now = new_hearing else return false
      now.in_the_box == witness
        or now.finished.has(witness)
        or (now.in_the_box is none and not after.has_answer_from(id, witness))
    },
  )

  kept_finished_or_uncalled = tx.keeps_rule(
    "a witness leaves the box only by being finished with, or uncalled if they have no answer",
    finished_or_uncalled,
  )
  proved require kept_finished_or_uncalled

  stays_called = after.hearings.all_changes(before.hearings, (id, old_hearing, _) => {
    was = old_hearing else return true
    not after.cases.has(id) or was.finished.all(witness => after.has_called(id, witness))
  })

  kept_stays_called =
    tx.keeps_rule("a witness who has finished can't go straight back to waiting", stays_called)
  proved require kept_stays_called

  witnesses_are_listed = after.hearings.all_changes(before.hearings, (id, _, new_hearing) => {
    now = new_hearing else return true
    now.called().all(witness => before.has_called(id, witness) or after.lists_witness(id, witness))
  })
    and after.outlines.all_changes(before.outlines, (id, _, _) => {
      now = after.hearings.get(id) else return true
      now.called().all(witness => after.lists_witness(id, witness))
    })

  kept_witnesses_are_listed =
    tx.keeps_rule("a witness who has been called is in the outline", witnesses_are_listed)
  proved require kept_witnesses_are_listed
}

fn State.has_called(self, case_id: Str, witness: Id) -> Bool {
  @hearings.get(case_id) is some(hearing) and hearing.stage(witness) != :waiting
}
