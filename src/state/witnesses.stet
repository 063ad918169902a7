// Calling each case's witnesses, and finishing with them.
part of state

// What's stored, for the claims on the routes.
pub spec fn State.in_the_box(self, case_id: Str) -> Id? { @hearings.row(case_id)?.in_the_box }

pub fn State.hearing(self, seat: Seat) -> Hearing {
  claim identical(result, @hearings.row(seat.case_id) else Hearing())

  @hearings.get(seat.case_id) else Hearing()
}

pub fn State.call_witness(edit self, seat: Seat, witness: Str) {
  claim succeeds
    == ((any each in @outline(seat).witnesses { each.id == witness })
      and if (old self).hearing(seat).in_the_box is some(current) { current == witness })
  claim if succeeds {
    @hearing(seat).in_the_box is some(current) and current == witness
  }

  var hearing = @hearing(seat)
  hearing.call(@outline(seat), witness)
  @hearings.put(seat.case_id, hearing)
}

pub fn State.uncall_witness(edit self, seat: Seat, witness: Str) {
  claim succeeds
    == ((old self).hearing(seat).in_the_box is some(current)
      and current == witness
      and every number: Int { (old self).answer(seat.case_id, number)?.witness != current })

  // The witness is waiting, and nobody else has moved.
  claim if succeeds and (old self).is_valid() {
    every id: Id {
      @hearing(seat).stage(id)
        == if id == witness { :waiting } else { (old self).hearing(seat).stage(id) }
    }
  }

  claim identical(self, State { ..old self, hearings: @hearings })

  var hearing = @hearing(seat)
  hearing.uncall(witness)
  if @has_answer_from(seat.case_id, witness) {
    fail error.conflict("That witness has an answer, so finish with them.", code: "has_answers")
  }

  @hearings.put(seat.case_id, hearing)
}

pub fn State.finish_witness(edit self, seat: Seat, witness: Id, leave_unasked: [Id]) -> Finishing {
  // The warning is from the answers as they're stored now, and she leaves only what it lists.
  claim succeeds == ((old self).hearing(seat).in_the_box == witness)
  claim if succeeds {
    result.unasked == warnings.unasked((old self).evidence(seat), witness)
      and result.is_finished == (every point in result.unasked { leave_unasked.has(point.topic) })
      and (@hearing(seat).in_the_box == witness) == not result.is_finished
  }

  var hearing = @hearing(seat)
  finishing = hearing.finish(@evidence(seat), witness, leave_unasked)
  @hearings.put(seat.case_id, hearing)
  finishing
}

fn State.has_called(self, case_id: Str, witness: Id) -> Bool {
  @hearings.get(case_id) is some(hearing) and hearing.stage(witness) != :waiting
}

// An answer that's struck out counts too.
fn State.has_answer_from(self, case_id: Str, witness: Str) -> Bool {
  claim result == any number: Int {
    @answers.row((case_id, number)) is some(answer) and answer.witness == witness
  }

  for row in @answers.all().under(case_id) {
    if row.value().witness == witness {
      prove @answers.row((case_id, row.key().1)) is some(answer) and answer.witness == witness
      return true
    }
  }

  false
}
