// Cases and their teams.
part of state

pub const max_cases = 100   // for each barrister
pub const max_juniors = 20  // for each case

// Returns the new case's id.
pub fn State.open_case(edit self, edit tx: Tx, title: Title) -> Text {
  // No other case is touched, and all that the caller learns is an id that wasn't in use.
  claim (old @cases).row(result) is none and @cases.differs_only_at(old @cases, result)
  claim @cases.row(result) == Case { title, barrister: tx.user_id }

  id = tx.new_id()
  @cases.insert(id, Case { title, barrister: tx.user_id })
  id
}

pub fn State.case(self, seat: Seat) -> Case {
  @cases.get(seat.case_id) else panic("a Seat is only made for a case that exists")
}

pub fn State.add_junior(edit self, seat: Seat, member_id: Str) {
  var case = @case(seat)
  if case.role_of(member_id) is not none {
    fail error.conflict("They're already on this case.", code: "already_on_team")
  }

  if case.juniors.size >= max_juniors {
    fail error.conflict("A case has at most {max_juniors} juniors.", code: "too_many_juniors")
  }

  case.juniors.push(member_id)
  @cases.put(seat.case_id, case)
}

pub fn State.remove_junior(edit self, seat: Seat, member_id: Str) {
  case = @case(seat)
  if not case.juniors.has(member_id) { fail error.not_found() }
  @cases.put(seat.case_id, case.without_junior(member_id))
}

fn Case.without_junior(self, member_id: Str) -> Case {
  Case { ..self, juniors: @juniors.filter(junior => junior != member_id) }
}

pub fn State.delete_case(edit self, seat: Seat) { @remove_case(seat.case_id) }

fn State.remove_case(edit self, id: Str) {
  claim every other: Text { other == id or @has_same_case(old self, other) }
  claim @cases.row(id) is none and @outlines.row(id) is none and @hearings.row(id) is none
  claim @answers.count_in(:under(id)) == 0
    and every number: Int { @answers.row((id, number)) is none }
  claim @first_meanings.count_in(:under(id)) == 0
    and every number: Int { @first_meanings.row((id, number)) is none }

  // A new table won't compile until it's listed here.
  State { cases: _, outlines: _, hearings: _, answers: _, first_meanings: _ } = self
  @cases.remove(id)
  @outlines.remove(id)
  @hearings.remove(id)
  _ = @answers.remove_range(:under(id))
  _ = @first_meanings.remove_range(:under(id))
}

// Takes a removed member off one case, and deletes the case if it's theirs. The library calls this
// as that member, until it returns false.
pub fn State.forget_member(edit self, edit tx: Tx, _member_id: Str) -> Bool {
  [(id, case)] =
    @cases.all_with_key(it => it.member, tx.user_id).limit(1).to_list() else return false
  if case.barrister == tx.user_id {
    @remove_case(id)
  } else {
    @cases.put(id, case.without_junior(tx.user_id))
  }

  true
}

// ## Rules

fn check_case_rules(before: State, after: State, edit tx: Tx) {
  only_own_cases = after.cases.all_changes(before.cases, (_, old_case, new_case) => {
    is_allowed_change(old_case, new_case, tx.user_id)
  })

  kept_only_own_cases =
    tx.keeps_rule("only its barrister can change a case, but a junior can leave", only_own_cases)
  proved require kept_only_own_cases

  nothing_is_left = after.cases.all_changes(before.cases, (id, _, _) => {
    after.cases.has(id)
      or not (after.outlines.has(id)
        or after.hearings.has(id)
        or after.answers.count_under(id) > 0
        or after.first_meanings.count_under(id) > 0)
  })

  kept_nothing_is_left = tx.keeps_rule("a deleted case leaves nothing behind", nothing_is_left)
  proved require kept_nothing_is_left

  tx.guard_rule(
    "a barrister has at most 100 cases",
    after.cases.count_by(it => it.barrister, tx.user_id) <= max_cases,
    message: "You have too many cases. Delete one first.",
  )
}

fn is_allowed_change(old_case: Case?, new_case: Case?, member_id: Str) -> Bool {
  match (old_case, new_case) {
    (some(was), some(now)) if was.barrister != member_id => now == was.without_junior(member_id)
    (_, some(case)) | (some(case), none) => case.barrister == member_id
    (none, none) => true
  }
}
