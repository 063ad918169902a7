// Who may do what. Every method that reads or changes a case takes a Seat, and only this file makes
// one.
part of state

pub type Role = barrister | junior

// `follow` is reading anything about the case, and `mark` is marking an answer, striking it out or
// reinstating it. `lead` is everything else.
pub type Action = follow | mark | lead

table may(role: Role, action: Action) -> Bool {
  :barrister | _                => true
  :junior    | :follow or :mark => true
  :junior    | :lead            => false
}

// A member's place on one case's team.
pub check Seat { pub readonly case_id: Text, pub readonly role: Role }

fn Case.role_of(self, member_id: Str) -> Role? {
  if @barrister == member_id {
    :barrister
  } else if @juniors.has(member_id) {
    :junior
  } else {
    none
  }
}

fn State.allows(self, member_id: Str, case_id: Str, action: Action) -> Bool {
  @cases.get(case_id) is some(case) and case.role_of(member_id) is some(role) and may(role, action)
}

// A Seat for reading a case.
pub fn State.seat(self, caller: http.SignedIn<Text>, case_id: Str) -> Seat {
  claim succeeds == @is_on_team(caller.id, case_id)
  claim if succeeds { result.case_id == case_id }

  @seat_of(caller.id, case_id, :follow)
}

// A Seat for the member that this change is made for, who is the one that `State.rules` judges.
pub fn State.seat_to(self, tx: Tx, case_id: Str, action: Action) -> Seat {
  @seat_of(tx.user_id, case_id, action)
}

spec fn State.is_on_team(self, member_id: Str, case_id: Str) -> Bool {
  @cases.row(case_id) is some(found)
    and (found.barrister == member_id or found.juniors.has(member_id))
}

// Someone else's case gets 404, as if it didn't exist.
fn State.seat_of(self, member_id: Str, case_id: Str, action: Action) -> Seat {
  claim succeeds
    == (@cases.row(case_id) is some(found)
      and (found.barrister == member_id or (found.juniors.has(member_id) and action != :lead)))
  claim if succeeds { result.case_id == case_id }

  case = error.found(@cases.get(case_id))
  role = error.found(case.role_of(member_id))
  if not may(role, action) {
    fail error.forbidden("Only the case's barrister can do that.", code: "barrister_only")
  }

  Seat { case_id, role }
}

pub data CaseSummary is Json { id: Text, title: Text, role: Role }

// One page of the cases that the caller is on, oldest first.
pub fn State.cases_of(
  self,
  caller: http.SignedIn<Text>,
  cursor: Str,
  limit: Size,
) -> store.Page<CaseSummary> {
  claim every item in result.items {
    @is_on_team(caller.id, item.id) and @cases.row(item.id)?.title == item.title
  }

  @cases.all_with_key(it => it.member, caller.id).page(cursor, limit, (id, case) => {
    CaseSummary { id, title: case.title, role: try case.role_of(caller.id) }
  })
}

// The two states have the same rows for every case that this member is on. They may differ in any
// way in the others. This doesn't call `role_of`, or a mistake there would change the rule too.
pub spec fn State.looks_the_same_to(self, other: State, member_id: Str) -> Bool {
  every id: Text {
    if @is_on_team(member_id, id) or other.is_on_team(member_id, id) { @has_same_case(other, id) }
  }
}

pub spec fn State.has_same_case(self, other: State, id: Str) -> Bool {
  identical(@cases.row(id), other.cases.row(id))
    and identical(@outlines.row(id), other.outlines.row(id))
    and identical(@hearings.row(id), other.hearings.row(id))
    and @answers.count_in(:under(id)) == other.answers.count_in(:under(id))
    and every number: Int {
      identical(@answers.row((id, number)), other.answers.row((id, number)))
        and identical(@first_meanings.row((id, number)), other.first_meanings.row((id, number)))
    }
}
