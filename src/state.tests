// These tests break each rule in `State.rules` on purpose. The routes never do, so nothing else
// would notice if a rule were weakened or removed.
import ./samples { answer_of, outline_of, sale_json }

// Ann has one case, with Jo and Kit as her juniors, and one answer.
fn sample_state() -> State {
  var state = State {}
  add_case(edit state, "c", "ann", ["jo", "kit"])
  state.outlines.put("c", Outline.empty())
  state.hearings.put("c", Hearing())
  state.answers.put(("c", 1), answer_of("clerk admitted late"))
  state
}

fn add_case(edit state: State, id: Str, barrister: Str, take juniors: List<Text> = []) {
  state.cases.put(id, Case { title: "Hale v Marsh", barrister, juniors })
}

// Returns whether the rules let `user_id` make this edit to the sample.
fn is_allowed(user_id: Str, make_edit: fn(edit State)) -> Bool {
  before = sample_state()
  var after = copy before, tx = saved_state.fake_tx(user_id, Moment.epoch())
  make_edit(edit after)
  saved_state.run_rules(before, after, edit tx)
  tx.broken_rule is none
}

test "only its barrister can change a case" {
  expect is_allowed("ann", state => state.remove_case("c"))
  expect not is_allowed("bo", state => state.remove_case("c"))
  expect not is_allowed("bo", state => add_case(edit state, "c", "bo"))
  expect not is_allowed("bo", state => add_case(edit state, "d", "ann"))
}

test "a junior can leave a case, and change nothing else about it" {
  expect is_allowed("jo", state => add_case(edit state, "c", "ann", ["kit"]))
  expect not is_allowed("jo", state => add_case(edit state, "c", "ann", ["jo"]))
  expect not is_allowed("jo", state => add_case(edit state, "c", "jo", ["kit"]))
  expect not is_allowed("jo", state => state.remove_case("c"))
  expect not is_allowed("bo", state => add_case(edit state, "c", "ann", ["jo", "kit", "bo"]))
}

test "only its barrister can change an outline" {
  expect is_allowed("ann", state => state.outlines.put("c", outline_of(sale_json)))
  expect not is_allowed("jo", state => state.outlines.put("c", outline_of(sale_json)))
  expect not is_allowed("ann", state => state.outlines.put("d", outline_of(sale_json)))
}

test "only its barrister can change who is in the box" {
  expect is_allowed("ann", state => state.hearings.remove("c"))
  expect not is_allowed("jo", state => state.hearings.remove("c"))
}

test "only its team can mark a case's answers" {
  answer = answer_of("clerk denied late")
  expect is_allowed("jo", state => state.answers.put(("c", 2), answer))
  expect not is_allowed("bo", state => state.answers.put(("c", 2), answer))
}

test "an answer is never lost or rewritten, only struck out" {
  struck = answer_of("clerk admitted late struck")
  expect is_allowed("jo", state => state.answers.put(("c", 1), struck))
  expect not is_allowed("jo", state => state.answers.put(("c", 1), Answer {
    ..struck,
    words: "No",
  }))

  expect not is_allowed("ann", state => state.answers.remove(("c", 1)))
  expect not is_allowed("ann", state => state.answers.put(("c", 1), answer_of("clerk denied late")))
}

test "a deleted case leaves nothing behind" {
  expect not is_allowed("ann", state => {
    state.remove_case("c")
    state.answers.put(("c", 1), answer_of("clerk admitted late"))
  })

  expect not is_allowed("ann", state => state.cases.remove("c"))
}

test "a barrister has at most 100 cases" {
  expect is_allowed("ann", state => for i in 1..100 { add_case(edit state, "{i}", "ann") })
  expect not is_allowed("ann", state => for i in 1..101 { add_case(edit state, "{i}", "ann") })
}

test "a case has at most 20 juniors" {
  var state = sample_state()
  seat = Seat { case_id: "c", role: :barrister }
  for i in 2..20 { state.add_junior(seat, "junior-{i}") }
  expect state.add_junior(seat, "one more") fails error.Error { status: 409, .. }
}

test "a removed member's cases are deleted, and nobody else's are" {
  var state = sample_state(), tx = saved_state.fake_tx("ann", Moment.epoch())
  add_case(edit state, "d", "bo", ["ann"])
  while state.forget_member(edit tx, "ann") {}
  expect state.cases.all().keys() == ["d"]
  expect state.cases.get("d") is some(case) and case.juniors.is_empty()
}
