// These tests break each rule in `State.rules` on purpose. The routes never do, so nothing else
// would notice if a rule were weakened or removed.
import ./samples { answer_of, hearing_after, outline_of, sale_after, sale_json }

// Ann has one case, with Jo and Kit as her juniors, and one answer. The clerk is in the box.
fn sample_state() -> State {
  var state = State {}
  add_case(edit state, "c", "ann", ["jo", "kit"])
  state.outlines.put("c", outline_of(sale_json))
  state.hearings.put("c", hearing_of(["clerk"]))
  state.answers.put(("c", 1), answer_of("clerk admitted late"))
  state
}

fn hearing_of(called: [Id]) -> Hearing { hearing_after(sale_after([]), called) }

// The sample's outline, with another id in place of this one.
fn outline_without(id: Str) -> Outline { outline_of(sale_json.replace("\"{id}\"", `"other"`)) }

fn add_case(edit state: State, id: Str, barrister: Str, take juniors: List<Text> = []) {
  state.cases.put(id, Case { title: "Hale v Marsh", barrister, juniors })
}

// The first rule that's broken if `user_id` makes this edit, or "".
fn broken_rule(before: State, user_id: Str, make_edit: fn(edit State)) -> Text {
  var after = copy before, tx = saved_state.fake_tx(user_id, Moment.epoch())
  make_edit(edit after)
  saved_state.run_rules(before, after, edit tx)
  if tx.broken_rule is some(broken) { "{broken.text()}" } else { "" }
}

// Returns whether the rules let `user_id` make this edit to the sample.
fn is_allowed(user_id: Str, make_edit: fn(edit State)) -> Bool {
  broken_rule(sample_state(), user_id, make_edit) == ""
}

// The rule that stops even its barrister from making this edit to the sample.
fn refusal(make_edit: fn(edit State)) -> Text { broken_rule(sample_state(), "ann", make_edit) }

// ## Cases and their teams

test "only its barrister can change a case" {
  expect is_allowed("ann", state => state.remove_case("c"))
  expect not is_allowed("bo", state => state.remove_case("c"))
  expect not is_allowed("bo", state => add_case(edit state, "c", "bo"))
  expect not is_allowed("bo", state => add_case(edit state, "d", "ann"))
}

test "a junior can leave a case, and change nothing else about it" {
  expect is_allowed("jo", state => add_case(edit state, "c", "ann", ["kit"]))
  expect not is_allowed("jo", state => add_case(edit state, "c", "ann", ["jo"]))
  expect not is_allowed("jo", state => add_case(edit state, "c", "jo", ["kit"]))
  expect not is_allowed("jo", state => state.remove_case("c"))
  expect not is_allowed("bo", state => add_case(edit state, "c", "ann", ["jo", "kit", "bo"]))
}

test "a deleted case leaves nothing behind" {
  expect refusal(state => {
    state.remove_case("c")
    state.first_meanings.put(("c", 1), lateness)
  }).contains("nothing behind")

  expect refusal(state => {
    state.remove_case("c")
    state.answers.put(("c", 1), answer_of("clerk admitted late"))
  }).contains("nothing behind")

  expect refusal(state => state.cases.remove("c")).contains("nothing behind")
}

test "a barrister has at most 100 cases" {
  expect is_allowed("ann", state => for i in 1..100 { add_case(edit state, "{i}", "ann") })
  expect not is_allowed("ann", state => for i in 1..101 { add_case(edit state, "{i}", "ann") })
}

test "a case has at most 20 juniors" {
  var state = sample_state()
  seat = Seat { case_id: "c", role: :barrister }
  for i in 2..20 { state.add_junior(seat, "junior-{i}") }
  expect state.add_junior(seat, "one more") fails error.Error { status: 409, .. }
}

test "a removed member's cases are deleted, and nobody else's are" {
  var state = sample_state(), tx = saved_state.fake_tx("ann", Moment.epoch())
  add_case(edit state, "d", "bo", ["ann"])
  while state.forget_member(edit tx, "ann") {}
  expect state.cases.all().keys() == ["d"]
  expect state.cases.get("d") is some(case) and case.juniors.is_empty()
}

// ## Witnesses

test "only its barrister can change who is in the box" {
  expect is_allowed("ann", state => state.hearings.put("c", hearing_of(["clerk", "driver"])))
  expect not is_allowed("jo", state => state.hearings.put("c", hearing_of(["clerk", "driver"])))
}

test "a witness who has an answer leaves the box only by being finished with" {
  expect refusal(state => state.hearings.remove("c")).contains("leaves the box")
  expect refusal(state => state.hearings.put("c", Hearing())).contains("leaves the box")
  expect refusal(state => state.hearings.put("c", hearing_of(["driver"])))
    .contains("leaves the box")
}

test "its barrister can uncall a witness, unless they have an answer, struck out or not" {
  var later = sample_state(), uncalled = hearing_of(["clerk", "driver"])
  later.hearings.put("c", uncalled)
  uncalled.uncall("driver")
  expect broken_rule(later, "ann", state => state.hearings.put("c", uncalled)) == ""
  expect broken_rule(later, "jo", state => state.hearings.put("c", uncalled))
    .contains("only its barrister")
  expect broken_rule(later, "ann", state => state.hearings.put("c", hearing_of(["clerk"])))
    .contains("leaves the box")

  later.answers.put(("c", 2), answer_of(each("driver denied late", "driver denied late struck")))
  expect broken_rule(later, "ann", state => state.hearings.put("c", uncalled))
    .contains("leaves the box")
}

test "a witness who has finished can be recalled, but can't go straight back to waiting" {
  var later = sample_state()
  later.hearings.put("c", hearing_of(["driver", "clerk"]))
  expect broken_rule(later, "ann", state => state.hearings.put("c", hearing_of([
    "clerk", "driver",
  ]))) == ""
  expect broken_rule(later, "ann", state => state.hearings.put("c", hearing_of(["clerk"])))
    .contains("back to waiting")
}

test "a witness who has been called is in the outline" {
  expect refusal(state => state.outlines.put("c", outline_without("driver"))) == ""
  expect refusal(state => state.outlines.put("c", outline_without("clerk")))
    .contains("called is in the outline")
  expect refusal(state => state.outlines.remove("c")).contains("called is in the outline")

  var renamed = sample_state()
  renamed.outlines.put("c", outline_without("driver"))
  for called in [hearing_of(["clerk", "driver"]), hearing_of(["driver", "clerk"])] {
    expect broken_rule(renamed, "ann", state => state.hearings.put("c", called))
      .contains("called is in the outline")
  }
}

// ## Outlines

test "only its barrister can change an outline" {
  expect is_allowed("ann", state => state.outlines.put("c", outline_without("price")))
  expect not is_allowed("jo", state => state.outlines.put("c", outline_without("price")))
  expect not is_allowed("ann", state => state.outlines.put("d", outline_of(sale_json)))
}

test "a topic that has an answer stays in the outline, even if the answer is struck out" {
  var state = sample_state()
  state.answers.put(("c", 1), answer_of(each("clerk admitted late", "clerk admitted late struck")))
  expect broken_rule(state, "ann", after => after.outlines.put("c", outline_without("late")))
    .contains("stays in the outline")
}

// ## Answers

test "only its team can mark a case's answers" {
  answer = answer_of("clerk denied late")
  expect is_allowed("jo", state => state.answers.put(("c", 2), answer))
  expect not is_allowed("bo", state => state.answers.put(("c", 2), answer))
}

test "an answer is never lost or rewritten, only struck out or reinstated" {
  struck = answer_of("clerk admitted late struck")
  expect is_allowed("jo", state => state.answers.put(("c", 1), struck))
  expect not is_allowed("jo", state => state.answers.put(("c", 1), Answer {
    ..struck,
    words: "No",
  }))

  expect refusal(state => state.answers.remove(("c", 1))).contains("never lost")
  expect not is_allowed("ann", state => state.answers.put(("c", 1), answer_of("clerk denied late")))
}

test "its team can undo a strike, but not rewrite the answer as they do" {
  var struck = sample_state()
  struck.answers.put(("c", 1), answer_of("clerk admitted late struck"))
  reinstated = answer_of("clerk admitted late")
  expect broken_rule(struck, "jo", state => state.answers.put(("c", 1), reinstated)) == ""
  expect broken_rule(struck, "bo", state => state.answers.put(("c", 1), reinstated))
    .contains("only its team")

  rewritten =
    each(Answer { ..reinstated, minutes: 0 }, Answer { ..reinstated, was_early_when_marked: true })
  expect broken_rule(struck, "ann", state => state.answers.put(("c", 1), rewritten))
    .contains("never lost")
}

test "a case's answers are numbered from 1, with no gaps" {
  for number in [-1, 0, 3] {
    expect refusal(state => state.answers.put(("c", number), answer_of("clerk denied late")))
      .contains("no gaps")
  }
}

test "an answer is from a witness who has been called, on a topic in the outline" {
  for line in ["driver admitted late", "clerk admitted nothing"] {
    expect refusal(state => state.answers.put(("c", 2), answer_of(line)))
      .contains("an answer is from")
  }
}

// ## Rewording

const lateness = Meaning { kind: :fact, text: "They arrived late" }

// The sample's answer is struck out, and then its topic is reworded.
fn reworded_state() -> State {
  var state = sample_state()
  state.answers.put(("c", 1), answer_of("clerk admitted late struck"))
  state.reword("arrived early")
  state
}

fn State.reword(edit self, words: Str) {
  seat = Seat { case_id: "c", role: :barrister }
  @set_outline(seat, outline_of(sale_json.replace("arrived late", words)))
}

test "a topic keeps its words and its kind, unless its answers are struck out" {
  edited = outline_of(
    sale_json.replace(
      `"text": "They arrived late"`,
      each(`"text": "They arrived early"`, `"kind": "exhibit", "text": "They arrived late"`),
    )
  )
  expect refusal(state => state.outlines.put("c", edited)).contains("keeps its words")

  var struck = sample_state()
  struck.answers.put(("c", 1), answer_of("clerk admitted late struck"))
  expect broken_rule(struck, "ann", state => state.outlines.put("c", edited)) == ""
}

test "each answer keeps the first meaning of its topic, however often that's reworded" {
  var state = reworded_state()
  state.answers.put(("c", 2), answer_of("clerk admitted price struck"))
  state.answers.put(("c", 3), answer_of("clerk denied late struck"))
  for words in ["arrived at noon", "arrived late"] { state.reword(words) }
  expect state.first_meanings.all().to_list()
    == [(("c", 1), lateness), (("c", 3), Meaning { ..lateness, text: "They arrived early" })]
}

test "only its barrister records what a case's answer meant, and that never changes" {
  expect is_allowed("ann", state => state.first_meanings.put(("c", 1), lateness))
  expect not is_allowed("jo", state => state.first_meanings.put(("c", 1), lateness))

  reworded = reworded_state()
  other = Meaning { ..lateness, kind: :exhibit }
  expect broken_rule(reworded, "ann", state => state.first_meanings.put(("c", 1), other))
    .contains("never changes")
  expect broken_rule(reworded, "ann", state => state.first_meanings.remove(("c", 1)))
    .contains("never changes")
  expect broken_rule(reworded, "ann", state => state.remove_case("c")) == ""
}

test "an answer is only reinstated under the words that it was given for" {
  var reworded = reworded_state()
  reinstated = answer_of("clerk admitted late")
  expect broken_rule(reworded, "ann", state => state.answers.put(("c", 1), reinstated))
    .contains("only reinstated under")

  reworded.reword("arrived late")
  expect broken_rule(reworded, "ann", state => state.answers.put(("c", 1), reinstated)) == ""
}
