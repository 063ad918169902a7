// The stored data, and the rules that every change has to follow. The tables are private, so other
// modules reach them only through the methods here and in access.stet.
part access, record

import error
import json { Json }
import server/http
import server/saved_state { Tx }
import server/store
import ./evidence { Answer, Evidence }
import ./hearing { Finishing, Hearing }
import ./outline { Id, is_reworded, Meaning, Outline, replaced_meanings, reworded_topics, Topic }
import ./striking { Ruling }
import ./warnings

pub const max_cases = 100       // for each barrister
pub const max_juniors = 20      // for each case
pub const max_answers = 10_000  // for each case

pub type Title = Text
  where not it.is_blank() and it.char_count() <= 200, "must be 1 to 200 characters"

// The team is listed by member id.
pub data Case { title: Title, barrister: Text, juniors: List<Text> = [] }

pub data CaseIndexes { barrister: store.Index<Text>, member: store.Index<Text> }

pub CaseIndexes is store.Indexes<Text, Case> {
  fn add_keys(edit self, _id: Text, case: Case) {
    @barrister.add(case.barrister)
    @member.add(case.barrister)
    for junior in case.juniors { @member.add(junior) }
  }
}

// Every key is a case's id, or begins with one.
pub type State {
  cases: store.Table<Text, Case, store.InMemory, CaseIndexes> = store.Table(),
  outlines: store.Table<Text, Outline> = store.Table(),
  hearings: store.Table<Text, Hearing> = store.Table(),
  answers: store.Table<(Text, Int), Answer> = store.Table(),  // numbered from 1, with no gaps

  // What an answer's topic meant when it was given, if that topic has ever been reworded since.
  first_meanings: store.Table<(Text, Int), Meaning> = store.Table(),
}

pub State is store.Tables

pub const database = saved_state.Database<State>.new()

pub State is saved_state.Stored {
  keeps_members = true

  // This runs after every change, whichever route made it. If a rule is broken, nothing is saved.
  fn rules(before: State, after: State, edit tx: Tx) {
    // A new table won't compile until it's listed here.
    State { cases, outlines, hearings, answers, first_meanings } = after

    only_own_cases = cases.all_changes(before.cases, (_, old_case, new_case) => {
      is_allowed_change(old_case, new_case, tx.user_id)
    })

    kept_only_own_cases =
      tx.keeps_rule("only its barrister can change a case, but a junior can leave", only_own_cases)
    proved require kept_only_own_cases

    only_own_outlines =
      outlines.all_changes(before.outlines, (id, _, _) => before.allows(tx.user_id, id, :lead))
    kept_only_own_outlines =
      tx.keeps_rule("only its barrister can change an outline", only_own_outlines)
    proved require kept_only_own_outlines

    only_own_hearings =
      hearings.all_changes(before.hearings, (id, _, _) => before.allows(tx.user_id, id, :lead))
    kept_only_own_hearings = tx.keeps_rule(
      "only its barrister can call, uncall or finish with a case's witness",
      only_own_hearings,
    )
    proved require kept_only_own_hearings

    only_own_answers =
      answers.all_changes(before.answers, ((id, _), _, _) => before.allows(tx.user_id, id, :mark))
    kept_only_own_answers =
      tx.keeps_rule("only its team can mark a case's answers", only_own_answers)
    proved require kept_only_own_answers

    answers_are_kept = answers.all_changes(before.answers, ((id, _), old_answer, new_answer) => {
      was = old_answer else return true
      (new_answer is some(now) and now == Answer { ..was, is_struck: now.is_struck })
        or not cases.has(id)
    })

    kept_answers_are_kept = tx.keeps_rule(
      "an answer is never lost or rewritten, only struck out or reinstated",
      answers_are_kept,
    )
    proved require kept_answers_are_kept

    nothing_is_left = cases.all_changes(before.cases, (id, _, _) => {
      cases.has(id)
        or not (outlines.has(id)
          or hearings.has(id)
          or answers.count_under(id) > 0
          or first_meanings.count_under(id) > 0)
    })

    kept_nothing_is_left = tx.keeps_rule("a deleted case leaves nothing behind", nothing_is_left)
    proved require kept_nothing_is_left

    answers_are_numbered = answers.all_changes(before.answers, ((id, number), old_answer, _) => {
      old_answer is not none or 1 <= number <= answers.count_under(id)
    })

    kept_answers_are_numbered =
      tx.keeps_rule("a case's answers are numbered from 1, with no gaps", answers_are_numbered)
    proved require kept_answers_are_numbered

    leaves_by_finishing = hearings.all_changes(before.hearings, (id, old_hearing, new_hearing) => {
      witness = old_hearing?.in_the_box else return true
      if not cases.has(id) { return true }
      now = new_hearing else return false
      now.in_the_box == witness
        or now.finished.has(witness)
        or (now.in_the_box is none and not after.has_answer_from(id, witness))
    })

    kept_leaves_by_finishing = tx.keeps_rule(
      "a witness leaves the box only by being finished with, or uncalled if they have no answer",
      leaves_by_finishing,
    )
    proved require kept_leaves_by_finishing

    stays_called = hearings.all_changes(before.hearings, (id, old_hearing, _) => {
      was = old_hearing else return true
      not cases.has(id) or was.finished.all(witness => after.has_called(id, witness))
    })

    kept_stays_called =
      tx.keeps_rule("a witness who has finished can't go straight back to waiting", stays_called)
    proved require kept_stays_called

    witnesses_are_listed = hearings.all_changes(before.hearings, (id, _, new_hearing) => {
      now = new_hearing else return true
      now.called()
        .all(witness => before.has_called(id, witness) or after.lists_witness(id, witness))
    })
      and outlines.all_changes(before.outlines, (id, _, _) => {
        now = hearings.get(id) else return true
        now.called().all(witness => after.lists_witness(id, witness))
      })

    kept_witnesses_are_listed =
      tx.keeps_rule("a witness who has been called is in the outline", witnesses_are_listed)
    proved require kept_witnesses_are_listed

    answers_fit = answers.all_changes(before.answers, ((id, _), old_answer, new_answer) => {
      (none, some(answer)) = (old_answer, new_answer) else return true
      after.has_called(id, answer.witness) and after.lists_topic(id, answer.topic)
    })

    kept_answers_fit = tx.keeps_rule(
      "an answer is from a witness who has been called, on a topic in the outline",
      answers_fit,
    )
    proved require kept_answers_fit

    topics_are_kept = outlines.all_changes(before.outlines, (id, _, new_outline) => {
      after.first_stray_answer(id, new_outline else Outline.empty()) is none
    })

    kept_topics_are_kept =
      tx.keeps_rule("a topic that has an answer stays in the outline", topics_are_kept)
    proved require kept_topics_are_kept

    words_are_kept = outlines.all_changes(before.outlines, (id, old_outline, new_outline) => {
      (some(was), some(now)) = (old_outline, new_outline) else return true
      after.first_misquoted_answer(id, was, now) is none
    })

    kept_words_are_kept = tx.keeps_rule(
      "a topic that has an unstruck answer keeps its words and its kind",
      words_are_kept,
    )
    proved require kept_words_are_kept

    meanings_are_fixed = first_meanings.all_changes(before.first_meanings, ((id, _), was, _) => {
      before.allows(tx.user_id, id, :lead) and (was is none or not cases.has(id))
    })

    kept_meanings_are_fixed = tx.keeps_rule(
      "only its barrister records what a case's answer meant, and that never changes",
      meanings_are_fixed,
    )
    proved require kept_meanings_are_fixed

    reinstated_as_meant = answers.all_changes(before.answers, ((id, number), was, now) => {
      is_reinstated = was?.is_struck == true and now?.is_struck == false
      not is_reinstated or not after.has_changed_meaning(id, number)
    })

    kept_reinstated_as_meant = tx.keeps_rule(
      "an answer is only reinstated under the words and the kind that it was given for",
      reinstated_as_meant,
    )
    proved require kept_reinstated_as_meant

    tx.guard_rule(
      "a barrister has at most 100 cases",
      cases.count_by(it => it.barrister, tx.user_id) <= max_cases,
      message: "You have too many cases. Delete one first.",
    )

    // Only the tests that break a rule on purpose skip the proof.
    if not tx.skips_proof {
      proved require if before.is_valid() { after.is_valid() }
      proved require if before.is_valid() { after.keeps_given_meanings(before) }
    }
  }
}

fn State.has_called(self, case_id: Str, witness: Id) -> Bool {
  @hearings.get(case_id) is some(hearing) and hearing.stage(witness) != :waiting
}

// An answer that's struck out counts too.
fn State.has_answer_from(self, case_id: Str, witness: Str) -> Bool {
  claim result == any number: Int {
    @answers.row((case_id, number)) is some(answer) and answer.witness == witness
  }

  for row in @answers.all().under(case_id) {
    if row.value().witness == witness {
      prove @answers.row((case_id, row.key().1)) is some(answer) and answer.witness == witness
      return true
    }
  }

  false
}

fn State.lists_witness(self, case_id: Str, witness: Id) -> Bool {
  @outlines.read(case_id, outline => outline.witness(witness) is not none) == true
}

fn State.lists_topic(self, case_id: Str, topic: Id) -> Bool {
  @outlines.read(case_id, outline => outline.topic(topic) is not none) == true
}

// The number of the first of the case's answers whose topic isn't in this outline.
fn State.first_stray_answer(self, case_id: Str, outline: Outline) -> Int? {
  claim if result is some(number) {
    @answers.row((case_id, number)) is some(answer)
      and every topic in outline.topics { topic.id != answer.topic }
  } else {
    every number: Int {
      if @answers.row((case_id, number)) is some(answer) {
        any topic in outline.topics { topic.id == answer.topic }
      }
    }
  }

  claim if result is some(number) {
    every earlier: Int {
      if earlier < number and @answers.row((case_id, earlier)) is some(answer) {
        any topic in outline.topics { topic.id == answer.topic }
      }
    }
  }

  topic_ids = Set.of(outline.topics.map(topic => topic.id))
  for row in @answers.all().under(case_id) {
    if not topic_ids.has(row.value().topic) { return row.key().1 }
  }

  none
}

spec fn State.is_misquoted(self, case_id: Str, number: Int, was: Outline, now: Outline) -> Bool {
  @answers.row((case_id, number)) is some(answer)
    and not answer.is_struck
    and is_reworded(was, now, answer.topic)
}

// The number of the first of the case's unstruck answers whose topic the new outline rewords.
fn State.first_misquoted_answer(self, case_id: Str, was: Outline, now: Outline) -> Int? {
  claim if result is some(number) {
    @is_misquoted(case_id, number, was, now) and every earlier: Int {
      earlier >= number or not @is_misquoted(case_id, earlier, was, now)
    }
  } else {
    every number: Int { not @is_misquoted(case_id, number, was, now) }
  }

  reworded = reworded_topics(was, now)
  if reworded.is_empty() { return none }
  for row in @answers.all().under(case_id) {
    answer = row.value()
    if not answer.is_struck and reworded.has(answer.topic) { return row.key().1 }
  }

  none
}

// Whether the answer's topic has another text or kind than when it was given.
fn State.has_changed_meaning(self, case_id: Str, number: Int) -> Bool {
  first = @first_meanings.get((case_id, number)) else return false
  answer = @answers.get((case_id, number)) else return false
  @outlines.read(case_id, outline => outline.meaning(answer.topic) == first) != true
}

fn is_allowed_change(old_case: Case?, new_case: Case?, member_id: Str) -> Bool {
  match (old_case, new_case) {
    (some(was), some(now)) if was.barrister != member_id => now == was.without_junior(member_id)
    (_, some(case)) | (some(case), none) => case.barrister == member_id
    (none, none) => true
  }
}

fn Case.without_junior(self, member_id: Str) -> Case {
  Case { ..self, juniors: @juniors.filter(junior => junior != member_id) }
}

// ## Cases and their teams

// Returns the new case's id.
pub fn State.open_case(edit self, edit tx: Tx, title: Title) -> Text {
  // No other case is touched, and all that the caller learns is an id that wasn't in use.
  claim (old @cases).row(result) is none and @cases.differs_only_at(old @cases, result)
  claim @cases.row(result) == Case { title, barrister: tx.user_id }

  id = tx.new_id()
  @cases.insert(id, Case { title, barrister: tx.user_id })
  id
}

pub fn State.case(self, seat: Seat) -> Case {
  @cases.get(seat.case_id) else panic("a Seat is only made for a case that exists")
}

pub fn State.add_junior(edit self, seat: Seat, member_id: Str) {
  var case = @case(seat)
  if case.role_of(member_id) is not none {
    fail error.conflict("They're already on this case.", code: "already_on_team")
  }

  if case.juniors.size >= max_juniors {
    fail error.conflict("A case has at most {max_juniors} juniors.", code: "too_many_juniors")
  }

  case.juniors.push(member_id)
  @cases.put(seat.case_id, case)
}

pub fn State.remove_junior(edit self, seat: Seat, member_id: Str) {
  case = @case(seat)
  if not case.juniors.has(member_id) { fail error.not_found() }
  @cases.put(seat.case_id, case.without_junior(member_id))
}

pub fn State.delete_case(edit self, seat: Seat) { @remove_case(seat.case_id) }

fn State.remove_case(edit self, id: Str) {
  claim every other: Text { other == id or @has_same_case(old self, other) }
  claim @cases.row(id) is none and @outlines.row(id) is none and @hearings.row(id) is none
  claim @answers.count_in(:under(id)) == 0
    and every number: Int { @answers.row((id, number)) is none }
  claim @first_meanings.count_in(:under(id)) == 0
    and every number: Int { @first_meanings.row((id, number)) is none }

  // A new table won't compile until it's listed here.
  State { cases: _, outlines: _, hearings: _, answers: _, first_meanings: _ } = self
  @cases.remove(id)
  @outlines.remove(id)
  @hearings.remove(id)
  _ = @answers.remove_range(:under(id))
  _ = @first_meanings.remove_range(:under(id))
}

// Takes a removed member off one case, and deletes the case if it's theirs. The library calls this
// as that member, until it returns false.
pub fn State.forget_member(edit self, edit tx: Tx, _member_id: Str) -> Bool {
  [(id, case)] =
    @cases.all_with_key(it => it.member, tx.user_id).limit(1).to_list() else return false
  if case.barrister == tx.user_id {
    @remove_case(id)
  } else {
    @cases.put(id, case.without_junior(tx.user_id))
  }

  true
}

// ## Outlines

// A case's outline is empty until its barrister saves one.
pub fn State.outline(self, seat: Seat) -> Outline {
  // Other claims call this, so only this one would notice a mistake in it.
  claim identical(result, @outlines.row(seat.case_id) else Outline.empty())

  @outlines.get(seat.case_id) else Outline.empty()
}

// This doesn't copy the rest of the outline, which would hold up every answer in a large case.
pub fn State.topic(self, seat: Seat, id: Str) -> Topic? {
  claim identical(result, @outline(seat).topics.first_where(topic => topic.id == id))

  try @outlines.read(seat.case_id, outline => copy outline.topic(id))
}

// An outline may change during the trial, as long as the record still makes sense.
pub fn State.set_outline(edit self, seat: Seat, take outline: Outline) {
  claim succeeds
    == ((every id in (old self).hearing(seat).called() {
      any witness in outline.witnesses { witness.id == id }
    })
      and every number: Int {
        if (old @answers).row((seat.case_id, number)) is some(answer) {
          (any topic in outline.topics { topic.id == answer.topic })
            and (answer.is_struck
              or not is_reworded((old self).outline(seat), outline, answer.topic))
        }
      })

  claim if succeeds { @outlines.row(seat.case_id) == outline }
  claim if succeeds and (old self).is_valid() { @keeps_given_meanings(old self) }

  if @hearing(seat).called().any(id => outline.witness(id) is none) {
    fail error.conflict(
      "A witness who has been called has to stay in the outline.",
      code: "witness_in_use",
    )
  }

  misquoted =
    @outlines.read(seat.case_id, was => @first_misquoted_answer(seat.case_id, was, outline))
  if misquoted is some(some(number)) {
    answer = @answers.get((seat.case_id, number)) else panic("that answer was just found")

    // An id has only letters, digits, hyphens and underscores, so it's safe to send back.
    message = error.any_text(
      "The topic '{answer.topic}' keeps its text and its kind while answer {number} is unstruck."
    )

    fail error.conflict(message, code: "topic_in_use")
  }

  if @first_stray_answer(seat.case_id, outline) is some(number) {
    fail error.conflict(
      "The topic of answer {number} has to stay in the outline.",
      code: "topic_in_use",
    )
  }

  replaced = @outlines.read(seat.case_id, was => replaced_meanings(was, outline))
  if replaced is some(meanings) { @keep_first_meanings(seat.case_id, meanings) }
  @outlines.put(seat.case_id, outline)
}

spec fn State.meaning_to_keep(
  self,
  case_id: Str,
  number: Int,
  meanings: Map<Text, Meaning>,
) -> Meaning? {
  @first_meanings.row((case_id, number))
    else meanings.get(try @answers.row((case_id, number))?.topic)
}

// Records what each answer on these topics meant, unless an earlier rewording already has.
fn State.keep_first_meanings(edit self, case_id: Str, meanings: Map<Text, Meaning>) {
  spec count = (old @answers).count_in(:under(case_id))
  claim identical(self, State { ..old self, first_meanings: @first_meanings })
  claim every id: Text {
    every number: Int {
      identical(
        @first_meanings.row((id, number)),
        if id == case_id and 1 <= number <= count {
          (old self).meaning_to_keep(id, number, meanings)
        } else {
          (old @first_meanings).row((id, number))
        },
      )
    }
  }

  if meanings.is_empty() { return }
  for number in 1..@answers.count_under(case_id) + 1 {
    invariant every id: Text {
      every each: Int {
        identical(
          @first_meanings.row((id, each)),
          if id == case_id and 1 <= each < number {
            (old self).meaning_to_keep(id, each, meanings)
          } else {
            (old @first_meanings).row((id, each))
          },
        )
      }
    }

    answer = @answers.get((case_id, number)) else panic("a case's answers have no gaps")
    meaning = meanings.get(answer.topic) else continue
    if not @first_meanings.has((case_id, number)) {
      @first_meanings.insert((case_id, number), meaning)
    }
  }
}

// ## Witnesses and their answers

// What's stored, for the claims on the routes.
pub spec fn State.in_the_box(self, case_id: Str) -> Id? { @hearings.row(case_id)?.in_the_box }
pub spec fn State.answer_count(self, case_id: Str) -> Int { @answers.count_in(:under(case_id)) }

pub spec fn State.answer(self, case_id: Str, number: Int) -> Answer? {
  @answers.row((case_id, number))
}

pub fn State.hearing(self, seat: Seat) -> Hearing {
  claim identical(result, @hearings.row(seat.case_id) else Hearing())

  @hearings.get(seat.case_id) else Hearing()
}

pub fn State.call_witness(edit self, seat: Seat, witness: Str) {
  claim succeeds
    == ((any each in @outline(seat).witnesses { each.id == witness })
      and if (old self).hearing(seat).in_the_box is some(current) { current == witness })
  claim if succeeds {
    @hearing(seat).in_the_box is some(current) and current == witness
  }

  var hearing = @hearing(seat)
  hearing.call(@outline(seat), witness)
  @hearings.put(seat.case_id, hearing)
}

pub fn State.uncall_witness(edit self, seat: Seat, witness: Str) {
  claim succeeds
    == ((old self).hearing(seat).in_the_box is some(current)
      and current == witness
      and every number: Int { (old self).answer(seat.case_id, number)?.witness != current })

  // The witness is waiting, and nobody else has moved.
  claim if succeeds and (old self).is_valid() {
    every id: Id {
      @hearing(seat).stage(id)
        == if id == witness { :waiting } else { (old self).hearing(seat).stage(id) }
    }
  }

  claim identical(self, State { ..old self, hearings: @hearings })

  var hearing = @hearing(seat)
  hearing.uncall(witness)
  if @has_answer_from(seat.case_id, witness) {
    fail error.conflict("That witness has an answer, so finish with them.", code: "has_answers")
  }

  @hearings.put(seat.case_id, hearing)
}

pub fn State.finish_witness(edit self, seat: Seat, witness: Id, leave_unasked: [Id]) -> Finishing {
  // The warning is from the answers as they're stored now, and she leaves only what it lists.
  claim succeeds == ((old self).hearing(seat).in_the_box == witness)
  claim if succeeds {
    result.unasked == warnings.unasked((old self).evidence(seat), witness)
      and result.is_finished == (every point in result.unasked { leave_unasked.has(point.topic) })
      and (@hearing(seat).in_the_box == witness) == not result.is_finished
  }

  var hearing = @hearing(seat)
  finishing = hearing.finish(@evidence(seat), witness, leave_unasked)
  @hearings.put(seat.case_id, hearing)
  finishing
}

// Whether this answer would deny or doubt a topic whose preliminaries aren't established yet.
fn State.is_too_early(self, seat: Seat, answer: Answer) -> Bool {
  claim result
    == (answer.mark != :admitted and any topic in @outline(seat).topics {
      topic.id == answer.topic
        and any id in topic.preliminaries { not @evidence(seat).established.has(id) }
    })

  // Other writes wait while the evidence is worked out, so that's only done if it's needed.
  if answer.mark == :admitted { return false }
  topic = @topic(seat, answer.topic) else panic("an answer's topic is in the outline")
  not (topic.preliminaries.is_empty() or @evidence(seat).has_preliminaries(topic))
}

// Stores the answer with whether it's early, and returns its number.
pub fn State.add_answer(edit self, seat: Seat, take answer: Answer) -> Int {
  spec count = (old @answers).count_in(:under(seat.case_id))
  claim succeeds == (@hearing(seat).called().has(answer.witness) and count < 10_000)
  claim if succeeds {
    result == count + 1
      and @answers.row((seat.case_id, result))
        == Answer { ..answer, is_early: (old self).is_too_early(seat, answer) }
      and @answers.differs_only_at(old @answers, (seat.case_id, result))
      and identical(self, State { ..old self, answers: @answers })
  } else {
    identical(self, old self)
  }

  if @hearing(seat).stage(answer.witness) == :waiting {
    fail error.conflict("That witness hasn't been called.", code: "not_called")
  }

  number = @answers.count_under(seat.case_id) + 1
  if number > max_answers {
    fail error.conflict("A case has at most {max_answers} answers.", code: "too_many_answers")
  }

  is_early = @is_too_early(seat, answer)
  @answers.insert((seat.case_id, number), Answer { ..answer, is_early })
  number
}

pub fn State.strike_answer(edit self, seat: Seat, number: Int) -> Ruling {
  // The answer that was asked for is struck out, and nothing else changes.
  claim succeeds == ((old @answers).row((seat.case_id, number)) is not none)
  claim if (old @answers).row((seat.case_id, number)) is some(was) {
    @answers.row((seat.case_id, number)) == Answer { ..was, is_struck: true }
      and @answers.differs_only_at(old @answers, (seat.case_id, number))
      and identical(self, State { ..old self, answers: @answers })
  }

  // What's reported is from striking that same answer, in the evidence as it was stored.
  claim if succeeds {
    identical(
      result,
      Ruling(
        (old self).evidence(seat),
        striking.strike((old self).evidence(seat), number - 1),
        number - 1,
      ),
    )
  }

  before = @evidence(seat)
  if not @answers.update((seat.case_id, number), answer => { answer.is_struck = true }) {
    fail error.not_found()
  }

  Ruling(before, striking.strike(before, number - 1), number - 1)
}

pub fn State.reinstate_answer(edit self, seat: Seat, number: Int) -> Ruling {
  // It's only refused if there's no such answer, or if that would change what the answer means.
  claim succeeds
    == ((old @answers).row((seat.case_id, number)) is some(was)
      and (not was.is_struck or (old self).is_as_given(seat.case_id, number)))

  // The answer that was asked for is no longer struck out, and nothing else changes.
  claim if succeeds {
    (old @answers).row((seat.case_id, number)) is some(was)
      and @answers.row((seat.case_id, number)) == Answer { ..was, is_struck: false }
      and @answers.differs_only_at(old @answers, (seat.case_id, number))
      and identical(self, State { ..old self, answers: @answers })
  } else {
    identical(self, old self)
  }

  // What's reported is from reinstating that same answer, in the evidence as it was stored.
  claim if succeeds {
    identical(
      result,
      Ruling(
        (old self).evidence(seat),
        striking.reinstate((old self).evidence(seat), number - 1),
        number - 1,
      ),
    )
  }

  answer = error.found(@answers.get((seat.case_id, number)))
  if answer.is_struck and @has_changed_meaning(seat.case_id, number) {
    // An id has only letters, digits, hyphens and underscores, so it's safe to send back.
    message = error.any_text(
      "The topic '{answer.topic}' has another text or kind than when answer {number} was given."
    )

    fail error.conflict(message, code: "topic_reworded")
  }

  before = @evidence(seat)
  @answers.put((seat.case_id, number), Answer { ..answer, is_struck: false })
  Ruling(before, striking.reinstate(before, number - 1), number - 1)
}

pub fn State.evidence(self, seat: Seat) -> Evidence {
  claim identical(result, Evidence(@outline(seat), @answers_of(seat.case_id)))

  Evidence(@outline(seat), @answers_of(seat.case_id))
}

// All of a case's answers, each in the place that its number gives it.
fn State.answers_of(self, case_id: Str) -> List<Answer> {
  claim result.size == @answers.count_in(:under(case_id))
  claim every at, answer in result { identical(@answers.row((case_id, at + 1)), some(answer)) }

  var answers = List<Answer>()
  for row in @answers.all().under(case_id) {
    if row.key().1 != answers.size + 1 { break }
    answers.push(row.value())
  }

  if answers.size != @answers.count_under(case_id) { panic("a case's answers have no gaps") }
  answers
}

// The `count` answers that follow the first `skipped`.
fn State.answers_after(self, case_id: Str, skipped: Size, count: Size) -> List<Answer> {
  claim result.size == count
  claim every at, answer in result {
    identical(@answers.row((case_id, skipped + at + 1)), some(answer))
  }

  List.filled_by(count, at => {
    @answers.get((case_id, skipped + at + 1)) else panic("a case's answers have no gaps")
  })
}

// One page of the answers, with their numbers. A cursor is the number of the last one seen, and
// anything else gets the first page. The store's own paging would hide from privacy.stet's proof
// which rows are on a page.
pub fn State.answer_page(self, seat: Seat, cursor: Str, limit: Size) -> store.Page<(Int, Answer)> {
  total = @answers.count_under(seat.case_id)
  seen = if cursor.to_int() is some(number) and 0 <= number <= total { number } else { 0 }
  count = min(limit, total - seen)
  answers = @answers_after(seat.case_id, seen, count)
  store.Page {
    items: List.filled_by(count, at => (seen + at + 1, answers[at])),
    next: if seen + count < total { "{seen + count}" } else { none },
  }
}
