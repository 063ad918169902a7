// The stored data, and the rules that every change has to follow. The tables are private, so other
// modules reach them only through the methods in state/.
part state/access, state/answers, state/cases, state/outlines, state/validity, state/witnesses

import error
import json { Json }
import server/http
import server/saved_state { Tx }
import server/store
import ./evidence { Answer, Evidence }
import ./hearing { Finishing, Hearing }
import ./outline { Id, is_reworded, Meaning, Outline, replaced_meanings, reworded_topics, Topic }
import ./striking { Ruling }
import ./warnings

pub type Title = Text
  where not it.is_blank() and it.char_count() <= 200, "must be 1 to 200 characters"

// The team is listed by member id.
pub data Case { title: Title, barrister: Text, juniors: List<Text> = [] }

pub data CaseIndexes { barrister: store.Index<Text>, member: store.Index<Text> }

pub CaseIndexes is store.Indexes<Text, Case> {
  fn add_keys(edit self, _id: Text, case: Case) {
    @barrister.add(case.barrister)
    @member.add(case.barrister)
    for junior in case.juniors { @member.add(junior) }
  }
}

// Every key is a case's id, or begins with one.
pub type State {
  cases: store.Table<Text, Case, store.InMemory, CaseIndexes> = store.Table(),
  outlines: store.Table<Text, Outline> = store.Table(),
  hearings: store.Table<Text, Hearing> = store.Table(),
  answers: store.Table<(Text, Int), Answer> = store.Table(),  // numbered from 1, with no gaps

  // What an answer's topic meant when it was given, if that topic has ever been reworded since.
  first_meanings: store.Table<(Text, Int), Meaning> = store.Table(),
}

pub State is store.Tables

pub const database = saved_state.Database<State>.new()

pub State is saved_state.Stored {
  keeps_members = true

  // This runs after every change, whichever route made it. If a rule is broken, nothing is saved.
  fn rules(before: State, after: State, edit tx: Tx) {
    // A new table won't compile until it's listed here.
    State { cases, outlines, hearings, answers, first_meanings } = after

    only_own_cases = cases.all_changes(before.cases, (_, old_case, new_case) => {
      is_allowed_change(old_case, new_case, tx.user_id)
    })

    kept_only_own_cases =
      tx.keeps_rule("only its barrister can change a case, but a junior can leave", only_own_cases)
    proved require kept_only_own_cases

    only_own_outlines =
      outlines.all_changes(before.outlines, (id, _, _) => before.allows(tx.user_id, id, :lead))
    kept_only_own_outlines =
      tx.keeps_rule("only its barrister can change an outline", only_own_outlines)
    proved require kept_only_own_outlines

    only_own_hearings =
      hearings.all_changes(before.hearings, (id, _, _) => before.allows(tx.user_id, id, :lead))
    kept_only_own_hearings = tx.keeps_rule(
      "only its barrister can call, uncall or finish with a case's witness",
      only_own_hearings,
    )
    proved require kept_only_own_hearings

    only_own_answers =
      answers.all_changes(before.answers, ((id, _), _, _) => before.allows(tx.user_id, id, :mark))
    kept_only_own_answers =
      tx.keeps_rule("only its team can mark a case's answers", only_own_answers)
    proved require kept_only_own_answers

    answers_are_kept = answers.all_changes(before.answers, ((id, _), old_answer, new_answer) => {
      was = old_answer else return true
      (new_answer is some(now) and now == Answer { ..was, is_struck: now.is_struck })
        or not cases.has(id)
    })

    kept_answers_are_kept = tx.keeps_rule(
      "an answer is never lost or rewritten, only struck out or reinstated",
      answers_are_kept,
    )
    proved require kept_answers_are_kept

    nothing_is_left = cases.all_changes(before.cases, (id, _, _) => {
      cases.has(id)
        or not (outlines.has(id)
          or hearings.has(id)
          or answers.count_under(id) > 0
          or first_meanings.count_under(id) > 0)
    })

    kept_nothing_is_left = tx.keeps_rule("a deleted case leaves nothing behind", nothing_is_left)
    proved require kept_nothing_is_left

    answers_are_numbered = answers.all_changes(before.answers, ((id, number), old_answer, _) => {
      old_answer is not none or 1 <= number <= answers.count_under(id)
    })

    kept_answers_are_numbered =
      tx.keeps_rule("a case's answers are numbered from 1, with no gaps", answers_are_numbered)
    proved require kept_answers_are_numbered

    leaves_by_finishing = hearings.all_changes(before.hearings, (id, old_hearing, new_hearing) => {
      witness = old_hearing?.in_the_box else return true
      if not cases.has(id) { return true }
      now = new_hearing else return false
      now.in_the_box == witness
        or now.finished.has(witness)
        or (now.in_the_box is none and not after.has_answer_from(id, witness))
    })

    kept_leaves_by_finishing = tx.keeps_rule(
      "a witness leaves the box only by being finished with, or uncalled if they have no answer",
      leaves_by_finishing,
    )
    proved require kept_leaves_by_finishing

    stays_called = hearings.all_changes(before.hearings, (id, old_hearing, _) => {
      was = old_hearing else return true
      not cases.has(id) or was.finished.all(witness => after.has_called(id, witness))
    })

    kept_stays_called =
      tx.keeps_rule("a witness who has finished can't go straight back to waiting", stays_called)
    proved require kept_stays_called

    witnesses_are_listed = hearings.all_changes(before.hearings, (id, _, new_hearing) => {
      now = new_hearing else return true
      now.called()
        .all(witness => before.has_called(id, witness) or after.lists_witness(id, witness))
    })
      and outlines.all_changes(before.outlines, (id, _, _) => {
        now = hearings.get(id) else return true
        now.called().all(witness => after.lists_witness(id, witness))
      })

    kept_witnesses_are_listed =
      tx.keeps_rule("a witness who has been called is in the outline", witnesses_are_listed)
    proved require kept_witnesses_are_listed

    answers_fit = answers.all_changes(before.answers, ((id, _), old_answer, new_answer) => {
      (none, some(answer)) = (old_answer, new_answer) else return true
      after.has_called(id, answer.witness) and after.lists_topic(id, answer.topic)
    })

    kept_answers_fit = tx.keeps_rule(
      "an answer is from a witness who has been called, on a topic in the outline",
      answers_fit,
    )
    proved require kept_answers_fit

    topics_are_kept = outlines.all_changes(before.outlines, (id, _, new_outline) => {
      after.first_stray_answer(id, new_outline else Outline.empty()) is none
    })

    kept_topics_are_kept =
      tx.keeps_rule("a topic that has an answer stays in the outline", topics_are_kept)
    proved require kept_topics_are_kept

    words_are_kept = outlines.all_changes(before.outlines, (id, old_outline, new_outline) => {
      (some(was), some(now)) = (old_outline, new_outline) else return true
      after.first_misquoted_answer(id, was, now) is none
    })

    kept_words_are_kept = tx.keeps_rule(
      "a topic that has an unstruck answer keeps its words and its kind",
      words_are_kept,
    )
    proved require kept_words_are_kept

    meanings_are_fixed = first_meanings.all_changes(before.first_meanings, ((id, _), was, _) => {
      before.allows(tx.user_id, id, :lead) and (was is none or not cases.has(id))
    })

    kept_meanings_are_fixed = tx.keeps_rule(
      "only its barrister records what a case's answer meant, and that never changes",
      meanings_are_fixed,
    )
    proved require kept_meanings_are_fixed

    reinstated_as_meant = answers.all_changes(before.answers, ((id, number), was, now) => {
      is_reinstated = was?.is_struck == true and now?.is_struck == false
      not is_reinstated or not after.has_changed_meaning(id, number)
    })

    kept_reinstated_as_meant = tx.keeps_rule(
      "an answer is only reinstated under the words and the kind that it was given for",
      reinstated_as_meant,
    )
    proved require kept_reinstated_as_meant

    tx.guard_rule(
      "a barrister has at most 100 cases",
      cases.count_by(it => it.barrister, tx.user_id) <= max_cases,
      message: "You have too many cases. Delete one first.",
    )

    // Only the tests that break a rule on purpose skip the proof.
    if not tx.skips_proof {
      proved require if before.is_valid() { after.is_valid() }
      proved require if before.is_valid() { after.keeps_given_meanings(before) }
    }
  }
}
