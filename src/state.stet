// The stored data, and the rules that every change has to follow. The tables are private, so other
// modules reach them only through the methods in state/.
part state/access, state/validity
part state/cases, state/outlines, state/witnesses, state/answers, state/rewording

import error
import json { Json }
import server/http
import server/saved_state { Tx }
import server/store
import ./evidence { Answer, Evidence, Mark, Reference, Words }
import ./hearing { Finishing, Hearing }
import ./outline { Id, Meaning, Minutes, Outline, Topic }
import ./striking { Ruling }
import ./warnings

pub type Title = Text
  where not it.is_blank() and it.char_count() <= 200, "must be 1 to 200 characters"

// The team is listed by member id.
pub data Case { title: Title, barrister: Text, juniors: List<Text> = [] }

pub data CaseIndexes { barrister: store.Index<Text>, member: store.Index<Text> }

pub CaseIndexes is store.Indexes<Text, Case> {
  fn add_keys(edit self, _id: Text, case: Case) {
    @barrister.add(case.barrister)
    @member.add(case.barrister)
    for junior in case.juniors { @member.add(junior) }
  }
}

// Every key is a case's id, or begins with one.
pub type State {
  cases: store.Table<Text, Case, store.InMemory, CaseIndexes> = store.Table(),
  outlines: store.Table<Text, Outline> = store.Table(),
  hearings: store.Table<Text, Hearing> = store.Table(),
  answers: store.Table<(Text, Int), Answer> = store.Table(),  // numbered from 1, with no gaps

  // What an answer's topic meant when it was given, if that topic has ever been reworded since.
  first_meanings: store.Table<(Text, Int), Meaning> = store.Table(),
}

pub State is store.Tables

pub const database = saved_state.Database<State>.new()

pub State is saved_state.Stored {
  keeps_members = true

  // This runs after every change, whichever route made it. If a rule is broken, nothing is saved.
  // Each subject's rules are at the end of its file in state/.
  fn rules(before: State, after: State, edit tx: Tx) {
    // A new table won't compile until it's listed here.
    State { cases: _, outlines: _, hearings: _, answers: _, first_meanings: _ } = after

    check_case_rules(before, after, edit tx)
    check_witness_rules(before, after, edit tx)
    check_outline_rules(before, after, edit tx)
    check_answer_rules(before, after, edit tx)
    check_rewording_rules(before, after, edit tx)

    // Only the tests that break a rule on purpose skip the proof.
    if not tx.skips_proof {
      proved require if before.is_valid() { after.is_valid() }
      proved require if before.is_valid() { after.keeps_given_meanings(before) }
    }
  }
}
