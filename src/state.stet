// The stored data, and the rules that every change has to follow. The tables are private, so other
// modules reach them only through the methods here.
import server/saved_state { Tx }
import server/store

pub const max_cases = 100  // for each barrister

pub type Title = Text
  where not it.is_blank() and it.char_count() <= 200, "must be 1 to 200 characters"

// `barrister` is a member's id.
pub data Case { title: Title, barrister: Text }

pub data CaseIndexes { barrister: store.Index<Text> }

pub CaseIndexes is store.Indexes<Text, Case> {
  fn add_keys(edit self, _id: Text, case: Case) { @barrister.add(case.barrister) }
}

pub type State { cases: store.Table<Text, Case, store.InMemory, CaseIndexes> = store.Table() }
pub State is store.Tables

pub const database = saved_state.Database<State>.new()

pub State is saved_state.Stored {
  keeps_members = true

  // This runs after every change, whichever route made it. If a rule is broken, nothing is saved.
  fn rules(before: State, after: State, edit tx: Tx) {
    State { cases } = after  // A new table won't compile until it's listed here.

    only_own_cases = cases.all_old_rows(before.cases, case => case.barrister == tx.user_id)
      and cases.all_new_values(before.cases, case => case.barrister, id => id == tx.user_id)
    tx.guard_rule("only its barrister can change a case", only_own_cases)

    tx.guard_rule(
      "a barrister has at most 100 cases",
      cases.count_by(it => it.barrister, tx.user_id) <= max_cases,
      message: "You have too many cases. Delete one first.",
    )
  }
}

// Returns the new case's id.
pub fn State.open_case(edit self, edit tx: Tx, title: Title) -> Text {
  id = tx.new_id()
  @cases.insert(id, Case { title, barrister: tx.user_id })
  id
}

// Deletes a removed member's cases. The library calls it as that member.
pub fn State.remove_member(edit self, edit tx: Tx, _member_id: Str) {
  for id in @cases.all_with_key(it => it.barrister, tx.user_id).keys() { @cases.remove(id) }
}
