// Proves that no reply depends on a case that its caller isn't on, even on whether it exists.
// Nothing calls this code.
import error
import server/http { Response, SignedIn }
import server/saved_state { Tx }
import ./cases { WantedPage }
import ./examination
import ./outline { Id, Outline }
import ./reports
import ./state { NewAnswer, State }

type Outcome<T, E> = replied(T) | refused(E)

// ## Reads

// Every route that reads a case. Add a case for each new one. `GET /cases` isn't here, since a
// proof can't tell which rows an index puts on a page: see the claim on `State.cases_of`.
pub type Read = case | outline | answers(WantedPage) | prompt | plan | progress | closing

fn outcome<T, E>(reply: fn() -> T fails E) -> Outcome<T, E> {
  :replied(reply() catch refusal { return :refused(refusal) })
}

// Whether the reply or the refusal is the same in both states.
fn reads_agree<T, E>(a: State, b: State, reply: fn(State) -> T fails E) -> ProofOnly<Bool> {
  (first, second) = (outcome(() => reply(a)), outcome(() => reply(b)))
  proof_only(identical(first, second))
}

pub fn read_reveals_no_other_case(
  a: State,
  b: State,
  caller: SignedIn<Text>,
  id: Str,
  read: Read,
) -> ProofOnly<Bool> fails nothing {
  proved require a.looks_the_same_to(b, caller.id)
  claim result

  match read {
    :case => reads_agree(a, b, state => cases.case_to_show(state, caller, id))
    :outline => reads_agree(a, b, state => cases.outline_reply(state, caller, id))
    :answers(wanted) =>
      reads_agree(a, b, state => examination.answers_reply(state, caller, id, wanted))
    :prompt => reads_agree(a, b, state => reports.prompt_reply(state, caller, id))
    :plan => reads_agree(a, b, state => reports.plan_reply(state, caller, id))
    :progress => reads_agree(a, b, state => reports.progress_reply(state, caller, id))
    :closing => reads_agree(a, b, state => reports.closing_reply(state, caller, id))
  }
}

// ## Writes
// Each route that changes a case has a proof of its own, since one for them all takes too long.
// `POST /cases` has none, since its reply has a random id: see the claims on `State.open_case`.

fn outcome_of_write(
  edit state: State,
  reply: fn(edit State) -> Response fails error.Error,
) -> Outcome<Response, error.Error> {
  :replied(reply(edit state) catch refusal { return :refused(refusal) })
}

// Whether the reply or the refusal is the same in both states, and they still look the same. So a
// write can't copy anything to where a later request would see it.
fn writes_agree(
  edit a: State,
  edit b: State,
  tx: Tx,
  reply: fn(edit State) -> Response fails error.Error,
) -> ProofOnly<Bool> {
  (first, second) = (outcome_of_write(edit a, reply), outcome_of_write(edit b, reply))
  proof_only(identical(first, second) and a.looks_the_same_to(b, tx.user_id))
}

pub fn delete_reveals_no_other_case(
  edit a: State,
  edit b: State,
  tx: Tx,
  id: Str,
) -> ProofOnly<Bool> fails nothing {
  proved require a.looks_the_same_to(b, tx.user_id)
  claim result

  writes_agree(edit a, edit b, tx, state => cases.delete_reply(edit state, tx, id))
}

pub fn add_junior_reveals_no_other_case(
  edit a: State,
  edit b: State,
  tx: Tx,
  id: Str,
  name: Str,
) -> ProofOnly<Bool> fails nothing {
  proved require a.looks_the_same_to(b, tx.user_id)
  claim result

  writes_agree(edit a, edit b, tx, state => cases.add_junior_reply(edit state, tx, id, name))
}

pub fn remove_junior_reveals_no_other_case(
  edit a: State,
  edit b: State,
  tx: Tx,
  id: Str,
  junior: Str,
) -> ProofOnly<Bool> fails nothing {
  proved require a.looks_the_same_to(b, tx.user_id)
  claim result

  writes_agree(edit a, edit b, tx, state => cases.remove_junior_reply(edit state, tx, id, junior))
}

pub fn set_outline_reveals_no_other_case(
  edit a: State,
  edit b: State,
  tx: Tx,
  id: Str,
  new: Outline,
) -> ProofOnly<Bool> fails nothing {
  proved require a.looks_the_same_to(b, tx.user_id)
  claim result

  writes_agree(edit a, edit b, tx, state => cases.set_outline_reply(edit state, tx, id, new))
}

pub fn call_reveals_no_other_case(
  edit a: State,
  edit b: State,
  tx: Tx,
  id: Str,
  witness: Str,
) -> ProofOnly<Bool> fails nothing {
  proved require a.looks_the_same_to(b, tx.user_id)
  claim result

  writes_agree(edit a, edit b, tx, state => examination.call_reply(edit state, tx, id, witness))
}

pub fn uncall_reveals_no_other_case(
  edit a: State,
  edit b: State,
  tx: Tx,
  id: Str,
  witness: Str,
) -> ProofOnly<Bool> fails nothing {
  proved require a.looks_the_same_to(b, tx.user_id)
  claim result

  writes_agree(edit a, edit b, tx, state => examination.uncall_reply(edit state, tx, id, witness))
}

pub fn finish_reveals_no_other_case(
  edit a: State,
  edit b: State,
  tx: Tx,
  id: Str,
  witness: Id,
  leave_unasked: [Id],
) -> ProofOnly<Bool> fails nothing {
  proved require a.looks_the_same_to(b, tx.user_id)
  claim result

  writes_agree(
    edit a,
    edit b,
    tx,
    state => examination.finish_reply(edit state, tx, id, witness, leave_unasked),
  )
}

pub fn mark_reveals_no_other_case(
  edit a: State,
  edit b: State,
  tx: Tx,
  id: Str,
  new: NewAnswer,
) -> ProofOnly<Bool> fails nothing {
  proved require a.looks_the_same_to(b, tx.user_id)
  claim result

  writes_agree(edit a, edit b, tx, state => examination.mark_reply(edit state, tx, id, new))
}

// This covers both striking out and reinstating.
pub fn ruling_reveals_no_other_case(
  edit a: State,
  edit b: State,
  tx: Tx,
  id: Str,
  number: Int,
  is_struck: Bool,
) -> ProofOnly<Bool> fails nothing {
  proved require a.looks_the_same_to(b, tx.user_id)
  claim result

  writes_agree(
    edit a,
    edit b,
    tx,
    state => examination.ruling_reply(edit state, tx, id, number, is_struck),
  )
}
