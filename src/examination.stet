// The routes that are used in court. Each handler passes its inputs to a function of the State,
// which privacy.stet covers, so put any new logic there.
import format
import json { Json }
import server/http { Created, Reply, Request, Response, SignedIn }
import server/saved_state { Tx }
import server/verbs { Verbs }
import ./cases { WantedPage, write_to_case }
import ./evidence { Answer }
import ./hearing { Finishing }
import ./outline { Id }
import ./state { database, NewAnswer, State }
import ./warnings { Unasked }

pub fn add_routes(edit router: http.Router<Text>) {
  router.write("POST /cases/:id/witnesses/:witness/call", call)
  router.write("POST /cases/:id/witnesses/:witness/uncall", uncall)
  router.write("POST /cases/:id/answers", mark)
  router.read("GET /cases/:id/answers", list_answers)
  router.write("POST /cases/:id/answers/:number/strike", strike)
  router.write("POST /cases/:id/answers/:number/reinstate", reinstate)

  // The body may name every topic in the outline.
  router.with(http.Options { max_body: 200_000 }, group => {
    group.write("POST /cases/:id/witnesses/:witness/finish", finish)
  })
}

fn call(caller: SignedIn<Text>, request: Request, id: Str, witness: Str) -> Response {
  write_to_case(request, caller, id, (state, tx) => call_reply(edit state, tx, id, witness))
}

pub fn call_reply(edit state: State, tx: Tx, id: Str, witness: Str) -> Response {
  state.call_witness(state.seat_to(tx, id, :lead), witness)
  http.empty(204)
}

fn uncall(caller: SignedIn<Text>, request: Request, id: Str, witness: Str) -> Response {
  write_to_case(request, caller, id, (state, tx) => uncall_reply(edit state, tx, id, witness))
}

pub fn uncall_reply(edit state: State, tx: Tx, id: Str, witness: Str) -> Response {
  state.uncall_witness(state.seat_to(tx, id, :lead), witness)
  http.empty(204)
}

data Release is Json { leave_unasked: List<Id> = [] }
data Finished is Json { unasked: List<Unasked> }
data NotFinished is Json { error: Text, message: Text, unasked: List<Unasked> }

fn finish(
  caller: SignedIn<Text>,
  request: Request,
  id: Str,
  witness: Id,
  release: Release,
) -> Response {
  write_to_case(
    request,
    caller,
    id,
    (state, tx) => finish_reply(edit state, tx, id, witness, release.leave_unasked),
  )
}

pub fn finish_reply(
  edit state: State,
  tx: Tx,
  id: Str,
  witness: Id,
  leave_unasked: [Id],
) -> Response {
  // She's told that the witness has left just when they have.
  claim if succeeds {
    (old state).in_the_box(id) == witness
      and result.status == if state.in_the_box(id) == witness { 409 } else { 200 }
  }

  seat = state.seat_to(tx, id, :lead)
  Finishing { is_finished, unasked } = state.finish_witness(seat, witness, leave_unasked)
  if is_finished { return http.json_of(200, Finished { unasked }) }

  message = "Required points are still unasked. Ask them, or list them in leave_unasked."
  http.json(409, json.encode(NotFinished { error: "points_unasked", message, unasked }))
}

pub data NumberedAnswer is Json { number: Int, answer: format.Flat<Answer> }

fn mark(caller: SignedIn<Text>, request: Request, id: Str, new: NewAnswer) -> Response {
  write_to_case(request, caller, id, (state, tx) => mark_reply(edit state, tx, id, new))
}

pub fn mark_reply(edit state: State, tx: Tx, id: Str, new: NewAnswer) -> Response {
  // The answer is stored as it was marked, under the next number.
  claim if succeeds {
    state.answer(id, (old state).answer_count(id) + 1) is some(stored)
      and stored.witness == new.witness
      and stored.topic == new.topic
      and stored.mark == new.mark
      and stored.reference == new.reference
      and stored.words == new.words
      and not stored.is_struck
  }

  (number, answer) = state.add_answer(state.seat_to(tx, id, :mark), new)
  Created(NumberedAnswer { number, answer: format.Flat(answer) }).respond()
}

pub data AnswerList { answers: List<NumberedAnswer>, next: Text? }
pub AnswerList is Json { writes_null = true }

fn list_answers(
  caller: SignedIn<Text>,
  request: Request,
  id: Str,
  wanted: WantedPage,
) -> AnswerList {
  database.read(request, state => answers_reply(state, caller, id, wanted))
}

pub fn answers_reply(
  state: State,
  caller: SignedIn<Text>,
  id: Str,
  wanted: WantedPage,
) -> AnswerList {
  page = state.answer_page(state.seat(caller, id), wanted.from, wanted.limit)
  answers =
    page.items.map(((number, answer)) => NumberedAnswer { number, answer: format.Flat(answer) })
  AnswerList { answers, next: page.next }
}

fn strike(caller: SignedIn<Text>, request: Request, id: Str, number: Int) -> Response {
  write_to_case(
    request,
    caller,
    id,
    (state, tx) => ruling_reply(edit state, tx, id, number, is_struck: true),
  )
}

fn reinstate(caller: SignedIn<Text>, request: Request, id: Str, number: Int) -> Response {
  write_to_case(
    request,
    caller,
    id,
    (state, tx) => ruling_reply(edit state, tx, id, number, is_struck: false),
  )
}

pub fn ruling_reply(edit state: State, tx: Tx, id: Str, number: Int, is_struck: Bool) -> Response {
  claim if succeeds {
    state.answer(id, number) is some(stored) and stored.is_struck == is_struck
  }

  claim every other: Int {
    other == number or state.answer(id, other) == (old state).answer(id, other)
  }

  ruling = state.rule_on(state.seat_to(tx, id, :mark), number, is_struck)
  http.json_of(200, ruling)
}
