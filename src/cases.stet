// The routes for cases, their teams and their outlines. A handler under /cases/:id passes its
// inputs to a function of the State, which privacy.stet covers, so put any new logic there.
import error
import json { Json }
import server/http { Created, Reply, Request, Response, SignedIn }
import server/saved_state { Tx }
import server/verbs { Verbs }
import ./outline { Draft, Outline }
import ./state { Case, CaseSummary, database, State, Title }

pub fn add_routes(edit router: http.Router<Text>) {
  router.write("POST /cases", open)
  router.read("GET /cases", list)
  router.read("GET /cases/:id", show)
  router.write("DELETE /cases/:id", delete)
  router.write("POST /cases/:id/juniors", add_junior)
  router.write("DELETE /cases/:id/juniors/:junior", remove_junior)
  router.read("GET /cases/:id/outline", show_outline)
  router.with(http.Options { max_body: 2_000_000 }, group => {
    group.write("PUT /cases/:id/outline", set_outline)
  })
}

// A retry is sent the stored reply without `reply` being run, so this first checks that the caller
// is still on the case.
pub fn write_to_case(
  request: Request,
  caller: SignedIn<Text>,
  id: Str,
  reply: saved_state.Edit<State, Response>,
) -> Response {
  _ = database.state().seat(caller, id)
  database.write(request, caller, reply)
}

data NewCase is Json { title: Title }

fn open(caller: SignedIn<Text>, request: Request, new: NewCase) -> Response {
  database.write(request, caller, (state, tx) => {
    id = state.open_case(edit tx, new.title)
    Created(CaseSummary { id, title: new.title, role: :barrister }).respond()
  })
}

pub type PageSize = Int where 1 <= it <= 200
pub data WantedPage is http.Query { from: Text = "", limit: PageSize = 50 }

data CaseList { cases: List<CaseSummary>, next: Text? }
CaseList is Json { writes_null = true }

fn list(caller: SignedIn<Text>, request: Request, wanted: WantedPage) -> CaseList {
  database.read(request, state => {
    page = state.cases_of(caller, wanted.from, wanted.limit)
    CaseList { cases: page.items, next: page.next }
  })
}

data Person is Json { id: Text, name: Text }
data CaseDetails is Json { id: Text, title: Text, barrister: Person, juniors: List<Person> }

// A member who has deleted their account is briefly still on their cases, but isn't found here.
fn find_person(id: Str) -> Person? { Person { id, name: (try database.members().get(id)).name } }

fn show(caller: SignedIn<Text>, request: Request, id: Str) -> CaseDetails {
  case = database.read(request, state => case_to_show(state, caller, id))
  CaseDetails {
    id,
    title: case.title,
    barrister: error.found(find_person(case.barrister)),
    juniors: case.juniors.filter_map(junior => find_person(junior)),
  }
}

pub fn case_to_show(state: State, caller: SignedIn<Text>, id: Str) -> Case {
  state.case(state.seat(caller, id))
}

fn delete(caller: SignedIn<Text>, request: Request, id: Str) -> Response {
  database.write(request, caller, (state, tx) => delete_reply(edit state, tx, id))
}

pub fn delete_reply(edit state: State, tx: Tx, id: Str) -> Response {
  state.delete_case(state.seat_to(tx, id, :lead))
  http.empty(204)
}

data NewJunior is Json { name: Text }

fn add_junior(caller: SignedIn<Text>, request: Request, id: Str, new: NewJunior) -> Response {
  write_to_case(request, caller, id, (state, tx) => add_junior_reply(edit state, tx, id, new.name))
}

pub fn add_junior_reply(edit state: State, tx: Tx, id: Str, name: Str) -> Response {
  seat = state.seat_to(tx, id, :lead)
  member = tx.members.by_name(name)
    else fail error.bad_request("Nobody has joined by that name.", code: "no_such_member")
  state.add_junior(seat, member.id)
  Created(Person { id: member.id, name: member.name }).respond()
}

fn remove_junior(caller: SignedIn<Text>, request: Request, id: Str, junior: Str) -> Response {
  database.write(request, caller, (state, tx) => remove_junior_reply(edit state, tx, id, junior))
}

// Any junior may leave, but only the barrister may remove someone else.
pub fn remove_junior_reply(edit state: State, tx: Tx, id: Str, junior: Str) -> Response {
  seat = state.seat_to(tx, id, if junior == tx.user_id { :follow } else { :lead })
  state.remove_junior(seat, junior)
  http.empty(204)
}

fn show_outline(caller: SignedIn<Text>, request: Request, id: Str) -> Draft {
  database.read(request, state => outline_reply(state, caller, id))
}

pub fn outline_reply(state: State, caller: SignedIn<Text>, id: Str) -> Draft {
  state.outline(state.seat(caller, id)).to_draft()
}

fn set_outline(caller: SignedIn<Text>, request: Request, id: Str, draft: Draft) -> Response {
  outline = Outline(draft)
  write_to_case(request, caller, id, (state, tx) => set_outline_reply(edit state, tx, id, outline))
}

pub fn set_outline_reply(edit state: State, tx: Tx, id: Str, outline: Outline) -> Response {
  state.set_outline(state.seat_to(tx, id, :lead), outline)
  http.empty(204)
}
