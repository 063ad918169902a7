// The routes that show what follows from the answers so far. Each handler passes its inputs to a
// function of the State, which privacy.stet covers, so put any new logic there.
import server/http { Request, SignedIn }
import server/verbs { Verbs }
import ./closing { Closing }
import ./plan { Plan }
import ./progress { Progress }
import ./prompts { Prompt }
import ./state { database, State }

pub fn add_routes(edit router: http.Router<Text>) {
  router.read("GET /cases/:id/prompt", show_prompt)
  router.read("GET /cases/:id/plan", show_plan)
  router.read("GET /cases/:id/progress", show_progress)
  router.read("GET /cases/:id/closing", show_closing)
}

fn show_prompt(caller: SignedIn<Text>, request: Request, id: Str) -> Prompt {
  database.read(request, state => prompt_reply(state, caller, id))
}

pub fn prompt_reply(state: State, caller: SignedIn<Text>, id: Str) -> Prompt {
  seat = state.seat(caller, id)
  Prompt(state.evidence(seat), state.hearing(seat))
}

fn show_plan(caller: SignedIn<Text>, request: Request, id: Str) -> Plan {
  database.read(request, state => plan_reply(state, caller, id))
}

pub fn plan_reply(state: State, caller: SignedIn<Text>, id: Str) -> Plan {
  seat = state.seat(caller, id)
  Plan(state.evidence(seat), state.hearing(seat))
}

fn show_progress(caller: SignedIn<Text>, request: Request, id: Str) -> Progress {
  database.read(request, state => progress_reply(state, caller, id))
}

pub fn progress_reply(state: State, caller: SignedIn<Text>, id: Str) -> Progress {
  seat = state.seat(caller, id)
  Progress(state.evidence(seat), state.hearing(seat))
}

fn show_closing(caller: SignedIn<Text>, request: Request, id: Str) -> Closing {
  database.read(request, state => closing_reply(state, caller, id))
}

pub fn closing_reply(state: State, caller: SignedIn<Text>, id: Str) -> Closing {
  Closing(state.evidence(state.seat(caller, id)))
}
