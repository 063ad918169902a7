// Signing up, logging in and leaving.
import error
import settings
import server/account
import server/http { Anyone, NoLimit, Request, Response, SignedIn }
import server/members
import server/verbs { Verbs }
import ./join_code { JoinCode }
import ./state { database, State }

pub fn add_routes(edit router: http.Router<Text>) {
  router.write("POST /logout", log_out)

  // These hash a password, so they get a longer time limit.
  router.with(members.slow, group => {
    group.write("POST /join", join)
    group.write("POST /login", log_in)
    group.write("DELETE /me", leave)
  })

  // A barrister's cases can be too many to delete in one change.
  database.background(edit router, operator => {
    members.clean_up_removed(operator, database, State.forget_member)
  })
}

// server/members limits sign-ups and logins itself.
fn join(_: Anyone<NoLimit>, request: Request) -> Response {
  claim before members.sign_up_by_name(_, _) { JoinCode.admits returned true }

  // This comes before the body is read, so that a stranger can't learn which names are taken. A
  // header that's sent twice is no code.
  sent = (request.header_bytes("join-code") catch error.Error { status: 400, .. } { none }) else []
  if not settings.Given<JoinCode>.get().admits(sent) {
    fail error.forbidden("Joining needs the right Join-Code header.", code: "bad_join_code")
  }

  members.sign_up_by_name(request, database)
}

fn log_in(_: Anyone<NoLimit>, request: Request) -> Response {
  members.log_in_by_name(request, database)
}

fn log_out(caller: SignedIn<Text>, request: Request) -> Response {
  members.log_out(request, caller, database)
}

// Ten minutes after logging in, a member has to send their password to do this.
fn leave(caller: SignedIn<Text>, request: Request) -> Response {
  password = account.password_if_sent(request)
  members.delete_account(request, caller, password, database, password_grace: 600s)
}
