// A service that prompts a barrister's next topic from the answers just given. NOTES.md lists the
// rules that must always hold, and README.md says what checks each of them.

import cores
import settings
import system
import server/account
import server/auth
import server/config
import server/http
import server/members
import server/saved_state
import ./accounts
import ./cases
import ./examination
import ./hearing
import ./join_code { JoinCode }
import ./privacy
import ./reports
import ./state { database }

// No route can finish with a witness except the one that sends the warning.
claim never uses hearing.Hearing.finish except [examination.finish_reply]

// A stored reply is only sent again to someone who is still on its case. The other three have
// nothing to give away: one repeats the title that it was sent, and the removals' replies are
// empty.
claim never uses saved_state.Database.write except [
  cases.write_to_case,
  cases.open,
  cases.delete,
  cases.remove_junior,
]

// Only the route that checks the join code can sign anyone up.
claim never uses account.sign_up_with_rules except [accounts.join]
claim never uses members.add_account

fn add_routes(edit router: http.Router<Text>) {
  accounts.add_routes(edit router)
  cases.add_routes(edit router)
  examination.add_routes(edit router)
  reports.add_routes(edit router)
  router.health("/healthz", () => true)
}

fn sign_in(request: http.SignInRequest) -> auth.SignIn<Text> {
  members.identify_caller(request, database.members())
}

// HOSTS lists the names that the server answers to, and DATA is the folder for its data. If
// JOIN_CODE is set, nobody can join without it.
fn main() {
  system.private_file_modes()  // so that this machine's other users can't read what it saves
  host = settings.host("HOST") else "127.0.0.1"
  port = settings.port("PORT") else 8080
  join_code = JoinCode.from_settings()

  http_config = http.Config {
    max_body: 65_536,
    logged_params: ["id"],  // The log shows each write's :id, so it mustn't be a secret.
  }

  // Check the settings first, since opening the data may upgrade it, and that can't be undone.
  http_config.validate(host)
  with saved_state.Store = database.open(), settings.Given = settings.give(join_code) {
    // Up to four cores serve requests. They share what's provided above, and each has its own
    // copy of anything that's created inside this call.
    cores.each(config.core_count(port), _ => {
      http.serve(
        host,
        port,
        http_config,
        sign_in,
        http.coded_errors,
        add_routes,
        store: database.upkeep(),
      )
    })
  }
}
