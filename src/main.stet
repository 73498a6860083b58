// A setup guide for tray robots: it proposes trial drives until every table of a restaurant has a
// proven way out and back. NOTES.md lists the rules that must always hold.

import cores
import settings
import system
import server/auth
import server/config
import server/http
import server/members
import server/private_rows
import server/saved_state
import ./access
import ./accounts
import ./join_code { JoinCode }
import ./privacy
import ./restaurants
import ./setup
import ./state { database }

// A restaurant's rows can only be read through `admit`, which looks up the caller's role there, and
// by the rules and one index, which show them to nobody.
claim never uses private_rows.read_as except [access.admit, state.State.rules]
claim never uses private_rows.Private.read_for_index except [state.HistoryIndexes.add_keys]

// A request only opens an account once it has passed the check of the join code.
claim before members.sign_up_by_name(_, _) inside accounts.join { JoinCode.check returned _ }
claim never uses members.sign_up_by_name except [accounts.join]

fn add_routes(edit router: http.Router<Text>) {
  accounts.add_routes(edit router)
  restaurants.add_routes(edit router)
  setup.add_routes(edit router)
  router.health("/healthz", () => true)
}

fn sign_in(request: http.SignInRequest) -> auth.SignIn<Text> {
  members.identify_caller(request, database.members())
}

// HOSTS lists the names that the server answers to, and DATA is the folder for its data.
fn main() {
  system.private_file_modes()  // so that this machine's other users can't read what it saves
  host = settings.host("HOST") else "127.0.0.1"
  port = settings.port("PORT") else 8080

  http_config = http.Config {
    max_body: 65_536,
    calls_per_tenant: 32,   // So that one account's large reports can't crowd out the others.
    logged_params: ["id"],  // The log shows each write's :id, so it mustn't be a secret.
  }

  // Check the settings first, since opening the data may upgrade it, and that can't be undone.
  http_config.validate(host)
  code = JoinCode.from_settings()
  with saved_state.Store = database.open(), settings.Given = settings.give(code) {
    cores.each(config.core_count(port), _ => {
      http.serve(
        host,
        port,
        http_config,
        sign_in,
        http.coded_errors,
        add_routes,
        store: database.upkeep(),
      )
    })
  }
}
