// A server for correspondence boccia. NOTES.md lists the rules that must always hold.

import cores
import settings
import system
import server/account
import server/auth
import server/config
import server/http
import server/members
import server/saved_state
import ./accounts
import ./games
import ./matches
import ./names
import ./routes
import ./state { database }

// No other route can throw, and there's no way round the checks in `Match.release`.
claim never uses matches.Match.release except [routes.add_release_route]
claim never uses games.Game.play except [matches.Match.release]

// No route can sign someone up with a password unless their name has passed the rules.
claim before members.sign_up_and_log_in(_, login, _, _) { names.fault_in(login.name) is none }
claim never uses account.sign_up_with_rules except [members.sign_up_and_log_in]

// Deleting an account asks for its password, however recent the login.
claim before members.delete_account(_, _, _, _, grace) { grace == 0s }

fn add_routes(edit router: http.Router<Text>) {
  accounts.add_routes(edit router)
  routes.add_routes(edit router)
  router.health("/healthz", () => true)
}

fn sign_in(request: http.SignInRequest) -> auth.SignIn<Text> {
  members.identify_caller(request, database.members())
}

// HOSTS lists the names that the server answers to, and DATA is the folder for its data.
fn main() {
  system.private_file_modes()  // so that this machine's other users can't read what it saves
  host = settings.host("HOST") else "127.0.0.1"
  port = settings.port("PORT") else 8080

  http_config = http.Config {
    max_body: 65_536,
    // A reply that was kept for an idempotency key could be fetched after leaving the match.
    max_kept_response: 0,
    logged_params: ["id"],  // The log shows each write's :id, so it mustn't be a secret.
  }

  // Check the settings first, since opening the data may upgrade it, and that can't be undone.
  http_config.validate(host)
  with saved_state.Store = database.open() {
    // Up to four cores serve requests. They share what's provided above, and each has its own
    // copy of anything that's created inside this call.
    cores.each(config.core_count(port), _ => {
      http.serve(
        host,
        port,
        http_config,
        sign_in,
        http.coded_errors,
        add_routes,
        store: database.upkeep(),
      )
    })
  }
}
