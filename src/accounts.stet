// Signing up, logging in and out, and deleting an account.
import error
import server/account
import server/http { Anyone, NoLimit, Request, Response, SignedIn }
import server/members
import server/verbs { Verbs }
import ./names
import ./state { database, State }

pub fn add_routes(edit router: http.Router<Text>) {
  router.write("POST /logout", log_out)

  // These hash a password, so they get a longer time limit.
  router.with(members.slow, group => {
    group.write("POST /join", join)
    group.write("POST /login", log_in)
    group.write("DELETE /me", delete_account)
  })

  database.background(
    edit router,
    operator => members.clean_up_removed(operator, database, State.remove_member),
  )
}

// server/members limits these two itself.
fn join(_: Anyone<NoLimit>, request: Request) -> Response {
  typed = members.login_in(request, "name")

  // Logging in trims a name like this too.
  login = members.Login(typed.name.trim(), typed.password)
  if names.fault_in(login.name) is some(fault) {
    fail error.new(400, "{fault.message}", code: "bad_name")
  }

  members.sign_up_and_log_in(
    request,
    login,
    database,
    (_, member) => member.to_member().to_response(),
  )
}

fn log_in(_: Anyone<NoLimit>, request: Request) -> Response {
  members.log_in_by_name(request, database)
}

fn log_out(caller: SignedIn<Text>, request: Request) -> Response {
  members.log_out(request, caller, database)
}

// Devices are often shared, so even a member who has just logged in has to send their password.
fn delete_account(caller: SignedIn<Text>, request: Request) -> Response {
  password = account.password_if_sent(request)
  members.delete_account(request, caller, password, database, password_grace: 0s)
}
