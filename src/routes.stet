// The routes for arranging and playing matches.
part privacy

import error
import json { Json }
import server/http { Created, Reply, Request, Response, SignedIn }
import server/saved_state { Tx }
import server/verbs { Verbs }
import ./games { EndCount }
import ./matches { Match, Person, Role }
import ./refusals { Refusal }
import ./state { database, State }
import ./visits { Summary, Visit }

pub fn add_routes(edit router: http.Router<Text>) {
  router.write("POST /matches", create)
  router.read("GET /matches", list)
  router.read("GET /matches/:id", visit)
  router.write("POST /matches/:id/leave", leave)
  router.write("POST /matches/:id/accept", accept)
  router.write("PUT /matches/:id/assistant", name_assistant)
  router.write("DELETE /matches/:id/assistant", dismiss_assistant)
  router.write("POST /matches/:id/stop-assisting", stop_assisting)
  router.write("POST /matches/:id/choose", choose)
  router.write("POST /matches/:id/shortcut", take_shortcut)
  router.write("POST /matches/:id/back", go_back)
  add_release_route(edit router)

  router.read("GET /me/assistant", show_usual_assistant)
  router.write("PUT /me/assistant", name_usual_assistant)
  router.write("DELETE /me/assistant", clear_usual_assistant)
}

// src/main.stet lets only this function throw, so add no other route here.
pub fn add_release_route(edit router: http.Router<Text>) {
  router.write("POST /matches/:id/release", release)
}

data NewMatch is Json { red: List<Text>, blue: List<Text>, ends: EndCount = 4 }

fn create(caller: SignedIn<Text>, request: Request, new: NewMatch) -> Response {
  save(caller, request, (state, tx) => {
    red = new.red.map(name => find_person(tx, name))
    blue = new.blue.map(name => find_person(tx, name))
    usual = state.usual_assistant_of(tx.user_id, tx.members)
    contest = Match(tx.user_id, red, blue, new.ends, usual)
    id = state.add_match(edit tx, contest)
    Created(Visit(id, contest, tx.user_id)).respond()
  })
}

type PageSize = Int where 1 <= it <= 100
data Wanted is http.Query { role: Role?, from: Text = "", limit: PageSize = 20 }

data MatchList { matches: List<Summary>, next: Text? }
MatchList is Json { writes_null = true }

fn list(caller: SignedIn<Text>, request: Request, wanted: Wanted) -> MatchList {
  database.read(request, state => {
    page = state.matches_for(caller, wanted.role, wanted.from, wanted.limit)
    MatchList {
      matches: page.items.map(((id, contest)) => Summary(id, contest, caller.id)),
      next: page.next,
    }
  })
}

fn visit(caller: SignedIn<Text>, request: Request, id: Str) -> Visit {
  database.read(request, state => visit_to(state, caller, id))
}

fn visit_to(state: State, caller: SignedIn<Text>, id: Str) -> Visit {
  Visit(id, state.match_for(caller, id), caller.id)
}

fn accept(caller: SignedIn<Text>, request: Request, id: Str) -> Response {
  act(caller, request, id, (contest, state, tx) => {
    contest.accept(tx.user_id, state.usual_assistant_of(tx.user_id, tx.members))
  })
}

fn leave(caller: SignedIn<Text>, request: Request, id: Str) -> Response {
  withdraw(caller, request, id, (contest, tx) => contest.leave(tx.user_id))
}

data NewAssistant is Json { name: Text }

fn name_assistant(
  caller: SignedIn<Text>,
  request: Request,
  id: Str,
  new: NewAssistant,
) -> Response {
  act(caller, request, id, (contest, _, tx) => {
    contest.set_assistant(tx.user_id, find_person(tx, new.name))
  })
}

fn dismiss_assistant(caller: SignedIn<Text>, request: Request, id: Str) -> Response {
  act(caller, request, id, (contest, _, tx) => contest.set_assistant(tx.user_id, none))
}

fn stop_assisting(caller: SignedIn<Text>, request: Request, id: Str) -> Response {
  withdraw(caller, request, id, (contest, tx) => contest.stop_assisting(tx.user_id))
}

data UsualAssistant { name: Text? }
UsualAssistant is Json { writes_null = true }

fn show_usual_assistant(caller: SignedIn<Text>) -> UsualAssistant {
  UsualAssistant { name: database.state().usual_assistant_of(caller.id, database.members())?.name }
}

fn name_usual_assistant(caller: SignedIn<Text>, request: Request, new: NewAssistant) -> Response {
  change_usual_assistant(caller, request, new.name)
}

fn clear_usual_assistant(caller: SignedIn<Text>, request: Request) -> Response {
  change_usual_assistant(caller, request, none)
}

fn change_usual_assistant(caller: SignedIn<Text>, request: Request, name: Str?) -> Response {
  save(caller, request, (state, tx) => {
    assistant = name.map(wanted => find_person(tx, wanted))
    state.set_usual_assistant(tx, assistant)
    http.json_of(200, UsualAssistant { name: assistant?.name })
  })
}

data Choice is Json { step: Int, option: Int }
data ShortcutChoice is Json { step: Int, name: Text }
data AtStep is Json { step: Int }

fn choose(caller: SignedIn<Text>, request: Request, id: Str, choice: Choice) -> Response {
  claim before Match.choose(_, _, step, option) { step == choice.step and option == choice.option }

  act(caller, request, id, (contest, _, tx) => {
    contest.choose(tx.user_id, choice.step, choice.option)
  })
}

fn take_shortcut(
  caller: SignedIn<Text>,
  request: Request,
  id: Str,
  choice: ShortcutChoice,
) -> Response {
  claim before Match.take_shortcut(_, _, step, name) { step == choice.step and name == choice.name }

  act(caller, request, id, (contest, _, tx) => {
    contest.take_shortcut(tx.user_id, choice.step, choice.name)
  })
}

fn go_back(caller: SignedIn<Text>, request: Request, id: Str, at: AtStep) -> Response {
  claim before Match.go_back(_, _, step) { step == at.step }

  act(caller, request, id, (contest, _, tx) => contest.go_back(tx.user_id, at.step))
}

fn release(caller: SignedIn<Text>, request: Request, id: Str, at: AtStep) -> Response {
  // It's the step that the player saw that is checked, and not whichever is current.
  claim before Match.release(_, _, step) { step == at.step }

  act(caller, request, id, (contest, _, tx) => contest.release(tx.user_id, at.step))
}

// Changes a match, and replies with a fresh visit to it.
inline fn act(
  caller: SignedIn<Text>,
  request: Request,
  id: Str,
  action: fn(edit Match, State, Tx) fails Refusal,
) -> Response {
  save(caller, request, (state, tx) => http.json_of(200, visit_after(edit state, tx, id, action)))
}

// This is apart from `act` so that privacy.stet can call it, as it does `visit_to`.
inline fn visit_after(
  edit state: State,
  tx: Tx,
  id: Str,
  action: fn(edit Match, State, Tx) fails Refusal,
) -> Visit {
  Visit(id, state.change_match(tx, id, action), tx.user_id)
}

// Leaves a match, or stops assisting in it. The reply has no visit, since the caller may now be an
// outsider.
inline fn withdraw(
  caller: SignedIn<Text>,
  request: Request,
  id: Str,
  action: fn(edit Match, Tx) fails Refusal,
) -> Response {
  save(caller, request, (state, tx) => {
    state.withdraw(tx, id, contest => action(edit contest, tx))
    http.empty(204)
  })
}

// Every route here that writes goes through this. A change that fails saves nothing.
inline fn save(
  caller: SignedIn<Text>,
  request: Request,
  change: fn(edit State, edit Tx) -> Response fails Refusal | error.Error,
) -> Response {
  database.write(request, caller, (state, tx) => {
    reporting_refusals(() => change(edit state, edit tx))
  })
}

inline fn reporting_refusals<T>(attempt: fn() -> T fails Refusal | error.Error) -> T {
  attempt() catch Refusal(refusal) { fail refusal.to_error() }
}

// `by_name` would leave out a name with an @, as an unconfirmed email address. Here it's just a
// name, and belongs to whoever took it first.
fn find_person(tx: Tx, name: Str) -> Person {
  member = tx.members.any_by_name(name) else fail Refusal.unknown_name
  Person { id: member.id, name: member.name }
}
