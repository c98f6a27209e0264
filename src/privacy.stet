// Proves that the replies about a match give away nothing that's hidden from the caller. Nothing
// calls this code, and `stet prove` proves it.
part of routes

// A request that names a match is a visit, or an action that's sent through `act` or `withdraw`.
// The proofs cover every action both ways, so it doesn't matter which its handler calls.
pub type MatchRequest = visit | act(Action) | withdraw(Action)

// Every change that a request can make to a match, with its inputs. Add a case for each new route.
pub type Action =
  | accept(usual: Person?)
  | leave
  | set_assistant(Person?)
  | stop_assisting
  | choose(step: Int, option: Int)
  | take_shortcut(step: Int, name: Text)
  | go_back(step: Int)
  | release(step: Int)

fn perform(edit contest: Match, user_id: Str, action: Action) {
  match action {
    :accept(usual) => contest.accept(user_id, usual)
    :leave => contest.leave(user_id)
    :set_assistant(person) => contest.set_assistant(user_id, person)
    :stop_assisting => contest.stop_assisting(user_id)
    :choose(step, option) => contest.choose(user_id, step, option)
    :take_shortcut(step, name) => contest.take_shortcut(user_id, step, name)
    :go_back(step) => contest.go_back(user_id, step)
    :release(step) => contest.release(user_id, step)
  }
}

type Outcome = visited(Visit) | no_content | refused(error.Error)

// This makes the same calls as the handlers do.
fn outcome_of(
  edit state: State,
  caller: SignedIn<Text>,
  tx: Tx,
  id: Str,
  request: MatchRequest,
) -> Outcome {
  reporting_refusals(() => match request {
    :visit => Outcome.visited(visit_to(state, caller, id))
    :act(action) => :visited(
      visit_after(edit state, tx, id, (contest, _, _) => perform(edit contest, tx.user_id, action))
    )
    :withdraw(action) => {
      state.withdraw(tx, id, contest => perform(edit contest, tx.user_id, action))
      :no_content
    }
  }) catch refusal {
    :refused(refusal)
  }
}

// An outsider gets the same refusal whatever is stored under that id, even if nothing is.
pub fn outsiders_learn_nothing(
  edit one: State,
  edit another: State,
  caller: SignedIn<Text>,
  tx: Tx,
  id: Str,
  request: MatchRequest,
) -> ProofOnly<Bool> fails nothing {
  proved require tx.user_id == caller.id
  proved require one.visible_to(caller.id, id) is none and another.visible_to(caller.id, id) is none
  claim result

  first = outcome_of(edit one, caller, tx, id, request)
  second = outcome_of(edit another, caller, tx, id, request)
  proof_only(first is :refused(_) and identical(first, second))
}

// Two matches that may differ in their choices and their step, where the viewer is neither the
// player who's up nor their assistant. Nothing is chosen while a match is still inviting.
pub spec fn differ_only_in_hidden_throw(contest: Match, twin: Match, viewer_id: Str) -> Bool {
  contest.seats == twin.seats
    and contest.game == twin.game
    and contest.stage() != :inviting
    and not contest.may_prepare(viewer_id)
}

// Neither a visit nor a list shows the viewer any difference between them.
pub proof fn a_prepared_throw_is_not_shown(id: Str, contest: Match, twin: Match, viewer_id: Str) {
  require differ_only_in_hidden_throw(contest, twin, viewer_id)

  claim Summary(id, contest, viewer_id) == Summary(id, twin, viewer_id)
  claim if Visit(id, contest, viewer_id) returns first
      and Visit(id, twin, viewer_id) returns second {
    first == second
  }
}

// Nor does trying something. It's refused in the same way in both, or leaves the throw as hidden as
// it was.
pub fn a_prepared_throw_cannot_be_probed(
  edit contest: Match,
  edit twin: Match,
  viewer_id: Str,
  action: Action,
) -> ProofOnly<Bool> fails nothing {
  proved require differ_only_in_hidden_throw(contest, twin, viewer_id)
  claim result

  first = refusal_of(edit contest, viewer_id, action)
  second = refusal_of(edit twin, viewer_id, action)
  proof_only(first == second and differ_only_in_hidden_throw(contest, twin, viewer_id))
}

fn refusal_of(edit contest: Match, user_id: Str, action: Action) -> Refusal? {
  perform(edit contest, user_id, action) catch refusal { return refusal }
  none
}
