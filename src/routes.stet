// The routes for arranging and playing matches.
import error
import json { Json }
import server/http { Created, Reply, Request, Response, SignedIn }
import server/saved_state { Tx }
import server/verbs { Verbs }
import ./matches { Match, Person, Refusal }
import ./state { database }

pub fn add_routes(edit router: http.Router<Text>) { router.write("POST /matches", create) }

data NewMatch is Json { red: List<Text>, blue: List<Text> }
data MatchId is Json { id: Text }

fn create(caller: SignedIn<Text>, request: Request, new: NewMatch) -> Response {
  database.write(request, caller, (state, tx) => {
    red = new.red.map(name => find_person(tx, name))
    blue = new.blue.map(name => find_person(tx, name))
    contest = Match(tx.user_id, red, blue) catch refusal { fail to_error(refusal) }
    Created(MatchId { id: state.add_match(edit tx, contest) }).respond()
  })
}

fn find_person(tx: Tx, name: Str) -> Person {
  member = tx.members.by_name(name) else fail to_error(:unknown_name)
  Person { id: member.id, name: member.name }
}

fn to_error(refusal: Refusal) -> error.Error {
  error.new(refusal.status, "{refusal.message}", code: "{refusal}")
}
