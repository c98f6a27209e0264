// These tests break each rule in `State.rules` on purpose. The routes never do, so nothing else
// would notice if a rule were weakened or removed.
import ./helpers { person, straight, wild }
import ./matches {
  Person, assisted, invited, make, prepare, started, with_draft, with_seats, with_step,
}
import ./rolling { Throw }

fn invitation() -> Match { invited("ann", "bo") }

fn keeps_rules(user_id: Str, before: State, after: State) -> Bool {
  var tx = saved_state.fake_tx(user_id, Moment.epoch())
  saved_state.run_rules(before, after, edit tx)
  tx.broken_rule is none
}

// Returns whether the rules let this user turn `was` into `now`.
fn is_allowed(user_id: Str, was: Match?, now: Match?) -> Bool {
  var before = State {}
  if was is some(contest) { before.matches.put("m", contest) }
  var after = copy before
  if now is some(contest) { after.matches.put("m", contest) } else { after.matches.remove("m") }
  keeps_rules(user_id, before, after)
}

test "only the people in a match can change it" {
  expect is_allowed("ann", none, invitation())
  expect not is_allowed("eve", none, invitation())
  expect not is_allowed("eve", invitation(), none)
}

test "a member plays in at most 1,000 matches, however many they're invited to" {
  var before = State {}
  for number in 0..1_000 { before.matches.put("{number}", invitation()) }

  (host, guest) = each(("ann", "bo"), ("bo", "ann"))
  var after = copy before, tx = saved_state.fake_tx(host, Moment.epoch())
  _ = after.add_match(edit tx, invited(host, guest))
  saved_state.run_rules(before, after, edit tx)
  expect (tx.broken_rule is none) == (host == "bo")
}

// Ann, Bo, Cy and Di play in `assisted()`, and Ada assists Ann. Eve has nothing to do with it.
const everyone: List<Text> = ["ann", "bo", "cy", "di", "ada", "eve"]

fn allowed_for(was: Match?, now: Match?) -> List<Text> {
  everyone.filter(user_id => is_allowed(user_id, was, now))
}

fn with_seat(contest: Match, at: Size, seat: Seat) -> Match {
  var seats: List<Seat> = copy contest.seats
  seats[at] = seat
  with_seats(contest, seats)
}

// Who may put this in the place of Ann's seat.
fn may_reseat_ann(seat: Seat) -> List<Text> {
  allowed_for(assisted(), with_seat(assisted(), 0, seat))
}

test may_reseat_ann {
  :vacated                             => ["ann"]
  :declined                            => []
  :taken(person("ann"), person("bo"))  => ["ann"]
  :taken(person("ann"), none)          => ["ann", "ada"]
  :taken(person("ada"), none)          => []
  :taken(person("eve"), person("ada")) => []
  :taken(Person { id: "ann", name: "bo" }, person("ada")) => []
  :invited(person("ann"))              => []
}

test "only a guest can answer their invitation" {
  answer = each(Seat.taken(person("bo"), none), Seat.declined)
  expect allowed_for(invitation(), with_seat(invitation(), 1, answer)) == ["bo"]
}

test "an invitation can't be handed on" {
  stand_in = each(Seat.taken(person("eve"), none), Seat.invited(person("eve")))
  expect allowed_for(invitation(), with_seat(invitation(), 1, stand_in)).is_empty()
}

test "a seat that was given up stays empty" {
  was = with_seat(assisted(), 2, each(Seat.vacated, Seat.declined))
  expect allowed_for(was, with_seat(was, 2, :taken(person(each("cy", "ada")), none))).is_empty()
}

test "seats can't be swapped, added or taken away" {
  (pairs, singles) = (started("ann cy", "bo di"), started("ann", "bo"))
  expect allowed_for(pairs, started("cy ann", "bo di")).is_empty()
  expect allowed_for(pairs, singles).is_empty() and allowed_for(singles, pairs).is_empty()
}

test "the loser can leave a finished match, but can't call it off" {
  var lost = started("ann", "bo")
  for _ in 0..2 { make(edit lost, straight()) }
  for _ in 0..11 { make(edit lost, wild) }
  expect lost.winner() == :red
  expect allowed_for(lost, with_seat(lost, 1, :vacated)) == ["bo"]
  expect allowed_for(lost, with_seat(lost, 1, :declined)).is_empty()
}

test "a new match is unplayed, and seats only its host" {
  expect allowed_for(none, invitation()) == ["ann"]
  expect allowed_for(none, started("ann", "bo")).is_empty()

  var begun = started("ann", "bo")
  if each(true, false) {
    make(edit begun, straight())
  } else {
    prepare(edit begun, "ann", straight())
  }

  expect allowed_for(none, with_seats(begun, invitation().seats)).is_empty()
}

fn prepared(throw: Throw) -> Match {
  var contest = assisted()
  prepare(edit contest, "ann", throw)
  contest
}

fn released(throw: Throw) -> Match {
  var contest = assisted()
  make(edit contest, throw)
  contest
}

test "only the player who's up can change the court or the score" {
  (was, now) = (prepared(straight()), released(straight()))
  expect is_allowed("ann", was, now)
  expect not is_allowed(each("ada", "cy", "bo"), was, now)
}

test "a last choice can't throw by itself" {
  var was = prepared(straight())
  was.go_back("ann", was.step)
  expect allowed_for(was, with_step(released(straight()), was.step + 2)).is_empty()
  expect allowed_for(assisted(), released(straight())).is_empty()
}

test "a release makes the throw that was prepared, and uses it up" {
  was = prepared(straight())
  expect allowed_for(was, released(wild)).is_empty()
  expect allowed_for(was, with_draft(released(straight()), was.draft)).is_empty()
}

test "the step moves on with the throw, and never back" {
  was = prepared(straight())
  now = each(released(straight()), prepared(wild))
  expect allowed_for(was, with_step(now, was.step)).is_empty()
  expect allowed_for(was, with_step(was, was.step - 1)).is_empty()
  expect allowed_for(was, with_step(was, was.step + 1)) == ["ann", "ada"]
}

test "only the player or their assistant can change a prepared throw" {
  was = assisted()
  var now = copy was
  prepare(edit now, "ann", straight())
  expect is_allowed("ann", was, now) and is_allowed("ada", was, now)
  expect not is_allowed(each("cy", "bo"), was, now)
}

test "a prepared throw never passes to another player" {
  was = prepared(straight())
  expect allowed_for(was, with_seat(was, 0, :vacated)).is_empty()

  var left = copy was
  left.leave("ann")
  expect allowed_for(was, left) == ["ann"]
}

test "a match is kept until its last player leaves" {
  expect is_allowed("ann", invitation(), none)
  expect not is_allowed("bo", invitation(), none) and not is_allowed("ann", assisted(), none)
}

// Who may change Ann's usual assistant from `was` to `now`.
fn may_change_anns_usual(was: Str?, now: Str?) -> List<Text> {
  var before = State {}
  if was is some(id) { before.usual_assistants.put("ann", id) }
  var after = copy before
  after.usual_assistants.remove("ann")
  if now is some(id) { after.usual_assistants.put("ann", id) }
  everyone.filter(user_id => keeps_rules(user_id, before, after))
}

test may_change_anns_usual {
  none, "ada" => ["ann"]
  "ada", "bo" => ["ann"]
  "ada", none => ["ann", "ada"]
  none, "ann" => []
}

test "a player starts with no assistant but their usual one, and never an opponent" {
  pairs = invited("ann cy", "bo di")
  (usual, brought) = (each("ada", "cy", "di"), each("ada", "cy", "di"))
  (player, at, opponent) = each(("ann", 0, "di"), ("bo", 1, "cy"))

  var before = State {}
  before.usual_assistants.put(player, usual)
  if player == "bo" { before.matches.put("m", pairs) }
  var after = copy before
  after.matches.put("m", with_seat(pairs, at, :taken(person(player), person(brought))))
  expect keeps_rules(player, before, after) == (brought == usual and brought != opponent)
}

test "a player with no usual assistant starts with none" {
  expect allowed_for(none, with_seat(invitation(), 0, :taken(person("ann"), person("ada"))))
    .is_empty()
  expect allowed_for(invitation(), with_seat(invitation(), 1, :taken(person("bo"), person("ada"))))
    .is_empty()
}

test "a player can't change their usual assistant along with a match" {
  var before = State {}
  before.matches.put("m", assisted())
  var after = copy before
  after.matches.put("m", with_seat(assisted(), 0, :taken(person("ann"), person("eve"))))
  expect keeps_rules("ann", before, after)
  after.usual_assistants.put("ann", "eve")
  expect not keeps_rules("ann", before, after)
}

// Ada is the usual assistant of Ann and Cy, but assists only Ann here. Returns who may leave Ann
// with no assistant in the match, while clearing the usual assistants of these players.
fn may_unseat_ada_and_clear(player_ids: Str) -> List<Text> {
  var before = State {}
  before.matches.put("m", assisted())
  for id in ["ann", "cy"] { before.usual_assistants.put(id, "ada") }
  var after = copy before
  after.matches.put("m", with_seat(assisted(), 0, :taken(person("ann"), none)))
  for id in player_ids.words() { after.usual_assistants.remove(id) }
  everyone.filter(user_id => keeps_rules(user_id, before, after))
}

test may_unseat_ada_and_clear {
  ""       => ["ann"]
  "ann"    => ["ada"]
  "cy"     => []
  "ann cy" => []
}

test "a deleted account is nobody's usual assistant, even before its rows are removed" {
  var state = State {}
  state.usual_assistants.put("ann", "ada")
  expect state.usual_assistant_of("ann", saved_state.fake_tx("ann", Moment.epoch()).members) is none
}

test "a removed member leaves every match, however many they were invited to" {
  var state = State {}, tx = saved_state.fake_tx("bo", Moment.epoch())
  for number in 0..450 { state.matches.put("{number}", invitation()) }
  while state.remove_member(edit tx, "bo") {}
  expect state.matches.size() == 450
  expect state.matches.all().values().all(contest => not contest.includes("bo"))
}

test "a removed member has no usual assistant and is nobody's, however many named them" {
  var state = State {}, tx = saved_state.fake_tx("bo", Moment.epoch())
  for number in 0..450 { state.usual_assistants.put("{number}", "bo") }
  for player_id in ["ann", "bo"] { state.usual_assistants.put(player_id, "ada") }
  while state.remove_member(edit tx, "bo") {}
  expect state.usual_assistants.all().keys() == ["ann"]
}
