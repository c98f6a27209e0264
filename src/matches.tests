import ./drafts { options_for }
import ./helpers { people, person, straight, wild }
import ./rolling { Throw }

// --- Helpers ---

// A new match, which the first red player hosts. The sides' names are separated by spaces.
pub fn invited(red: Str, blue: Str, end_count: EndCount = 1) -> Match {
  Match(people(red)[0].id, people(red), people(blue), end_count, none)
}

// The same, once everyone has accepted.
pub fn started(red: Str, blue: Str, end_count: EndCount = 1) -> Match {
  var contest = invited(red, blue, end_count)
  for guest in people("{red} {blue}")[1..] { contest.accept(guest.id, none) }
  contest
}

// Ann is up, and Ada assists her.
pub fn assisted() -> Match {
  var pairs = started("ann cy", "bo di")
  pairs.set_assistant("ann", person("ada"))
  pairs
}

pub fn name_up(contest: Match) -> Text {
  contest.seats[contest.seat_up() else panic("nobody is up")].person()?.name
    else panic("the seat is empty")
}

pub fn prepare(edit contest: Match, id: Str, throw: Throw) {
  for option in options_for(throw) { contest.choose(id, contest.step, option) }
}

// Has whoever is up make this throw.
pub fn make(edit contest: Match, throw: Throw) {
  name = name_up(contest)
  prepare(edit contest, name, throw)
  contest.release(name, contest.step)
}

// A match of Ann and Cy against Bo and Di. If it's forfeited, it's blue that has left.
fn pairs_at(stage: Stage) -> Match {
  var pairs = invited("ann cy", "bo di")
  if stage == :called_off { pairs.leave("di") }
  if stage is :inviting | :called_off { return pairs }

  for guest in ["bo", "cy", "di"] { pairs.accept(guest, none) }
  for _ in 0..2 { make(edit pairs, straight()) }
  prepare(edit pairs, name_up(pairs), straight())
  if stage == :playing { return pairs }

  pairs.release(name_up(pairs), pairs.step)
  if stage == :forfeited {
    for name in ["bo", "di"] { pairs.leave(name) }
  }

  while pairs.stage() == :playing { make(edit pairs, wild) }
  pairs
}

// These make changes that no method of Match does, so that the store's rules can be tried on them.
pub fn with_seats(contest: Match, seats: Seats) -> Match {
  ids = seats.filter_map(seat => seat.person()?.id)
  if Set.of(ids).size != ids.size { panic("someone has two seats") }
  Match { ..contest, seats }
}

pub fn with_draft(contest: Match, draft: Draft) -> Match { Match { ..contest, draft } }

pub fn with_step(contest: Match, step: Size) -> Match { Match { ..contest, step } }

// --- Seats ---

test "the sides alternate, and only the host is seated at first" {
  pairs = Match("cy", people("ann cy"), people("bo di"), 4, none)
  expect pairs.seats.map(seat => seat.person()?.name else "") == ["ann", "bo", "cy", "di"]
  expect pairs.seats.map(seat => seat is :taken(_, _)) == [false, false, true, false]
}

test "a match needs equal sides of one to three different people, who include the host" {
  expect invited("ann cy", "bo") fails :uneven_sides
  expect Match("ann", [], [], 4, none) fails :uneven_sides
  expect invited("a b c d", "e f g h") fails :uneven_sides
  expect invited("ann", "ann") fails :named_twice
  expect Match("ann", people("bo"), people("cy"), 4, none) fails :host_not_named
}

test "play begins once everyone has accepted" {
  var pairs = invited("ann cy", "bo di", 4)
  for name in ["bo", "di", "cy"] {
    expect pairs.stage() == :inviting
    pairs.accept(name, none)
  }

  expect pairs.stage() == :playing
  expect pairs.accept(each("bo", "eve"), none) fails :not_invited
}

test "a match is called off if anyone leaves before it begins" {
  var pairs = invited("ann cy", "bo di")
  pairs.accept("cy", none)
  pairs.leave(each("cy", "bo"))
  expect pairs.stage() == :called_off and pairs.winner() is none
  expect pairs.accept("di", none) fails :not_invited
}

test "a teammate takes over from a player who leaves, and starts their own throw" {
  var pairs = assisted()
  prepare(edit pairs, "ada", straight())
  pairs.leave("ann")
  expect name_up(pairs) == "cy" and pairs.draft == Draft()
  expect not pairs.includes("ann") and not pairs.includes("ada")

  make(edit pairs, straight())
  for _ in 0..6 {
    expect name_up(pairs) == "cy"
    make(edit pairs, wild)
  }

  expect name_up(pairs) == "bo"
}

test "a teammate who takes over gets neither the leaver's shortcut nor their last throw" {
  var pairs = assisted()
  make(edit pairs, straight())
  pairs.take_shortcut("ada", pairs.step, "last")
  pairs.leave("ann")
  expect name_up(pairs) == "cy" and pairs.draft == Draft()
  expect pairs.take_shortcut("cy", pairs.step, "last") fails :no_such_option
}

test "someone else's leaving doesn't disturb a player who's choosing" {
  var pairs = assisted()
  prepare(edit pairs, "ann", straight())
  step = pairs.step
  leaver = each("ada", "cy", "bo")
  pairs.leave(leaver)
  expect not pairs.includes(leaver)
  expect pairs.release("ann", step) succeeds
}

test "a side forfeits once all its players have left, unless the match is already over" {
  var pairs = started("ann cy", "bo di")
  pairs.leave("ann")
  expect pairs.stage() == :playing
  pairs.leave("cy")
  expect pairs.stage() == :forfeited and pairs.winner() == :blue and pairs.seat_up() is none

  var singles = started("ann", "bo")
  for _ in 0..2 { make(edit singles, straight()) }
  for _ in 0..11 { make(edit singles, wild) }
  singles.leave("ann")
  expect singles.stage() == :finished and singles.winner() == :red
}

// --- Assistants ---

test "a usual assistant comes in with a host or a guest, unless they're on the other side" {
  (player, name) = (each("a", "b", "e", "f"), each("c", "d", "ada"))
  usual = person(name)
  host = each(player, "c", "d")
  var teams =
    Match(host, people("a c e"), people("b d f"), 1, if host == player { usual } else { none })
  if host != player { teams.accept(player, usual) }

  is_opponent = (player, name) is ("a" | "e", "d") | ("b" | "f", "c")
  for seat in teams.seats {
    expect seat.assistant()
      == if seat.person()?.id == player and not is_opponent { some(usual) } else { none }
  }
}

test "an assistant prepares the same throw as the player would, but can't release it" {
  var helped = assisted(), alone = assisted()
  prepare(edit helped, "ada", straight())
  expect helped.release("ada", helped.step) fails :only_the_player
  helped.release("ann", helped.step)
  make(edit alone, straight())
  expect helped == alone
}

test "a throw that the assistant has changed isn't released on the strength of an earlier look" {
  var pairs = assisted()
  prepare(edit pairs, "ann", straight())
  seen = pairs.step
  pairs.go_back("ada", seen)
  pairs.choose("ada", seen + 1, 3)
  expect pairs.release("ann", seen) fails :old_step
}

test "an assistant helps only their own player, and only until they're dismissed" {
  var pairs = assisted()
  pairs.set_assistant("cy", person("cal"))
  expect pairs.choose("cal", 0, 1) fails :not_your_turn
  expect pairs.set_assistant("ada", none) fails :not_a_player
  expect pairs.set_assistant("ann", person("ann")) fails :own_assistant

  pairs.set_assistant("ann", none)
  expect pairs.choose("ada", 0, 1) fails :not_your_turn
  expect not pairs.includes("ada")
}

test "an assistant stops for all their players at once, and keeps their own assistant" {
  var pairs = assisted()
  pairs.set_assistant("bo", person("ada"))
  pairs.set_assistant("cy", person("bo"))
  pairs.set_assistant("di", person("bo"))
  pairs.stop_assisting("bo")
  expect pairs.seats.map(seat => seat.assistant()?.name else "") == ["ada", "ada", "", ""]
  expect pairs.stop_assisting(each("bo", "ann", "eve")) fails :not_assisting
}

test "at any stage, an assistant who stops leaves the match as it was before they were named" {
  (stage, name) = (each(Stage.all), each("cy", "bo", "ada"))
  before = pairs_at(stage)
  var pairs = copy before
  pairs.set_assistant("ann", person(name))
  pairs.stop_assisting(name)
  expect pairs == before and pairs.stage() == stage
}

// --- Turns ---

test "teammates share their side's balls, and the jack moves along the seats" {
  var teams = started("a c e", "b d f", 3), order = List<Text>()
  while teams.stage() == :playing {
    order.push(name_up(teams))
    make(edit teams, if teams.game.end.court is none { straight() } else { wild })
  }

  expect order.chunks(13).map(end => end.join(""))
    == ["aaceacebdfbdf", "bbdfbdfaceace", "cceaceadfbdfb"]
}

test "the players stand in the middle boxes" {
  expect (started("a", "b").box_of(0), started("a", "b").box_of(1)) == (3, 4)
  expect (started("a c", "b d").box_of(0), started("a c", "b d").box_of(3)) == (2, 5)
  expect (started("a c e", "b d f").box_of(0), started("a c e", "b d f").box_of(5)) == (1, 6)
}

test "nobody can throw until everyone has accepted" {
  var early = invited("ann", "bo")
  expect early.choose("ann", 0, 1) fails :not_your_turn
}

// --- Presses ---

test "only the player who's up can choose, go back or release" {
  var pairs = started("ann cy", "bo di")
  prepare(edit pairs, "ann", straight())
  other = each("cy", "bo", "eve")
  expect pairs.choose(other, pairs.step, 1) fails :not_your_turn
  expect pairs.go_back(other, pairs.step) fails :not_your_turn
  expect pairs.release(other, pairs.step) fails :not_your_turn
}

test "a repeated press counts once, and an unfinished throw can't be released" {
  var singles = started("ann", "bo")
  expect singles.go_back("ann", 0) fails :nothing_chosen
  expect singles.choose("ann", 0, 6) fails :no_such_option
  singles.choose("ann", 0, 3)
  expect singles.choose("ann", 0, 3) fails :old_step
  expect singles.release("ann", 1) fails :not_ready
  singles.go_back("ann", 1)
  expect singles.go_back("ann", 1) fails :old_step
  expect singles.draft == Draft()
}

test "a shortcut that isn't on the current list is refused, though an old step comes first" {
  var singles = started("ann", "bo")
  make(edit singles, straight())
  name = each("knock", "left", "Jack", "jack ", "", "release")
  expect singles.take_shortcut("ann", 7, name) fails :old_step
  expect singles.take_shortcut("ann", 8, name) fails :no_such_option

  singles.take_shortcut("ann", 8, "jack")
  expect singles.take_shortcut("ann", 9, "last") fails :no_such_option
  expect singles.choose("ann", 9, 1) fails :no_such_option
}
