// A match: who sits where, and what each of them may do.
import json { Json }
import server/store
import ./drafts { Draft }
import ./ends
import ./games { EndCount, Game }
import ./rolling { ThrowingBox }

pub data Person { id: Text, name: Text }

pub type Seat = invited(Person) | taken(player: Person, assistant: Person?)

pub fn Seat.person(self) -> Person {
  match self {
    :invited(person) | :taken(person, _) => person
  }
}

pub fn Seat.assistant(self) -> Person? {
  if self is :taken(_, assistant) { assistant } else { none }
}

// Seats run from left to right, and alternate between red and blue.
pub type Seats = List<Seat> where it.size == 2 or it.size == 4 or it.size == 6

// One player is up at a time, and `draft` is their throw. So nothing on the court can change while
// they choose.
//
// `step` goes up with each choice and release, and a request has to quote it. That stops a repeated
// press from counting twice, and a throw from being released after it has changed.
pub type Match {
  pub readonly seats: Seats,
  pub readonly game: Game,
  pub readonly draft: Draft = Draft(),
  pub readonly step: Size = 0,
}

pub Match is store.Row
pub Match is Equal

pub table Refusal | status: u16 | message: Literal {
  uneven_sides    | 400         | "The sides need the same number of players: one, two or three."
  unknown_name    | 400         | "Nobody has joined under that name."
  named_twice     | 400         | "A player can be named only once."
  host_not_named  | 400         | "Name yourself on one of the sides."
  not_invited     | 409         | "You have no open invitation to this match."
  not_your_turn   | 403         | "It isn't your turn."
  old_step        | 409         | "The throw has changed since you looked, so nothing was done. Look again."
  no_such_option  | 400         | "That option isn't on the list."
  nothing_chosen  | 409         | "There is no choice to go back on."
  not_ready       | 409         | "The throw isn't ready. Finish choosing first."
  not_a_player    | 403         | "Only a player who has accepted can choose an assistant."
  own_assistant   | 400         | "Your assistant has to be someone else."
  only_the_player | 403         | "An assistant can prepare a throw, but only the player can release it."
}

// The host takes a seat at once, and everyone else is invited.
pub fn Match.new(host_id: Str, red: [Person], blue: [Person], end_count: EndCount) -> Match {
  if red.size != blue.size or not (1 <= red.size <= 3) { fail Refusal.uneven_sides }
  var people = List<Person>()
  for rank, person in red { people.extend([person, blue[rank]]) }

  ids = Set.of(people.map(person => person.id))
  if ids.size != people.size { fail Refusal.named_twice }
  if not ids.has(host_id) { fail Refusal.host_not_named }

  Match {
    seats: people.map(person => if person.id == host_id {
      Seat.taken(person, none)
    } else {
      Seat.invited(person)
    }),
    game: Game(end_count),
  }
}

pub type Role = player | invited | assistant
pub Role is Json

// Everyone who may see the match, by id.
pub fn Match.roles(self) -> List<(Text, Role)> {
  var roles = List<(Text, Role)>()
  for seat in @seats {
    roles.push_unique((seat.person().id, if seat is :invited(_) { :invited } else { :player }))
    if seat.assistant() is some(assistant) { roles.push_unique((assistant.id, :assistant)) }
  }

  roles
}

pub fn Match.includes(self, id: Str) -> Bool {
  @seats.any(seat => seat.person().id == id or seat.assistant()?.id == id)
}

pub type Stage = inviting | playing | finished
pub Stage is Json

pub fn Match.stage(self) -> Stage {
  if @seats.any(seat => seat is :invited(_)) { return :inviting }
  if @game.is_over() { :finished } else { :playing }
}

pub fn Match.accept(edit self, id: Str) {
  at = @seats.find_where(seat => seat is :invited(person) and person.id == id)
    else fail Refusal.not_invited
  @seats[at] = :taken(@seats[at].person(), none)
}

// A player chooses their own assistant, or none. A throw that's being prepared stays as it is.
pub fn Match.set_assistant(edit self, id: Str, take assistant: Person?) {
  at = @seats.find_where(seat => seat is :taken(player, _) and player.id == id)
    else fail Refusal.not_a_player
  if assistant?.id == id { fail Refusal.own_assistant }
  @seats[at] = :taken(@seats[at].person(), assistant)
}

// The players take the middle boxes.
pub fn Match.box_of(self, seat: Size) -> ThrowingBox { 4 - @seats.size / 2 + seat }

// The seat of the player who's up, while the match is being played.
pub fn Match.seat_up(self) -> Size? {
  claim (result is not none) == (@stage() == :playing)
  claim if result is some(seat) {
    seat < @seats.size and @game.end.next_side() == ends.side_at(seat)
  }

  if @stage() != :playing { return none }
  side = try @game.end.next_side()
  rank = @game.end.rotation(side) % (@seats.size / 2)
  2 * rank + if side == :red { 0 } else { 1 }
}

pub fn Match.is_up(self, id: Str) -> Bool {
  @seat_up() is some(at) and @seats[at] is :taken(player, _) and player.id == id
}

pub fn Match.may_prepare(self, id: Str) -> Bool {
  @is_up(id) or (@seat_up() is some(at) and @seats[at].assistant()?.id == id)
}

pub fn Match.choose(edit self, id: Str, step: Int, option: Int) {
  @check_preparer(id, step)
  @draft = @draft.with_choice(option) else fail Refusal.no_such_option
  @step += 1
}

pub fn Match.go_back(edit self, id: Str, step: Int) {
  @check_preparer(id, step)
  @draft = @draft.without_last_choice() else fail Refusal.nothing_chosen
  @step += 1
}

fn Match.check_preparer(self, id: Str, step: Int) {
  if not @may_prepare(id) { fail Refusal.not_your_turn }
  if step != @step { fail Refusal.old_step }
}

// This can't read a clock or a random number, so the choices alone decide where the ball goes.
pub fn Match.release(edit self, id: Str, step: Int) uses nothing {
  if @may_prepare(id) and not @is_up(id) { fail Refusal.only_the_player }
  @check_preparer(id, step)
  throw = @draft.throw() else fail Refusal.not_ready
  seat = @seat_up() else panic("a player is up")
  @game.play(seat, @box_of(seat), throw)
  @draft = Draft()
  @step += 1
}
