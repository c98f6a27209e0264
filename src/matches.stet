// A match: who sits where, and what each of them may do.
import json { Json }
import server/store
import ./games { EndCount, Game }

pub data Person { id: Text, name: Text }

pub type Seat = invited(Person) | taken(player: Person)

pub fn Seat.person(self) -> Person {
  match self {
    :invited(person) | :taken(person) => person
  }
}

// Seats run from left to right, and alternate between red and blue.
pub type Seats = List<Seat> where it.size == 2 or it.size == 4 or it.size == 6

pub type Match { pub readonly seats: Seats, pub readonly game: Game }
pub Match is store.Row
pub Match is Equal

pub table Refusal | status: u16 | message: Literal {
  uneven_sides    | 400         | "The sides need the same number of players: one, two or three."
  unknown_name    | 400         | "Nobody has joined under that name."
  named_twice     | 400         | "A player can be named only once."
  host_not_named  | 400         | "Name yourself on one of the sides."
  not_invited     | 409         | "You have no open invitation to this match."
}

// The host takes a seat at once, and everyone else is invited.
pub fn Match.new(host_id: Str, red: [Person], blue: [Person], end_count: EndCount) -> Match {
  if red.size != blue.size or not (1 <= red.size <= 3) { fail Refusal.uneven_sides }
  var people = List<Person>()
  for rank, person in red { people.extend([person, blue[rank]]) }

  ids = Set.of(people.map(person => person.id))
  if ids.size != people.size { fail Refusal.named_twice }
  if not ids.has(host_id) { fail Refusal.host_not_named }

  Match {
    seats: people.map(person => if person.id == host_id {
      Seat.taken(person)
    } else {
      Seat.invited(person)
    }),
    game: Game(end_count),
  }
}

pub type Role = player | invited
pub Role is Json

// Everyone who may see the match, by id.
pub fn Match.roles(self) -> List<(Text, Role)> {
  @seats.map(seat => match seat {
    :invited(person) => (person.id, Role.invited)
    :taken(player) => (player.id, Role.player)
  })
}

pub fn Match.includes(self, id: Str) -> Bool { @seats.any(seat => seat.person().id == id) }

pub type Stage = inviting | playing | finished
pub Stage is Json

pub fn Match.stage(self) -> Stage {
  if @seats.any(seat => seat is :invited(_)) { return :inviting }
  if @game.is_over() { :finished } else { :playing }
}

pub fn Match.accept(edit self, id: Str) {
  at = @seats.find_where(seat => seat is :invited(person) and person.id == id)
    else fail Refusal.not_invited
  @seats[at] = :taken(@seats[at].person())
}
