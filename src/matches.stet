// A match: who sits where, and what each of them may do.
import server/store

pub data Person { id: Text, name: Text }

pub type Seat = invited(Person) | taken(player: Person)

pub fn Seat.person(self) -> Person {
  match self {
    :invited(person) | :taken(person) => person
  }
}

// Seats run from left to right, and alternate between red and blue.
pub type Seats = List<Seat> where it.size == 2 or it.size == 4 or it.size == 6

pub type Match { pub readonly seats: Seats }
pub Match is store.Row
pub Match is Equal

pub table Refusal | status: u16 | message: Literal {
  uneven_sides    | 400         | "The sides need the same number of players: one, two or three."
  unknown_name    | 400         | "Nobody has joined under that name."
  named_twice     | 400         | "A player can be named only once."
  host_not_named  | 400         | "Name yourself on one of the sides."
}

// The host takes a seat at once, and everyone else is invited.
pub fn Match.new(host_id: Str, red: [Person], blue: [Person]) -> Match {
  if red.size != blue.size or not (1 <= red.size <= 3) { fail Refusal.uneven_sides }
  var people = List<Person>()
  for rank, person in red { people.extend([person, blue[rank]]) }

  ids = Set.of(people.map(person => person.id))
  if ids.size != people.size { fail Refusal.named_twice }
  if not ids.has(host_id) { fail Refusal.host_not_named }

  Match {
    seats: people.map(person => if person.id == host_id {
      Seat.taken(person)
    } else {
      Seat.invited(person)
    }),
  }
}

pub fn Match.has_player(self, id: Str) -> Bool {
  @seats.any(seat => seat is :taken(player) and player.id == id)
}
