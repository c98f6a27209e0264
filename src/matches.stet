// A match as it's stored, and who is in it. Its parts say what each of them may do.
part matches/seats, matches/assistants, matches/turns, matches/presses

import json { Json }
import server/store
import ./court { Side }
import ./drafts { Draft }
import ./ends
import ./games { EndCount, Game }
import ./refusals { Refusal }
import ./rolling { ThrowingBox }
import ./shortcuts { Shortcut }

pub data Person { id: Text, name: Text }

// A seat is `declined` if its person left before play began, and `vacated` if they left later.
// Neither keeps their name.
pub type Seat = invited(Person) | taken(player: Person, assistant: Person?) | declined | vacated

pub fn Seat.person(self) -> Person? {
  match self {
    :invited(person) | :taken(person, _) => person
    :declined | :vacated => none
  }
}

pub fn Seat.is_taken(self) -> Bool { self is :taken(_, _) }

pub fn Seat.assistant(self) -> Person? {
  if self is :taken(_, assistant) { assistant } else { none }
}

// Seats run from left to right, and alternate between red and blue.
pub type Seats = List<Seat> where it.size == 2 or it.size == 4 or it.size == 6

// One player is up at a time, and `draft` is their throw. So nothing on the court can change while
// they choose.
//
// `step` goes up with each press, which is a choice, a shortcut, going back or a release, and when
// the player who's up leaves. A press has to quote it. That stops a repeated one from counting
// twice, and a throw from being released after it has changed.
pub type Match {
  pub readonly seats: Seats,
  pub readonly game: Game,
  pub readonly draft: Draft = Draft(),
  pub readonly step: Size = 0,
}
  // Nobody has two seats, so nobody plays against themselves or is left behind in one.
  claim every at, seat in @seats {
    every other in 0..at {
      seat.person() is none or seat.person()?.id != @seats[other].person()?.id
    }
  }

  // A step that's been shown with one throw or court is never current with another.
  claim every method {
    @step > old @step or (@step == old @step and @draft == old @draft and @game == old @game)
  }

  // Nothing but a release changes the court or the score, so a last choice never throws by itself.
  claim every method except [release] { @game == old @game }

pub Match is store.Row
pub Match is Equal

pub type Role = player | invited | assistant
pub Role is Json

pub spec fn Seat.gives_role(self, id: Str, role: Role) -> Bool {
  match role {
    :invited => self is :invited(guest) and guest.id == id
    :player => self is :taken(player, _) and player.id == id
    :assistant => self is :taken(_, some(assistant)) and assistant.id == id
  }
}

// Everyone who may see the match, by id.
pub fn Match.roles(self) -> List<(Text, Role)> {
  // The store's indexes are made from these, so they decide whose lists the match is in.
  claim every id: Text, role: Role {
    result.has((id, role)) == any seat in @seats { seat.gives_role(id, role) }
  }

  var roles = List<(Text, Role)>()
  for seat in @seats {
    if seat is :invited(person) { roles.push_unique((person.id, :invited)) }
    if seat is :taken(player, _) { roles.push_unique((player.id, :player)) }
    if seat.assistant() is some(assistant) { roles.push_unique((assistant.id, :assistant)) }
  }

  roles
}

pub fn Match.includes(self, id: Str) -> Bool {
  // The routes and the store's rules both call this, so only this claim would notice a slip in it.
  claim result == any seat in @seats {
    match seat {
      :invited(guest) => guest.id == id
      :taken(player, assistant) => player.id == id or assistant?.id == id
      :declined | :vacated => false
    }
  }

  @seats.any(seat => seat.person()?.id == id or seat.assistant()?.id == id)
}

spec fn Match.differs_only_in_seats(self, was: Match) -> Bool {
  @seats.size == was.seats.size and @game == was.game and @draft == was.draft and @step == was.step
}
