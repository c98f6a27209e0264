// A match: who sits where, and what each of them may do.
part matches/turns, matches/presses

import json { Json }
import server/store
import ./court { Side }
import ./drafts { Draft }
import ./ends
import ./games { EndCount, Game }
import ./refusals { Refusal }
import ./rolling { ThrowingBox }
import ./shortcuts { Shortcut }

pub data Person { id: Text, name: Text }

// A seat is `declined` if its person left before play began, and `vacated` if they left later.
// Neither keeps their name.
pub type Seat = invited(Person) | taken(player: Person, assistant: Person?) | declined | vacated

pub fn Seat.person(self) -> Person? {
  match self {
    :invited(person) | :taken(person, _) => person
    :declined | :vacated => none
  }
}

pub fn Seat.is_taken(self) -> Bool { self is :taken(_, _) }

pub fn Seat.assistant(self) -> Person? {
  if self is :taken(_, assistant) { assistant } else { none }
}

// Seats run from left to right, and alternate between red and blue.
pub type Seats = List<Seat> where it.size == 2 or it.size == 4 or it.size == 6

// One player is up at a time, and `draft` is their throw. So nothing on the court can change while
// they choose.
//
// `step` goes up with each choice, shortcut and release, and a request has to quote it. That stops
// a repeated press from counting twice, and a throw from being released after it has changed.
pub type Match {
  pub readonly seats: Seats,
  pub readonly game: Game,
  pub readonly draft: Draft = Draft(),
  pub readonly step: Size = 0,
}
  // Nobody has two seats, so nobody plays against themselves or is left behind in one.
  claim every at, seat in @seats {
    every other in 0..at {
      seat.person() is none or seat.person()?.id != @seats[other].person()?.id
    }
  }

  // A step that's been shown with one throw or court is never current with another.
  claim every method {
    @step > old @step or (@step == old @step and @draft == old @draft and @game == old @game)
  }

  // Nothing but a release changes the court or the score, so a last choice never throws by itself.
  claim every method except [release] { @game == old @game }

pub Match is store.Row
pub Match is Equal

// The host takes a seat at once, with their `usual` assistant, and everyone else is invited.
pub fn Match.new(
  host_id: Str,
  red: [Person],
  blue: [Person],
  end_count: EndCount,
  usual: Person?,
) -> Match {
  claim if succeeds {
    result.game == Game(end_count) and result.draft.is_empty() and result.seats.size == 2 * red.size
  }

  // Each side's players sit in the order that they were named.
  claim if succeeds {
    every at, seat in result.seats {
      person = if at % 2 == 0 { red[at / 2] } else { blue[at / 2] }
      opponents = if at % 2 == 0 { blue } else { red }
      assistant = if any opponent in opponents { opponent.id == usual?.id } { none } else { usual }
      seat
        == if person.id == host_id { Seat.taken(person, assistant) } else { Seat.invited(person) }
    }
  }

  // No opponent is let in on the host's throws unasked.
  claim if succeeds {
    every at, seat in result.seats {
      if seat is :taken(player, some(assistant)) {
        player.id == host_id and usual == assistant and not result.opposes(assistant.id, at)
      }
    }
  }

  if red.size != blue.size or not (1 <= red.size <= 3) { fail Refusal.uneven_sides }
  var people = List<Person>()
  for rank, person in red { people.extend([person, blue[rank]]) }

  ids = Set.of(people.map(person => person.id))
  if ids.size != people.size { fail Refusal.named_twice }
  if not ids.has(host_id) { fail Refusal.host_not_named }

  var contest = Match { seats: people.map(person => Seat.invited(person)), game: Game(end_count) }
  prove every at, seat in contest.seats {
    seat == Seat.invited(if at % 2 == 0 { red[at / 2] } else { blue[at / 2] })
  }

  prove every rank in 0..red.size {
    contest.seats[2 * rank].person() == red[rank]
      and contest.seats[2 * rank + 1].person() == blue[rank]
  }

  prove if usual is some(person) {
    every at in 0..contest.seats.size {
      opponents = if at % 2 == 0 { blue } else { red }
      contest.opposes(person.id, at) == any opponent in opponents { opponent.id == person.id }
    }
  }

  contest.accept(host_id, usual)
  contest
}

pub type Role = player | invited | assistant
pub Role is Json

pub spec fn Seat.gives_role(self, id: Str, role: Role) -> Bool {
  match role {
    :invited => self is :invited(guest) and guest.id == id
    :player => self is :taken(player, _) and player.id == id
    :assistant => self is :taken(_, some(assistant)) and assistant.id == id
  }
}

// Everyone who may see the match, by id.
pub fn Match.roles(self) -> List<(Text, Role)> {
  // The store's indexes are made from these, so they decide whose lists the match is in.
  claim every id: Text, role: Role {
    result.has((id, role)) == any seat in @seats { seat.gives_role(id, role) }
  }

  var roles = List<(Text, Role)>()
  for seat in @seats {
    if seat is :invited(person) { roles.push_unique((person.id, :invited)) }
    if seat is :taken(player, _) { roles.push_unique((player.id, :player)) }
    if seat.assistant() is some(assistant) { roles.push_unique((assistant.id, :assistant)) }
  }

  roles
}

pub fn Match.includes(self, id: Str) -> Bool {
  // The routes and the store's rules both call this, so only this claim would notice a slip in it.
  claim result == any seat in @seats {
    match seat {
      :invited(guest) => guest.id == id
      :taken(player, assistant) => player.id == id or assistant?.id == id
      :declined | :vacated => false
    }
  }

  @seats.any(seat => seat.person()?.id == id or seat.assistant()?.id == id)
}

pub fn Match.assists(self, id: Str, player_id: Str) -> Bool {
  @seats.any(seat => {
    seat is :taken(player, some(assistant)) and player.id == player_id and assistant.id == id
  })
}

// Whether this person is named on the other side from that seat, whether or not they've accepted.
pub fn Match.opposes(self, id: Str, seat: Size) -> Bool {
  // The store's rules call this too, so only this claim would notice a slip in it.
  claim result == any at, other in @seats { at % 2 != seat % 2 and other.person()?.id == id }

  any at in 0..@seats.size {
    ends.side_at(at) != ends.side_at(seat) and @seats[at].person()?.id == id
  }
}

// The guest's `usual` assistant comes in with them, unless that's an opponent.
pub fn Match.accept(edit self, id: Str, usual: Person?) {
  claim succeeds
    == ((old self).stage() == :inviting
      and any seat in old @seats { seat is :invited(guest) and guest.id == id })
  claim if succeeds { @differs_only_in_seats(old self) } else { identical(self, old self) }

  claim succeeds or fails :not_invited

  // The guest takes their own seat, and no other seat changes.
  claim if succeeds {
    every at, seat in old @seats {
      assistant = if usual is some(person) and (old self).opposes(person.id, at) {
        none
      } else {
        usual
      }

      @seats[at]
        == if seat is :invited(guest) and guest.id == id {
          Seat.taken(guest, assistant)
        } else {
          seat
        }
    }
  }

  // No opponent is let in on the guest's throws unasked.
  claim every at, seat in @seats {
    if seat != (old @seats)[at] and seat is :taken(_, some(assistant)) {
      usual == assistant and not @opposes(assistant.id, at)
    }
  }

  // Nobody else is let in but the assistant whom they bring.
  claim every other: Text {
    if @includes(other) {
      (old self).includes(other) or (succeeds and other == usual?.id)
    }
  }

  if @stage() != :inviting { fail Refusal.not_invited }
  for at in 0..@seats.size {
    if @seats[at] is :invited(guest) and guest.id == id {
      is_opponent = usual is some(person) and @opposes(person.id, at)
      @seats[at] = :taken(guest, if is_opponent { none } else { usual })
      return
    }
  }

  fail Refusal.not_invited
}

// A player chooses their own assistant, or none. A throw that's being prepared stays as it is.
pub fn Match.set_assistant(edit self, id: Str, take assistant: Person?) {
  claim succeeds
    == (assistant?.id != id
      and any seat in old @seats { seat is :taken(player, _) and player.id == id })
  claim if succeeds { @differs_only_in_seats(old self) } else { identical(self, old self) }

  claim if fails {
    if (old self).seats.any(seat => seat is :taken(player, _) and player.id == id) {
      fails :own_assistant
    } else {
      fails :not_a_player
    }
  }

  // Naming an assistant doesn't change whose turn it is, or let the player in on another's.
  claim @stage() == (old self).stage() and @may_prepare(id) == (old self).may_prepare(id)
  claim @seat_up() == (old self).seat_up()

  // Everyone keeps their seat, and the other players keep their assistants.
  claim if succeeds {
    every at, seat in old @seats {
      @seats[at]
        == if seat is :taken(player, _) and player.id == id {
          Seat.taken(player, assistant)
        } else {
          seat
        }
    }
  }

  for edit seat in @seats {
    if seat is :taken(player, _) and player.id == id {
      if assistant?.id == id { fail Refusal.own_assistant }
      seat = :taken(player, assistant)
      return
    }
  }

  fail Refusal.not_a_player
}

// Steps down as the assistant of every player whom this person assists.
pub fn Match.stop_assisting(edit self, id: Str) {
  claim succeeds == any seat in old @seats { seat.gives_role(id, :assistant) }
  claim if succeeds { @differs_only_in_seats(old self) } else { identical(self, old self) }

  claim succeeds or fails :not_assisting

  // The players whom they assisted are left with no assistant, and no other seat changes.
  claim every at, seat in old @seats {
    @seats[at] == match seat {
      :taken(player, some(assistant)) if assistant.id == id => Seat.taken(player, none)
      else => seat
    }
  }

  // It costs nobody their seat, their turn or the match.
  claim every at, seat in old @seats { @seats[at].person() == seat.person() }
  claim @fills_no_seat_of(old self)
  claim @stage() == (old self).stage()
    and @seat_up() == (old self).seat_up()
    and @winner() == (old self).winner()

  // The only throw that's still open to them is their own, and without a seat they're an outsider.
  claim @may_prepare(id) == (old self).is_up(id)
  claim @includes(id) == any seat in old @seats { seat.person()?.id == id }

  if not @seats.any(seat => seat.assistant()?.id == id) { fail Refusal.not_assisting }
  for edit seat in @seats {
    if seat is :taken(player, some(assistant)) and assistant.id == id {
      seat = :taken(player, none)
    }
  }
}

// Takes someone out of the match, whether they play, assist or are only invited.
pub fn Match.leave(edit self, id: Str) {
  claim not @includes(id)

  // Someone else's leaving doesn't disturb a player who's choosing.
  claim if (old self).is_up(id) {
    @draft.is_empty() and @step == old @step + 1
  } else {
    @differs_only_in_seats(old self)
  }

  claim if not (old self).is_up(id)
      and (old self).seat_up() is some(was_up)
      and @seat_up() is some(now_up) {
    now_up == was_up
  }

  // No other player loses their seat.
  claim @seats.size == (old @seats).size
  claim every at, seat in old @seats {
    if seat.is_taken() and seat.person()?.id != id { @seats[at].is_taken() }
  }

  // Nor does anyone gain one.
  claim @fills_no_seat_of(old self)

  // Their own seat is given up, and a player whom they assisted is left with no assistant.
  claim every at, seat in old @seats {
    @seats[at] == match seat {
      :invited(person) | :taken(person, _) if person.id == id => if (old self).has_begun() {
        Seat.vacated
      } else {
        Seat.declined
      }
      :taken(player, some(assistant)) if assistant.id == id => Seat.taken(player, none)
      else => seat
    }
  }

  // The teammate who takes over mustn't find someone else's throw ready to release.
  if @is_up(id) {
    @draft = Draft()
    @step += 1
  }

  has_begun = @stage() is not (:inviting | :called_off)
  for edit seat in @seats {
    if seat.person()?.id == id {
      seat = if has_begun { :vacated } else { :declined }
    } else if seat is :taken(player, some(assistant)) and assistant.id == id {
      seat = :taken(player, none)
    }
  }
}

pub spec fn Match.fills_no_seat_of(self, was: Match) -> Bool {
  @seats.size == was.seats.size
    and every at, seat in @seats { was.seats[at].is_taken() or not seat.is_taken() }
}

spec fn Match.differs_only_in_seats(self, was: Match) -> Bool {
  @seats.size == was.seats.size and @game == was.game and @draft == was.draft and @step == was.step
}
