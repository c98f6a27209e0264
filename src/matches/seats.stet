// Taking a seat, by creating a match or accepting an invitation, and giving it up.
part of matches

// The host takes a seat at once, with their `usual` assistant, and everyone else is invited.
pub fn Match.new(
  host_id: Str,
  red: [Person],
  blue: [Person],
  end_count: EndCount,
  usual: Person?,
) -> Match {
  claim if succeeds {
    result.game == Game(end_count) and result.draft.is_empty() and result.seats.size == 2 * red.size
  }

  // Each side's players sit in the order that they were named.
  claim if succeeds {
    every at, seat in result.seats {
      person = if at % 2 == 0 { red[at / 2] } else { blue[at / 2] }
      opponents = if at % 2 == 0 { blue } else { red }
      assistant = if any opponent in opponents { opponent.id == usual?.id } { none } else { usual }
      seat
        == if person.id == host_id { Seat.taken(person, assistant) } else { Seat.invited(person) }
    }
  }

  // No opponent is let in on the host's throws unasked.
  claim if succeeds {
    every at, seat in result.seats {
      if seat is :taken(player, some(assistant)) {
        player.id == host_id and usual == assistant and not result.opposes(assistant.id, at)
      }
    }
  }

  if red.size != blue.size or not (1 <= red.size <= 3) { fail Refusal.uneven_sides }
  var people = List<Person>()
  for rank, person in red { people.extend([person, blue[rank]]) }

  ids = Set.of(people.map(person => person.id))
  if ids.size != people.size { fail Refusal.named_twice }
  if not ids.has(host_id) { fail Refusal.host_not_named }

  var contest = Match { seats: people.map(person => Seat.invited(person)), game: Game(end_count) }
  prove every at, seat in contest.seats {
    seat == Seat.invited(if at % 2 == 0 { red[at / 2] } else { blue[at / 2] })
  }

  prove every rank in 0..red.size {
    contest.seats[2 * rank].person() == red[rank]
      and contest.seats[2 * rank + 1].person() == blue[rank]
  }

  prove if usual is some(person) {
    every at in 0..contest.seats.size {
      opponents = if at % 2 == 0 { blue } else { red }
      contest.opposes(person.id, at) == any opponent in opponents { opponent.id == person.id }
    }
  }

  contest.accept(host_id, usual)
  contest
}

// The guest's `usual` assistant comes in with them, unless that's an opponent.
pub fn Match.accept(edit self, id: Str, usual: Person?) {
  claim succeeds
    == ((old self).stage() == :inviting
      and any seat in old @seats { seat is :invited(guest) and guest.id == id })
  claim if succeeds { @differs_only_in_seats(old self) } else { identical(self, old self) }

  claim succeeds or fails :not_invited

  // The guest takes their own seat, and no other seat changes.
  claim if succeeds {
    every at, seat in old @seats {
      assistant = if usual is some(person) and (old self).opposes(person.id, at) {
        none
      } else {
        usual
      }

      @seats[at]
        == if seat is :invited(guest) and guest.id == id {
          Seat.taken(guest, assistant)
        } else {
          seat
        }
    }
  }

  // No opponent is let in on the guest's throws unasked.
  claim every at, seat in @seats {
    if seat != (old @seats)[at] and seat is :taken(_, some(assistant)) {
      usual == assistant and not @opposes(assistant.id, at)
    }
  }

  // Nobody else is let in but the assistant whom they bring.
  claim every other: Text {
    if @includes(other) {
      (old self).includes(other) or (succeeds and other == usual?.id)
    }
  }

  if @stage() != :inviting { fail Refusal.not_invited }
  for at in 0..@seats.size {
    if @seats[at] is :invited(guest) and guest.id == id {
      is_opponent = usual is some(person) and @opposes(person.id, at)
      @seats[at] = :taken(guest, if is_opponent { none } else { usual })
      return
    }
  }

  fail Refusal.not_invited
}

// Whether this person is named on the other side from that seat, whether or not they've accepted.
pub fn Match.opposes(self, id: Str, seat: Size) -> Bool {
  // The store's rules call this too, so only this claim would notice a slip in it.
  claim result == any at, other in @seats { at % 2 != seat % 2 and other.person()?.id == id }

  any at in 0..@seats.size {
    ends.side_at(at) != ends.side_at(seat) and @seats[at].person()?.id == id
  }
}

// Takes someone out of the match, whether they play, assist or are only invited.
pub fn Match.leave(edit self, id: Str) {
  claim not @includes(id)

  // Someone else's leaving doesn't disturb a player who's choosing.
  claim if (old self).is_up(id) {
    @draft.is_empty() and @step == old @step + 1
  } else {
    @differs_only_in_seats(old self)
  }

  claim if not (old self).is_up(id)
      and (old self).seat_up() is some(was_up)
      and @seat_up() is some(now_up) {
    now_up == was_up
  }

  // No other player loses their seat.
  claim @seats.size == (old @seats).size
  claim every at, seat in old @seats {
    if seat.is_taken() and seat.person()?.id != id { @seats[at].is_taken() }
  }

  // Nor does anyone gain one.
  claim @fills_no_seat_of(old self)

  // Their own seat is given up, and a player whom they assisted is left with no assistant.
  claim every at, seat in old @seats {
    @seats[at] == match seat {
      :invited(person) | :taken(person, _) if person.id == id => if (old self).has_begun() {
        Seat.vacated
      } else {
        Seat.declined
      }
      :taken(player, some(assistant)) if assistant.id == id => Seat.taken(player, none)
      else => seat
    }
  }

  // The teammate who takes over mustn't find someone else's throw ready to release.
  if @is_up(id) {
    @draft = Draft()
    @step += 1
  }

  has_begun = @stage() is not (:inviting | :called_off)
  for edit seat in @seats {
    if seat.person()?.id == id {
      seat = if has_begun { :vacated } else { :declined }
    } else {
      seat.stop_assisting(id)
    }
  }
}

pub spec fn Match.fills_no_seat_of(self, was: Match) -> Bool {
  @seats.size == was.seats.size
    and every at, seat in @seats { was.seats[at].is_taken() or not seat.is_taken() }
}
