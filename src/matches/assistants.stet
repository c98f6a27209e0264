// Naming an assistant within a match, and stopping assisting.
part of matches

pub fn Match.assists(self, id: Str, player_id: Str) -> Bool {
  @seats.any(seat => {
    seat is :taken(player, some(assistant)) and player.id == player_id and assistant.id == id
  })
}

// A player chooses their own assistant, or none. A throw that's being prepared stays as it is.
pub fn Match.set_assistant(edit self, id: Str, take assistant: Person?) {
  claim succeeds
    == (assistant?.id != id
      and any seat in old @seats { seat is :taken(player, _) and player.id == id })
  claim if succeeds { @differs_only_in_seats(old self) } else { identical(self, old self) }

  claim if fails {
    if (old self).seats.any(seat => seat is :taken(player, _) and player.id == id) {
      fails :own_assistant
    } else {
      fails :not_a_player
    }
  }

  // Naming an assistant doesn't change whose turn it is, or let the player in on another's.
  claim @stage() == (old self).stage() and @may_prepare(id) == (old self).may_prepare(id)
  claim @seat_up() == (old self).seat_up()

  // Everyone keeps their seat, and the other players keep their assistants.
  claim if succeeds {
    every at, seat in old @seats {
      @seats[at]
        == if seat is :taken(player, _) and player.id == id {
          Seat.taken(player, assistant)
        } else {
          seat
        }
    }
  }

  for edit seat in @seats {
    if seat is :taken(player, _) and player.id == id {
      if assistant?.id == id { fail Refusal.own_assistant }
      seat = :taken(player, assistant)
      return
    }
  }

  fail Refusal.not_a_player
}

// This person stops assisting every player whom they assist in the match.
pub fn Match.stop_assisting(edit self, id: Str) {
  claim succeeds == any seat in old @seats { seat.gives_role(id, :assistant) }
  claim if succeeds { @differs_only_in_seats(old self) } else { identical(self, old self) }

  claim succeeds or fails :not_assisting

  // The players whom they assisted are left with no assistant, and no other seat changes.
  claim every at, seat in old @seats {
    @seats[at] == match seat {
      :taken(player, some(assistant)) if assistant.id == id => Seat.taken(player, none)
      else => seat
    }
  }

  // It costs nobody their seat, their turn or the match.
  claim every at, seat in old @seats { @seats[at].person() == seat.person() }
  claim @fills_no_seat_of(old self)
  claim @stage() == (old self).stage()
    and @seat_up() == (old self).seat_up()
    and @winner() == (old self).winner()

  // The only throw that's still open to them is their own, and without a seat they're an outsider.
  claim @may_prepare(id) == (old self).is_up(id)
  claim @includes(id) == any seat in old @seats { seat.person()?.id == id }

  if not @seats.any(seat => seat.assistant()?.id == id) { fail Refusal.not_assisting }
  for edit seat in @seats { seat.stop_assisting(id) }
}

// Leaves this seat's player with no assistant, if it was this person.
fn Seat.stop_assisting(edit self, id: Str) {
  if self is :taken(player, some(assistant)) and assistant.id == id { self = :taken(player, none) }
}
