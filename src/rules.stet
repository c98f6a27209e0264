// What each rule in `State.rules` tests, in the order that it lists them. `before` and `after` are
// the state on each side of a save, and `user_id` is the member who made it.
part of state

// --- Matches and their seats ---

fn only_insiders(before: State, after: State, user_id: Str) -> Bool {
  every_match_change(before, after, (was, now) => {
    (was else now) is some(contest) and contest.includes(user_id)
  })
}

fn starts_fresh(before: State, after: State, user_id: Str) -> Bool {
  every_match_change(before, after, (was, now) => {
    (none, some(contest)) = (was, now) else return true
    contest.game == Game(contest.game.end_count)
      and contest.draft == Draft()
      and contest.seats.all(seat => {
        seat is :invited(_) or (seat is :taken(host, _) and host.id == user_id)
      })
  })
}

fn only_own_seat(before: State, after: State, user_id: Str) -> Bool {
  every_match_edit(before, after, (earlier, later) => {
    later.seats.size == earlier.seats.size
      and every at, seat in earlier.seats { may_change_seat(user_id, seat, later.seats[at]) }
  })
}

// A seat never passes to someone else. Only its own person can accept it, give it up or name its
// assistant, though an assistant may stop assisting.
fn may_change_seat(user_id: Str, was: Seat, now: Seat) -> Bool {
  if now == was { return true }
  match (was, now) {
    (:invited(person) | :taken(person, _), :declined | :vacated) => person.id == user_id
    (:invited(guest), :taken(player, _)) => player == guest and guest.id == user_id
    (:taken(player, assistant), :taken(successor, new_assistant)) => successor == player
      and (player.id == user_id or (assistant?.id == user_id and new_assistant is none))
    (_, :invited(_)) | (:declined | :vacated, _) => false
  }
}

// If a match could be called off later, a side that's losing or has lost could wipe out the result.
fn stays_begun(before: State, after: State) -> Bool {
  every_match_edit(before, after, (earlier, later) => {
    earlier.stage() is :inviting | :called_off or later.stage() is not (:inviting | :called_off)
  })
}

fn only_the_last_player(before: State, after: State, user_id: Str) -> Bool {
  every_match_change(before, after, (was, now) => {
    (some(earlier), none) = (was, now) else return true
    earlier.seats.all(seat => not seat.is_taken() or seat.person()?.id == user_id)
  })
}

// --- Throws ---

fn only_the_player_throws(before: State, after: State, user_id: Str) -> Bool {
  every_match_edit(before, after, (earlier, later) => {
    later.game == earlier.game or earlier.is_up(user_id)
  })
}

fn only_by_release(before: State, after: State) -> Bool {
  every_match_edit(before, after, (earlier, later) => {
    later.game == earlier.game or uses_up_ready_throw(earlier, later)
  })
}

// The throw has to be complete before the change begins, so the last choice can't also release it.
fn uses_up_ready_throw(earlier: Match, later: Match) -> Bool {
  earlier.draft.throw() is some(throw)
    and later.game.reports.last()?.throw == throw
    and later.draft == Draft()
}

// A step that came back would make an old press count again, and anyone who could move it on could
// keep a player from ever throwing.
fn step_moves_on(before: State, after: State, user_id: Str) -> Bool {
  every_match_edit(before, after, (earlier, later) => {
    if later.draft == earlier.draft and later.game == earlier.game {
      later.step == earlier.step or (later.step > earlier.step and earlier.may_prepare(user_id))
    } else {
      later.step > earlier.step
    }
  })
}

fn only_own_draft(before: State, after: State, user_id: Str) -> Bool {
  every_match_edit(before, after, (earlier, later) => {
    later.draft == earlier.draft or earlier.may_prepare(user_id)
  })
}

// A change of seats alone could show a teammate the choices, and let them release the throw.
fn draft_stays_put(before: State, after: State) -> Bool {
  every_match_edit(before, after, (earlier, later) => {
    (some(was_up), some(now_up)) = (earlier.seat_up(), later.seat_up()) else return true
    now_up == was_up or later.draft == Draft()
  })
}

// --- Usual assistants ---

// A member may name anyone but themselves. The only other change is that the one whom they named
// clears it, by stopping or by deleting their account.
fn only_own_usual(before: State, after: State, user_id: Str) -> Bool {
  after.usual_assistants.all_changes(before.usual_assistants, (id, was, now) => {
    if id == user_id { now != id } else { was == user_id and now is none }
  })
}

// By `starts_fresh` and `only_own_seat`, the only seat that's newly taken is the caller's.
fn only_usual_comes_in(before: State, after: State, user_id: Str) -> Bool {
  usual_id = before.usual_assistants.get(user_id)
  every_match_change(before, after, (was, now) => {
    contest = now else return true
    brings_only(usual_id, was, contest)
  })
}

// Whether each seat that's newly taken has that assistant or none, and not an opponent.
fn brings_only(usual_id: Str?, was: Match?, now: Match) -> Bool {
  claim if was is some(earlier) and now.fills_no_seat_of(earlier) { result }
  claim result or any at, seat in now.seats {
    seat is :taken(_, some(assistant))
      and (assistant.id != usual_id or now.opposes(assistant.id, at))
      and not (was is some(earlier) and earlier.seats.get(at) == seat)
  }

  every at, seat in now.seats {
    was_seated = was is some(earlier) and at < earlier.seats.size and earlier.seats[at].is_taken()
    if not was_seated and seat is :taken(_, some(assistant)) {
      assistant.id == usual_id and not now.opposes(assistant.id, at)
    } else {
      true
    }
  }
}

// Someone who stopped assisting a player, and was still their usual assistant, would be back in
// that player's next match.
fn stays_stopped(before: State, after: State, user_id: Str) -> Bool {
  every_match_change(before, after, (was, now) => {
    earlier = was else return true
    earlier.seats.all(seat => {
      :taken(player, _) = seat else return true
      player.id == user_id
        or not stops_assisting(user_id, player.id, was, now)
        or after.usual_assistants.get(player.id) != user_id
    })
  })
}

// Naming or clearing a usual assistant mustn't touch a match. So if a save changes both, each
// player whose usual assistant it changes has to be one whom the caller stops assisting in some
// match.
fn only_by_stopping(before: State, after: State, user_id: Str) -> Bool {
  changes_a_match = any_match_change(before, after, (_, _) => true)
  not changes_a_match
    or after.usual_assistants.all_changes(before.usual_assistants, (player_id, _, _) => {
      any_match_change(before, after, (was, now) => stops_assisting(user_id, player_id, was, now))
    })
}

// Whether this user was assisting that player in the match, and no longer is.
fn stops_assisting(user_id: Str, player_id: Str, was: Match?, now: Match?) -> Bool {
  was is some(earlier)
    and earlier.assists(user_id, player_id)
    and not (now is some(later) and later.assists(user_id, player_id))
}

// --- The matches that a save changes ---

// Whether `test` is true of every match that's added, edited or removed. It's given the match
// before and after, or none where there isn't one.
inline fn every_match_change(
  before: State,
  after: State,
  test: fn(Match?, Match?) -> Bool,
) -> Bool {
  after.matches.all_changes(before.matches, (_, was, now) => test(was, now))
}

// Whether it's true of at least one. A table only has `all_changes`, so this asks that it isn't
// false of them all.
inline fn any_match_change(before: State, after: State, test: fn(Match?, Match?) -> Bool) -> Bool {
  not every_match_change(before, after, (was, now) => not test(was, now))
}

// Whether it's true of every match that's edited, leaving out any that's added or removed.
inline fn every_match_edit(before: State, after: State, test: fn(Match, Match) -> Bool) -> Bool {
  every_match_change(before, after, (was, now) => {
    (some(earlier), some(later)) = (was, now) else return true
    test(earlier, later)
  })
}
