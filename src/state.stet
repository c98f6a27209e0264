// The stored data, and the rules that every change to it has to follow.
import error
import server/http { SignedIn }
import server/members { Members }
import server/saved_state { Tx }
import server/store
import ./drafts { Draft }
import ./games { Game }
import ./matches { Match, Person, Role, Seat }
import ./refusals { Refusal }

pub data MatchIndexes { person: store.Index<Text>, role: store.Index<(Text, Text)> }

pub MatchIndexes is store.Indexes<Text, Match> {
  fn add_keys(edit self, _id: Text, contest: Match) {
    claim every id: Text {
      @person.has(id) == ((old @person).has(id) or contest.includes(id))
    }

    claim every id: Text, name: Text {
      if @role.has((id, name)) { (old @role).has((id, name)) or contest.includes(id) }
    }

    for (person_id, role) in contest.roles() {
      @person.add(person_id)
      @role.add((person_id, role.name))
    }
  }
}

pub data UsualIndexes { assistant: store.Index<Text> }

pub UsualIndexes is store.Indexes<Text, Text> {
  fn add_keys(edit self, _player_id: Text, assistant_id: Text) { @assistant.add(assistant_id) }
}

// The tables are private, so a handler can only reach them through the functions below.
// `usual_assistants` has the assistant's id under the player's.
pub type State {
  matches: store.Table<Text, Match, store.InMemory, MatchIndexes> = store.Table(),
  usual_assistants: store.Table<Text, Text, store.InMemory, UsualIndexes> = store.Table(),
}

pub State is store.Tables

pub const database = saved_state.Database<State>.new()

pub State is saved_state.Stored {
  keeps_members = true

  fn rules(before: State, after: State, edit tx: Tx) {
    // A new table won't compile until it's listed here.
    State { matches, usual_assistants } = after

    only_insiders = matches.all_changes(before.matches, (_, was, now) => {
      (was else now) is some(contest) and contest.includes(tx.user_id)
    })

    kept_only_insiders = tx.keeps_rule("only the people in a match can change it", only_insiders)
    proved require kept_only_insiders

    only_own_seat = matches.all_changes(before.matches, (_, was, now) => {
      (some(earlier), some(later)) = (was, now) else return true
      later.seats.size == earlier.seats.size
        and every at, seat in earlier.seats { may_change_seat(tx.user_id, seat, later.seats[at]) }
    })

    kept_only_own_seat = tx.keeps_rule("nobody can take or change another's seat", only_own_seat)
    proved require kept_only_own_seat

    // Otherwise a side that's losing, or has lost, could wipe out the result.
    stays_begun = matches.all_changes(before.matches, (_, was, now) => {
      (some(earlier), some(later)) = (was, now) else return true
      earlier.stage() is :inviting | :called_off or later.stage() is not (:inviting | :called_off)
    })

    kept_stays_begun = tx.keeps_rule("a match that has begun can't be called off", stays_begun)
    proved require kept_stays_begun

    starts_fresh = matches.all_changes(before.matches, (_, was, now) => {
      (none, some(contest)) = (was, now) else return true
      contest.game == Game(contest.game.end_count)
        and contest.draft == Draft()
        and contest.seats.all(seat => {
          seat is :invited(_) or (seat is :taken(host, _) and host.id == tx.user_id)
        })
    })

    kept_starts_fresh =
      tx.keeps_rule("a new match is unplayed, and seats only its host", starts_fresh)
    proved require kept_starts_fresh

    // By the rules above, the only seat that's newly taken is the caller's.
    usual_id = before.usual_assistants.get(tx.user_id)
    only_usual_comes_in = matches.all_changes(before.matches, (_, was, now) => {
      contest = now else return true
      brings_only(usual_id, was, contest)
    })

    kept_only_usual_comes_in = tx.keeps_rule(
      "a player starts with no assistant but their usual one, and never an opponent",
      only_usual_comes_in,
    )
    proved require kept_only_usual_comes_in

    only_the_player_throws = matches.all_changes(before.matches, (_, was, now) => {
      (some(earlier), some(later)) = (was, now) else return true
      later.game == earlier.game or earlier.is_up(tx.user_id)
    })

    kept_only_the_player_throws = tx.keeps_rule(
      "only the player who's up can change the court or the score",
      only_the_player_throws,
    )
    proved require kept_only_the_player_throws

    only_by_release = matches.all_changes(before.matches, (_, was, now) => {
      (some(earlier), some(later)) = (was, now) else return true
      later.game == earlier.game or uses_up_ready_throw(earlier, later)
    })

    kept_only_by_release =
      tx.keeps_rule("the court changes only by a throw that was already prepared", only_by_release)
    proved require kept_only_by_release

    // The new court and score are exactly that throw's. This is proved and not guarded, since a
    // guard would roll every ball twice.
    if not tx.skips_proof {
      proved require every id: Text {
        if before.matches.row(id) is some(earlier) and matches.row(id) is some(later) {
          later.game == earlier.game or later.is_release_of(earlier)
        }
      }
    }

    // A step that came back would make an old press count again, and anyone who could move it on
    // could keep a player from ever throwing.
    step_moves_on = matches.all_changes(before.matches, (_, was, now) => {
      (some(earlier), some(later)) = (was, now) else return true
      if later.draft == earlier.draft and later.game == earlier.game {
        later.step == earlier.step
          or (later.step > earlier.step and earlier.may_prepare(tx.user_id))
      } else {
        later.step > earlier.step
      }
    })

    kept_step_moves_on =
      tx.keeps_rule("the step moves on with the throw, and never back", step_moves_on)
    proved require kept_step_moves_on

    only_own_draft = matches.all_changes(before.matches, (_, was, now) => {
      (some(earlier), some(later)) = (was, now) else return true
      later.draft == earlier.draft or earlier.may_prepare(tx.user_id)
    })

    kept_only_own_draft = tx.keeps_rule(
      "only the player or their assistant can change a prepared throw",
      only_own_draft,
    )
    proved require kept_only_own_draft

    // A change of seats alone could show a teammate the choices, and let them release the throw.
    draft_stays_put = matches.all_changes(before.matches, (_, was, now) => {
      (some(earlier), some(later)) = (was, now) else return true
      (some(was_up), some(now_up)) = (earlier.seat_up(), later.seat_up()) else return true
      now_up == was_up or later.draft == Draft()
    })

    kept_draft_stays_put =
      tx.keeps_rule("a prepared throw never passes to another player", draft_stays_put)
    proved require kept_draft_stays_put

    only_the_last_player = matches.all_changes(before.matches, (_, was, now) => {
      (some(earlier), none) = (was, now) else return true
      earlier.seats.all(seat => not seat.is_taken() or seat.person()?.id == tx.user_id)
    })

    kept_only_the_last_player =
      tx.keeps_rule("a match is kept until its last player leaves", only_the_last_player)
    proved require kept_only_the_last_player

    // An assistant clears it by stopping, or by deleting their account.
    only_own_usual = usual_assistants.all_changes(before.usual_assistants, (id, was, now) => {
      if id == tx.user_id { now != id } else { was == tx.user_id and now is none }
    })

    kept_only_own_usual = tx.keeps_rule(
      "only a member can choose their usual assistant, who is someone else",
      only_own_usual,
    )
    proved require kept_only_own_usual

    // Otherwise they'd be back in the player's next match.
    stays_stopped = matches.all_changes(before.matches, (_, was, now) => {
      earlier = was else return true
      earlier.seats.all(seat => {
        :taken(player, _) = seat else return true
        player.id == tx.user_id
          or not stops_assisting(tx.user_id, player.id, was, now)
          or usual_assistants.get(player.id) != tx.user_id
      })
    })

    kept_stays_stopped = tx.keeps_rule(
      "whoever stops assisting a player is no longer their usual assistant",
      stays_stopped,
    )
    proved require kept_stays_stopped

    only_by_stopping = matches.all_changes(before.matches, (_, _, _) => false)
      or usual_assistants.all_changes(before.usual_assistants, (player_id, _, _) => {
        not matches.all_changes(
          before.matches,
          (_, was, now) => not stops_assisting(tx.user_id, player_id, was, now),
        )
      })

    kept_only_by_stopping = tx.keeps_rule(
      "a usual assistant changes along with a match only if they stop assisting that player there",
      only_by_stopping,
    )
    proved require kept_only_by_stopping

    // Invitations don't count, or others could use up someone's room.
    playing = matches.count_by(it => it.role, (tx.user_id, Role.player.name))
    tx.guard_rule(
      "a member plays in at most 1,000 matches",
      playing <= 1_000,
      message: "You are in too many matches. Leave an old one first.",
    )
  }
}

// A seat never passes to someone else. Only its own person can accept it, give it up or name its
// assistant, though an assistant may stop assisting.
fn may_change_seat(user_id: Str, was: Seat, now: Seat) -> Bool {
  if now == was { return true }
  match (was, now) {
    (:invited(person) | :taken(person, _), :declined | :vacated) => person.id == user_id
    (:invited(guest), :taken(player, _)) => player == guest and guest.id == user_id
    (:taken(player, assistant), :taken(successor, new_assistant)) => successor == player
      and (player.id == user_id or (assistant?.id == user_id and new_assistant is none))
    (_, :invited(_)) | (:declined | :vacated, _) => false
  }
}

// Whether this user was assisting that player in the match, and no longer is.
fn stops_assisting(user_id: Str, player_id: Str, was: Match?, now: Match?) -> Bool {
  was is some(earlier)
    and earlier.assists(user_id, player_id)
    and not (now is some(later) and later.assists(user_id, player_id))
}

// Whether each seat that's newly taken has that assistant or none, and not an opponent.
fn brings_only(usual_id: Str?, was: Match?, now: Match) -> Bool {
  claim if was is some(earlier) and now.fills_no_seat_of(earlier) { result }
  claim result or any at, seat in now.seats {
    seat is :taken(_, some(assistant))
      and (assistant.id != usual_id or now.opposes(assistant.id, at))
      and not (was is some(earlier) and earlier.seats.get(at) == seat)
  }

  every at, seat in now.seats {
    was_seated = was is some(earlier) and at < earlier.seats.size and earlier.seats[at].is_taken()
    if not was_seated and seat is :taken(_, some(assistant)) {
      assistant.id == usual_id and not now.opposes(assistant.id, at)
    } else {
      true
    }
  }
}

// The throw has to be complete before the change begins, so the last choice can't also release it.
fn uses_up_ready_throw(earlier: Match, later: Match) -> Bool {
  earlier.draft.throw() is some(throw)
    and later.game.reports.last()?.throw == throw
    and later.draft == Draft()
}

// Returns the new match's id.
pub fn State.add_match(edit self, edit tx: Tx, take contest: Match) -> Text {
  id = tx.new_id()
  @matches.insert(id, contest)
  id
}

// The match that's stored under this id, if this person is in it.
pub spec fn State.visible_to(self, person_id: Str, id: Str) -> Match? {
  if @matches.row(id) is some(contest) and contest.includes(person_id) { contest } else { none }
}

// To an outsider, a match doesn't exist.
pub fn State.match_for(self, caller: SignedIn<Text>, id: Str) -> Match {
  @find_match(caller.id, id)
}

// The caller's matches, newest first. With a role, it's only those where they have that role.
pub fn State.matches_for(
  self,
  caller: SignedIn<Text>,
  role: Role?,
  cursor: Str,
  limit: Int,
) -> store.Page<(Text, Match)> {
  claim every item in result.items { @visible_to(caller.id, item.0) == item.1 }

  rows = if role is some(wanted) {
    @matches.all_with_key(it => it.role, (caller.id, wanted.name))
  } else {
    @matches.all_with_key(it => it.person, caller.id)
  }

  rows.reversed().page(cursor, limit, (id, contest) => (id, contest))
}

// Returns the match as it is after the change.
pub fn State.change_match(
  edit self,
  tx: Tx,
  id: Str,
  change: fn(edit Match, State, Tx) fails Refusal,
) -> Match {
  var contest = @find_match(tx.user_id, id)
  change(edit contest, self, tx)
  @matches.put(id, contest)
  contest
}

// The caller leaves a match, or just stops assisting in it, as `change` says. Either way they stop
// assisting everyone there, so they're no longer the usual assistant of those players.
pub fn State.withdraw<E>(edit self, tx: Tx, id: Str, change: fn(edit Match) fails E) {
  var contest = @find_match(tx.user_id, id)
  @stop_being_usual_assistant(tx.user_id, contest)
  change(edit contest)

  // A match is kept for as long as it has a player, so each one counts toward someone's limit.
  if contest.seats.any(seat => seat.is_taken()) {
    @matches.put(id, contest)
  } else {
    @matches.remove(id)
  }
}

// This person stops being the usual assistant of the players whom they assist in that match.
fn State.stop_being_usual_assistant(edit self, person_id: Str, contest: Match) {
  claim every id: Text {
    was = (old @usual_assistants).row(id)
    @usual_assistants.row(id)
      == if was == person_id and contest.assists(person_id, id) { none } else { was }
  }

  for seat in contest.seats {
    if seat is :taken(player, some(assistant))
        and assistant.id == person_id
        and @usual_assistants.get(player.id) == person_id {
      @usual_assistants.remove(player.id)
    }
  }
}

// A deleted account is gone from `members` at once, but its rows here are only removed later.
pub fn State.usual_assistant_of(self, player_id: Str, everyone: Members) -> Person? {
  claim if @usual_assistants.row(player_id) is some(id) and everyone.get(id) is some(member) {
    result == Person { id, name: member.name }
  } else {
    result is none
  }

  id = try @usual_assistants.get(player_id)
  member = try everyone.get(id)
  Person { id, name: member.name }
}

// The caller chooses their own usual assistant, or none.
pub fn State.set_usual_assistant(edit self, tx: Tx, assistant: Person?) {
  claim succeeds == (assistant?.id != tx.user_id)
  claim succeeds or fails :own_assistant
  claim every id: Text {
    @usual_assistants.row(id)
      == if succeeds and id == tx.user_id { assistant?.id } else { (old @usual_assistants).row(id) }
  }

  // It lets nobody into a match, puts nobody out, and changes nothing that they see there.
  claim every person_id: Text, id: Text {
    @visible_to(person_id, id) == (old self).visible_to(person_id, id)
  }

  person = assistant else return @usual_assistants.remove(tx.user_id)
  if person.id == tx.user_id { fail Refusal.own_assistant }
  @usual_assistants.put(tx.user_id, person.id)
}

// Takes a removed member out of one row, and returns false if there's none left. The library calls
// it as that member until then, so no change is large however often they were invited or named.
pub fn State.remove_member(edit self, edit tx: Tx, _member_id: Str) -> Bool {
  // A new table won't compile until it's listed here.
  State { matches: _, usual_assistants: _ } = self

  if @matches.all_with_key(it => it.person, tx.user_id).limit(1).keys() is [id] {
    @withdraw(tx, id, contest => contest.leave(tx.user_id))
  } else if @usual_assistants.all_with_key(it => it.assistant, tx.user_id).limit(1).keys() is [id] {
    @usual_assistants.remove(id)
  } else if @usual_assistants.has(tx.user_id) {
    @usual_assistants.remove(tx.user_id)
  } else {
    return false
  }

  true
}

fn State.find_match(self, person_id: Str, id: Str) -> Match {
  claim if succeeds { result.includes(person_id) }
  claim if @visible_to(person_id, id) is some(contest) {
    succeeds and result == contest
  } else {
    fails
  }

  if @matches.get(id) is some(contest) and contest.includes(person_id) { return contest }
  fail error.not_found()
}
