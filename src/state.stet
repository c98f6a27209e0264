// The stored data, its rules, and the only ways to read and change it.
part rules

import error
import server/http { SignedIn }
import server/members { Members }
import server/saved_state { Tx }
import server/store
import ./drafts { Draft }
import ./games { Game }
import ./matches { Match, Person, Role, Seat }
import ./refusals { Refusal }

pub data MatchIndexes { person: store.Index<Text>, role: store.Index<(Text, Text)> }

pub MatchIndexes is store.Indexes<Text, Match> {
  fn add_keys(edit self, _id: Text, contest: Match) {
    claim every id: Text {
      @person.has(id) == ((old @person).has(id) or contest.includes(id))
    }

    claim every id: Text, name: Text {
      if @role.has((id, name)) { (old @role).has((id, name)) or contest.includes(id) }
    }

    for (person_id, role) in contest.roles() {
      @person.add(person_id)
      @role.add((person_id, role.name))
    }
  }
}

pub data UsualIndexes { assistant: store.Index<Text> }

pub UsualIndexes is store.Indexes<Text, Text> {
  fn add_keys(edit self, _player_id: Text, assistant_id: Text) { @assistant.add(assistant_id) }
}

// The tables are private, so a handler can only reach them through the functions below.
// `usual_assistants` has the assistant's id under the player's.
pub type State {
  matches: store.Table<Text, Match, store.InMemory, MatchIndexes> = store.Table(),
  usual_assistants: store.Table<Text, Text, store.InMemory, UsualIndexes> = store.Table(),
}

pub State is store.Tables

pub const database = saved_state.Database<State>.new()

pub State is saved_state.Stored {
  keeps_members = true

  // `keeps_rule` checks a rule at each save, and the `proved require` after it shows that no route
  // can break it. That only works in this function, so rules.stet has just what each rule tests.
  fn rules(before: State, after: State, edit tx: Tx) {
    // A new table won't compile until it's listed here.
    State { matches: _, usual_assistants: _ } = after

    // --- Matches and their seats ---

    kept_only_insiders = tx.keeps_rule(
      "only the people in a match can change it",
      only_insiders(before, after, tx.user_id),
    )
    proved require kept_only_insiders

    kept_starts_fresh = tx.keeps_rule(
      "a new match is unplayed, and seats only its host",
      starts_fresh(before, after, tx.user_id),
    )
    proved require kept_starts_fresh

    kept_only_own_seat = tx.keeps_rule(
      "nobody can take or change another's seat",
      only_own_seat(before, after, tx.user_id),
    )
    proved require kept_only_own_seat

    kept_stays_begun =
      tx.keeps_rule("a match that has begun can't be called off", stays_begun(before, after))
    proved require kept_stays_begun

    kept_only_the_last_player = tx.keeps_rule(
      "a match is kept until its last player leaves",
      only_the_last_player(before, after, tx.user_id),
    )
    proved require kept_only_the_last_player

    // --- Throws ---

    kept_only_the_player_throws = tx.keeps_rule(
      "only the player who's up can change the court or the score",
      only_the_player_throws(before, after, tx.user_id),
    )
    proved require kept_only_the_player_throws

    kept_only_by_release = tx.keeps_rule(
      "the court changes only by a throw that was already prepared",
      only_by_release(before, after),
    )
    proved require kept_only_by_release

    // The new court and score are exactly that throw's. This is proved and not guarded, since a
    // guard would roll every ball twice.
    if not tx.skips_proof {
      proved require every id: Text {
        if before.matches.row(id) is some(earlier) and after.matches.row(id) is some(later) {
          later.game == earlier.game or later.is_release_of(earlier)
        }
      }
    }

    kept_step_moves_on = tx.keeps_rule(
      "the step moves on with the throw, and never back",
      step_moves_on(before, after, tx.user_id),
    )
    proved require kept_step_moves_on

    kept_only_own_draft = tx.keeps_rule(
      "only the player or their assistant can change a prepared throw",
      only_own_draft(before, after, tx.user_id),
    )
    proved require kept_only_own_draft

    kept_draft_stays_put = tx.keeps_rule(
      "a prepared throw never passes to another player",
      draft_stays_put(before, after),
    )
    proved require kept_draft_stays_put

    // --- Usual assistants ---

    kept_only_own_usual = tx.keeps_rule(
      "only a member can choose their usual assistant, who is someone else",
      only_own_usual(before, after, tx.user_id),
    )
    proved require kept_only_own_usual

    kept_only_usual_comes_in = tx.keeps_rule(
      "a player starts with no assistant but their usual one, and never an opponent",
      only_usual_comes_in(before, after, tx.user_id),
    )
    proved require kept_only_usual_comes_in

    kept_stays_stopped = tx.keeps_rule(
      "whoever stops assisting a player is no longer their usual assistant",
      stays_stopped(before, after, tx.user_id),
    )
    proved require kept_stays_stopped

    kept_only_by_stopping = tx.keeps_rule(
      "a usual assistant changes along with a match only if they stop assisting that player there",
      only_by_stopping(before, after, tx.user_id),
    )
    proved require kept_only_by_stopping

    // --- A limit that an honest request can reach, so it has a message and no proof ---

    // Invitations don't count, or others could use up someone's room.
    playing = after.matches.count_by(it => it.role, (tx.user_id, Role.player.name))
    tx.guard_rule(
      "a member plays in at most 1,000 matches",
      playing <= 1_000,
      message: "You are in too many matches. Leave an old one first.",
    )
  }
}

// Returns the new match's id.
pub fn State.add_match(edit self, edit tx: Tx, take contest: Match) -> Text {
  id = tx.new_id()
  @matches.insert(id, contest)
  id
}

// The match that's stored under this id, if this person is in it.
pub spec fn State.visible_to(self, person_id: Str, id: Str) -> Match? {
  if @matches.row(id) is some(contest) and contest.includes(person_id) { contest } else { none }
}

// To an outsider, a match doesn't exist.
pub fn State.match_for(self, caller: SignedIn<Text>, id: Str) -> Match {
  @find_match(caller.id, id)
}

// The caller's matches, newest first. With a role, it's only those where they have that role.
pub fn State.matches_for(
  self,
  caller: SignedIn<Text>,
  role: Role?,
  cursor: Str,
  limit: Int,
) -> store.Page<(Text, Match)> {
  claim every item in result.items { @visible_to(caller.id, item.0) == item.1 }

  rows = if role is some(wanted) {
    @matches.all_with_key(it => it.role, (caller.id, wanted.name))
  } else {
    @matches.all_with_key(it => it.person, caller.id)
  }

  rows.reversed().page(cursor, limit, (id, contest) => (id, contest))
}

// Returns the match as it is after the change.
pub fn State.change_match(
  edit self,
  tx: Tx,
  id: Str,
  change: fn(edit Match, State, Tx) fails Refusal,
) -> Match {
  var contest = @find_match(tx.user_id, id)
  change(edit contest, self, tx)
  @matches.put(id, contest)
  contest
}

// The caller leaves a match, or just stops assisting in it, as `change` says. Either way they stop
// assisting everyone there, so they're no longer the usual assistant of those players.
pub fn State.withdraw<E>(edit self, tx: Tx, id: Str, change: fn(edit Match) fails E) {
  var contest = @find_match(tx.user_id, id)
  @stop_being_usual_assistant(tx.user_id, contest)
  change(edit contest)

  // A match is kept for as long as it has a player, so each one counts toward someone's limit.
  if contest.seats.any(seat => seat.is_taken()) {
    @matches.put(id, contest)
  } else {
    @matches.remove(id)
  }
}

// This person stops being the usual assistant of the players whom they assist in that match.
fn State.stop_being_usual_assistant(edit self, person_id: Str, contest: Match) {
  claim every id: Text {
    was = (old @usual_assistants).row(id)
    @usual_assistants.row(id)
      == if was == person_id and contest.assists(person_id, id) { none } else { was }
  }

  for seat in contest.seats {
    if seat is :taken(player, some(assistant))
        and assistant.id == person_id
        and @usual_assistants.get(player.id) == person_id {
      @usual_assistants.remove(player.id)
    }
  }
}

// A deleted account is gone from `members` at once, but its rows here are only removed later.
pub fn State.usual_assistant_of(self, player_id: Str, everyone: Members) -> Person? {
  claim if @usual_assistants.row(player_id) is some(id) and everyone.get(id) is some(member) {
    result == Person { id, name: member.name }
  } else {
    result is none
  }

  id = try @usual_assistants.get(player_id)
  member = try everyone.get(id)
  Person { id, name: member.name }
}

// The caller chooses their own usual assistant, or none.
pub fn State.set_usual_assistant(edit self, tx: Tx, assistant: Person?) {
  claim succeeds == (assistant?.id != tx.user_id)
  claim succeeds or fails :own_assistant
  claim every id: Text {
    @usual_assistants.row(id)
      == if succeeds and id == tx.user_id { assistant?.id } else { (old @usual_assistants).row(id) }
  }

  // It lets nobody into a match, puts nobody out, and changes nothing that they see there.
  claim every person_id: Text, id: Text {
    @visible_to(person_id, id) == (old self).visible_to(person_id, id)
  }

  person = assistant else return @usual_assistants.remove(tx.user_id)
  if person.id == tx.user_id { fail Refusal.own_assistant }
  @usual_assistants.put(tx.user_id, person.id)
}

// Takes a removed member out of one row, and returns false if there's none left. The library calls
// it as that member until then, so no change is large however often they were invited or named.
pub fn State.remove_member(edit self, edit tx: Tx, _member_id: Str) -> Bool {
  // A new table won't compile until it's listed here.
  State { matches: _, usual_assistants: _ } = self

  if @matches.all_with_key(it => it.person, tx.user_id).limit(1).keys() is [id] {
    @withdraw(tx, id, contest => contest.leave(tx.user_id))
  } else if @usual_assistants.all_with_key(it => it.assistant, tx.user_id).limit(1).keys() is [id] {
    @usual_assistants.remove(id)
  } else if @usual_assistants.has(tx.user_id) {
    @usual_assistants.remove(tx.user_id)
  } else {
    return false
  }

  true
}

fn State.find_match(self, person_id: Str, id: Str) -> Match {
  claim if succeeds { result.includes(person_id) }
  claim if @visible_to(person_id, id) is some(contest) {
    succeeds and result == contest
  } else {
    fails
  }

  if @matches.get(id) is some(contest) and contest.includes(person_id) { return contest }
  fail error.not_found()
}
