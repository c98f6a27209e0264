// The stored data, and the rules that every change to it has to follow.
import server/saved_state { Tx }
import server/store
import ./matches { Match }

pub type State { matches: store.Table<Text, Match> = store.Table() }
pub State is store.Tables

pub const database = saved_state.Database<State>.new()

pub State is saved_state.Stored {
  keeps_members = true

  fn rules(before: State, after: State, edit tx: Tx) {
    State { matches } = after  // A new table won't compile until it's listed here.

    only_insiders = matches.all_changes(before.matches, (_, was, now) => {
      (was else now) is some(contest) and contest.has_player(tx.user_id)
    })

    tx.guard_rule("only the people in a match can change it", only_insiders)
  }
}

// Returns the new match's id.
pub fn State.add_match(edit self, edit tx: Tx, take contest: Match) -> Text {
  id = tx.new_id()
  @matches.insert(id, contest)
  id
}
