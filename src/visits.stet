// What a client is sent about a match. These types are apart from the stored ones, so that nothing
// stored is sent by accident.
import json { Json }
import ./court { Side }
import ./descriptions
import ./ends
import ./matches { Match, Stage }
import ./menus { Menu }

pub data Score is Json { red: Int, blue: Int }

pub spec fn Score.is_earned_in(self, contest: Match) -> Bool {
  @red == contest.game.points_earned(:red) and @blue == contest.game.points_earned(:blue)
}

// `name` is none once the player has left.
pub data Player {
  name: Text?,
  side: Side,
  box: Int,
  is_you: Bool,
  is_up: Bool,
  has_accepted: Bool,
  assistant: Text?,
}

pub Player is Json { writes_null = true }

// A match as it appears in a list.
pub data Summary is Json { id: Text, stage: Stage, players: List<Player>, score: Score }

pub fn Summary.new(id: Str, contest: Match, viewer_id: Str) -> Summary {
  claim result.score.is_earned_in(contest)

  Summary {
    id,
    stage: contest.stage(),
    players: players(contest, viewer_id),
    score: score(contest),
  }
}

pub data Visit {
  id: Text,
  stage: Stage,
  description: List<Text>,
  recent_throws: List<Text>,
  players: List<Player>,
  end: Int,
  ends: Int,
  score: Score,
  winner: Side?,
  menu: Menu?,
}

pub Visit is Json { writes_null = true }

pub fn Visit.new(id: Str, contest: Match, viewer_id: Str) -> Visit {
  claim result.score.is_earned_in(contest) and result.winner == contest.winner()
  claim result.menu == menus.for_viewer(contest, viewer_id)

  Visit {
    id,
    stage: contest.stage(),
    description: descriptions.of_match(contest, viewer_id),
    recent_throws: descriptions.of_recent_throws(contest.seats, contest.game),
    players: players(contest, viewer_id),
    end: contest.game.end_number(),
    ends: contest.game.end_count,
    score: score(contest),
    winner: contest.winner(),
    menu: menus.for_viewer(contest, viewer_id),
  }
}

fn score(contest: Match) -> Score {
  Score { red: contest.game.score(:red), blue: contest.game.score(:blue) }
}

fn players(contest: Match, viewer_id: Str) -> List<Player> {
  claim result.size == contest.seats.size
  claim every at, player in result {
    seat = contest.seats[at]
    player.is_up == (contest.seat_up() == at)
      and player.side == ends.side_at(at)
      and player.is_you == (seat.person()?.id == viewer_id)
  }

  var listed = List<Player>()
  for at, seat in contest.seats {
    person = seat.person()
    listed.push(Player {
      name: person?.name,
      side: ends.side_at(at),
      box: contest.box_of(at),
      is_you: person?.id == viewer_id,
      is_up: contest.seat_up() == at,
      has_accepted: seat is :taken(_, _) | :vacated,
      assistant: seat.assistant()?.name,
    })
  }

  listed
}
