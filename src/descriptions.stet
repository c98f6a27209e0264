// Describes a match and its court in plain sentences.
import ./court { Ball, Court, Side, Spot }
import ./ends { BallOutcome, End }
import ./games { Game, Report }
import ./matches { Match, Seat }
import ./words { capitalized }

// The first sentence says who's awaited or who won, for a listener who stops there.
pub fn of_match(contest: Match, viewer_id: Str) -> List<Text> {
  game = contest.game
  var sentences: List<Text> = [headline(contest, viewer_id)]
  if contest.stage() is :inviting | :called_off { return sentences + ["The court is empty."] }

  sentences.push(
    "End {game.end_number()} of {game.end_count}. The score is red {game.score(:red)}, blue {game.score(:blue)}."
  )
  if game.reports.last() is some(report) { sentences.push(of_throw(contest.seats, report)) }

  if game.end.court is some(court) and not game.is_over() {
    return sentences + of_court(court) + [lead(court), balls_left(game.end)]
  }

  // Until there's a new jack, players who missed the close of the last end can hear how it lay.
  if not game.is_over() { sentences.push("The court is empty.") }
  if game.finished.last() is some(court) {
    sentences.push("{end_result(game.finished.size, court)} This is how it finished.")
    sentences.append(of_court(court))
  }

  sentences
}

fn headline(contest: Match, viewer_id: Str) -> Text {
  match (contest.stage(), contest.winner()) {
    (:inviting, _) => {
      var names = List<Text>()
      for seat in contest.seats {
        if seat is :invited(person) {
          names.push(if person.id == viewer_id { "you" } else { person.name })
        }
      }

      "Waiting for {words.list(names)} to accept."
    }
    (:called_off, _) => "The match is off, because someone left before it began."
    (:playing, _) => turn(contest, viewer_id)
    (:forfeited, some(side)) =>
      capitalized("{side} has won, because {side.other()} left the match.")
    (:forfeited, none) => "Both sides have left the match."
    (:finished, some(side)) => capitalized("{side} has won.")
    (:finished, none) => "The match is a draw."
  }
}

fn name_in(seat: Seat) -> Text { seat.person()?.name else "A former player" }

fn turn(contest: Match, viewer_id: Str) -> Text {
  seat = contest.seat_up() else panic("someone is up in a match that's being played")
  whose: Text = if contest.is_up(viewer_id) { "your" } else { "{name_in(contest.seats[seat])}'s" }

  thing = if contest.game.end.court is none { "the jack" } else { "a ball" }
  "It's {whose} turn to throw {thing} for {ends.side_at(seat)}, from box {contest.box_of(seat)}."
}

// The jack, and then each ball from the nearest to the farthest.
fn of_court(court: Court) -> List<Text> {
  var sentences: List<Text> = [
    "The jack ({court.jack.softness}) is {words.place(court.jack.spot)}.",
  ]
  for ball in court.balls.sorted_by(ball => court.distance_mm(ball)) {
    mm = court.distance_mm(ball)
    distance: Text = if mm == 0 { "touching" } else { "{words.length(mm)} from" }
    where_it_is = "{distance} the jack, {bearing(court.jack.spot, ball.piece.spot)}"
    sentences.push(capitalized("{words.ball(ball)} ({ball.piece.softness}) is {where_it_is}."))
  }

  sentences
}

// One of eight directions from the jack, as the players see it.
fn bearing(jack: Spot, ball: Spot) -> Text {
  (across, along) = (ball.x - jack.x, ball.y - jack.y)
  sideways = if across < 0 { "to the left" } else { "to the right" }
  lengthways = if along < 0 { "in front" } else { "behind" }

  // 2 in 5 is close to the slope that lies halfway between straight and diagonal.
  if 5 * across.abs() < 2 * along.abs() { return lengthways }
  if 5 * along.abs() < 2 * across.abs() { return sideways }
  "{lengthways} and {sideways}"
}

fn lead(court: Court) -> Text {
  if court.balls.is_empty() { return "No balls are in play." }
  side = court.leader() else return "The sides are equally close, so neither would score."
  capitalized("{side} lies closer, and would score {points(court, side)} if the end stopped now.")
}

fn end_result(number: Int, court: Court) -> Text {
  side = court.leader() else return "Nobody scored in end {number}."
  capitalized("{side} scored {points(court, side)} in end {number}.")
}

fn points(court: Court, side: Side) -> Text { court.points(side).with_noun("point", "points") }

fn balls_left(end: End) -> Text {
  counts = Side.all.map(side => match end.balls_left(side) {
    0 => "{side} has no balls left and is skipped"
    count => "{side} has {count.with_noun("ball", "balls")} left"
  })

  capitalized("{counts.join(", and ")}.")
}

// These are oldest first.
pub fn of_recent_throws(seats: [Seat], game: Game) -> List<Text> {
  game.reports.map(report => "End {report.end}: {of_throw(seats, report)}")
}

fn of_throw(seats: [Seat], report: Report) -> Text {
  (name, how) = (name_in(seats[report.seat]), words.throw(report.throw))
  match report.outcome {
    :jack_placed => "{name} threw the jack ({how})."
    :jack_missed =>
      "{name} threw the jack ({how}). It was short or out, so it passed to the other side."
    :ball(outcome) =>
      "{name} threw {ends.side_at(report.seat)} {outcome.number} ({how}). {effects(outcome)}"
  }
}

fn effects(outcome: BallOutcome) -> Text {
  var sentences = List<Text>(), moved = outcome.moved.map(words.ball)
  if outcome.jack == :moved { moved.insert(0, "the jack") }
  if not moved.is_empty() { sentences.push("It moved {words.list(moved)}.") }
  if not outcome.knocked_out.is_empty() {
    sentences.push("It knocked out {words.list(outcome.knocked_out.map(words.ball))}.")
  }

  if outcome.jack == :put_back {
    sentences.push("It knocked the jack out of play, so that was put back at the cross.")
  }

  sentences.push(match outcome.distance_mm {
    none => "It went out."
    some(0) => "It stopped touching the jack."
    some(mm) => "It stopped {words.length(mm)} from the jack."
  })

  sentences.join(" ")
}
