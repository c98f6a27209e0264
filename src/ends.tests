import ./court { Softness, court_with, diameter, metre }
import ./helpers { any_overlap, straight, wild }
import ./rolling { Strength }

// Red's and blue's distances from the jack and their balls left, and the side that threw last.
fn turn(
  red: [Int],
  blue: [Int],
  red_left: BallCount,
  blue_left: BallCount,
  last_side: Side,
) -> Side? {
  End { opener: 0, court: court_with(red, blue), red_left, blue_left, last_side }.next_side()
}

test turn {
  [100], [300], 5, 5, :blue => :blue
  [400], [300], 5, 5, :blue => :red
  [100], [], 5, 6, :red     => :blue
  [], [], 5, 6, :red        => :red
  [100], [100], 5, 5, :blue => :blue
  [400], [300], 0, 5, :red  => :blue
  [100], [100], 2, 0, :blue => :red
  [100], [300], 0, 0, :blue => none
}

test "whoever places the jack also throws the first ball" {
  var end = End(1)
  expect end.next_side() == :blue and end.play(4, straight(50)) == :jack_placed
  expect end.next_side() == :blue and end.blue_left == 6
}

test "a jack that's short or out passes to the other side" {
  var end = End(0)
  expect end.play(3, each(straight(12), straight(130), Throw { ..straight(60), direction: -60 }))
    == :jack_missed
  expect end.court is none and end.next_side() == :blue
  expect end.play(4, straight(50)) == :jack_placed and end.next_side() == :blue
}

test "a ball that goes out is used up, and its side throws again" {
  var end = End(0)
  _ = end.play(3, straight(50))
  expect end.play(3, Throw { ..wild, strength: 100 }) is :ball(outcome)
    and outcome.distance_mm is none
  expect end.red_left == 5 and end.next_side() == :red
}

test "a jack that's knocked out goes on the cross" {
  var end = End(0)
  _ = end.play(3, straight(95, :hard))
  expect end.play(3, straight(130, :hard)) is :ball(outcome) and outcome.jack == :put_back
  expect end.court?.jack.spot == cross
}

test "if a ball is on the cross, the jack goes just in front of it" {
  blocker = Ball { side: :red, number: 1, piece: Piece { spot: cross, softness: :soft } }
  short = Spot { x: 3 * metre, y: metre }
  expect settle_jack(cross, each(none, some(short)), [blocker])
    == (Spot { ..cross, y: cross.y - diameter }, :put_back)
}

// These throws all go down the same lane, so they collide often.
type Nudge = Int where -2 <= it <= 2
data Attempt { nudge: Nudge, strength: Strength, softness: Softness }

test "an end takes six balls a side, and keeps track of each one" (attempts: [Attempt; 12]) {
  var end = End(0), gone = 0
  _ = end.play(3, straight(45))
  for thrown, attempt in attempts {
    expect end.next_side() is not none
    throw = Throw { ..straight(attempt.strength, attempt.softness), direction: attempt.nudge }
    :ball(outcome) = end.play(3, throw) else panic("the jack is in play")
    gone += outcome.knocked_out.size + if outcome.distance_mm is none { 1 } else { 0 }

    court = end.court else panic("the jack is in play")
    expect court.balls.size + gone == thrown + 1 and court.jack.spot.suits_jack()
    expect Set.of(court.balls.map(ball => (ball.side.name, ball.number))).size == court.balls.size
    spots = court.balls.map(ball => ball.piece.spot) + [court.jack.spot]
    expect spots.all(spot => spot.is_in_play()) and not any_overlap(spots)
  }

  expect end.next_side() is none
}
