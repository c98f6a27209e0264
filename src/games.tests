import random
import ./court { Softness }
import ./helpers { straight, wild }

// Plays an end in which the only balls that stay in play are this many of one side's.
fn Game.play_end(edit self, side: Side, points: Int) {
  @play(0, 3, straight(60, :soft))
  for _ in 0..12 {
    thrown = 6 - @end.balls_left(side)
    is_scoring = @end.next_side() == side and thrown < points
    @play(0, 3, if is_scoring { straight(55 - 5 * thrown, :soft) } else { wild })
  }
}

test "each end is scored when its last ball stops, and the sides take turns to open" {
  var game = Game(3)
  game.play_end(:blue, 2)
  expect (game.score(:red), game.score(:blue)) == (0, 2) and game.side_ahead() == :blue
  expect game.end_number() == 2 and game.end.court is none and game.end.next_side() == :blue

  game.play_end(:red, 0)
  expect game.end_number() == 3 and game.end.next_side() == :red and not game.is_over()

  game.play_end(:red, 6)
  expect (game.score(:red), game.score(:blue)) == (6, 2) and game.side_ahead() == :red
  expect game.is_over() and game.end_number() == 3
  expect game.reports.map(report => report.end) == List.filled(13, 2) + List.filled(13, 3)
}

test "a game can be drawn" {
  var game = Game(2)
  game.play_end(:red, 1)
  game.play_end(:blue, 1)
  expect game.is_over() and game.side_ahead() is none
}

test "a missed jack doesn't change who opens the next end" {
  var game = Game(2)
  game.play(0, 3, wild)
  game.play_end(:red, 1)
  expect game.end.next_side() == :blue
}

// A referee who knows only the spec's words, and what the calipers read. Returns the distances of
// one side's balls.
fn readings(court: Court, side: Side) -> List<Int> {
  court.balls.filter(ball => ball.side == side).map(ball => {
    (x, y) = (ball.piece.spot.x - court.jack.spot.x, ball.piece.spot.y - court.jack.spot.y)
    (F64(x).hypot(F64(y)) / 1000.0 - 86.0).floor().to_int() else panic("the court is finite")
  })
}

fn earned(court: Court, side: Side) -> Int {
  theirs = readings(court, side.other())
  readings(court, side).count(ours => theirs.all(other => ours < other))
}

test "a crowded game agrees with a plain referee" (seed: u64) {
  var rng = random.new(seed), game = Game(3), red = 0, blue = 0
  for end in 0..3 {
    game.play(0, 3, straight(40, :soft))
    var left = [6, 6], last = Side.all[end % 2]
    for thrown in 0..12 {
      court = game.end.court else panic("the jack is in play")
      due: Side = if left[0] == 0 {
        :blue
      } else if left[1] == 0 {
        :red
      } else if earned(court, :red) > 0 {
        :blue
      } else if earned(court, :blue) > 0 {
        :red
      } else {
        last
      }

      expect game.end.next_side() == due and (game.score(:red), game.score(:blue)) == (red, blue)

      throw = Throw {
        direction: rng.below(5) - 2,
        strength: 36 + rng.below(20),
        softness: Softness.all[rng.below(3)],
      }

      var alone = copy game.end
      _ = alone.play(3, throw)
      game.play(Int(due), 3, throw)
      left[Int(due)] -= 1
      last = due

      if thrown == 11 and alone.court is some(final) {
        red += earned(final, :red)
        blue += earned(final, :blue)
      }
    }
  }

  expect game.is_over() and (game.score(:red), game.score(:blue)) == (red, blue)
}
