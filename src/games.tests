const wild = Throw { direction: -62, strength: 130, softness: :medium }

fn straight(strength: Int) -> Throw { Throw { direction: 0, strength, softness: :soft } }

// Plays an end in which the only balls that stay in play are this many of one side's.
fn Game.play_end(edit self, side: Side, points: Int) {
  @play(0, 3, straight(60))
  for _ in 0..12 {
    thrown = 6 - @end.balls_left(side)
    is_scoring = @end.next_side() == side and thrown < points
    @play(0, 3, if is_scoring { straight(55 - 5 * thrown) } else { wild })
  }
}

test "each end is scored when its last ball stops, and the sides take turns to open" {
  var game = Game(3)
  game.play_end(:blue, 2)
  expect (game.score(:red), game.score(:blue)) == (0, 2) and game.side_ahead() == :blue
  expect game.end_number() == 2 and game.end.court is none and game.end.next_side() == :blue

  game.play_end(:red, 0)
  expect game.end_number() == 3 and game.end.next_side() == :red and not game.is_over()

  game.play_end(:red, 6)
  expect (game.score(:red), game.score(:blue)) == (6, 2) and game.side_ahead() == :red
  expect game.is_over() and game.end_number() == 3
  expect game.reports.map(report => report.end) == List.filled(13, 2) + List.filled(13, 3)
}

test "a game can be drawn" {
  var game = Game(2)
  game.play_end(:red, 1)
  game.play_end(:blue, 1)
  expect game.is_over() and game.side_ahead() is none
}

test "a missed jack doesn't change who opens the next end" {
  var game = Game(2)
  game.play(0, 3, wild)
  game.play_end(:red, 1)
  expect game.end.next_side() == :blue
}
