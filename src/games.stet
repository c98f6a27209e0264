// A game: its ends, its score and its latest throws. It knows seats only by their positions.
import server/store
import ./court { Court, Side }
import ./ends { End, Outcome }
import ./rolling { Throw, ThrowingBox }

pub type EndCount = Int where 1 <= it <= 6

// Two ends' worth, which covers the time between any two of a player's turns. `latest_throw`
// relies on that.
const reports_kept = 26

// `end` counts from 1.
pub data Report { end: Int, seat: Size, throw: Throw, outcome: Outcome }

// `finished` has each end's court as it was when it was scored. `end` is the one being played, or
// the last one once the game is over.
pub type Game {
  pub readonly end_count: EndCount,
  pub readonly finished: List<Court> = [],
  pub readonly end: End = End(0),
  pub readonly reports: List<Report> = [],
}
  // Play stops exactly when every end has been scored.
  claim @finished.size <= @end_count
  claim (@finished.size == @end_count) == (@end.red_left == 0 and @end.blue_left == 0)

pub Game is store.Row
pub Game is Equal

pub fn Game.new(end_count: EndCount) -> Game {
  claim result.end_count == end_count and result.finished.is_empty() and result.end == End(0)

  Game { end_count }
}

pub fn Game.is_over(self) -> Bool {
  claim result == (@finished.size == @end_count)

  @end.next_side() is none
}

pub fn Game.end_number(self) -> Int { min(@finished.size + 1, @end_count) }

// No total is stored, so the score can't drift from the courts that earned it.
pub fn Game.score(self, side: Side) -> Int {
  claim result == @points_earned(side)

  @finished.sum(court => court.points(side))
}

// One for each ball that was closer than all of the opponent's when its end finished.
pub spec fn Game.points_earned(self, side: Side) -> Int {
  @finished.sum(
    court => court.balls.count(ball => ball.side == side and court.beats_opponents(ball))
  )
}

// Returns none if the scores are level.
pub fn Game.side_ahead(self) -> Side? {
  claim every side: Side {
    (result == side) == (@points_earned(side) > @points_earned(side.other()))
  }

  (red, blue) = (@score(:red), @score(:blue))
  if red > blue { :red } else if blue > red { :blue } else { none }
}

// Returns none if this seat hasn't thrown yet.
pub fn Game.latest_throw(self, seat: Size) -> Throw? {
  // It's never another seat's, and no later report is this seat's.
  claim (result is none) == every report in @reports { report.seat != seat }
  claim if result is some(throw) {
    any at, report in @reports {
      report.seat == seat
        and report.throw == throw
        and every later in at + 1..@reports.size { @reports[later].seat != seat }
    }
  }

  @reports.last_where(report => report.seat == seat)?.throw
}

// Makes the next throw. If that finishes an end, it's scored, and the next seat gets the jack.
pub fn Game.play(edit self, seat: Size, box: ThrowingBox, throw: Throw) uses nothing {
  proved require not @is_over()

  // An end is scored when its last ball is thrown and not before, on the court that this ball left.
  // Earlier ends stay as they were.
  spec played = (old @end).after(box, throw)
  claim if played.next_side() is none {
    played.court is some(court)
      and @finished == old @finished + [court]
      and @end == if @finished.size < @end_count { End(@finished.size) } else { played }
  } else {
    @finished == old @finished and @end == played
  }

  claim @end_count == old @end_count

  // The players are told of the throw that was made, and of who made it.
  claim @reports.last() is some(report) and report.seat == seat and report.throw == throw

  number = @end_number()
  outcome = @end.play(box, throw)
  @reports.push(Report { end: number, seat, throw, outcome })
  if @reports.size > reports_kept { @reports.remove(0) }

  if @end.next_side() is none and @end.court is some(court) {
    @finished.push(court)
    if @finished.size < @end_count { @end = End(@finished.size) }
  }
}

// The game as it would be after this throw. It's for claims, which can't call `play`.
pub fn Game.after(self, seat: Size, box: ThrowingBox, throw: Throw) -> Game {
  var game = copy self
  if not game.is_over() { game.play(seat, box, throw) }
  game
}
