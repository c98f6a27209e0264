// A game: its ends, its score and its latest throws. It knows seats only by their positions.
import server/store
import ./court { Court, Side }
import ./ends { End, Outcome }
import ./rolling { Throw, ThrowingBox }

pub type EndCount = Int where 1 <= it <= 6

// Two ends' worth, which covers the time between any two of a player's turns.
const reports_kept = 26

// `end` counts from 1.
pub data Report { end: Int, seat: Size, throw: Throw, outcome: Outcome }

// `finished` has each end's court as it was when it was scored. `end` is the one being played, or
// the last one once the game is over.
pub type Game {
  pub readonly end_count: EndCount,
  pub readonly finished: List<Court> = [],
  pub readonly end: End = End(0),
  pub readonly reports: List<Report> = [],
}

pub Game is store.Row
pub Game is Equal

pub fn Game.new(end_count: EndCount) -> Game { Game { end_count } }

pub fn Game.is_over(self) -> Bool { @end.next_side() is none }

pub fn Game.end_number(self) -> Int { min(@finished.size + 1, @end_count) }

// No total is stored, so the score can't drift from the courts that earned it.
pub fn Game.score(self, side: Side) -> Int { @finished.sum(court => court.points(side)) }

// Returns none if the scores are level.
pub fn Game.side_ahead(self) -> Side? {
  claim every side: Side { (result == side) == (@score(side) > @score(side.other())) }

  (red, blue) = (@score(:red), @score(:blue))
  if red > blue { :red } else if blue > red { :blue } else { none }
}

// Makes the next throw. If that finishes an end, it's scored, and the next seat gets the jack.
pub fn Game.play(edit self, seat: Size, box: ThrowingBox, throw: Throw) uses nothing {
  proved require not @is_over()

  // An end is scored when its last ball is thrown and not before, and earlier ends stay as they
  // were.
  claim if (old @end).court is not none and (old @end).red_left + (old @end).blue_left == 1 {
    @finished.size == (old @finished).size + 1 and @finished[..@finished.size - 1] == old @finished
  } else if (old @end).red_left + (old @end).blue_left > 1 {
    @finished == old @finished
  }

  outcome = @end.play(box, throw)
  @reports.push(Report { end: @end_number(), seat, throw, outcome })
  if @reports.size > reports_kept { @reports.remove(0) }

  if @end.next_side() is none and @end.court is some(court) {
    @finished.push(court)
    if @finished.size < @end_count { @end = End(@finished.size) }
  }
}
