// One end: the jack and then six balls a side. This decides whose turn it is, and applies a throw.
import server/store
import ./court { Ball, Court, Piece, Side, Spot, cross, millimetre }
import ./rolling { Landing, Throw, ThrowingBox }

pub const balls_per_side = 6

pub type BallCount = Int where 0 <= it <= balls_per_side

// `opener` says who throws the jack. It counts along the seats from the left, and keeps counting as
// it goes round again, so it's even for red. `court` is none until the jack is in play.
pub type End {
  opener: Size,
  pub readonly last_side: Side,
  pub readonly court: Court? = none,
  pub readonly red_left: BallCount = balls_per_side,
  pub readonly blue_left: BallCount = balls_per_side,
}
  // No ball is thrown before the jack is in play.
  claim @court is not none or (@red_left == balls_per_side and @blue_left == balls_per_side)

pub End is store.Row
pub End is Equal

pub fn End.new(opener: Size) -> End {
  claim result.court is none and result.next_side() == side_at(opener)

  End { opener, last_side: side_at(opener) }
}

// Seats alternate between the sides, beginning with red.
pub fn side_at(seat: Int) -> Side {
  if seat % 2 == 0 { :red } else { :blue }
}

pub fn End.balls_left(self, side: Side) -> BallCount {
  if side == :red { @red_left } else { @blue_left }
}

// Returns none once the end is over.
pub fn End.next_side(self) -> Side? {
  claim if @court is not none {
    (result is none) == (@red_left == 0 and @blue_left == 0)
      and (result != :red or @red_left > 0)
      and (result != :blue or @blue_left > 0)
  } else {
    result is not none
  }

  // While both sides have balls, the one that lies farther away throws.
  claim if @court is some(court) and @red_left > 0 and @blue_left > 0 {
    if court.lies_closer(:red) {
      result == :blue
    } else if court.lies_closer(:blue) {
      result == :red
    } else {
      result == @last_side
    }
  }

  court = @court else return side_at(@opener)
  due = if court.leader() is some(leader) { leader.other() } else { @last_side }
  if @balls_left(due) > 0 { due } else if @balls_left(due.other()) > 0 { due.other() } else { none }
}

// Teammates throw in rotation, beginning with whoever threw the jack or sits across from them. This
// is how far a side's rotation has got.
pub fn End.rotation(self, side: Side) -> Int { @opener / 2 + balls_per_side - @balls_left(side) }

// What a throw did.
pub type Outcome = jack_placed | jack_missed | ball(BallOutcome)

// `distance_mm` is from the thrown ball to the jack, and is none if that ball went out.
pub data BallOutcome {
  number: Int,
  distance_mm: Int?,
  jack: JackFate,
  moved: List<Ball>,
  knocked_out: List<Ball>,
}

pub type JackFate = untouched | moved | put_back

// Makes the throw for the side whose turn it is.
pub fn End.play(edit self, box: ThrowingBox, throw: Throw) -> Outcome uses nothing {
  proved require @next_side() is not none

  // A throw uses up one ball of the side whose turn it was, and the jack uses none.
  claim every side: Side {
    @balls_left(side)
      == (old self).balls_left(side)
        - if (old @court) is not none and (old self).next_side() == side { 1 } else { 0 }
  }

  // A jack stays where it stops. If it's out or short, it passes to the next seat.
  claim if (old @court) is none {
    if rolling.roll([], box, throw).thrown is some(spot) and spot.suits_jack() {
      @court == Court { jack: Piece { spot, softness: throw.softness } }
        and @opener == old @opener
        and @last_side == old @last_side
    } else {
      @court is none and @opener == old @opener + 1 and @last_side == side_at(@opener)
    }
  }

  // A ball is rolled among all that's on the court, which is then as that roll left it.
  claim if (old @court) is some(before) and (old self).next_side() is some(side) {
    landing = rolling.roll(before.pieces(), box, throw)
    @court is some(after)
      and is_outcome(before, side, balls_per_side - @balls_left(side), throw, landing, after)
      and @last_side == side
      and @opener == old @opener
  }

  side = @next_side() else panic("the end isn't over")
  before = @court else return @play_jack(box, throw)
  number = balls_per_side - @balls_left(side) + 1
  (after, outcome) = play_ball(before, side, number, box, throw)
  @court = after
  @last_side = side
  if side == :red { @red_left -= 1 } else { @blue_left -= 1 }
  :ball(outcome)
}

// Whether `after` is the court that's left when this side's ball has landed so.
spec fn is_outcome(
  before: Court,
  side: Side,
  number: Int,
  throw: Throw,
  landing: Landing,
  after: Court,
) -> Bool {
  opaque

  after.balls
      == survivors(before.balls, landing.others) + newcomer(side, number, throw, landing.thrown)
    and after.jack.softness == before.jack.softness
    and landing.others.get(before.balls.size) is some(stop)
    and is_jack_settled(stop, after.balls, after.jack.spot)
}

// The balls that are still in play, each where it stopped and otherwise as it was.
spec fn survivors(balls: [Ball], stops: [Spot?]) -> [Ball] {
  ball = balls.last() else return []
  earlier = survivors(balls[..balls.size - 1], stops)
  some(some(spot)) = stops.get(balls.size - 1) else return earlier
  earlier + [Ball { ..ball, piece: Piece { ..ball.piece, spot } }]
}

spec fn newcomer(side: Side, number: Int, throw: Throw, stop: Spot?) -> [Ball] {
  spot = stop else return []
  [Ball { side, number, piece: Piece { spot, softness: throw.softness } }]
}

// The jack lies where it stopped if that's in play. Otherwise it's on the cross, or in front of it
// if that's taken.
spec fn is_jack_settled(stop: Spot?, balls: [Ball], now: Spot) -> Bool {
  if stop is some(spot) and spot.suits_jack() { return now == spot }
  now.x == cross.x
    and now.y <= cross.y
    and (now == cross or any ball in balls { ball.piece.spot.overlaps(cross) })
    and every ball in balls { not ball.piece.spot.overlaps(now) }
}

// The end as it would be after this throw. It's for claims, which can't call `play`.
pub fn End.after(self, box: ThrowingBox, throw: Throw) -> End {
  var end = copy self
  if end.next_side() is not none { _ = end.play(box, throw) }
  end
}

fn End.play_jack(edit self, box: ThrowingBox, throw: Throw) -> Outcome {
  if rolling.roll([], box, throw).thrown is some(spot) and spot.suits_jack() {
    @court = Court { jack: Piece { spot, softness: throw.softness } }
    return :jack_placed
  }

  @opener += 1
  @last_side = side_at(@opener)
  :jack_missed
}

fn play_ball(
  before: Court,
  side: Side,
  number: Int,
  box: ThrowingBox,
  throw: Throw,
) -> (Court, BallOutcome) {
  claim is_outcome(before, side, number, throw, rolling.roll(before.pieces(), box, throw), result.0)

  landing = rolling.roll(before.pieces(), box, throw)
  var balls = List<Ball>(), moved = List<Ball>(), knocked_out = List<Ball>()
  for index, ball in before.balls {
    invariant balls == survivors(before.balls[..index], landing.others)

    if landing.others[index] is some(spot) {
      balls.push(Ball { ..ball, piece: Piece { ..ball.piece, spot } })
      if spot != ball.piece.spot { moved.push(ball) }
    } else {
      knocked_out.push(ball)
    }
  }

  if landing.thrown is some(spot) {
    balls.push(Ball { side, number, piece: Piece { spot, softness: throw.softness } })
  }

  (jack_spot, jack) = settle_jack(before.jack.spot, landing.others[before.balls.size], balls)
  distance_mm = landing.thrown.map(spot => spot.gap_mm(jack_spot))
  after = Court { jack: Piece { ..before.jack, spot: jack_spot }, balls }
  (after, BallOutcome { number, distance_mm, jack, moved, knocked_out })
}

// A jack that's knocked out, or back over the V line, goes on the cross. If a ball is in the way
// there, it goes as little in front of the cross as it can.
fn settle_jack(was: Spot, stop: Spot?, balls: [Ball]) -> (Spot, JackFate) {
  claim is_jack_settled(stop, balls, result.0)

  if stop is some(spot) and spot.suits_jack() {
    return (spot, if spot == was { :untouched } else { :moved })
  }

  // Twelve balls can block about 2 m of this line, and the V line is 3.5 m away.
  var spot = cross
  while balls.any(ball => ball.piece.spot.overlaps(spot)) { spot.y -= millimetre }
  (spot, :put_back)
}
