// The court and what lies on it: measuring, and what the measurements are worth.
//
// Lengths are whole micrometres, so that every machine gets the same result. The sizes are those of
// official boccia.
import json { Json }

pub const millimetre = 1_000
pub const metre = 1_000_000

pub const width = 6 * metre
pub const length = 10 * metre  // from the throwing line to the back line
pub const diameter = 86 * millimetre
pub const radius = diameter / 2

// This leaves room for a ball that's still in a throwing box, or is just crossing a line.
pub type Coordinate = Int where -metre <= it <= length + metre

// A ball's centre. As the players see it, x runs from the left line, and y from the throwing line.
pub data Spot { x: Coordinate, y: Coordinate }

// Where the jack is put back after it's knocked out of play.
pub const cross = Spot { x: width / 2, y: 5 * metre }

pub fn Spot.squared_distance(self, other: Spot) -> Int {
  (@x - other.x) * (@x - other.x) + (@y - other.y) * (@y - other.y)
}

pub fn Spot.overlaps(self, other: Spot) -> Bool { @squared_distance(other) < diameter * diameter }

// The space between two balls in whole millimetres, as a referee's calipers would read it.
pub fn Spot.gap_mm(self, other: Spot) -> Int {
  claim if not @overlaps(other) {
    result >= 0
      and squared(diameter + result * millimetre)
        <= squared(@x - other.x) + squared(@y - other.y)
        < squared(diameter + (result + 1) * millimetre)
  }

  (@squared_distance(other).isqrt() - diameter).floor_div(millimetre)
}

spec fn squared(n: Int) -> Int { n * n }

// A ball that touches a side line or the back line is out.
pub fn Spot.touches_boundary(self) -> Bool {
  @x <= radius or @x >= width - radius or @y >= length - radius
}

pub fn Spot.is_in_play(self) -> Bool { @y >= 0 and not @touches_boundary() }

// The jack also has to be past the V line, which is 1.5 m out in the middle and 3 m at the sides.
pub fn Spot.suits_jack(self) -> Bool {
  @is_in_play() and @y >= 1_500 * millimetre + (@x - width / 2).abs() / 2
}

pub type Side = red | blue
pub Side is Json

pub fn Side.other(self) -> Side {
  if self == :red { :blue } else { :red }
}

pub type Softness = soft | medium | hard
pub Softness is Json

// The jack or a ball, at rest.
pub data Piece { spot: Spot, softness: Softness }

// A side's balls are numbered from 1, in the order that they're thrown.
pub data Ball { side: Side, number: Int, piece: Piece }

pub data Court { jack: Piece, balls: List<Ball> = [] }

// The balls in order, and then the jack.
pub fn Court.pieces(self) -> List<Piece> {
  claim result.size == @balls.size + 1 and result[@balls.size] == @jack
  claim every at, ball in @balls { result[at] == ball.piece }

  @balls.map(ball => ball.piece) + [@jack]
}

pub fn Court.distance_mm(self, ball: Ball) -> Int {
  // The claims about scoring and turns call this too, so they wouldn't notice a slip in it.
  claim result == @jack.spot.gap_mm(ball.piece.spot)

  ball.piece.spot.gap_mm(@jack.spot)
}

// One point for each ball that's closer to the jack than the opponent's nearest.
pub fn Court.points(self, side: Side) -> Size {
  claim result == @balls.count(ball => ball.side == side and @beats_opponents(ball))

  nearest = @nearest_mm(side.other())
  @balls.count(ball => ball.side == side and is_closer(@distance_mm(ball), nearest))
}

// The side that lies closer to the jack. It's none if they're level, or neither has a ball in play.
pub fn Court.leader(self) -> Side? {
  claim every side: Side { (result == side) == @lies_closer(side) }

  (red, blue) = (@nearest_mm(:red), @nearest_mm(:blue))
  if red is some(distance) and is_closer(distance, blue) { return :red }
  if blue is some(distance) and is_closer(distance, red) { return :blue }
  none
}

fn Court.nearest_mm(self, side: Side) -> Int? {
  @balls.filter(ball => ball.side == side).map(ball => @distance_mm(ball)).min()
}

// Any ball in play is closer than an opponent who has none.
fn is_closer(distance: Int, opponent: Int?) -> Bool {
  if opponent is some(nearest) { distance < nearest } else { true }
}

pub spec fn Court.beats_opponents(self, ball: Ball) -> Bool {
  every other in @balls {
    if other.side != ball.side { @distance_mm(ball) < @distance_mm(other) }
  }
}

pub spec fn Court.lies_closer(self, side: Side) -> Bool {
  any ball in @balls { ball.side == side and @beats_opponents(ball) }
}

// Nobody concedes a point while one of their own balls is at least as close as all of the
// opponent's.
pub proof fn only_the_leader_scores(court: Court, side: Side) {
  claim (court.points(side) > 0) == (court.leader() == side)
}
