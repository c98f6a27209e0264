// Rolls a thrown ball and everything that it hits, until all of them have stopped.
//
// Nothing here is random or timed. The simulation uses whole numbers, and moves in ticks that are
// so short that the fastest ball rolls about 5 mm in one.
import ./court { Piece, Softness, Spot, metre, millimetre }

// Degrees to the right of straight ahead. From any box, this reaches wherever the jack can lie.
pub type Direction = Int where -62 <= it <= 62

// How far the ball rolls if it meets nothing, in tenths of a metre.
pub type Strength = Int where 6 <= it <= full_strength

pub const full_strength = 130

pub data Throw { direction: Direction, strength: Strength, softness: Softness }

// The six throwing boxes are each a metre wide, and are numbered from the left.
pub type ThrowingBox = Int where 1 <= it <= 6

// A throw starts this far behind the throwing line, where no ball in play can be in its way.
const release_depth = 100 * millimetre

pub fn release_spot(box: ThrowingBox) -> Spot {
  Spot { x: box * metre - metre / 2, y: -release_depth }
}

// Where everything came to rest. None stands for a ball that's out of play.
pub data Landing { others: List<Spot?>, thrown: Spot? }

pub fn roll(pieces: [Piece], box: ThrowingBox, throw: Throw) -> Landing uses nothing {
  claim result.others.size == pieces.size

  // Balls that lay on the court without overlapping don't overlap afterward.
  claim if lie_apart(pieces) {
    every at, stop in result.others {
      are_clear(stop, result.thrown)
        and every other in 0..at { are_clear(stop, result.others[other]) }
    }
  }

  var bodies = pieces.map(piece => Body { spot: piece.spot, softness: piece.softness })
  bodies.push(launch(box, throw))

  // A collision takes no time, so a blow passes through touching balls before friction can use it
  // up. The balls then move together, and only to spots that are clear of each other. This ends
  // because every tick slows each ball, and collisions only spread them out.
  while bodies.any(body => body.speed > 0) {
    invariant if lie_apart(pieces) { are_apart(bodies) }

    if find_collision(bodies) is some((first, second)) {
      bodies.edit_two(first, second, (mover, struck) => collide(edit mover, edit struck))
    } else {
      advance_all(edit bodies)
    }
  }

  Landing {
    others: bodies[..pieces.size].map(body => body.resting_spot()),
    thrown: bodies[pieces.size].resting_spot(),
  }
}

spec fn lie_apart(pieces: [Piece]) -> Bool {
  every at, piece in pieces {
    piece.spot.y >= 0 and every other in 0..at { not piece.spot.overlaps(pieces[other].spot) }
  }
}

spec fn are_clear(one: Spot?, another: Spot?) -> Bool {
  not (one is some(spot) and another is some(other) and spot.overlaps(other))
}

spec fn are_apart(bodies: [Body]) -> Bool {
  every at, body in bodies {
    every other in 0..at {
      body.is_out or bodies[other].is_out or not body.spot.overlaps(bodies[other].spot)
    }
  }
}

// What a throw does up to its first collision. `rolled` is in micrometres.
pub type Course = hits(index: Size, rolled: Int) | stops(Spot) | goes_out

// This takes the same steps as `roll`, so the two agree even on a graze.
pub fn course(pieces: [Piece], box: ThrowingBox, throw: Throw) -> Course {
  var ball = launch(box, throw)
  while ball.speed > 0 {
    to = ball.next_spot()
    if pieces.find_where(piece => piece.spot.overlaps(to)) is some(index) {
      return :hits(index, ball.spot.squared_distance(release_spot(box)).isqrt())
    }

    ball.advance()
  }

  if ball.resting_spot() is some(spot) { :stops(spot) } else { :goes_out }
}

// The length of a heading, and a speed of one micrometre a tick. Speeds are this fine so that the
// hundreds of collisions in a pack don't round a blow away.
const unit = 100_000

// What a tick takes from a ball's speed.
const friction = unit

data Vector { x: Int, y: Int }

fn Vector.length(self) -> Int { (@x * @x + @y * @y).isqrt() }

data Body {
  spot: Spot,
  softness: Softness,
  heading: Vector = Vector { x: 0, y: 0 },
  speed: Size = 0,
  is_out: Bool = false,
}

fn Body.resting_spot(self) -> Spot? {
  if not @is_out and @spot.is_in_play() { @spot } else { none }
}

fn Body.velocity(self) -> Vector {
  Vector { x: @heading.x * @speed / unit, y: @heading.y * @speed / unit }
}

fn Body.next_spot(self) -> Spot {
  if @speed == 0 { return @spot }
  Spot { x: @spot.x + @velocity().x / unit, y: @spot.y + @velocity().y / unit }
}

// Moves the ball through one tick.
fn Body.advance(edit self) {
  @spot = @next_spot()
  @speed = max(@speed - friction, 0)
  if @spot.touches_boundary() or @spot.y < -release_depth {
    @is_out = true
    @speed = 0
  }
}

fn Body.add_velocity(edit self, x: Int, y: Int) {
  velocity = Vector { x: @velocity().x + x, y: @velocity().y + y }
  @speed = velocity.length()
  if @speed > 0 {
    @heading = Vector { x: velocity.x * unit / @speed, y: velocity.y * unit / @speed }
  }
}

// The sines of 0 to 90 degrees, worked out when the program is built.
const sines: List<Int> = List.filled_by(91, degrees => {
  (F64(degrees).to_radians().sin() * F64(unit)).round().to_int() else panic("a sine is at most 1")
})

fn launch(box: ThrowingBox, throw: Throw) -> Body {
  degrees = throw.direction.abs()
  Body {
    spot: release_spot(box),
    softness: throw.softness,
    heading: Vector { x: throw.direction.sign() * sines[degrees], y: sines[90 - degrees] },
    // A ball rolls half its speed squared.
    speed: (2 * throw.strength * metre / 10).isqrt() * unit,
  }
}

fn advance_all(edit bodies: [Body]) {
  claim every at, was in old bodies {
    bodies[at].spot == was.next_spot() and (bodies[at].is_out or not was.is_out)
  }

  for edit body in bodies {
    if body.speed > 0 { body.advance() }
  }
}

// A moving ball, and another that it would overlap after the next tick.
fn find_collision(bodies: [Body]) -> (Size, Size)? {
  claim if result is none {
    every at, mover in bodies {
      every other_at, other in bodies {
        at == other_at
          or mover.speed == 0
          or other.is_out
          or not other.next_spot().overlaps(mover.next_spot())
      }
    }
  }

  for first, mover in bodies {
    if mover.speed == 0 { continue }
    to = mover.next_spot()
    for second, other in bodies {
      if second != first and not other.is_out and other.next_spot().overlaps(to) {
        return (first, second)
      }
    }
  }

  none
}

// How much of their closing speed two such balls have as they part, in percent. So a hard ball
// knocks others far, and is knocked far itself.
table bounce(softness: Softness) -> Int {
  :soft   => 5
  :medium => 45
  :hard   => 90
}

// Rounding two balls' next spots can bring them nearly 3 micrometres closer. So they part at least
// this fast, or they could collide for ever without moving. A ball this slow rolls 0.01 mm.
const slowest_parting = 4 * unit

// The balls weigh the same, and push each other along the line between their centres.
fn collide(edit mover: Body, edit struck: Body) {
  line = Vector { x: struck.spot.x - mover.spot.x, y: struck.spot.y - mover.spot.y }
  distance = line.length()
  (ours, theirs) = (mover.velocity(), struck.velocity())
  closing = ((ours.x - theirs.x) * line.x + (ours.y - theirs.y) * line.y) / distance
  parting = closing * (bounce(mover.softness) + bounce(struck.softness)) / 200

  push = (closing + max(parting, slowest_parting)) / 2
  (x, y) = (push * line.x / distance, push * line.y / distance)
  mover.add_velocity(-x, -y)
  struck.add_velocity(x, y)
}
