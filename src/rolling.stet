// Rolls a thrown ball and everything that it hits, until all of them have stopped.
//
// Nothing here is random or timed. The simulation uses whole numbers, and moves in ticks that are
// so short that the fastest ball rolls about 5 mm in one.
import ./court { Piece, Softness, Spot, metre, millimetre }

// Degrees to the right of straight ahead. From any box, this reaches wherever the jack can lie.
pub type Direction = Int where -62 <= it <= 62

// How far the ball rolls if it meets nothing, in tenths of a metre.
pub type Strength = Int where 6 <= it <= full_strength

pub const full_strength = 130

pub data Throw { direction: Direction, strength: Strength, softness: Softness }

// The six throwing boxes are each a metre wide, and are numbered from the left.
pub type ThrowingBox = Int where 1 <= it <= 6

// A throw starts this far behind the throwing line, where no ball in play can be in its way.
const release_depth = 100 * millimetre

pub fn release_spot(box: ThrowingBox) -> Spot {
  Spot { x: box * metre - metre / 2, y: -release_depth }
}

// Where everything came to rest. None stands for a ball that's out of play.
pub data Landing { others: List<Spot?>, thrown: Spot? }

pub fn roll(pieces: [Piece], box: ThrowingBox, throw: Throw) -> Landing uses nothing {
  claim result.others.size == pieces.size

  var bodies = pieces.map(piece => Body { spot: piece.spot, softness: piece.softness })
  bodies.push(launch(box, throw))

  // This ends because every tick slows each ball, and no collision adds energy.
  while bodies.any(body => body.speed > 0) {
    for index in 0..bodies.size {
      if bodies[index].speed > 0 { advance(edit bodies, index) }
    }
  }

  Landing {
    others: bodies[..pieces.size].map(body => body.resting_spot()),
    thrown: bodies[pieces.size].resting_spot(),
  }
}

// What a throw does up to its first collision. `rolled` is in micrometres.
pub type Course = hits(index: Size, rolled: Int) | stops(Spot) | goes_out

// This takes the same steps as `roll`, so the two agree even on a graze.
pub fn course(pieces: [Piece], box: ThrowingBox, throw: Throw) -> Course {
  var ball = launch(box, throw)
  while ball.speed > 0 {
    to = ball.next_spot()
    if pieces.find_where(piece => piece.spot.overlaps(to)) is some(index) {
      return :hits(index, ball.spot.squared_distance(release_spot(box)).isqrt())
    }

    ball.speed -= 1
    ball.move_to(to)
  }

  if ball.resting_spot() is some(spot) { :stops(spot) } else { :goes_out }
}

// The length of a heading.
const unit = 100_000

data Vector { x: Int, y: Int }

fn Vector.length(self) -> Int { (@x * @x + @y * @y).isqrt() }

// `speed` is in micrometres a tick, and friction takes 1 from it in each tick.
data Body {
  spot: Spot,
  softness: Softness,
  heading: Vector = Vector { x: 0, y: 0 },
  speed: Int = 0,
  is_out: Bool = false,
}

fn Body.resting_spot(self) -> Spot? {
  if not @is_out and @spot.is_in_play() { @spot } else { none }
}

fn Body.velocity(self) -> Vector { Vector { x: @heading.x * @speed, y: @heading.y * @speed } }

fn Body.next_spot(self) -> Spot {
  Spot { x: @spot.x + @velocity().x / unit, y: @spot.y + @velocity().y / unit }
}

fn Body.move_to(edit self, to: Spot) {
  @spot = to
  if to.touches_boundary() or to.y < -release_depth {
    @is_out = true
    @speed = 0
  }
}

fn Body.add_velocity(edit self, x: Int, y: Int) {
  velocity = Vector { x: @velocity().x + x, y: @velocity().y + y }
  length = velocity.length()
  @speed = length / unit
  if length > 0 {
    @heading = Vector { x: velocity.x * unit / length, y: velocity.y * unit / length }
  }
}

// The sines of 0 to 90 degrees, worked out when the program is built.
const sines: List<Int> = List.filled_by(91, degrees => {
  (F64(degrees).to_radians().sin() * F64(unit)).round().to_int() else panic("a sine is at most 1")
})

fn launch(box: ThrowingBox, throw: Throw) -> Body {
  degrees = throw.direction.abs()
  Body {
    spot: release_spot(box),
    softness: throw.softness,
    heading: Vector { x: throw.direction.sign() * sines[degrees], y: sines[90 - degrees] },
    speed: (2 * throw.strength * metre / 10).isqrt(),  // A ball rolls half its speed squared.
  }
}

// Moves one ball through one tick. If another is in its way, it strikes that one instead of moving,
// which is why two balls never overlap.
fn advance(edit bodies: List<Body>, index: Size) {
  to = bodies[index].next_spot()
  bodies[index].speed -= 1

  if find_obstacle(bodies, index, to) is some(obstacle) {
    bodies.edit_two(index, obstacle, (mover, struck) => collide(edit mover, edit struck))
  } else {
    bodies[index].move_to(to)
  }
}

fn find_obstacle(bodies: [Body], mover: Size, to: Spot) -> Size? {
  for index, body in bodies {
    if index != mover and not body.is_out and body.spot.overlaps(to) { return index }
  }

  none
}

// How much of their closing speed two such balls have as they part, in percent. So a hard ball
// knocks others far, and is knocked far itself.
table bounce(softness: Softness) -> Int {
  :soft   => 5
  :medium => 45
  :hard   => 90
}

// The balls weigh the same, and push each other along the line between their centres.
fn collide(edit mover: Body, edit struck: Body) {
  line = Vector { x: struck.spot.x - mover.spot.x, y: struck.spot.y - mover.spot.y }
  distance = line.length()
  (ours, theirs) = (mover.velocity(), struck.velocity())
  closing = ((ours.x - theirs.x) * line.x + (ours.y - theirs.y) * line.y) / distance
  if closing <= 0 { return }  // The other ball is already moving out of the way.

  push = closing * (200 + bounce(mover.softness) + bounce(struck.softness)) / 400
  (x, y) = (push * line.x / distance, push * line.y / distance)
  mover.add_velocity(-x, -y)
  struck.add_velocity(x, y)
}
