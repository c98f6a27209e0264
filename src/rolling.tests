import math { tau }
import random
import ./court { diameter }
import ./helpers { any_overlap, piece, straight }

fn is_near(spot: Spot?, x_mm: F64, y_mm: F64, within_mm: F64) -> Bool {
  found = spot else return false
  (F64(found.x) / 1000.0 - x_mm).abs() <= within_mm
    and (F64(found.y) / 1000.0 - y_mm).abs() <= within_mm
}

test "on an empty court, a ball stops within 6 mm of where it was aimed" (
  box: ThrowingBox,
  throw: Throw,
) {
  (angle, distance) = (F64(throw.direction).to_radians(), F64(throw.strength) * 100.0)
  (x, y) = (F64(box) * 1000.0 - 500.0 + distance * angle.sin(), distance * angle.cos() - 100.0)
  clearance = min(min(x, 6000.0 - x), 10_000.0 - y) - 43.0
  stop = roll([], box, throw).thrown
  if clearance > 6.0 { expect is_near(stop, x, y, 6.0) }
  if clearance < -6.0 { expect stop is none }
}

// With restitution e, the struck ball gets (1 + e) / 2 of the speed and the other keeps the rest.
// A ball rolls in proportion to the square of its speed.
test "a head-on collision follows the textbook" {
  (thrown, struck, e) = each(
    (Softness.hard, Softness.hard, 0.9),
    (Softness.hard, Softness.soft, 0.475),
    (Softness.medium, Softness.medium, 0.45),
    (Softness.soft, Softness.soft, 0.05),
  )
  landing = roll([piece(2_500, 3_986, struck)], 3, straight(70, thrown))  // 3 m is left at contact.
  expect is_near(landing.others[0], 2500.0, 3986.0 + 3000.0 * ((1.0 + e) / 2.0).powi(2), 15.0)
  expect is_near(landing.thrown, 2500.0, 3900.0 + 3000.0 * ((1.0 - e) / 2.0).powi(2), 15.0)
}

// The struck ball goes off along the line between the centres, with (1 + e) / 2 of the speed that
// lay along it. A blow lands up to a tick early, which turns that line by a few degrees at most.
test "a collision at any angle follows the textbook" {
  (softness, e) = each((Softness.soft, 0.05), (Softness.medium, 0.45), (Softness.hard, 0.9))
  for offset in -85..=85 {
    (sine, cosine) = (F64(offset) / 86.0, (1.0 - (F64(offset) / 86.0).powi(2)).sqrt())
    contact = 4000.0 - 86.0 * cosine
    (left, given) = (4900.0 - contact, (1.0 + e) / 2.0 * cosine)
    landing = roll([piece(2_500 + offset, 4_000, softness)], 3, straight(50, softness))

    pushed = left * given * given
    (x, y) = (2500.0 + F64(offset) + pushed * sine, 4000.0 + pushed * cosine)
    expect is_near(landing.others[0], x, y, 25.0)

    (across, along) = (-given * sine, 1.0 - given * cosine)
    carried = left * across.hypot(along)
    expect is_near(landing.thrown, 2500.0 + carried * across, contact + carried * along, 25.0)
  }
}

test "a glancing blow sends the balls to opposite sides" {
  landing = roll([piece(2_550, 4_000)], 3, straight(60))
  expect landing.others[0] is some(struck) and struck.x > 2_800 * millimetre
  expect landing.thrown is some(thrown) and thrown.x < 2_300 * millimetre
}

test "a ball that just misses leaves the other alone" {
  bystander = piece(2_587, 4_000)
  expect roll([bystander], 3, straight(60)).others == [some(bystander.spot)]
}

test "a blow passes along a row of hard balls" {
  row = [piece(2_500, 4_000, :hard), piece(2_500, 4_086, :hard), piece(2_500, 4_172, :hard)]
  landing = roll(row, 3, straight(70, :hard))
  expect landing.others[2] is some(last) and last.y > 6 * metre
  expect landing.others[0] is some(first) and first.y < 4_100 * millimetre
}

test "a ball can be knocked out, and one that's stopped behind the throwing line is out" {
  landing = roll([piece(2_500, 9_000, :hard)], 3, straight(130, :hard))
  expect landing.others[0] is none and landing.thrown is not none
  expect roll([piece(2_500, 0, :hard)], 3, straight(10, :hard)).thrown is none
}

// Twelve balls that touch or nearly touch, so that most throws set off a chain of collisions.
fn cluster(seed: u64) -> List<Piece> {
  var rng = random.new(seed)
  (left, front, pitch) = (2_300 + rng.below(100), rng.below(3_000), 86 + rng.below(20))
  List.filled_by(
    12,
    index => piece(left + index % 4 * pitch, front + index / 4 * pitch, Softness.all[rng.below(3)]),
  )
}

// Where the balls that weren't put out came to rest.
fn Landing.spots(self) -> List<Spot> { (@others + [@thrown]).filter_map(spot => spot) }

type Narrow = Int where -4 <= it <= 4

test "a throw into a cluster leaves no overlap, and moves no ball farther than it could roll itself" (
  seed: u64,
  direction: Narrow,
  strength: Strength,
  softness: Softness,
) {
  pieces = cluster(seed)
  landing = roll(pieces, 3, Throw { direction, strength, softness })
  expect landing.spots().all(spot => spot.is_in_play()) and not any_overlap(landing.spots())

  var moved = 0
  for index, spot in landing.others {
    if spot is some(stop) { moved += stop.squared_distance(pieces[index].spot).isqrt() }
  }

  expect moved <= strength * metre / 10
}

// Soft balls at these places, in micrometres. The jack is last in each of the courts below.
fn soft_pieces(places: [(Int, Int)]) -> List<Piece> {
  places.map(((x, y)) => Piece { spot: Spot { x, y }, softness: :soft })
}

fn hard_jack(x: Int, y: Int) -> Piece { Piece { spot: Spot { x, y }, softness: :hard } }

fn in_play(stop: Spot?) -> Spot { stop else panic("the ball went out") }

fn mm_between(from: Spot, stop: Spot?) -> Int {
  in_play(stop).squared_distance(from).isqrt() / millimetre
}

fn Landing.mm_from_jack(self) -> Int { in_play(@thrown).gap_mm(in_play(@others[@others.size - 1])) }

// The next three courts are from stored matches, and the ranges are from a finer simulation.
test "a blow from the side knocks a ball out of a row, and the thrown ball rolls on" {
  pieces = soft_pieces([
    (2_609_879, 3_965_842),
    (2_668_116, 3_902_561),
    (2_660_554, 3_816_892),
    (2_687_813, 3_735_322),
    (2_703_219, 3_650_708),
    (2_721_446, 3_566_656),
    (2_739_254, 3_482_518),
    (2_645_273, 4_044_221),
  ])
  throw = Throw { direction: 2, strength: 60, softness: :soft }
  expect course(pieces, 3, throw) is :hits(4, _)

  landing = roll(pieces, 3, throw)
  expect 120 <= mm_between(pieces[4].spot, landing.others[4]) <= 210
  expect 900 <= landing.mm_from_jack() <= 1_300
}

test "a gentle blow moves a ball that touches others" {
  pieces = soft_pieces([
    (2_446_172, 2_881_177),
    (2_571_653, 2_898_438),
    (2_492_750, 2_808_882),
    (2_577_611, 2_794_931),
    (2_584_965, 2_709_246),
  ]) + [hard_jack(2_500_653, 2_947_719)]
  throw = Throw { direction: -17, strength: 36, softness: :soft }
  expect course(pieces, 4, throw) is :hits(4, _)

  landing = roll(pieces, 4, throw)
  expect 50 <= mm_between(pieces[4].spot, landing.others[4]) <= 110
  expect 80 <= landing.mm_from_jack() <= 160
}

test "the strongest throw scatters a pack" {
  pieces = soft_pieces([
    (2_429_589, 3_412_781),
    (2_568_146, 3_409_056),
    (2_438_997, 3_327_297),
    (2_562_074, 3_323_270),
    (2_492_030, 3_259_595),
    (2_627_267, 3_258_248),
    (2_551_118, 3_197_108),
    (2_435_417, 3_194_857),
    (2_439_115, 3_108_936),
    (2_546_265, 3_111_245),
    (2_475_701, 3_031_106),
  ]) + [hard_jack(2_500_236, 3_461_822)]
  landing = roll(pieces, 3, straight(130, :hard))
  expect any at in 0..11 { mm_between(pieces[at].spot, landing.others[at]) > 250 }
}

test "a soft ball knocks a lone jack up the court" {
  jack = Piece { spot: in_play(roll([], 3, straight(40)).thrown), softness: :medium }
  expect jack.spot == Spot { x: 2_500_000, y: 3_900_206 }

  landing = roll([jack], 3, straight(60, :soft))
  expect is_near(landing.others[0], 2500.0, 4710.0, 10.0) and 512 <= landing.mm_from_jack() <= 532
}

// Two to twelve balls, each touching an earlier one, in a bent row or a heap. A straight throw
// from box 3 meets the first before any other. Soft ones cling together, so they're the commonest.
fn touching_balls(edit rng: random.Rng) -> List<Piece> {
  (count, is_row, is_mixed) = (2 + rng.below(11), rng.below(2) == 0, rng.below(3) == 0)
  first = Spot { x: 2_420_000 + rng.below(160_000), y: 3 * metre }
  var spots: List<Spot> = [first], misses = 0
  while spots.size < count {
    from = spots[if is_row and misses < 100 { spots.size - 1 } else { rng.below(spots.size) }]
    angle = rng.float() * tau
    spot = Spot {
      x: from.x + whole(86_001.0 * angle.cos()),
      y: from.y + whole(86_001.0 * angle.sin()),
    }

    is_hidden = spot.y > first.y + diameter or (spot.x - 2_500_000).abs() > diameter
    if is_hidden and not spots.any(other => other.overlaps(spot)) {
      spots.push(spot)
    } else {
      misses += 1
    }
  }

  spots.map(spot => Piece {
    spot,
    softness: if is_mixed { Softness.all[rng.below(3)] } else { :soft },
  })
}

fn whole(number: F64) -> Int { number.round().to_int() else panic("the court is finite") }

// How far all the balls move in millimetres, from when the thrown one meets the first of `pieces`.
// It's none if one goes out.
fn travel_mm(pieces: [Piece], throw: Throw) -> Int? {
  landing = roll(pieces, 3, throw)
  var total = mm_between(
    Spot { x: 2_500_000, y: rolled_to_first(pieces, throw) - release_depth },
    try landing.thrown,
  )
  for at, stop in landing.others { total += mm_between(pieces[at].spot, try stop) }
  total
}

fn rolled_to_first(pieces: [Piece], throw: Throw) -> Int {
  :hits(0, rolled) = course(pieces, 3, throw) else panic("the first ball is in the way")
  rolled
}

// A blow loses no momentum. At worst, n balls share it equally, and each rolls 1 / n² of what the
// thrown ball had left. Rounding may take 2 mm from each.
test "however balls touch, they carry on a throw's momentum and never overlap" (
  seed: u64,
  softness: Softness,
) {
  var rng = random.new(seed)
  for _ in 0..10 {
    (pieces, throw) = (touching_balls(edit rng), straight(32 + rng.below(99), softness))
    left_mm = 100 * throw.strength - rolled_to_first(pieces, throw) / millimetre
    balls = pieces.size + 1
    if travel_mm(pieces, throw) is some(travel) {
      expect left_mm / balls - 2 * balls <= travel <= left_mm
    }

    expect not any_overlap(roll(pieces, 3, throw).spots())
  }
}

// The same balls with a millimetre between them. The first stays where it is.
fn loosened(pieces: [Piece]) -> List<Piece> {
  first = pieces[0].spot
  pieces.map(piece => {
    (x, y) = (piece.spot.x, piece.spot.y)
    Piece { ..piece, spot: Spot { x: x + (x - first.x) / 86, y: y + (y - first.y) / 86 } }
  })
}

// A small change grows with each blow, so this compares how far the balls go and not where.
test "a blow moves touching balls much as it would if they lay a millimetre apart" {
  var rng = random.new(1)
  for _ in 0..1_000 {
    (pieces, throw) =
      (touching_balls(edit rng), straight(35 + rng.below(96), Softness.all[rng.below(3)]))
    if (travel_mm(pieces, throw), travel_mm(loosened(pieces), throw))
        is (some(touching), some(apart)) {
      expect 2 * apart <= 3 * touching and 2 * touching <= 3 * apart
    }
  }
}
