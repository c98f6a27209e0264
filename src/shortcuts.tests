import random
import ./court { Spot, court_with, millimetre }
import ./drafts { Span }
import ./helpers { piece, straight, wild }
import ./matches { Match, make, name_up, prepare, started }

fn throw_of(contest: Match, kind: Kind) -> Throw? {
  contest.shortcuts().first_where(shortcut => shortcut.kind == kind)?.throw
}

fn kinds(contest: Match) -> List<Kind> { contest.shortcuts().map(shortcut => shortcut.kind) }

test "each way to start a throw is offered once it applies, until something is chosen" {
  var singles = started("ann", "bo")
  expect kinds(singles).is_empty()
  make(edit singles, straight())
  expect kinds(singles) == [:jack, :last]
  make(edit singles, straight(48))
  expect kinds(singles) == [:jack, :knock]
  make(edit singles, wild)
  expect kinds(singles) == [:jack, :knock, :last]

  for _ in 0..6 {
    singles.choose("bo", singles.step, 3)
    expect kinds(singles).is_empty()
  }
}

// Whether no other whole degree points closer to the spot. This uses no inverse tangent.
fn is_toward(direction: Int, box: ThrowingBox, spot: Spot) -> Bool {
  (across, along) = (F64(spot.x - (box * 1_000 - 500) * millimetre), F64(spot.y + 100 * millimetre))
  progress = [-1, 0, 1].map(turn => {
    angle = F64(direction + turn).to_radians()
    across * angle.sin() + along * angle.cos()
  })

  progress[1] >= progress[0] and progress[1] >= progress[2]
}

test "wherever the jack lies, every box has a soft throw toward it and as far as it" {
  box = each(1..=6)
  for x in 44..=5_956 by 739 {
    // This begins on the V line, and the last is by the back line.
    nearest = 1_500 + ((x - 3_000).abs() + 1) / 2
    for y in [nearest, nearest + 37, 3_049, 3_050, 4_900, 7_777, 9_956] {
      jack = piece(x, y)
      outlook = Outlook { box, court: Court { jack } }
      throw = to_jack(outlook) else panic("the jack is in play")
      hint =
        outlook.for_strengths(throw.direction, Span { low: throw.strength, high: throw.strength })
      expect jack.spot.suits_jack() and is_toward(throw.direction, box, jack.spot)
      expect hint is some(text)
        and text.starts_with("As far as the jack.")
        and throw.softness == :soft
    }
  }
}

// The number of the red ball that blue would knock, given each side's distances from the jack.
fn target(red: [Int], blue: [Int]) -> Int? { nearest_ball(court_with(red, blue), :red)?.number }

test target {
  [300, 100, 200], [10] => 2
  [300, 100, 100], []   => 2
  [], [10]              => none
}

test "equal readings go to the lower number, even if the other ball is a hair closer" {
  var court = court_with([100, 100], [])
  court.balls[0].piece.spot.x -= 900
  expect nearest_ball(court, :red)?.number == 1
}

// The direction from box 3 of a knock at red 1, which lies here. Red 2 is straight ahead, but
// farther from the jack.
fn knock_at(x_mm: Int, y_mm: Int) -> Int? {
  balls: List<Ball> = [
    Ball { side: :red, number: 1, piece: piece(x_mm, y_mm) },
    Ball { side: :red, number: 2, piece: piece(2_500, 9_000) },
  ]
  knock(Outlook { box: 3, court: Court { jack: piece(2_500, 2_000), balls } }, :red)?.direction
}

test knock_at {
  2_500, 3_000 => 0
  4_420, 900   => 62    // 62.49 degrees
  4_422, 900   => none  // 62.51 degrees
  580, 900     => -62
  578, 900     => none
}

test "a missed jack is its thrower's last throw, even with no jack in play" {
  var singles = started("ann", "bo")
  make(edit singles, wild)
  expect kinds(singles).is_empty()
  make(edit singles, straight(6))
  expect singles.shortcuts() == [Shortcut { kind: :last, throw: wild }]
}

// A game keeps only its latest reports, so this is the case that needs the most of them.
test "the last throw is found after the longest wait that a player can have" {
  var teams = started("a c e", "b d f", 2)
  own = Throw { ..wild, strength: 129 }
  make(edit teams, straight())
  for throw in [wild, wild, wild, own] { make(edit teams, throw) }

  // Eight balls finish the end. Then come four missed jacks, F's jack, six blue balls and E's ball.
  var waited = 0
  while name_up(teams) != "a" or teams.game.end.court is none {
    is_placing = teams.game.end.court is none and name_up(teams) == "f"
    make(edit teams, if is_placing { straight() } else { wild })
    waited += 1
  }

  expect waited == 20 and throw_of(teams, :last) == own
}

test "the last throw is always the player's own, whoever misses the jack or leaves" (seed: u64) {
  var rng = random.new(seed), teams = started("a c e", "b d f", 4), latest = Map<Text, Throw>()
  while teams.stage() == :playing {
    name = name_up(teams)
    expect throw_of(teams, :last) == latest.get(name)

    // Most of these are too short for a jack.
    throw = Throw {
      direction: rng.below(125) - 62,
      strength: 6 + rng.below(25),
      softness: Softness.all[rng.below(3)],
    }

    make(edit teams, throw)
    latest[name] = throw
    if rng.below(60) == 0 { teams.leave(["a", "b", "c", "d", "e", "f"][rng.below(6)]) }
  }
}

fn adjustments_to(direction: Direction, strength: Strength) -> List<Kind> {
  var singles = started("ann", "bo")
  make(edit singles, straight())
  prepare(edit singles, "ann", Throw { direction, strength, softness: :soft })
  kinds(singles)
}

test adjustments_to {
  -61, 7   => [:left, :right, :shorter, :longer, :softness]
  61, 129  => [:left, :right, :shorter, :longer, :softness]
  -62, 130 => [:right, :shorter, :softness]
  62, 6    => [:left, :longer, :softness]
}

test "softness goes round" {
  (from, to) = each(
    (Softness.soft, Softness.medium),
    (Softness.medium, Softness.hard),
    (Softness.hard, Softness.soft),
  )
  expect adjusted(straight(softness: from), :softness) == straight(softness: to)
}
