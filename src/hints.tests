import ./court { Ball }
import ./helpers { piece, straight }

// The jack is 5 m straight ahead of box 3, and blue 1 is a metre short of it and a little to the
// left.
fn guarded_jack() -> Outlook {
  guard = Ball { side: :blue, number: 1, piece: piece(2_430, 3_900) }
  Outlook { box: 3, court: Court { jack: piece(2_500, 4_900), balls: [guard] } }
}

fn toward(low: Int, high: Int) -> Text? { guarded_jack().for_directions(Span { low, high }) }

test toward {
  -12, 12 => "Toward blue 1 and the jack."
  13, 37  => none
  0, 0    => "Meets blue 1 after 3.95 m."
  2, 2    => "Passes 9 cm right of the jack."
  -3, -3  => "Passes 18 cm left of the jack."
}

fn rolling_for(direction: Direction, low: Int, high: Int) -> Text? {
  guarded_jack().for_strengths(direction, Span { low, high })
}

test rolling_for {
  0, 6, 30    => none
  0, 36, 40   => "Can reach blue 1."
  0, 46, 50   => "As far as the jack. Hits blue 1."
  2, 50, 50   => "As far as the jack."
  2, 106, 130 => "Goes out."
}

test "a player is warned before they waste the jack" {
  empty = Outlook { box: 3, court: none }
  expect empty.for_directions(Span { low: 0, high: 0 }) is none
  expect empty.for_strengths(0, Span { low: 6, high: 10 }) == "Too short for the jack."
  expect empty.for_strengths(0, Span { low: 6, high: 30 }) is none
  expect empty.for_throw(straight(10, :soft)) == "It will stop too short for the jack."
  expect empty.for_throw(straight(130, :soft)) == "It will go out."
}

type Across = Int where 44 <= it <= 5_956
type Along = Int where 0 <= it <= 9_956

// Tries the throws that come closest to the jack, which include grazes.
fn check_last_words(box: ThrowingBox, jack: Piece) {
  outlook = Outlook { box, court: Court { jack } }
  for turn in -2..=2 {
    for extra in [-2, -1, 0, 1, 30] {
      direction = Direction.of(whole(outlook.degrees_to(jack.spot)) + turn) else continue
      strength = Strength.of(outlook.distance_to(jack.spot) / 100_000 + extra) else continue
      throw = Throw { direction, strength, softness: :hard }
      (landing, alone) = (rolling.roll([jack], box, throw), rolling.roll([], box, throw))
      is_untouched = landing.others == [some(jack.spot)] and landing.thrown == alone.thrown
      expect outlook.for_throw(throw).contains("hit the jack") == not is_untouched
    }
  }
}

test "the last word on a throw is true" (box: ThrowingBox, x: Across, y: Along) {
  check_last_words(box, piece(x, y))
}

test "the last word is true of a jack that's far off and by the side line" {
  check_last_words(1, piece(5_889, 8_702))
}

test "a line that leaves the court first isn't said to pass the jack" {
  by_the_line = Outlook { box: 3, court: Court { jack: piece(120, 8_785) } }
  expect by_the_line.for_line(-17) == "Goes out without reaching the jack."
  expect by_the_line.for_line(-14) == "Passes 7 cm right of the jack."
}

// How far a ball can roll this way and still be in play, in millimetres.
fn longest_roll(box: ThrowingBox, direction: Direction) -> Int {
  for strength in reverse 6..=rolling.full_strength {
    throw = Throw { direction, strength, softness: :soft }
    if rolling.roll([], box, throw).thrown is not none { return strength * 100 }
  }

  0
}

test "a line is said to pass the jack just when a ball can get level with it" (
  box: ThrowingBox,
  direction: Direction,
  x: Across,
  y: Along,
) {
  jack = piece(x, y)
  if not jack.spot.suits_jack() { return }
  hint = Outlook { box, court: Court { jack } }.for_line(direction) else ""
  angle = F64(direction).to_radians()
  level = whole(F64(x - box * 1_000 + 500) * angle.sin() + F64(y + 100) * angle.cos())

  // Strengths begin at 0.6 m, and go up by 10 cm.
  longest = longest_roll(box, direction)
  if hint.starts_with("Passes") {
    expect 600 <= level <= longest + 100
  } else if hint.starts_with("Goes out") {
    expect level <= 600 or level >= longest
  } else {
    expect hint.starts_with("Meets the jack")
  }
}
