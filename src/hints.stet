// Says what lies along each option, so that choosing well takes no geometry. A hint follows a throw
// as far as its first collision, and leaves the rest to the player's judgement.
import ./court { Court, Piece, Spot, diameter, metre, millimetre }
import ./drafts { Span }
import ./rolling { Course, Direction, Strength, Throw, ThrowingBox }
import ./words

// What a player can see from their box. There's no court until the jack is in play.
pub data Outlook { box: ThrowingBox, court: Court? }

pub fn Outlook.for_directions(self, span: Span) -> Text? {
  if span.low == span.high { return @for_line(span.low) }

  var names = List<Text>()
  for index, piece in @pieces() {
    if span.low <= @direction_to(piece.spot) <= span.high { names.push(@name(index)) }
  }

  if names.is_empty() { none } else { "Toward {words.list(names)}." }
}

fn Outlook.for_line(self, direction: Direction) -> Text? {
  jack = (try @court).jack.spot
  if @course(direction, rolling.full_strength) is :hits(index, rolled) {
    return "Meets {@name(index)} after {words.rough_length(rolled)}."
  }

  // Where the jack lies along this line, and to the side of it.
  (distance, angle) = (F64(@distance_to(jack)), (@degrees_to(jack) - F64(direction)).to_radians())
  (along, offset) = (whole(distance * angle.cos()), whole(distance * angle.sin()))
  gets_level = Strength.of(along / (metre / 10)) is some(strength)
    and @course(direction, strength) is not :goes_out
  if not gets_level { return "Goes out without reaching the jack." }

  side = if offset < 0 { "right" } else { "left" }
  clearance = offset.abs() - diameter
  if clearance < 10 * millimetre { return "Passes just {side} of the jack." }
  "Passes {words.rough_length(clearance)} {side} of the jack."
}

pub fn Outlook.for_strengths(self, direction: Direction, span: Span) -> Text? {
  var hints = List<Text>()
  if @court is some(court) {
    if span.low <= @strength_to(court.jack.spot) <= span.high { hints.push("As far as the jack.") }
  }

  match (@course(direction, span.low), @course(direction, span.high)) {
    (:hits(index, _), _) => hints.push("Hits {@name(index)}.")
    (_, :hits(index, _)) => hints.push("Can reach {@name(index)}.")
    (:goes_out, _) => hints.push("Goes out.")
    (_, :stops(spot)) if @wastes_jack(spot) => hints.push("Too short for the jack.")
    else => {}
  }

  if hints.is_empty() { none } else { hints.join(" ") }
}

// The last word before a release.
pub fn Outlook.for_throw(self, throw: Throw) -> Text {
  match @course(throw.direction, throw.strength) {
    :hits(index, rolled) => "It will hit {@name(index)} after {words.rough_length(rolled)}."
    :goes_out => "It will go out."
    :stops(spot) if @wastes_jack(spot) => "It will stop too short for the jack."
    :stops(spot) => "It will stop {words.place(spot)}."
  }
}

fn Outlook.wastes_jack(self, stop: Spot) -> Bool { @court is none and not stop.suits_jack() }

// Softness makes no difference before a collision.
fn Outlook.course(self, direction: Direction, strength: Strength) -> Course {
  rolling.course(@pieces(), @box, Throw { direction, strength, softness: :medium })
}

fn Outlook.pieces(self) -> List<Piece> {
  if @court is some(court) { court.pieces() } else { [] }
}

// The name of one of `pieces()`.
fn Outlook.name(self, index: Size) -> Text {
  court = @court else panic("an empty court has no pieces")
  if court.balls.get(index) is some(ball) { words.ball(ball) } else { "the jack" }
}

// To the nearest whole degree. It may be wider than anyone can throw.
pub fn Outlook.direction_to(self, spot: Spot) -> Int { whole(@degrees_to(spot)) }

// To the nearest tenth of a metre.
pub fn Outlook.strength_to(self, spot: Spot) -> Int {
  (@distance_to(spot) + metre / 20) / (metre / 10)
}

fn Outlook.distance_to(self, spot: Spot) -> Int {
  spot.squared_distance(rolling.release_spot(@box)).isqrt()
}

fn Outlook.degrees_to(self, spot: Spot) -> F64 {
  from = rolling.release_spot(@box)
  F64(spot.x - from.x).atan2(F64(spot.y - from.y)).to_degrees()
}

fn whole(number: F64) -> Int { number.round().to_int() else panic("the court is finite") }
