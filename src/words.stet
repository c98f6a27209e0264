// Puts directions, lengths and lists into plain words, which suit a screen reader.
import ./court { Ball, Spot, millimetre }
import ./rolling { Throw }

pub fn direction(degrees: Int) -> Text {
  if degrees == 0 { return "straight ahead" }
  "{degrees.abs().with_noun("degree", "degrees")} {if degrees < 0 { "left" } else { "right" }}"
}

pub fn strength(tenths: Int) -> Text { "{tenths / 10}.{tenths % 10} m" }

pub fn throw(it: Throw) -> Text {
  "{direction(it.direction)}, rolling {strength(it.strength)}, {it.softness}"
}

pub fn length(mm: Int) -> Text {
  if mm >= 1_000 {
    return "{mm / 1_000}.{(mm % 1_000).zero_pad(3).trim_suffix("0")} m"
  }

  if mm % 10 == 0 { "{mm / 10} cm" } else { "{mm / 10}.{mm % 10} cm" }
}

// Where a spot is on the court, to the nearest centimetre.
pub fn place(spot: Spot) -> Text {
  (up, across) = (rounded_mm(spot.y), rounded_mm((spot.x - court.width / 2).abs()))
  if across == 0 { return "{length(up)} up the court, in the middle" }
  "{length(up)} up the court, {length(across)} {if spot.x < court.width / 2 { "left" } else { "right" }} of the middle"
}

pub fn rough_length(micrometres: Int) -> Text { length(rounded_mm(micrometres)) }

fn rounded_mm(micrometres: Int) -> Int { (micrometres / millimetre + 5) / 10 * 10 }

pub fn ball(it: Ball) -> Text { "{it.side} {it.number}" }

pub fn list(items: [Text]) -> Text {
  if items.size <= 2 { return items.join(" and ") }
  "{items[..items.size - 1].join(", ")} and {items[items.size - 1]}"
}

pub fn capitalized(text: Str) -> Text { text[..1].upper_ascii() + text[1..] }

test direction {
  0  => "straight ahead"
  -1 => "1 degree left"
  62 => "62 degrees right"
}

expect throw(Throw { direction: 7, strength: 51, softness: :soft })
  == "7 degrees right, rolling 5.1 m, soft"

test length {
  0     => "0 cm"
  4     => "0.4 cm"
  999   => "99.9 cm"
  1_000 => "1.00 m"
  1_059 => "1.059 m"
}

// A millimetre can decide a turn or a point, so a player has to be able to hear it.
test "every length on the court reads back as it was measured" {
  for mm in 0..=12_000 {
    told = length(mm)
    (number, unit) = told.cut(' ')
    scale = if unit == "m" { 1_000.0 } else { 10.0 }
    expect number.to_float() is some(value) and (value * scale).round() == F64(mm)
  }
}

expect place(court.cross) == "5.00 m up the court, in the middle"
expect place(Spot { x: 2_503_000, y: 4_897_000 }) == "4.90 m up the court, 50 cm left of the middle"

expect list(["a"]) == "a"
  and list(["a", "b"]) == "a and b"
  and list(["a", "b", "c"]) == "a, b and c"
