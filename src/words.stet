// Puts directions, lengths and lists into plain words, which suit a screen reader.
import ./rolling { Throw }

pub fn direction(degrees: Int) -> Text {
  if degrees == 0 { return "straight ahead" }
  "{degrees.abs().with_noun("degree", "degrees")} {if degrees < 0 { "left" } else { "right" }}"
}

pub fn strength(tenths: Int) -> Text { "{tenths / 10}.{tenths % 10} m" }

pub fn throw(it: Throw) -> Text {
  "{direction(it.direction)}, rolling {strength(it.strength)}, {it.softness}"
}

pub fn capitalized(text: Str) -> Text { text[..1].upper_ascii() + text[1..] }

test direction {
  0  => "straight ahead"
  -1 => "1 degree left"
  62 => "62 degrees right"
}

expect throw(Throw { direction: 7, strength: 51, softness: :soft })
  == "7 degrees right, rolling 5.1 m, soft"
