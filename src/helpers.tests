// The places, throws and people that several modules' tests use. matches.tests builds whole
// matches, and scenes/requests.tests talks to the server.
import ./court { Piece, Softness, Spot, millimetre }
import ./matches { Person }
import ./rolling { Strength, Throw }

pub fn at_mm(x: Int, y: Int) -> Spot { Spot { x: x * millimetre, y: y * millimetre } }

pub fn piece(x_mm: Int, y_mm: Int, softness: Softness = :medium) -> Piece {
  Piece { spot: at_mm(x_mm, y_mm), softness }
}

pub fn any_overlap(spots: [Spot]) -> Bool {
  any at, spot in spots { spots[..at].any(other => other.overlaps(spot)) }
}

expect any_overlap([at_mm(0, 0), at_mm(500, 0), at_mm(0, 85)])
expect not any_overlap([at_mm(0, 0), at_mm(500, 0), at_mm(0, 86)])

// With no arguments, it's a good throw for the jack from any box.
pub fn straight(strength: Strength = 50, softness: Softness = :medium) -> Throw {
  Throw { direction: 0, strength, softness }
}

// This goes out from any box.
pub const wild = Throw { direction: -62, strength: 130, softness: :medium }

// Their id is their name, so a test can pass either.
pub fn person(name: Str) -> Person { Person { id: name, name } }

// The names are separated by spaces.
pub fn people(names: Str) -> List<Person> { names.words().map(person) }
