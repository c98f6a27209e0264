import ./helpers { at_mm }

// A court whose jack is on the cross, with balls at these distances from it in millimetres.
pub fn court_with(red: [Int], blue: [Int]) -> Court {
  var court = Court { jack: Piece { spot: cross, softness: :medium } }
  for (side, sign, gaps) in [(Side.red, -1, red), (Side.blue, 1, blue)] {
    for index, gap in gaps {
      spot = Spot { x: cross.x + sign * (diameter + gap * millimetre), y: cross.y }
      court.balls.push(Ball { side, number: index + 1, piece: Piece { spot, softness: :medium } })
    }
  }

  court
}

fn score(red: [Int], blue: [Int]) -> (Int, Int) {
  court = court_with(red, blue)
  (court.points(:red), court.points(:blue))
}

test score {
  [10, 200, 500], [300]        => (2, 0)
  [900], [400, 1000, 100, 899] => (0, 3)
  [100, 300], [300]            => (1, 0)  // A ball that's only as close doesn't count.
  [100, 200], [100]            => (0, 0)
  [2000, 2500], []             => (2, 0)
  [], []                       => (0, 0)
}

test "the leader is the side with the nearest ball" {
  expect court_with([500, 99], [100]).leader() == :red
  expect court_with([], [2000]).leader() == :blue
  expect court_with([100, 200], [100]).leader() is none
  expect court_with([], []).leader() is none
}

test "a gap is measured between the balls' surfaces, and rounded down" {
  expect cross.gap_mm(Spot { x: cross.x, y: cross.y + diameter }) == 0
  expect cross.gap_mm(Spot { x: cross.x, y: cross.y + diameter + 999 }) == 0
  expect cross.gap_mm(Spot { x: cross.x - 300_000, y: cross.y + 400_000 }) == 414
}

test "a ball that touches a line is out" {
  expect at_mm(44, 0).is_in_play() and at_mm(5_956, 9_956).is_in_play()
  expect not each(at_mm(43, 500), at_mm(5_957, 500), at_mm(500, 9_957), at_mm(500, -1)).is_in_play()
}

test "the jack has to be past the V line" {
  expect at_mm(3_000, 1_500).suits_jack() and not at_mm(3_000, 1_499).suits_jack()
  x = each(1_000, 5_000)
  expect at_mm(x, 2_500).suits_jack() and not at_mm(x, 2_499).suits_jack()
  expect not at_mm(x, 9_990).suits_jack()
}
