import ./court { court_with }
import ./helpers { straight, wild }
import ./matches { invited, make, started }
import ./rolling { Throw }

test "an invitation says who hasn't accepted" {
  expect of_match(invited("ann bo", "cy di"), "bo")
    == ["Waiting for cy, you and di to accept.", "The court is empty."]
}

test "a visit tells the turn, the score, the last throw and the court" {
  var singles = started("ann", "bo", 4)
  make(edit singles, straight())
  make(edit singles, straight(45))
  make(edit singles, Throw { direction: -9, strength: 53, softness: :soft })

  expect of_match(singles, "ann") == [
    "It's your turn to throw a ball for red, from box 3.",
    "End 1 of 4. The score is red 0, blue 0.",
    "bo threw blue 1 (9 degrees left, rolling 5.3 m, soft). It stopped 20.2 cm from the jack.",
    "The jack (medium) is 4.90 m up the court, 50 cm left of the middle.",
    "Blue 1 (soft) is 20.2 cm from the jack, behind and to the right.",
    "Red 1 (medium) is 41.3 cm from the jack, in front.",
    "Blue lies closer, and would score 1 point if the end stopped now.",
    "Red has 5 balls left, and blue has 5 balls left.",
  ]
  expect of_match(singles, "bo")[0] == "It's ann's turn to throw a ball for red, from box 3."
}

test "a finished end is still described, until the next jack is in play" {
  end_count = each(1, 2)
  var singles = started("ann", "bo", end_count)
  make(edit singles, straight())
  make(edit singles, straight(45))
  for _ in 0..6 { make(edit singles, wild) }
  expect of_match(singles, "bo").last()
    == "Red has 5 balls left, and blue has no balls left and is skipped."

  for _ in 0..5 { make(edit singles, wild) }
  told = of_match(singles, "bo")
  expect told[0]
    == if end_count == 1 {
      "Red has won."
    } else {
      "It's your turn to throw the jack for blue, from box 4."
    }

  expect told[1].ends_with("The score is red 1, blue 0.")
  expect told.has("The court is empty.") == (end_count == 2)
  expect told.has("Red scored 1 point in end 1. This is how it finished.")
  expect told.last() == "Red 1 (medium) is 41.3 cm from the jack, in front."
}

test "ties and touching balls are named" {
  level = court_with([0], [0])
  expect of_court(level)[1..] == [
    "Red 1 (medium) is touching the jack, to the left.",
    "Blue 1 (medium) is touching the jack, to the right.",
  ]
  expect lead(level) == "The sides are equally close, so neither would score."
  expect end_result(2, level) == "Nobody scored in end 2."
}

test "a throw's report names all that it disturbed" {
  balls = court_with([10, 200], [30]).balls
  outcome = BallOutcome {
    number: 2,
    distance_mm: none,
    jack: :moved,
    moved: balls[..2],
    knocked_out: balls[2..],
  }

  expect effects(outcome)
    == "It moved the jack, red 1 and red 2. It knocked out blue 1. It went out."
}

test "a jack that's missed, or knocked out, is reported" {
  var singles = started("ann", "bo")
  make(edit singles, wild)
  for strength in [95, 130] { make(edit singles, straight(strength, :hard)) }

  told = of_recent_throws(singles.seats, singles.game)
  expect told[0]
    == "End 1: ann threw the jack (62 degrees left, rolling 13.0 m, medium). It was short or out, so it passed to the other side."
  expect told[2].starts_with(
    "End 1: bo threw blue 1 (straight ahead, rolling 13.0 m, hard). It knocked the jack out of play, so that was put back at the cross."
  )
}

test "someone who has left is no longer named" {
  var singles = started("ann", "bo")
  make(edit singles, straight())
  singles.leave("ann")
  told = of_match(singles, "bo")
  expect told[0] == "Blue has won, because red left the match."
  expect told[2] == "A former player threw the jack (straight ahead, rolling 5.0 m, medium)."
}

test "a side that lies closer isn't given the same distance as the other" {
  close_call = court_with([1_411], [1_418])
  expect lead(close_call).starts_with("Red lies closer")
  expect of_court(close_call)[1..] == [
    "Red 1 (medium) is 1.411 m from the jack, to the left.",
    "Blue 1 (medium) is 1.418 m from the jack, to the right.",
  ]
}
