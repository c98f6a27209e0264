import json
import ./helpers { straight, wild }
import ./matches { Person, assisted, make, started }

test "a visit lists each seat, and says which is the viewer's and who's up" {
  var pairs = assisted()
  pairs.leave("di")
  expect Visit("m", pairs, "bo").players.map(player => json.encode(player)) == [
    `{"name":"ann","side":"red","box":2,"is_you":false,"is_up":true,"has_accepted":true,"assistant":"ada"}`,
    `{"name":"bo","side":"blue","box":3,"is_you":true,"is_up":false,"has_accepted":true,"assistant":null}`,
    `{"name":"cy","side":"red","box":4,"is_you":false,"is_up":false,"has_accepted":true,"assistant":null}`,
    `{"name":null,"side":"blue","box":5,"is_you":false,"is_up":false,"has_accepted":true,"assistant":null}`,
  ]
}

test "a guest is shown by name and not by id, and hasn't accepted" {
  // `person` wouldn't do, since it makes the id and the name the same.
  (ann, bo) = (Person { id: "id-1", name: "ann" }, Person { id: "id-2", name: "bo" })
  contest = Match("id-1", [ann], [bo], 1, none)
  summary = Summary("m", contest, "id-2")
  expect summary.stage == :inviting and summary.players == Visit("m", contest, "id-2").players
  expect summary.players.map(player => (player.has_accepted, player.is_you))
    == [(true, false), (false, true)]
  expect not json.encode(Visit("m", contest, "id-2")).contains("id-")
}

test "a match in which every ball goes out is a draw" {
  var singles = started("ann", "bo")
  make(edit singles, straight())
  for _ in 0..12 { make(edit singles, wild) }
  visit = Visit("m", singles, "ann")
  expect visit.stage == :finished and visit.winner is none and visit.menu is none
  expect visit.description[..2]
    == ["The match is a draw.", "End 1 of 1. The score is red 0, blue 0."]
}
