// Throwing, through the lists and by shortcuts.
import server/scenarios { Reply, TestClient, day, kill, move_clock, start }
import ../drafts { options_for }
import ../helpers { straight, wild }
import ../main { with_server }
import ../rolling { Throw }
import ./requests {
  against_sam, at_step, choice, four_members, invite, is_ready, is_refused, join, log_in, make,
  name_assistant, pairs, prepare, press, shortcut, singles,
}

// --- Turns and the score ---

test "an end is played and scored, and a side with no balls is skipped" with scenarios {
  with_server(() => {
    (ann, bo, path) = singles()
    _ = make(ann, path, straight())
    expect make(ann, path, straight(45)).json_at("menu") == "null"
    expect is_refused(ann.post("{path}/choose", choice(16, 1)), 403, "not_your_turn")

    // Blue lies farther away throughout, so Bo throws until his balls are gone.
    for _ in 0..6 { _ = make(bo, path, wild) }
    for strength in [40, 35] { _ = make(ann, path, straight(strength)) }
    for _ in 0..3 { _ = make(ann, path, wild) }

    visit = bo.get(path)
    expect visit.json_at("score") == `{"red":3,"blue":0}` and visit.int_at("end") == 2
    expect visit.text_at("menu.question") == "Which way should the jack go?"
  })
}

test "a jack that goes in front of the cross is still said to be put back at it" with scenarios {
  with_server(() => {
    (maya, sam, _, _) = four_members()
    path = against_sam(maya)
    expect sam.post("{path}/accept", "").status() == 200
    _ = make(maya, path, Throw { direction: -12, strength: 70, softness: :hard })
    _ = make(maya, path, Throw { direction: 6, strength: 51, softness: :soft })
    visit = make(sam, path, Throw { direction: -20, strength: 130, softness: :hard })

    expect visit.text_at("recent_throws.2")
      .contains("It knocked the jack out of play, so that was put back at the cross.")
    expect visit.text_at("description.3")
      == "The jack (hard) is 4.89 m up the court, in the middle."
    expect visit.text_at("description.4") == "Red 1 (soft) is touching the jack, behind."
    expect visit.json_at("players.1.is_up") == "true"
  })
}

// --- Taking one's time ---

// Plays three throws, pausing before each press, and returns all that the players are then told.
fn play_with_pauses(ann: TestClient, bo: TestClient, pause: fn()) -> (Text, Text) {
  path = invite(ann, ["ann"], ["bo"])
  expect bo.post("{path}/accept", "").status() == 200
  throws = [
    (ann, straight()),
    (ann, straight(52)),
    (bo, Throw { direction: -11, strength: 70, softness: :hard }),
  ]
  var step = 0
  for (client, throw) in throws {
    for option in options_for(throw) {
      pause()
      expect client.post("{path}/choose", choice(step, option)).status() == 200
      step += 1
    }

    pause()
    expect client.post("{path}/release", at_step(step)).status() == 200
    step += 1
  }

  (ann.get(path).json_at("description"), ann.get(path).json_at("recent_throws"))
}

test "days between the choices, and restarts, change nothing about a throw" with scenarios {
  with_server(() => {
    (ann, bo) = (join("ann"), join("bo"))
    at_once = play_with_pauses(ann, bo, () => {})
    slowly = play_with_pauses(ann, bo, () => {
      kill()
      move_clock(day)
      start([])
    })

    expect slowly == at_once and at_once.1.contains("It moved the jack")
  })
}

test "a throw is still waiting when its player logs in again a year later" with scenarios {
  with_server(() => {
    (ann, _, path) = singles()
    step = prepare(ann, path, straight())
    seen = ann.get(path).body
    move_clock(day * 365)
    back = log_in("ann")
    expect back.get(path).body == seen
    expect back.post("{path}/release", at_step(step)).status() == 200
  })
}

// --- Shortcuts ---

fn shortcut_names(visit: Reply) -> List<Text> {
  List.filled_by(
    visit.int_at("menu.shortcuts.size"),
    at => visit.text_at("menu.shortcuts.{at}.name"),
  )
}

// Each shortcut's name, and the throw that its label gives.
fn offers(visit: Reply) -> List<Text> {
  List.filled_by(visit.int_at("menu.shortcuts.size"), at => {
    label = visit.text_at("menu.shortcuts.{at}.label")
    "{visit.text_at("menu.shortcuts.{at}.name")}:{label.cut(':').1 else panic("it gives no throw")}"
  })
}

test "shortcuts start and adjust a throw, and back undoes each one after a restart" with scenarios {
  with_server(() => {
    (ann, bo, path) = singles()
    expect ann.get(path).json_at("menu.shortcuts") == "[]"
    expect is_refused(ann.post("{path}/shortcut", shortcut(0, "last")), 400, "no_such_option")

    hers = make(ann, path, straight())
    expect hers.int_at("menu.step") == 8
    expect offers(hers) == [
      "jack: straight ahead, rolling 5.0 m, soft",
      "last: straight ahead, rolling 5.0 m, medium",
    ]
    expect hers.text_at("menu.shortcuts.1.hint") == "It will hit the jack after 4.91 m."
    expect press(ann, path, "last").contains("Red has 6 balls left")
    for _ in 0..2 { _ = press(ann, path, "shorter") }
    expect ann.post("{path}/release", at_step(11)).contains("It stopped 11.4 cm from the jack.")

    his = bo.get(path)
    expect offers(his) == [
      "jack: 11 degrees left, rolling 5.1 m, soft",
      "knock: 12 degrees left, rolling 13.0 m, hard",
    ]
    expect his.text_at("menu.shortcuts.0.hint") == "It will hit red 1 after 4.85 m."
    expect his.text_at("menu.shortcuts.1.hint") == "It will hit red 1 after 4.82 m."
    expect bo.post("{path}/shortcut", shortcut(12, "jack")).status() == 200
    expect is_refused(bo.post("{path}/shortcut", shortcut(12, "jack")), 409, "old_step")

    _ = press(bo, path, "left")
    expect is_ready(press(bo, path, "softness"), "12 degrees left, rolling 5.1 m, medium")
    kill()
    start([])
    expect is_ready(press(bo, path, "back"), "12 degrees left, rolling 5.1 m, soft")
    expect is_ready(press(bo, path, "back"), "11 degrees left, rolling 5.1 m, soft")
    expect press(bo, path, "back").body == his.body.replace(`"step":12`, `"step":18`)
    expect is_refused(bo.post("{path}/back", at_step(18)), 409, "nothing_chosen")
  })
}

test "a throw from the lists is adjusted within the limits, and back leads into the lists"
    with scenarios {
  with_server(() => {
    (ann, bo, path) = singles()
    _ = make(ann, path, straight())
    for at, option in options_for(Throw { direction: -62, strength: 6, softness: :hard }) {
      expect shortcut_names(ann.post("{path}/choose", choice(8 + at, option)))
        == if at < 6 { List<Text>() } else { ["right", "longer", "softness"] }
    }

    expect is_ready(press(ann, path, "softness"), "62 degrees left, rolling 0.6 m, soft")
    expect is_ready(press(ann, path, "back"), "62 degrees left, rolling 0.6 m, hard")
    expect press(ann, path, "back").text_at("menu.question") == "How soft should the ball be?"
    expect ann.post("{path}/choose", choice(18, 3)).status() == 200
    _ = press(ann, path, "release")
    expect shortcut_names(bo.get(path)) == ["jack"]
  })
}

test "after 40 adjustments, the player can only go back or release" with scenarios {
  with_server(() => {
    (ann, _, path) = singles()
    _ = make(ann, path, straight())
    if each(true, false) {
      _ = prepare(ann, path, straight())
    } else {
      _ = press(ann, path, "last")
    }

    for _ in 0..20 {
      for name in ["left", "right"] { _ = press(ann, path, name) }
    }

    full = ann.get(path)
    expect full.json_at("menu.shortcuts") == "[]" and full.json_at("menu.can_release") == "true"
    expect is_refused(
      ann.post("{path}/shortcut", shortcut(full.int_at("menu.step"), "left")),
      400,
      "no_such_option",
    )

    visit = press(ann, path, "back")
    expect is_ready(visit, "1 degree left, rolling 5.0 m, medium")
    expect shortcut_names(visit) == ["left", "right", "shorter", "longer", "softness"]
    _ = press(ann, path, "longer")
    expect press(ann, path, "release").contains("red 1 (1 degree left, rolling 5.1 m, medium)")
  })
}

test "an assistant takes their player's shortcuts, and nobody else can" with scenarios {
  with_server(() => {
    (ann, cy, path) = pairs()
    (bo, eve) = (log_in("bo"), join("eve"))
    expect name_assistant(cy, path, "ann").status() == 200
    _ = make(ann, path, Throw { direction: 5, strength: 60, softness: :hard })
    _ = make(ann, path, straight(30, :soft))
    expect is_ready(press(bo, path, "jack"), "5 degrees left, rolling 6.0 m, soft")
    his = press(bo, path, "release")
    expect his.contains("It stopped 2.4 cm from the jack.")
      and his.json_at("players.2.is_up") == "true"

    for client in [cy, ann] {
      expect offers(client.get(path)) == [
        "jack: 14 degrees left, rolling 6.2 m, soft",
        "knock: 14 degrees left, rolling 13.0 m, hard",
      ]
    }

    step = press(ann, path, "knock").int_at("menu.step")
    expect is_refused(ann.post("{path}/release", at_step(step)), 403, "only_the_player")
    expect bo.get(path).body == his.body
    for tried in [step - 1, step, -1] {
      for name in ["left", "knock", "nonsense", ""] {
        expect is_refused(bo.post("{path}/shortcut", shortcut(tried, name)), 403, "not_your_turn")
        expect eve.post("{path}/shortcut", shortcut(tried, name)).status() == 404
      }
    }

    expect press(cy, path, "back").text_at("menu.question") == "Which way should the ball go?"
  })
}
