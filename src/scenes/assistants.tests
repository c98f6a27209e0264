// The assistant whom a player names in one match.
import server/scenarios { kill, start }
import ../helpers { straight }
import ../main { with_server }
import ./requests {
  at_step, choice, invite, is_refused, join, name_assistant, pairs, prepare, singles,
  stop_assisting,
}

// --- Assisting ---

test "an assistant prepares a throw, and the player releases it" with scenarios {
  with_server(() => {
    (ann, bo, path) = singles()
    ada = join("ada")
    expect is_refused(name_assistant(ann, path, "nobody"), 400, "unknown_name")
    expect name_assistant(ann, path, "ada").text_at("players.0.assistant") == "ada"
    expect ada.get("/matches?role=assistant").int_at("matches.size") == 1

    step = prepare(ada, path, straight())
    expect ada.get(path).json_at("menu.can_release") == "false"
    expect is_refused(ada.post("{path}/release", at_step(step)), 403, "only_the_player")
    expect is_refused(bo.post("{path}/release", at_step(step)), 403, "not_your_turn")
    expect ann.get(path).json_at("menu.can_release") == "true"
    expect ann.post("{path}/release", at_step(step)).int_at("recent_throws.size") == 1

    expect ann.delete("{path}/assistant").status() == 200
    expect ada.get(path).status() == 404 and ada.get("/matches").int_at("matches.size") == 0
  })
}

// --- Stopping assisting ---

test "a player who stops assisting their opponent plays on, and can be named again" with scenarios {
  with_server(() => {
    (ann, bo, path) = singles()
    expect name_assistant(ann, path, "bo").status() == 200
    for step in 0..3 {
      expect bo.post("{path}/choose", choice(step, 3)).status() == 200
    }

    expect stop_assisting(bo, path).status() == 204

    (hers, his) = (ann.get(path), bo.get(path))
    expect his.text_at("stage") == "playing" and his.json_at("menu") == "null"
    expect his.json_at("players.1.is_you") == "true" and his.text_at("players.1.side") == "blue"
    expect is_refused(bo.post("{path}/choose", choice(3, 1)), 403, "not_your_turn")
    expect hers.json_at("players.0.assistant") == "null" and hers.int_at("menu.step") == 3
    expect hers.text_at("menu.question") == "It goes straight ahead. How far should the jack roll?"
    expect bo.get("/matches?role=player").int_at("matches.size") == 1
    expect bo.get("/matches?role=assistant").int_at("matches.size") == 0

    expect is_refused(stop_assisting(bo, path), 409, "not_assisting")
    expect ann.get(path).body == hers.body and bo.get(path).body == his.body

    expect name_assistant(ann, path, "bo").status() == 200
    expect bo.post("{path}/choose", choice(3, 1)).status() == 200
  })
}

test "someone with no seat who stops assisting is an outsider" with scenarios {
  with_server(() => {
    (ann, cy, path) = pairs()
    ada = join("ada")
    for player in [ann, cy] { expect name_assistant(player, path, "ada").status() == 200 }
    expect stop_assisting(ada, path).status() == 204
    if each(false, true) {
      kill()
      start([])
    }

    for seat in [0, 2] {
      expect ann.get(path).json_at("players.{seat}.assistant") == "null"
    }

    expect ada.get(path).status() == 404 and stop_assisting(ada, path).status() == 404
    expect ada.get("/matches").int_at("matches.size") == 0
  })
}

test "a guest who stops assisting can still accept" with scenarios {
  with_server(() => {
    (ann, bo) = (join("ann"), join("bo"))
    path = invite(ann, ["ann"], ["bo"])
    expect name_assistant(ann, path, "bo").status() == 200
    expect stop_assisting(bo, path).status() == 204
    expect bo.get(path).text_at("stage") == "inviting"
    expect bo.post("{path}/accept", "").text_at("stage") == "playing"
  })
}
