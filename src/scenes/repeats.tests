// Requests that are sent again, by a double press or after a lost reply.
import server/scenarios { TestClient, anonymous, stored_rows }
import ../helpers { straight, wild }
import ../main { with_server }
import ./requests {
  at_step, choice, credentials, invite, is_refused, join, log_in, make, name_assistant, pairs,
  post_login, prepare, shortcut, sides, singles, stop_assisting,
}

// --- At the same step ---

test "a release that's sent again is an old step, or else no longer the player's turn"
    with scenarios {
  with_server(() => {
    (ann, _, path) = singles()
    _ = make(ann, path, straight())
    expect is_refused(ann.post("{path}/release", at_step(7)), 409, "old_step")

    expect prepare(ann, path, straight(48)) == 15
    thrown = ann.post("{path}/release", at_step(15))
    expect is_refused(ann.post("{path}/release", at_step(15)), 403, "not_your_turn")
    expect ann.get(path).body == thrown.body and thrown.contains("Red has 5 balls left")
  })
}

test "a player who assists the next thrower, and releases twice, is told to look again"
    with scenarios {
  with_server(() => {
    (ann, cy, path) = pairs()
    expect name_assistant(cy, path, "ann").status() == 200
    _ = make(ann, path, straight())
    expect prepare(ann, path, wild) == 15
    thrown = ann.post("{path}/release", at_step(15))
    expect thrown.contains("It went out.") and thrown.json_at("players.2.is_up") == "true"

    saved = stored_rows("matches")
    expect is_refused(ann.post("{path}/release", at_step(15)), 409, "old_step")
    expect is_refused(ann.post("{path}/release", at_step(16)), 403, "only_the_player")
    for step in [15, 16] {
      expect is_refused(log_in("bo").post("{path}/release", at_step(step)), 403, "not_your_turn")
    }

    expect stored_rows("matches") == saved
  })
}

test "whatever fails, an acknowledged throw is kept, and a retry doesn't throw again"
    with scenarios {
  with_server(() => {
    (ann, _, path) = singles()
    step = prepare(ann, path, straight())
    reply = simulate(() => ann.post("{path}/release", at_step(step)))

    retry = ann.post("{path}/release", at_step(step))
    if reply.end is :status(200) { expect is_refused(retry, 409, "old_step") }
    visit = ann.get(path)
    expect visit.int_at("menu.step") == step + 1
    expect visit.text_at("menu.question") == "Which way should the ball go?"
  })
}

// --- Under the same idempotency key ---

fn with_key(client: TestClient, key: Str) -> TestClient {
  client.with_header("idempotency-key", "{key}-0123456789abcdef")
}

// A kept reply would outlast its caller's place in the match, and no quota counts it.
test "a write that's repeated under its key is done once, and its reply isn't kept" with scenarios {
  with_server(() => {
    (ann, bo, path) = singles()
    (ready, unanswered) = (prepare(ann, path, straight()), invite(bo, ["bo"], ["ann"]))
    writes: List<(Text, Text, Text)> = [
      ("POST", "/matches", sides(["ann"], ["bo"])),
      ("POST", "{unanswered}/accept", ""),
      ("PUT", "{path}/assistant", `{"name":"bo"}`),
      ("DELETE", "{path}/assistant", ""),
      ("PUT", "/me/assistant", `{"name":"bo"}`),
      ("DELETE", "/me/assistant", ""),
      ("POST", "{path}/back", at_step(ready)),
      ("POST", "{path}/choose", choice(ready + 1, 1)),
      ("POST", "{path}/shortcut", shortcut(ready + 2, "left")),
      ("POST", "{path}/release", at_step(ready + 3)),
    ]

    for number, (method, target, body) in writes {
      client = with_key(ann, "{number}")
      expect client.call(method, target, body).status() is 200 | 201
      saved = stored_rows("matches")
      expect is_refused(client.call(method, target, body), 409, "already_done")
      expect stored_rows("matches") == saved
    }

    keys = stored_rows("kit_keys_used")
    expect keys.size == writes.size and keys.all(key => key.value.size < 300)
  })
}

test "a dismissed assistant can't see the match by repeating a choice" with scenarios {
  with_server(() => {
    (ann, _, path) = singles()
    ada = with_key(join("ada"), "choice")
    expect name_assistant(ann, path, "ada").status() == 200
    expect ada.post("{path}/choose", choice(0, 3)).status() == 200
    expect ann.delete("{path}/assistant").status() == 200
    expect is_refused(ada.post("{path}/choose", choice(0, 3)), 409, "already_done")
  })
}

test "a request to stop that's repeated under its key doesn't end a later naming" with scenarios {
  with_server(() => {
    (ann, bo, path) = singles()
    expect name_assistant(ann, path, "bo").status() == 200
    expect stop_assisting(with_key(bo, "stop"), path).status() == 204
    expect name_assistant(ann, path, "bo").status() == 200
    expect stop_assisting(with_key(bo, "stop"), path).status() == 204
    expect ann.get(path).text_at("players.0.assistant") == "bo"
  })
}

test "a join that's repeated under its key is told that the name is taken" with scenarios {
  with_server(() => {
    (zed, body) = (with_key(anonymous(), "join"), credentials("Zed"))
    expect zed.post("/join", body).status() == 200
    expect is_refused(zed.post("/join", body), 409, "taken")
    expect post_login("Zed").status() == 200
  })
}
