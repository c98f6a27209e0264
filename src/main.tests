// These tests run the real server on a simulated network, disk and clock.
import tasks
import server/access_test { Customer }
import server/request_search
import server/scenarios { TestClient, anonymous, becomes_true, stored_rows }
import server/two_worlds
import server/verbs { Verbs }
import ./matches { straight, wild }
import ./rolling { Throw }
import ./scenes/requests {
  against_sam, assistant_in, at_step, choice, delete_account, four_members, invite, is_ready,
  is_refused, join, log_in, make, name_assistant, name_in, name_usual, pairs, prepare, press,
  shortcut, sides, singles, step_of, stop_assisting, usual_of,
}

pub fn with_server(scenario: fn()) { scenarios.run(main, scenario) }

// Starts with a build that had no rules for names. `start(["ANY_NAME=no"])` then starts this one.
pub fn with_older_build(scenario: fn()) {
  scenarios.run(either_build, settings: ["ANY_NAME=yes"], scenario)
}

fn either_build() -> u8 {
  if Env.get("ANY_NAME") != "yes" { return main() }
  sign_up_any_name() catch failure { panic("{failure}") }
  0
}

// Stands in for a build that had no rules for names.
fn sign_up_any_name() {
  with saved_state.Store = database.open() {
    http.serve(
      "127.0.0.1",
      scenarios.port,
      http.Config {},
      sign_in,
      http.coded_errors,
      router => router.with(members.slow, group => {
        group.write("POST /join", (_: http.Anyone<http.NoLimit>, request: http.Request) => {
          members.sign_up_by_name(request, database)
        })
      }),
      store: database.upkeep(),
    )
  }
}

test "when a press is sent several times at once, it counts once" with scenarios {
  with_server(() => {
    (ann, _, path) = singles()
    step = prepare(ann, path, straight)
    action = each("release", "back")
    statuses = simulate(only: [], () => {
      tasks.map_index(3, _ => ann.post("{path}/{action}", at_step(step)).status())
    })

    expect statuses.sorted() == [200, 409, 409] and ann.get(path).int_at("menu.step") == step + 1
  })
}

test "a release that's sent again is an old step, or else no longer the player's turn"
    with scenarios {
  with_server(() => {
    (ann, _, path) = singles()
    _ = make(ann, path, straight)
    expect is_refused(ann.post("{path}/release", at_step(7)), 409, "old_step")

    expect prepare(ann, path, Throw { ..straight, strength: 48 }) == 15
    thrown = ann.post("{path}/release", at_step(15))
    expect is_refused(ann.post("{path}/release", at_step(15)), 403, "not_your_turn")
    expect ann.get(path).body == thrown.body and thrown.contains("Red has 5 balls left")
  })
}

test "whatever fails, an acknowledged throw is kept, and a retry doesn't throw again"
    with scenarios {
  with_server(() => {
    (ann, _, path) = singles()
    step = prepare(ann, path, straight)
    reply = simulate(() => ann.post("{path}/release", at_step(step)))

    retry = ann.post("{path}/release", at_step(step))
    if reply.end is :status(200) { expect is_refused(retry, 409, "old_step") }
    visit = ann.get(path)
    expect visit.int_at("menu.step") == step + 1
    expect visit.text_at("menu.question") == "Which way should the ball go?"
  })
}

test "a player who assists the next thrower, and releases twice, is told to look again"
    with scenarios {
  with_server(() => {
    (ann, cy, path) = pairs()
    expect name_assistant(cy, path, "ann").status() == 200
    _ = make(ann, path, straight)
    expect prepare(ann, path, wild) == 15
    thrown = ann.post("{path}/release", at_step(15))
    expect thrown.contains("It went out.") and thrown.json_at("players.2.is_up") == "true"

    saved = stored_rows("matches")
    expect is_refused(ann.post("{path}/release", at_step(15)), 409, "old_step")
    expect is_refused(ann.post("{path}/release", at_step(16)), 403, "only_the_player")
    for step in [15, 16] {
      expect is_refused(log_in("bo").post("{path}/release", at_step(step)), 403, "not_your_turn")
    }

    expect stored_rows("matches") == saved
  })
}

test "if an assistant goes back as the player releases, only one of them succeeds" with scenarios {
  with_server(() => {
    (ann, _, path) = singles()
    ada = join("ada")
    _ = name_assistant(ann, path, "ada")
    step = prepare(ada, path, straight)
    (released, went_back) = simulate(
      only: [],
      () => tasks.all(
        () => ann.post("{path}/release", at_step(step)).status(),
        () => ada.post("{path}/back", at_step(step)).status(),
      ),
    )

    expect (released, went_back) == (200, 409) or (released, went_back) == (409, 200)
    expect ann.get(path).int_at("recent_throws.size") == if released == 200 { 1 } else { 0 }
  })
}

test "of a release and two adjustments that are sent at once, only one counts" with scenarios {
  with_server(() => {
    (ann, _, path) = singles()
    ada = join("ada")
    _ = name_assistant(ann, path, "ada")
    step = prepare(ada, path, straight)
    (released, adjusted) = simulate(
      only: [],
      () => tasks.all(
        () => ann.post("{path}/release", at_step(step)).status(),
        () => tasks.map_index(2, _ => ada.post("{path}/shortcut", shortcut(step, "left")).status()),
      ),
    )

    visit = ann.get(path)
    expect visit.int_at("menu.step") == step + 1
    if released == 200 {
      expect adjusted == [409, 409] and visit.contains("the jack (straight ahead, rolling 5.0 m")
    } else {
      expect released == 409 and adjusted.sorted() == [200, 409]
      expect is_ready(visit, "1 degree left, rolling 5.0 m, medium")
    }
  })
}

test "guests who accept at once, as the host names an assistant, each keep their change"
    with scenarios {
  with_server(() => {
    (ann, guests) = (join("ann"), [join("bo"), join("cy"), join("di")])
    path = invite(ann, ["ann", "cy"], ["bo", "di"])
    (named, accepted) = simulate(
      only: [],
      () => tasks.all(
        () => name_assistant(ann, path, "cy").status(),
        () => tasks.map_index(3, at => guests[at].post("{path}/accept", "").status()),
      ),
    )

    visit = ann.get(path)
    expect named == 200 and accepted == [200, 200, 200]
    expect visit.text_at("stage") == "playing" and visit.text_at("players.0.assistant") == "cy"
  })
}

test "if a player leaves as they release, their teammate doesn't inherit the throw" with scenarios {
  with_server(() => {
    (ann, cy, path) = pairs()
    step = prepare(ann, path, straight)
    (released, left) = simulate(
      only: [],
      () => tasks.all(
        () => ann.post("{path}/release", at_step(step)).status(),
        () => ann.post("{path}/leave", "").status(),
      ),
    )

    visit = cy.get(path)
    expect left == 204 and (released, visit.int_at("recent_throws.size")) is (200, 1) | (404, 0)
    expect visit.json_at("menu.can_go_back") == "false"
    expect is_refused(cy.post("{path}/release", at_step(step)), 409, "old_step")
  })
}

test "an assistant's choice that races their dismissal doesn't bring them back" with scenarios {
  with_server(() => {
    (ann, _, path) = singles()
    ada = join("ada")
    _ = name_assistant(ann, path, "ada")
    (chose, dismissed) = simulate(
      only: [],
      () => tasks.all(
        () => ada.post("{path}/choose", choice(0, 3)).status(),
        () => ann.delete("{path}/assistant").status(),
      ),
    )

    expect dismissed == 200 and (chose, ann.get(path).int_at("menu.step")) is (200, 1) | (404, 0)
    expect ada.get(path).status() == 404
  })
}

test "stopping doesn't undo a press that it races, and the press doesn't bring them back"
    with scenarios {
  with_server(() => {
    (ann, bo, path) = singles()
    _ = name_assistant(ann, path, "bo")
    step = prepare(bo, path, straight)
    (stopped, (released, went_back)) = simulate(
      only: [],
      () => tasks.all(
        () => stop_assisting(bo, path).status(),
        () => tasks.all(
          () => ann.post("{path}/release", at_step(step)).status(),
          () => bo.post("{path}/back", at_step(step)).status(),
        ),
      ),
    )

    visit = ann.get(path)
    expect stopped == 204 and visit.json_at("players.0.assistant") == "null"
    expect (released, went_back, visit.int_at("recent_throws.size")) is (200, 403 | 409, 1)
      | (409, 200, 0)
    expect visit.int_at("menu.step") == step + 1 and bo.get(path).json_at("menu") == "null"
  })
}

test "someone who's invited as they delete their account isn't left in the match" with scenarios {
  with_server(() => {
    (ann, bo) = (join("ann"), join("bo"))
    (invited, deleted) = simulate(
      only: [],
      () => tasks.all(
        () => ann.post("/matches", sides(["ann"], ["bo"])).status(),
        () => delete_account(bo).status(),
      ),
    )

    expect deleted == 204
      and (invited, ann.get("/matches").int_at("matches.size")) is (201, 1) | (400, 0)
    expect becomes_true(1m, () => not ann.get("/matches").body.contains(`"bo"`))
  })
}

test "a usual assistant who stops as their player starts a match is cleared either way"
    with scenarios {
  with_server(() => {
    (maya, _, _, lee) = four_members()
    _ = name_usual(maya, "lee")
    path = against_sam(maya)
    (stopped, raced) = simulate(
      only: [],
      () => tasks.all(() => stop_assisting(lee, path).status(), () => against_sam(maya)),
    )

    expect stopped == 204 and usual_of(maya) is none and lee.get(against_sam(maya)).status() == 404
    expect (assistant_in(maya.get(raced), 0), lee.get(raced).status()) is (some("Lee"), 200)
      | (none, 404)
  })
}

test "a guest who replaces their usual assistant as they accept brings just one of the two"
    with scenarios {
  with_server(() => {
    (maya, sam, tia, lee) = four_members()
    _ = name_usual(maya, "lee")
    path = invite(sam, ["sam"], ["maya"])
    (named, brought) = simulate(
      only: [],
      () => tasks.all(
        () => name_in(name_usual(maya, "tia")),
        () => assistant_in(maya.post("{path}/accept", ""), 1),
      ),
    )

    expect named == "tia" and usual_of(maya) == "tia" and assistant_in(maya.get(path), 1) == brought
    expect (brought, lee.get(path).status(), tia.get(path).status()) is (some("Lee"), 200, 404)
      | (some("tia"), 404, 200)
  })
}

test "a usual assistant who deletes their account as seats are taken isn't left in a match"
    with scenarios {
  with_server(() => {
    (maya, sam, _, lee) = four_members()
    _ = name_usual(maya, "lee")
    path = invite(sam, ["sam"], ["maya"])
    statuses = simulate(
      only: [],
      () => tasks.all(
        () => delete_account(lee).status(),
        () => tasks.all(
          () => maya.post("/matches", sides(["maya"], ["sam"])).status(),
          () => maya.post("{path}/accept", "").status(),
        ),
      ),
    )

    expect statuses == (204, (201, 200))
    expect becomes_true(1m, () => not maya.get("/matches").body.contains(`"Lee"`))
  })
}

test "someone who's named as they delete their account isn't left as a usual assistant"
    with scenarios {
  with_server(() => {
    (maya, lee) = (join("maya"), join("Lee"))
    (named, deleted) = simulate(
      only: [],
      () => tasks.all(() => name_usual(maya, "lee").status(), () => delete_account(lee).status()),
    )

    expect deleted == 204 and named is 200 | 400 and usual_of(maya) is none
    expect becomes_true(1m, () => stored_rows("usual_assistants").is_empty())
  })
}

test "an outsider can't tell that a match exists" with scenarios {
  set_time_limit(5m)
  two_worlds.run(with_server, worlds => {
    (ann, bo, eve) = (join("ann"), join("bo"), join("eve"))

    // Eve has a match on each side of the hidden one, so her list has a page that ends beside it.
    _ = invite(eve, ["eve"], ["ann"])
    hidden = worlds.secretly(owner: ann, outsiders: [eve, anonymous()], () => {
      created = ann.post("/matches", sides(["ann"], ["bo"]))
      expect bo.post("/matches/{created.text_at("id")}/accept", "").status() == 200
      created
    })

    path = "/matches/{hidden.text_at("id")}"
    press_everything([eve, anonymous()], path, [0])
    for outsider in [eve, anonymous()] { _ = stop_assisting(outsider, path) }
    _ = invite(bo, ["bo"], ["eve"])
    next = eve.get("/matches?limit=1").text_at("next")
    worlds.also_get([
      "/matches?limit=1",
      "/matches?from={next}",
      "/matches?role=player",
      "/matches?role=invited",
    ])
  })
}

test "a usual assistant can't tell of a match in which their player has taken no seat"
    with scenarios {
  set_time_limit(5m)
  two_worlds.run(with_server, worlds => {
    ((maya, sam, _, lee), bo) = (four_members(), join("bo"))
    expect name_usual(maya, "lee").status() == 200
    open = worlds.secretly(owner: sam, outsiders: [lee], () => {
      declined = invite(sam, ["sam"], ["maya"])
      called_off = invite(sam, ["sam", "tia"], ["maya", "bo"])
      expect maya.post("{declined}/leave", "").status() == 204
      expect bo.post("{called_off}/leave", "").status() == 204
      expect is_refused(maya.post("{called_off}/accept", ""), 409, "not_invited")
      sam.post("/matches", sides(["sam"], ["maya"]))
    })

    path = "/matches/{open.text_at("id")}"
    press_everything([lee], path, [0])
    for action in ["accept", "stop-assisting"] { _ = lee.post("{path}/{action}", "") }
    worlds.also_get(["/matches?role=assistant", "/matches?role=invited"])
  })
}

test "someone who has left, or been dismissed, can't tell what happens next" with scenarios {
  set_time_limit(5m)
  two_worlds.run(with_server, worlds => {
    (ann, cy, path) = pairs()
    ada = join("ada")
    expect name_assistant(ann, path, "ada").status() == 200
    expect ann.delete("{path}/assistant").status() == 200
    expect cy.post("{path}/leave", "").status() == 204
    _ = worlds.secretly(owner: ann, outsiders: [cy, ada], () => make(ann, path, straight))
    press_everything([cy, ada], path, [0, 8])
  })
}

test "a teammate, their assistant and an opponent can't tell that a throw is being prepared"
    with scenarios {
  set_time_limit(5m)
  two_worlds.run(with_server, worlds => {
    (ann, cy, path) = pairs()
    onlookers = [cy, join("cal"), log_in("bo")]
    expect name_assistant(cy, path, "cal").status() == 200
    _ = worlds.secretly(owner: ann, outsiders: onlookers, () => {
      _ = prepare(ann, path, straight)
      ann.get(path)
    })

    press_everything(onlookers, path, [0, 7])
  })
}

test "nobody but their assistant can tell what a player has done with shortcuts" with scenarios {
  set_time_limit(5m)
  two_worlds.run(with_server, worlds => {
    (ann, cy, path) = pairs()
    onlookers = [cy, join("cal"), log_in("bo"), join("ada")]
    expect name_assistant(cy, path, "cal").status() == 200
    expect name_assistant(ann, path, "ada").status() == 200
    _ = make(ann, path, straight)
    expect ann.delete("{path}/assistant").status() == 200
    _ = worlds.secretly(owner: ann, outsiders: onlookers, () => {
      _ = press(ann, path, "last")
      press(ann, path, "left")
    })

    press_everything(onlookers, path, [8, 10])
  })
}

test "someone who has stopped assisting can't tell how the throw goes on" with scenarios {
  set_time_limit(5m)
  two_worlds.run(with_server, worlds => {
    (ann, cy, path) = pairs()
    helpers = [("cy", cy), ("bo", log_in("bo")), ("ada", join("ada"))]
    for step, (name, helper) in helpers {
      expect name_assistant(ann, path, name).status() == 200
      expect helper.post("{path}/choose", choice(step, 3)).status() == 200
      expect stop_assisting(helper, path).status() == 204
    }

    onlookers = helpers.map(((_, helper)) => helper)
    _ = worlds.secretly(
      owner: ann,
      outsiders: onlookers,
      () => ann.post("{path}/choose", choice(3, 2)),
    )
    press_everything(onlookers, path, [3, 4])
  })
}

// A refusal could tell which step is current, so pass the one in each world.
fn press_everything(clients: [TestClient], path: Str, steps: [Int]) {
  for client in clients {
    for step in steps {
      _ = client.post("{path}/choose", choice(step, 1))
      for name in ["jack", "last", "left"] {
        _ = client.post("{path}/shortcut", shortcut(step, name))
      }

      _ = client.post("{path}/back", at_step(step))
      _ = client.post("{path}/release", at_step(step))
    }
  }
}

// A customer here is a group of people who share a match.
fn set_up_customer(name: Str) -> Customer {
  (host, spare, rival) = (join(name), log_in(name), join("{name}-rival"))
  path = invite(host, [name], ["{name}-rival"])
  expect rival.post("{path}/accept", "").status() == 200

  // The access test has to see a request to stop assisting that works.
  expect name_assistant(host, path, "{name}-rival").status() == 200
  expect stop_assisting(rival, path).status() == 204

  // It can't guess a password, so it has to see an account deleted.
  expect delete_account(join("{name}-leaver")).status() == 204

  helper = join("{name}-helper")
  expect name_assistant(host, path, "{name}-helper").status() == 200
  _ = make(host, path, straight)
  expect host.post("{path}/back", at_step(prepare(helper, path, straight))).status() == 200

  // It also has to see a shortcut that works.
  expect host.post("{path}/choose", choice(step_of(host, path), 1)).status() == 200
  _ = press(helper, path, "left")
  expect name_usual(host, "{name}-helper").status() == 200
  Customer {
    people: [host, rival, helper],
    refused: [(helper, "POST /matches/:id/release")],
    leavers: [(spare, spare.new_request("POST", "/logout", ""))],
  }
}

test "no route lets an outsider see or change a match" with scenarios {
  set_time_limit(5m)

  // Any member may be named as a player or an assistant.
  access_test.run(with_server, set_up_customer, [
    :shared("POST /matches"),
    :shared_input("PUT /matches/:id/assistant", "name"),
    :shared_input("PUT /me/assistant", "name"),
  ])
}

// This fails if a generated request breaks a rule in state.stet, causes a panic or gets a 500.
test "no sequence of requests breaks a rule" (seed: request_search.Seed) with scenarios {
  request_search.run(with_server, seed, set_up_customer)
}

fn with_key(client: TestClient, key: Str) -> TestClient {
  client.with_header("idempotency-key", "{key}-0123456789abcdef")
}

test "a dismissed assistant can't see the match by repeating a choice" with scenarios {
  with_server(() => {
    (ann, _, path) = singles()
    ada = with_key(join("ada"), "choice")
    expect name_assistant(ann, path, "ada").status() == 200
    expect ada.post("{path}/choose", choice(0, 3)).status() == 200
    expect ann.delete("{path}/assistant").status() == 200
    expect is_refused(ada.post("{path}/choose", choice(0, 3)), 409, "already_done")
  })
}

test "a request to stop that's repeated under its key doesn't end a later naming" with scenarios {
  with_server(() => {
    (ann, bo, path) = singles()
    expect name_assistant(ann, path, "bo").status() == 200
    expect stop_assisting(with_key(bo, "stop"), path).status() == 204
    expect name_assistant(ann, path, "bo").status() == 200
    expect stop_assisting(with_key(bo, "stop"), path).status() == 204
    expect ann.get(path).text_at("players.0.assistant") == "bo"
  })
}

// A kept reply would outlast its caller's place in the match, and no quota counts it.
test "a write that's repeated under its key is done once, and its reply isn't kept" with scenarios {
  with_server(() => {
    (ann, bo, path) = singles()
    (ready, unanswered) = (prepare(ann, path, straight), invite(bo, ["bo"], ["ann"]))
    writes: List<(Text, Text, Text)> = [
      ("POST", "/matches", sides(["ann"], ["bo"])),
      ("POST", "{unanswered}/accept", ""),
      ("PUT", "{path}/assistant", `{"name":"bo"}`),
      ("DELETE", "{path}/assistant", ""),
      ("PUT", "/me/assistant", `{"name":"bo"}`),
      ("DELETE", "/me/assistant", ""),
      ("POST", "{path}/back", at_step(ready)),
      ("POST", "{path}/choose", choice(ready + 1, 1)),
      ("POST", "{path}/shortcut", shortcut(ready + 2, "left")),
      ("POST", "{path}/release", at_step(ready + 3)),
    ]

    for number, (method, target, body) in writes {
      client = with_key(ann, "{number}")
      expect client.call(method, target, body).status() is 200 | 201
      saved = stored_rows("matches")
      expect is_refused(client.call(method, target, body), 409, "already_done")
      expect stored_rows("matches") == saved
    }

    keys = stored_rows("kit_keys_used")
    expect keys.size == writes.size and keys.all(key => key.value.size < 300)
  })
}
