// These tests run the real server on a simulated network, disk and clock.
import server/access_test { Customer }
import server/request_search
import server/scenarios { TestClient, anonymous }
import server/two_worlds
import server/verbs { Verbs }
import ./matches { straight }
import ./scenes/requests {
  at_step, choice, delete_account, four_members, invite, is_refused, join, log_in, make,
  name_assistant, name_usual, pairs, prepare, press, shortcut, sides, step_of, stop_assisting,
}

pub fn with_server(scenario: fn()) { scenarios.run(main, scenario) }

// Starts with a build that had no rules for names. `start(["ANY_NAME=no"])` then starts this one.
pub fn with_older_build(scenario: fn()) {
  scenarios.run(either_build, settings: ["ANY_NAME=yes"], scenario)
}

fn either_build() -> u8 {
  if Env.get("ANY_NAME") != "yes" { return main() }
  sign_up_any_name() catch failure { panic("{failure}") }
  0
}

// Stands in for a build that had no rules for names.
fn sign_up_any_name() {
  with saved_state.Store = database.open() {
    http.serve(
      "127.0.0.1",
      scenarios.port,
      http.Config {},
      sign_in,
      http.coded_errors,
      router => router.with(members.slow, group => {
        group.write("POST /join", (_: http.Anyone<http.NoLimit>, request: http.Request) => {
          members.sign_up_by_name(request, database)
        })
      }),
      store: database.upkeep(),
    )
  }
}

test "an outsider can't tell that a match exists" with scenarios {
  set_time_limit(5m)
  two_worlds.run(with_server, worlds => {
    (ann, bo, eve) = (join("ann"), join("bo"), join("eve"))

    // Eve has a match on each side of the hidden one, so her list has a page that ends beside it.
    _ = invite(eve, ["eve"], ["ann"])
    hidden = worlds.secretly(owner: ann, outsiders: [eve, anonymous()], () => {
      created = ann.post("/matches", sides(["ann"], ["bo"]))
      expect bo.post("/matches/{created.text_at("id")}/accept", "").status() == 200
      created
    })

    path = "/matches/{hidden.text_at("id")}"
    press_everything([eve, anonymous()], path, [0])
    for outsider in [eve, anonymous()] { _ = stop_assisting(outsider, path) }
    _ = invite(bo, ["bo"], ["eve"])
    next = eve.get("/matches?limit=1").text_at("next")
    worlds.also_get([
      "/matches?limit=1",
      "/matches?from={next}",
      "/matches?role=player",
      "/matches?role=invited",
    ])
  })
}

test "a usual assistant can't tell of a match in which their player has taken no seat"
    with scenarios {
  set_time_limit(5m)
  two_worlds.run(with_server, worlds => {
    ((maya, sam, _, lee), bo) = (four_members(), join("bo"))
    expect name_usual(maya, "lee").status() == 200
    open = worlds.secretly(owner: sam, outsiders: [lee], () => {
      declined = invite(sam, ["sam"], ["maya"])
      called_off = invite(sam, ["sam", "tia"], ["maya", "bo"])
      expect maya.post("{declined}/leave", "").status() == 204
      expect bo.post("{called_off}/leave", "").status() == 204
      expect is_refused(maya.post("{called_off}/accept", ""), 409, "not_invited")
      sam.post("/matches", sides(["sam"], ["maya"]))
    })

    path = "/matches/{open.text_at("id")}"
    press_everything([lee], path, [0])
    for action in ["accept", "stop-assisting"] { _ = lee.post("{path}/{action}", "") }
    worlds.also_get(["/matches?role=assistant", "/matches?role=invited"])
  })
}

test "someone who has left, or been dismissed, can't tell what happens next" with scenarios {
  set_time_limit(5m)
  two_worlds.run(with_server, worlds => {
    (ann, cy, path) = pairs()
    ada = join("ada")
    expect name_assistant(ann, path, "ada").status() == 200
    expect ann.delete("{path}/assistant").status() == 200
    expect cy.post("{path}/leave", "").status() == 204
    _ = worlds.secretly(owner: ann, outsiders: [cy, ada], () => make(ann, path, straight))
    press_everything([cy, ada], path, [0, 8])
  })
}

test "a teammate, their assistant and an opponent can't tell that a throw is being prepared"
    with scenarios {
  set_time_limit(5m)
  two_worlds.run(with_server, worlds => {
    (ann, cy, path) = pairs()
    onlookers = [cy, join("cal"), log_in("bo")]
    expect name_assistant(cy, path, "cal").status() == 200
    _ = worlds.secretly(owner: ann, outsiders: onlookers, () => {
      _ = prepare(ann, path, straight)
      ann.get(path)
    })

    press_everything(onlookers, path, [0, 7])
  })
}

test "nobody but their assistant can tell what a player has done with shortcuts" with scenarios {
  set_time_limit(5m)
  two_worlds.run(with_server, worlds => {
    (ann, cy, path) = pairs()
    onlookers = [cy, join("cal"), log_in("bo"), join("ada")]
    expect name_assistant(cy, path, "cal").status() == 200
    expect name_assistant(ann, path, "ada").status() == 200
    _ = make(ann, path, straight)
    expect ann.delete("{path}/assistant").status() == 200
    _ = worlds.secretly(owner: ann, outsiders: onlookers, () => {
      _ = press(ann, path, "last")
      press(ann, path, "left")
    })

    press_everything(onlookers, path, [8, 10])
  })
}

test "someone who has stopped assisting can't tell how the throw goes on" with scenarios {
  set_time_limit(5m)
  two_worlds.run(with_server, worlds => {
    (ann, cy, path) = pairs()
    helpers = [("cy", cy), ("bo", log_in("bo")), ("ada", join("ada"))]
    for step, (name, helper) in helpers {
      expect name_assistant(ann, path, name).status() == 200
      expect helper.post("{path}/choose", choice(step, 3)).status() == 200
      expect stop_assisting(helper, path).status() == 204
    }

    onlookers = helpers.map(((_, helper)) => helper)
    _ = worlds.secretly(
      owner: ann,
      outsiders: onlookers,
      () => ann.post("{path}/choose", choice(3, 2)),
    )
    press_everything(onlookers, path, [3, 4])
  })
}

// A refusal could tell which step is current, so pass the one in each world.
fn press_everything(clients: [TestClient], path: Str, steps: [Int]) {
  for client in clients {
    for step in steps {
      _ = client.post("{path}/choose", choice(step, 1))
      for name in ["jack", "last", "left"] {
        _ = client.post("{path}/shortcut", shortcut(step, name))
      }

      _ = client.post("{path}/back", at_step(step))
      _ = client.post("{path}/release", at_step(step))
    }
  }
}

// A customer here is a group of people who share a match.
fn set_up_customer(name: Str) -> Customer {
  (host, spare, rival) = (join(name), log_in(name), join("{name}-rival"))
  path = invite(host, [name], ["{name}-rival"])
  expect rival.post("{path}/accept", "").status() == 200

  // The access test has to see a request to stop assisting that works.
  expect name_assistant(host, path, "{name}-rival").status() == 200
  expect stop_assisting(rival, path).status() == 204

  // It can't guess a password, so it has to see an account deleted.
  expect delete_account(join("{name}-leaver")).status() == 204

  helper = join("{name}-helper")
  expect name_assistant(host, path, "{name}-helper").status() == 200
  _ = make(host, path, straight)
  expect host.post("{path}/back", at_step(prepare(helper, path, straight))).status() == 200

  // It also has to see a shortcut that works.
  expect host.post("{path}/choose", choice(step_of(host, path), 1)).status() == 200
  _ = press(helper, path, "left")
  expect name_usual(host, "{name}-helper").status() == 200
  Customer {
    people: [host, rival, helper],
    refused: [(helper, "POST /matches/:id/release")],
    leavers: [(spare, spare.new_request("POST", "/logout", ""))],
  }
}

test "no route lets an outsider see or change a match" with scenarios {
  set_time_limit(5m)

  // Any member may be named as a player or an assistant.
  access_test.run(with_server, set_up_customer, [
    :shared("POST /matches"),
    :shared_input("PUT /matches/:id/assistant", "name"),
    :shared_input("PUT /me/assistant", "name"),
  ])
}

// This fails if a generated request breaks a rule in state.stet, causes a panic or gets a 500.
test "no sequence of requests breaks a rule" (seed: request_search.Seed) with scenarios {
  request_search.run(with_server, seed, set_up_customer)
}
