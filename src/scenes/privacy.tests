// What stays hidden. Each test runs the server with and without a secret, and compares the replies
// that those who mustn't know it get.
import server/scenarios { TestClient, anonymous }
import server/two_worlds
import ../helpers { straight }
import ../main { with_server }
import ./requests {
  at_step, choice, four_members, invite, is_refused, join, log_in, make, name_assistant, name_usual,
  pairs, prepare, press, shortcut, sides, stop_assisting,
}

// A refusal could tell which step is current, so pass the one in each world.
fn press_everything(clients: [TestClient], path: Str, steps: [Int]) {
  for client in clients {
    for step in steps {
      _ = client.post("{path}/choose", choice(step, 1))
      for name in ["jack", "last", "left"] {
        _ = client.post("{path}/shortcut", shortcut(step, name))
      }

      _ = client.post("{path}/back", at_step(step))
      _ = client.post("{path}/release", at_step(step))
    }
  }
}

// --- A match ---

test "an outsider can't tell that a match exists" with scenarios {
  set_time_limit(5m)
  two_worlds.run(with_server, worlds => {
    (ann, bo, eve) = (join("ann"), join("bo"), join("eve"))

    // Eve has a match on each side of the hidden one, so her list has a page that ends beside it.
    _ = invite(eve, ["eve"], ["ann"])
    hidden = worlds.secretly(owner: ann, outsiders: [eve, anonymous()], () => {
      created = ann.post("/matches", sides(["ann"], ["bo"]))
      expect bo.post("/matches/{created.text_at("id")}/accept", "").status() == 200
      created
    })

    path = "/matches/{hidden.text_at("id")}"
    press_everything([eve, anonymous()], path, [0])
    for outsider in [eve, anonymous()] { _ = stop_assisting(outsider, path) }
    _ = invite(bo, ["bo"], ["eve"])
    next = eve.get("/matches?limit=1").text_at("next")
    worlds.also_get([
      "/matches?limit=1",
      "/matches?from={next}",
      "/matches?role=player",
      "/matches?role=invited",
    ])
  })
}

test "a usual assistant can't tell of a match in which their player has taken no seat"
    with scenarios {
  set_time_limit(5m)
  two_worlds.run(with_server, worlds => {
    ((maya, sam, _, lee), bo) = (four_members(), join("bo"))
    expect name_usual(maya, "lee").status() == 200
    open = worlds.secretly(owner: sam, outsiders: [lee], () => {
      declined = invite(sam, ["sam"], ["maya"])
      called_off = invite(sam, ["sam", "tia"], ["maya", "bo"])
      expect maya.post("{declined}/leave", "").status() == 204
      expect bo.post("{called_off}/leave", "").status() == 204
      expect is_refused(maya.post("{called_off}/accept", ""), 409, "not_invited")
      sam.post("/matches", sides(["sam"], ["maya"]))
    })

    path = "/matches/{open.text_at("id")}"
    press_everything([lee], path, [0])
    for action in ["accept", "stop-assisting"] { _ = lee.post("{path}/{action}", "") }
    worlds.also_get(["/matches?role=assistant", "/matches?role=invited"])
  })
}

test "someone who has left, or been dismissed, can't tell what happens next" with scenarios {
  set_time_limit(5m)
  two_worlds.run(with_server, worlds => {
    (ann, cy, path) = pairs()
    ada = join("ada")
    expect name_assistant(ann, path, "ada").status() == 200
    expect ann.delete("{path}/assistant").status() == 200
    expect cy.post("{path}/leave", "").status() == 204
    _ = worlds.secretly(owner: ann, outsiders: [cy, ada], () => make(ann, path, straight()))
    press_everything([cy, ada], path, [0, 8])
  })
}

// --- A throw that's being prepared ---

test "a teammate, their assistant and an opponent can't tell that a throw is being prepared"
    with scenarios {
  set_time_limit(5m)
  two_worlds.run(with_server, worlds => {
    (ann, cy, path) = pairs()
    onlookers = [cy, join("cal"), log_in("bo")]
    expect name_assistant(cy, path, "cal").status() == 200
    _ = worlds.secretly(owner: ann, outsiders: onlookers, () => {
      _ = prepare(ann, path, straight())
      ann.get(path)
    })

    press_everything(onlookers, path, [0, 7])
  })
}

test "nobody but their assistant can tell what a player has done with shortcuts" with scenarios {
  set_time_limit(5m)
  two_worlds.run(with_server, worlds => {
    (ann, cy, path) = pairs()
    onlookers = [cy, join("cal"), log_in("bo"), join("ada")]
    expect name_assistant(cy, path, "cal").status() == 200
    expect name_assistant(ann, path, "ada").status() == 200
    _ = make(ann, path, straight())
    expect ann.delete("{path}/assistant").status() == 200
    _ = worlds.secretly(owner: ann, outsiders: onlookers, () => {
      _ = press(ann, path, "last")
      press(ann, path, "left")
    })

    press_everything(onlookers, path, [8, 10])
  })
}

test "someone who has stopped assisting can't tell how the throw goes on" with scenarios {
  set_time_limit(5m)
  two_worlds.run(with_server, worlds => {
    (ann, cy, path) = pairs()
    helpers = [("cy", cy), ("bo", log_in("bo")), ("ada", join("ada"))]
    for step, (name, helper) in helpers {
      expect name_assistant(ann, path, name).status() == 200
      expect helper.post("{path}/choose", choice(step, 3)).status() == 200
      expect stop_assisting(helper, path).status() == 204
    }

    onlookers = helpers.map(((_, helper)) => helper)
    _ = worlds.secretly(
      owner: ann,
      outsiders: onlookers,
      () => ann.post("{path}/choose", choice(3, 2)),
    )
    press_everything(onlookers, path, [3, 4])
  })
}
