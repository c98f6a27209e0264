// Requests that are sent at the same time. Each test tries them in many orders.
import tasks
import server/scenarios { becomes_true, stored_rows }
import ../helpers { straight }
import ../main { with_server }
import ./requests {
  against_sam, assistant_in, at_step, choice, delete_account, four_members, invite, is_ready,
  is_refused, join, name_assistant, name_in, name_usual, pairs, prepare, shortcut, sides, singles,
  stop_assisting, usual_of,
}

// --- Presses ---

test "when a press is sent several times at once, it counts once" with scenarios {
  with_server(() => {
    (ann, _, path) = singles()
    step = prepare(ann, path, straight())
    action = each("release", "back")
    statuses = simulate(only: [], () => {
      tasks.map_index(3, _ => ann.post("{path}/{action}", at_step(step)).status())
    })

    expect statuses.sorted() == [200, 409, 409] and ann.get(path).int_at("menu.step") == step + 1
  })
}

test "if an assistant goes back as the player releases, only one of them succeeds" with scenarios {
  with_server(() => {
    (ann, _, path) = singles()
    ada = join("ada")
    _ = name_assistant(ann, path, "ada")
    step = prepare(ada, path, straight())
    (released, went_back) = simulate(
      only: [],
      () => tasks.all(
        () => ann.post("{path}/release", at_step(step)).status(),
        () => ada.post("{path}/back", at_step(step)).status(),
      ),
    )

    expect (released, went_back) == (200, 409) or (released, went_back) == (409, 200)
    expect ann.get(path).int_at("recent_throws.size") == if released == 200 { 1 } else { 0 }
  })
}

test "of a release and two adjustments that are sent at once, only one counts" with scenarios {
  with_server(() => {
    (ann, _, path) = singles()
    ada = join("ada")
    _ = name_assistant(ann, path, "ada")
    step = prepare(ada, path, straight())
    (released, adjusted) = simulate(
      only: [],
      () => tasks.all(
        () => ann.post("{path}/release", at_step(step)).status(),
        () => tasks.map_index(2, _ => ada.post("{path}/shortcut", shortcut(step, "left")).status()),
      ),
    )

    visit = ann.get(path)
    expect visit.int_at("menu.step") == step + 1
    if released == 200 {
      expect adjusted == [409, 409] and visit.contains("the jack (straight ahead, rolling 5.0 m")
    } else {
      expect released == 409 and adjusted.sorted() == [200, 409]
      expect is_ready(visit, "1 degree left, rolling 5.0 m, medium")
    }
  })
}

// --- Seats and assistants ---

test "guests who accept at once, as the host names an assistant, each keep their change"
    with scenarios {
  with_server(() => {
    (ann, guests) = (join("ann"), [join("bo"), join("cy"), join("di")])
    path = invite(ann, ["ann", "cy"], ["bo", "di"])
    (named, accepted) = simulate(
      only: [],
      () => tasks.all(
        () => name_assistant(ann, path, "cy").status(),
        () => tasks.map_index(3, at => guests[at].post("{path}/accept", "").status()),
      ),
    )

    visit = ann.get(path)
    expect named == 200 and accepted == [200, 200, 200]
    expect visit.text_at("stage") == "playing" and visit.text_at("players.0.assistant") == "cy"
  })
}

test "if a player leaves as they release, their teammate doesn't inherit the throw" with scenarios {
  with_server(() => {
    (ann, cy, path) = pairs()
    step = prepare(ann, path, straight())
    (released, left) = simulate(
      only: [],
      () => tasks.all(
        () => ann.post("{path}/release", at_step(step)).status(),
        () => ann.post("{path}/leave", "").status(),
      ),
    )

    visit = cy.get(path)
    expect left == 204 and (released, visit.int_at("recent_throws.size")) is (200, 1) | (404, 0)
    expect visit.json_at("menu.can_go_back") == "false"
    expect is_refused(cy.post("{path}/release", at_step(step)), 409, "old_step")
  })
}

test "an assistant's choice that races their dismissal doesn't bring them back" with scenarios {
  with_server(() => {
    (ann, _, path) = singles()
    ada = join("ada")
    _ = name_assistant(ann, path, "ada")
    (chose, dismissed) = simulate(
      only: [],
      () => tasks.all(
        () => ada.post("{path}/choose", choice(0, 3)).status(),
        () => ann.delete("{path}/assistant").status(),
      ),
    )

    expect dismissed == 200 and (chose, ann.get(path).int_at("menu.step")) is (200, 1) | (404, 0)
    expect ada.get(path).status() == 404
  })
}

test "stopping doesn't undo a press that it races, and the press doesn't bring them back"
    with scenarios {
  with_server(() => {
    (ann, bo, path) = singles()
    _ = name_assistant(ann, path, "bo")
    step = prepare(bo, path, straight())
    (stopped, (released, went_back)) = simulate(
      only: [],
      () => tasks.all(
        () => stop_assisting(bo, path).status(),
        () => tasks.all(
          () => ann.post("{path}/release", at_step(step)).status(),
          () => bo.post("{path}/back", at_step(step)).status(),
        ),
      ),
    )

    visit = ann.get(path)
    expect stopped == 204 and visit.json_at("players.0.assistant") == "null"
    expect (released, went_back, visit.int_at("recent_throws.size")) is (200, 403 | 409, 1)
      | (409, 200, 0)
    expect visit.int_at("menu.step") == step + 1 and bo.get(path).json_at("menu") == "null"
  })
}

// --- Usual assistants ---

test "a usual assistant who stops as their player starts a match is cleared either way"
    with scenarios {
  with_server(() => {
    (maya, _, _, lee) = four_members()
    _ = name_usual(maya, "lee")
    path = against_sam(maya)
    (stopped, raced) = simulate(
      only: [],
      () => tasks.all(() => stop_assisting(lee, path).status(), () => against_sam(maya)),
    )

    expect stopped == 204 and usual_of(maya) is none and lee.get(against_sam(maya)).status() == 404
    expect (assistant_in(maya.get(raced), 0), lee.get(raced).status()) is (some("Lee"), 200)
      | (none, 404)
  })
}

test "a guest who replaces their usual assistant as they accept brings just one of the two"
    with scenarios {
  with_server(() => {
    (maya, sam, tia, lee) = four_members()
    _ = name_usual(maya, "lee")
    path = invite(sam, ["sam"], ["maya"])
    (named, brought) = simulate(
      only: [],
      () => tasks.all(
        () => name_in(name_usual(maya, "tia")),
        () => assistant_in(maya.post("{path}/accept", ""), 1),
      ),
    )

    expect named == "tia" and usual_of(maya) == "tia" and assistant_in(maya.get(path), 1) == brought
    expect (brought, lee.get(path).status(), tia.get(path).status()) is (some("Lee"), 200, 404)
      | (some("tia"), 404, 200)
  })
}

// --- Deleting an account ---

test "someone who's invited as they delete their account isn't left in the match" with scenarios {
  with_server(() => {
    (ann, bo) = (join("ann"), join("bo"))
    (invited, deleted) = simulate(
      only: [],
      () => tasks.all(
        () => ann.post("/matches", sides(["ann"], ["bo"])).status(),
        () => delete_account(bo).status(),
      ),
    )

    expect deleted == 204
      and (invited, ann.get("/matches").int_at("matches.size")) is (201, 1) | (400, 0)
    expect becomes_true(1m, () => not ann.get("/matches").body.contains(`"bo"`))
  })
}

test "a usual assistant who deletes their account as seats are taken isn't left in a match"
    with scenarios {
  with_server(() => {
    (maya, sam, _, lee) = four_members()
    _ = name_usual(maya, "lee")
    path = invite(sam, ["sam"], ["maya"])
    statuses = simulate(
      only: [],
      () => tasks.all(
        () => delete_account(lee).status(),
        () => tasks.all(
          () => maya.post("/matches", sides(["maya"], ["sam"])).status(),
          () => maya.post("{path}/accept", "").status(),
        ),
      ),
    )

    expect statuses == (204, (201, 200))
    expect becomes_true(1m, () => not maya.get("/matches").body.contains(`"Lee"`))
  })
}

test "someone who's named as they delete their account isn't left as a usual assistant"
    with scenarios {
  with_server(() => {
    (maya, lee) = (join("maya"), join("Lee"))
    (named, deleted) = simulate(
      only: [],
      () => tasks.all(() => name_usual(maya, "lee").status(), () => delete_account(lee).status()),
    )

    expect deleted == 204 and named is 200 | 400 and usual_of(maya) is none
    expect becomes_true(1m, () => stored_rows("usual_assistants").is_empty())
  })
}
