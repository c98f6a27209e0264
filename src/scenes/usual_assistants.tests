// The assistant who comes into each of a player's matches.
import server/scenarios { anonymous, becomes_true, kill, start, stored_rows }
import ../helpers { straight }
import ../main { with_server }
import ./requests {
  against_sam, assistant_in, at_step, delete_account, four_members, invite, is_refused, join,
  name_assistant, name_in, name_usual, prepare, sides, stop_assisting, usual_of,
}

// --- Naming one ---

test "a member names, replaces and clears their usual assistant, which outlasts a restart"
    with scenarios {
  with_server(() => {
    (maya, _, _, lee) = four_members()
    expect usual_of(maya) is none and name_in(maya.delete("/me/assistant")) is none
    expect name_in(name_usual(maya, "lee")) == "Lee"
    expect is_refused(name_usual(maya, "zed"), 400, "unknown_name")
    expect is_refused(name_usual(maya, each("maya", "MAYA")), 400, "own_assistant")
    kill()
    start([])
    expect usual_of(maya) == "Lee" and usual_of(lee) is none

    expect anonymous().get("/me/assistant").status() == 401
    expect name_usual(anonymous(), "lee").status() == 401
    expect anonymous().delete("/me/assistant").status() == 401

    expect name_in(name_usual(maya, "tia")) == "tia" and usual_of(maya) == "tia"
    expect name_in(maya.delete("/me/assistant")) is none and usual_of(maya) is none
  })
}

test "naming or clearing a usual assistant changes only the matches to come" with scenarios {
  with_server(() => {
    (maya, sam, _, _) = four_members()
    first = against_sam(maya)
    expect sam.post("{first}/accept", "").status() == 200
    _ = name_usual(maya, "lee")
    second = against_sam(maya)
    expect assistant_in(maya.get(first), 0) is none and assistant_in(maya.get(second), 0) == "Lee"

    _ = maya.delete("/me/assistant")
    third = against_sam(maya)
    expect assistant_in(maya.get(second), 0) == "Lee" and assistant_in(maya.get(third), 0) is none
  })
}

test "naming or dismissing an assistant in a match changes that match alone" with scenarios {
  with_server(() => {
    (maya, _, _, _) = four_members()
    _ = name_usual(maya, "lee")
    (first, second) = (against_sam(maya), against_sam(maya))
    expect assistant_in(maya.delete("{first}/assistant"), 0) is none
    expect assistant_in(maya.get(second), 0) == "Lee"
    expect assistant_in(name_assistant(maya, second, "tia"), 0) == "tia"
    expect usual_of(maya) == "Lee" and assistant_in(maya.get(against_sam(maya)), 0) == "Lee"
  })
}

// --- Coming into a match ---

test "a host's usual assistant comes in at once, and prepares a throw but can't release it"
    with scenarios {
  with_server(() => {
    (maya, sam, _, lee) = four_members()
    _ = name_usual(maya, "lee")
    created = maya.post("/matches", sides(["maya"], ["sam"]))
    expect created.status() == 201 and assistant_in(created, 0) == "Lee"
    expect lee.get("/matches?role=assistant").text_at("matches.0.id") == created.text_at("id")

    path = "/matches/{created.text_at("id")}"
    expect assistant_in(sam.post("{path}/accept", ""), 1) is none
    expect prepare(lee, path, straight()) == 7
    expect is_refused(lee.post("{path}/release", at_step(7)), 403, "only_the_player")
    expect maya.post("{path}/release", at_step(7)).int_at("recent_throws.size") == 1
  })
}

test "a guest brings whoever is their usual assistant when they accept" with scenarios {
  with_server(() => {
    (maya, sam, _, lee) = four_members()
    _ = name_usual(maya, "lee")
    path = invite(sam, ["sam"], ["maya"])
    expect lee.get(path).status() == 404 and lee.get("/matches").int_at("matches.size") == 0

    _ = name_usual(maya, "tia")
    expect assistant_in(maya.post("{path}/accept", ""), 1) == "tia"
    expect lee.get(path).status() == 404
  })
}

test "a usual assistant comes in for a teammate, and for an opponent only if they're named by hand"
    with scenarios {
  with_server(() => {
    (maya, sam, _, _) = four_members()
    for member in [maya, sam] { _ = name_usual(member, "lee") }
    path = invite(maya, ["maya", "tia"], ["sam", "lee"])
    expect assistant_in(maya.get(path), 0) is none
    expect assistant_in(sam.post("{path}/accept", ""), 1) == "Lee"
    expect usual_of(maya) == "Lee" and assistant_in(name_assistant(maya, path, "lee"), 0) == "Lee"
  })
}

// --- Stopping assisting ---

test "a usual assistant who stops or leaves comes into no more of that player's matches"
    with scenarios {
  with_server(() => {
    (maya, sam, tia, lee) = four_members()
    for member in [maya, tia] { _ = name_usual(member, "lee") }
    (first, second) = (against_sam(maya), against_sam(maya))
    for path in [first, second] { expect sam.post("{path}/accept", "").status() == 200 }
    third = invite(sam, ["sam"], ["maya"])

    expect lee.post("{first}/{each("stop-assisting", "leave")}", "").status() == 204
    expect usual_of(maya) is none
    kill()
    start([])
    expect usual_of(maya) is none and usual_of(tia) == "Lee"
    expect assistant_in(lee.get(second), 0) == "Lee"

    expect assistant_in(maya.post("{third}/accept", ""), 1) is none
    fourth = against_sam(maya)
    expect assistant_in(maya.get(fourth), 0) is none
    expect lee.get(third).status() == 404 and lee.get(fourth).status() == 404

    expect name_usual(maya, "lee").status() == 200
    expect assistant_in(lee.get(against_sam(maya)), 0) == "Lee"
  })
}

test "someone who stops assisting is still the usual assistant of a player they weren't assisting"
    with scenarios {
  with_server(() => {
    (maya, sam, tia, lee) = four_members()
    _ = name_usual(maya, "lee")
    path = against_sam(maya)
    expect sam.post("{path}/accept", "").status() == 200
    expect name_assistant(maya, path, "tia").status() == 200
    expect stop_assisting(tia, path).status() == 204
    expect name_assistant(sam, path, "lee").status() == 200
    expect stop_assisting(lee, path).status() == 204
    expect usual_of(maya) == "Lee"
  })
}

test "a usual assistant who stops or leaves comes back into that match only for another player"
    with scenarios {
  with_server(() => {
    (maya, sam, _, lee) = four_members()
    _ = name_usual(maya, "lee")
    path = against_sam(maya)
    expect lee.post("{path}/{each("stop-assisting", "leave")}", "").status() == 204

    // Nothing that she does about her usual assistant brings him back, and nor does a second
    // accept.
    expect usual_of(maya) is none and name_usual(maya, "lee").status() == 200
    expect is_refused(maya.post("{path}/accept", ""), 409, "not_invited")
    expect lee.get(path).status() == 404

    _ = name_usual(sam, "lee")
    begun = sam.post("{path}/accept", "")
    expect assistant_in(begun, 0) is none and assistant_in(begun, 1) == "Lee"
    expect lee.get(path).json_at("menu") == "null"
    expect assistant_in(maya.get(against_sam(maya)), 0) == "Lee"
  })
}

test "a usual assistant who leaves a forfeited match is cleared for both of their players"
    with scenarios {
  with_server(() => {
    ((maya, sam, tia, lee), ann) = (four_members(), join("ann"))
    for member in [maya, tia] { expect name_usual(member, "lee").status() == 200 }
    path = invite(maya, ["maya", "tia"], ["sam", "ann"])
    for guest in [tia, sam, ann] { expect guest.post("{path}/accept", "").status() == 200 }
    for blue in [sam, ann] { expect blue.post("{path}/leave", "").status() == 204 }
    expect lee.get(path).text_at("stage") == "forfeited"

    expect lee.post("{path}/leave", "").status() == 204
    expect usual_of(maya) is none and usual_of(tia) is none
    expect maya.get(path).text_at("winner") == "red"
  })
}

test "a player who leaves takes their usual assistant out of the match, and keeps them"
    with scenarios {
  with_server(() => {
    (maya, sam, _, lee) = four_members()
    _ = name_usual(maya, "lee")
    path = against_sam(maya)
    expect assistant_in(sam.post("{path}/accept", ""), 0) == "Lee"
    expect maya.post("{path}/leave", "").status() == 204

    expect lee.get(path).status() == 404 and stop_assisting(lee, path).status() == 404
    expect usual_of(maya) == "Lee"
  })
}

// --- Deleted accounts ---

test "someone who joins under a deleted usual assistant's name doesn't come in" with scenarios {
  with_server(() => {
    (maya, _, _, lee) = four_members()
    _ = name_usual(maya, "lee")
    expect delete_account(lee).status() == 204
    newcomer = join("lee")
    expect usual_of(maya) is none

    path = against_sam(maya)
    expect assistant_in(maya.get(path), 0) is none and newcomer.get(path).status() == 404
  })
}

test "deleting either account clears a usual assistant" with scenarios {
  with_server(() => {
    (maya, sam, tia, lee) = four_members()
    for (member, name) in [(maya, "lee"), (sam, "lee"), (lee, "tia"), (tia, "sam")] {
      expect name_usual(member, name).status() == 200
    }

    expect delete_account(lee).status() == 204
    expect usual_of(maya) is none and usual_of(sam) is none and usual_of(tia) == "sam"
    expect becomes_true(1m, () => stored_rows("usual_assistants").size == 1)
    expect usual_of(join("lee")) is none and usual_of(maya) is none and usual_of(tia) == "sam"
  })
}
