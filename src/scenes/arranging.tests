// Inviting, accepting, listing and leaving matches.
import json
import server/scenarios { anonymous, stored_rows }
import ../main { with_server }
import ../matches
import ./requests {
  against_sam, four_members, invite, is_refused, join, name_assistant, sides, singles,
}

// --- Inviting ---

test "a match is arranged by the players' names" with scenarios {
  with_server(() => {
    (ann, _) = (join("ann"), join("bo"))
    expect ann.post("/matches", sides(["ann"], ["Bo"])).status() == 201
    expect is_refused(ann.post("/matches", sides(["ann"], ["ANN"])), 400, "named_twice")
    expect is_refused(ann.post("/matches", sides(["ann"], ["cy"])), 400, "unknown_name")
    expect anonymous().post("/matches", sides(["ann"], ["bo"])).status() == 401
  })
}

test "a match has one to six ends" with scenarios {
  with_server(() => {
    (maya, _, _, _) = four_members()
    ends = each(0, 6, 7)
    body = json.object().put("red", ["maya"]).put("blue", ["sam"]).put("ends", ends).finish()
    reply = maya.post("/matches", body)
    if ends == 6 {
      expect reply.status() == 201 and reply.int_at("ends") == 6
    } else {
      expect is_refused(reply, 400, "bad_request")
    }
  })
}

test "a match begins when its guests accept, and is hidden from everyone else" with scenarios {
  with_server(() => {
    (ann, bo, eve) = (join("ann"), join("bo"), join("eve"))
    path = invite(ann, ["ann"], ["bo"])
    expect bo.get(path).text_at("stage") == "inviting" and bo.get(path).int_at("ends") == 4
    expect eve.get(path).status() == 404 and eve.post("{path}/accept", "").status() == 404
    expect eve.get("/matches").int_at("matches.size") == 0

    expect bo.post("{path}/accept", "").text_at("stage") == "playing"
    expect is_refused(bo.post("{path}/accept", ""), 409, "not_invited")
  })
}

// --- Listing ---

test "matches are listed newest first, in pages, and by role" with scenarios {
  with_server(() => {
    (ann, bo) = (join("ann"), join("bo"))
    (older, newer) = (invite(ann, ["ann"], ["bo"]), invite(bo, ["bo"], ["ann"]))
    first = ann.get("/matches?limit=1")
    expect newer.ends_with(first.text_at("matches.0.id"))
    expect older.ends_with(ann.get("/matches?from={first.text_at("next")}").text_at("matches.0.id"))

    (role, path) = each(("player", older), ("invited", newer))
    listed = ann.get("/matches?role={role}")
    expect listed.int_at("matches.size") == 1 and path.ends_with(listed.text_at("matches.0.id"))
  })
}

test "a list takes a limit of 1 to 100, and only a role that exists" with scenarios {
  with_server(() => {
    maya = join("maya")
    for query in ["limit=0", "limit=101", "role=referee"] {
      expect is_refused(maya.get("/matches?{query}"), 400, "bad_request")
    }

    expect maya.get("/matches?limit=100").status() == 200
  })
}

test "the pages skip no match, even if each page's last one is left before the next is read"
    with scenarios {
  with_server(() => {
    (ann, bo) = (join("ann"), join("bo"))
    paths = List.filled_by(6, _ => invite(ann, ["ann"], ["bo"]))
    query = each("limit=2", "limit=2&role=invited")
    var listed = List<Text>(), cursor = ""
    for number in 1..=3 {
      page = bo.get("/matches?{query}&from={cursor}")
      for at in 0..2 { listed.push("/matches/{page.text_at("matches.{at}.id")}") }
      expect bo.post("{listed[listed.size - 1]}/leave", "").status() == 204
      if number < 3 { cursor = page.text_at("next") } else { expect page.json_at("next") == "null" }
    }

    expect listed == paths.reversed()
  })
}

test "someone who both plays and assists has the match listed once" with scenarios {
  with_server(() => {
    (ann, bo, path) = singles()
    expect name_assistant(ann, path, "bo").status() == 200
    expect bo.get("/matches").int_at("matches.size") == 1
  })
}

// --- Leaving ---

test "a guest who leaves without accepting calls the match off" with scenarios {
  with_server(() => {
    (maya, sam, _, _) = four_members()
    path = against_sam(maya)
    expect sam.post("{path}/leave", "").status() == 204

    visit = maya.get(path)
    expect visit.text_at("stage") == "called_off"
    expect visit.json_at("winner") == "null" and visit.json_at("menu") == "null"
    expect visit.json_at("description")
      == `["The match is off, because someone left before it began.","The court is empty."]`
    expect visit.json_at("players.1.name") == "null"
    expect visit.json_at("players.1.has_accepted") == "false"
  })
}

test "a player who leaves forfeits, and the match goes when its last player does" with scenarios {
  with_server(() => {
    (ann, bo, path) = singles()
    expect ann.post("{path}/leave", "").status() == 204 and ann.get(path).status() == 404
    expect bo.get(path).text_at("winner") == "blue" and bo.get(path).text_at("stage") == "forfeited"
    expect bo.post("{path}/leave", "").status() == 204 and stored_rows("matches").is_empty()
  })
}
