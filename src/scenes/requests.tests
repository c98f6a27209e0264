// The requests that the scenes share. A helper that only one file uses is in that file.
import json
import server/scenarios { Reply, TestClient, anonymous, as_user }
import ../drafts { options_for }
import ../rolling { Throw }

// --- Accounts ---

// Everyone has the same password, so that the search for requests can delete any account.
const common_password = "a long password"

pub fn credentials(name: Str, password: Str = common_password) -> Text {
  json.object().put("name", name).put("password", password).finish()
}

pub fn post_join(name: Str, password: Str = common_password) -> Reply {
  anonymous().post("/join", credentials(name, password))
}

pub fn post_login(name: Str) -> Reply { anonymous().post("/login", credentials(name)) }

// This and `log_in` return a client who is signed in.
pub fn join(name: Str) -> TestClient { as_user(name).with_login(post_join(name)) }

pub fn log_in(name: Str) -> TestClient { as_user(name).with_login(post_login(name)) }

pub fn delete_account(member: TestClient) -> Reply {
  member.call("DELETE", "/me", json.object().put("password", common_password).finish())
}

// Maya, Sam, Tia and Lee.
pub fn four_members() -> (TestClient, TestClient, TestClient, TestClient) {
  (join("maya"), join("sam"), join("tia"), join("Lee"))
}

// --- Arranging a match ---

pub fn sides(red: [Str], blue: [Str]) -> Text {
  json.object().put("red", red).put("blue", blue).finish()
}

// Arranges a match that the first red player hosts, and returns its path.
pub fn invite(host: TestClient, red: [Str], blue: [Str]) -> Text {
  "/matches/{host.post("/matches", sides(red, blue)).text_at("id")}"
}

// Starts a match of Ann against Bo, and returns their clients and its path.
pub fn singles() -> (TestClient, TestClient, Text) {
  (ann, bo) = (join("ann"), join("bo"))
  path = invite(ann, ["ann"], ["bo"])
  expect bo.post("{path}/accept", "").status() == 200
  (ann, bo, path)
}

// Starts a match of Ann and Cy against Bo and Di, and returns the red players' clients and its
// path.
pub fn pairs() -> (TestClient, TestClient, Text) {
  (ann, cy, bo, di) = (join("ann"), join("cy"), join("bo"), join("di"))
  path = invite(ann, ["ann", "cy"], ["bo", "di"])
  for guest in [cy, bo, di] { expect guest.post("{path}/accept", "").status() == 200 }
  (ann, cy, path)
}

pub fn against_sam(maya: TestClient) -> Text { invite(maya, ["maya"], ["sam"]) }

// --- Pressing ---

pub fn at_step(step: Int) -> Text { json.object().put("step", step).finish() }

pub fn choice(step: Int, option: Int) -> Text {
  json.object().put("step", step).put("option", option).finish()
}

pub fn shortcut(step: Int, name: Str) -> Text {
  json.object().put("step", step).put("name", name).finish()
}

pub fn step_of(client: TestClient, path: Str) -> Int { client.get(path).int_at("menu.step") }

// Goes back, releases or takes the shortcut of this name, at the current step.
pub fn press(client: TestClient, path: Str, name: Str) -> Reply {
  step = step_of(client, path)
  reply = if name is "back" | "release" {
    client.post("{path}/{name}", at_step(step))
  } else {
    client.post("{path}/shortcut", shortcut(step, name))
  }

  expect reply.status() == 200
  reply
}

// Makes the choices for a throw, and returns the step at which it's ready.
pub fn prepare(client: TestClient, path: Str, throw: Throw) -> Int {
  var step = step_of(client, path)
  for option in options_for(throw) {
    step = client.post("{path}/choose", choice(step, option)).int_at("menu.step")
  }

  step
}

pub fn make(client: TestClient, path: Str, throw: Throw) -> Reply {
  reply = client.post("{path}/release", at_step(prepare(client, path, throw)))
  expect reply.status() == 200
  reply
}

// --- Assistants ---

fn naming(name: Str) -> Text { json.object().put("name", name).finish() }

pub fn name_assistant(player: TestClient, path: Str, name: Str) -> Reply {
  player.put("{path}/assistant", naming(name))
}

pub fn stop_assisting(client: TestClient, path: Str) -> Reply {
  client.post("{path}/stop-assisting", "")
}

pub fn name_usual(member: TestClient, name: Str) -> Reply {
  member.put("/me/assistant", naming(name))
}

pub fn usual_of(member: TestClient) -> Text? { name_in(member.get("/me/assistant")) }

// --- Reading a reply ---

pub fn is_refused(reply: Reply, status: Int, code: Str) -> Bool {
  reply.status() == status and reply.text_at("error") == code
}

pub fn is_ready(visit: Reply, throw: Str) -> Bool {
  visit.text_at("menu.question").contains(" is ready: {throw}. ")
}

// The assistant of the player in this seat, counting from the left.
pub fn assistant_in(visit: Reply, seat: Int) -> Text? {
  field = "players.{seat}.assistant"
  if visit.json_at(field) == "null" { none } else { visit.text_at(field) }
}

// The name in a reply about a usual assistant, or none if it's null.
pub fn name_in(reply: Reply) -> Text? {
  expect reply.status() == 200
  if reply.json_at("name") == "null" { none } else { reply.text_at("name") }
}
