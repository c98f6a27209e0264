// Runs the built server on data that the last build without shortcuts wrote. In Maya's match with
// Sam, she had thrown the jack straight ahead, 5.0 m, medium, and made three choices for her first
// ball. A scene can't do this, since it can't check a real password's hash.
import exec
import io
import json { Json }
import settings
import web

const old_data = embed "before_shortcuts/"

data Joined is Json { token: Text }
data Listed is Json { id: Text }
data Page is Json { matches: List<Listed> }
data Shortcut is Json { name: Text, label: Text }
data Menu is Json { step: Int, question: Text, shortcuts: List<Shortcut> }
data Visit is Json { menu: Menu }
data Usual is Json { name: Text? }

fn log_in_as_maya() -> web.Client {
  url = settings.url("URL") else panic("URL isn't set")
  var api = web.Client { site: web.site(url) }
  token = api.post_json<Joined>("/login", `{"name":"maya","password":"maya password"}`).token
  api.auth = web.bearer_from_secret(copy token, url)
  api
}

fn carry_on(maya: web.Client) {
  id = maya.get_json<Page>("/matches").matches[0].id
  var menu = maya.get_json<Visit>("/matches/{id}").menu
  question = "It goes straight ahead. How far should the ball roll?"
  if menu != (Menu { step: 11, question, shortcuts: [] }) { panic("the choices weren't kept") }

  for step in 11..14 {
    menu =
      maya.post_json<Visit>("/matches/{id}/back", json.object().put("step", step).finish()).menu
  }

  if menu.shortcuts.map(shortcut => "{shortcut.name} | {shortcut.label}") != [
    "jack | Roll up to the jack: straight ahead, rolling 5.0 m, soft",
    "last | Repeat the player's last throw: straight ahead, rolling 5.0 m, medium",
  ] {
    panic("the wrong shortcuts were offered")
  }

  ready = maya.post_json<Visit>("/matches/{id}/shortcut", `{"step":14,"name":"last"}`).menu
  if not ready.question.starts_with("The ball is ready: straight ahead, rolling 5.0 m, medium.") {
    panic("the last throw wasn't made ready")
  }
}

// That build had no usual assistants either.
fn name_usual_assistant(maya: web.Client) {
  if maya.get_json<Usual>("/me/assistant").name is not none { panic("she started with one") }
  _ = maya.send("/me/assistant", web.Request { method: "PUT", body: :json(`{"name":"sam"}`) })
  if maya.get_json<Usual>("/me/assistant").name != "sam" { panic("she couldn't name one") }
}

fn main() {
  io.make_folders("data")
  for (name, bytes) in old_data { io.save("data/{name}", bytes) }

  program = settings.program("PROGRAM") else panic("PROGRAM isn't set")
  options = exec.Start { output: :pipe, error: :inherit, overrides: exec.any_environment() }
  :started(server) = exec.start(program, options) else panic("the server didn't start")
  if Exec.stream(server, :output)?.next() is none { panic("the server didn't start") }

  maya = log_in_as_maya()
  carry_on(maya)
  name_usual_assistant(maya)
  if exec.stop(server, :term, 10s) is not :exited(0) { panic("the server didn't stop cleanly") }
}
