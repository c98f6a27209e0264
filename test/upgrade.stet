// Runs the built server on data that the last build without shortcuts wrote. In Maya's match with
// Sam, she had thrown the jack straight ahead, 5.0 m, medium, and made three choices for her first
// ball. A scene can't do this, since it can't check a real password's hash.
import io
import json { Json }
import web
import ./server

const old_data = embed "before_shortcuts/"

data Listed is Json { id: Text }
data Page is Json { matches: List<Listed> }
data Shortcut is Json { name: Text, label: Text }
data Menu is Json { step: Int, question: Text, shortcuts: List<Shortcut> }
data Visit is Json { menu: Menu }
data Usual is Json { name: Text? }

fn carry_on(maya: web.Client) {
  id = maya.get_json<Page>("/matches").matches[0].id
  var menu = maya.get_json<Visit>("/matches/{id}").menu
  question = "It goes straight ahead. How far should the ball roll?"
  if menu != (Menu { step: 11, question, shortcuts: [] }) { panic("the choices weren't kept") }

  for step in 11..14 {
    menu =
      maya.post_json<Visit>("/matches/{id}/back", json.object().put("step", step).finish()).menu
  }

  if menu.shortcuts.map(shortcut => "{shortcut.name} | {shortcut.label}") != [
    "jack | Roll up to the jack: straight ahead, rolling 5.0 m, soft",
    "last | Repeat the player's last throw: straight ahead, rolling 5.0 m, medium",
  ] {
    panic("the wrong shortcuts were offered")
  }

  ready = maya.post_json<Visit>("/matches/{id}/shortcut", `{"step":14,"name":"last"}`).menu
  if not ready.question.starts_with("The ball is ready: straight ahead, rolling 5.0 m, medium.") {
    panic("the last throw wasn't made ready")
  }
}

// That build had no usual assistants either.
fn name_usual_assistant(maya: web.Client) {
  if maya.get_json<Usual>("/me/assistant").name is not none { panic("she started with one") }
  _ = maya.send("/me/assistant", web.Request { method: "PUT", body: :json(`{"name":"sam"}`) })
  if maya.get_json<Usual>("/me/assistant").name != "sam" { panic("she couldn't name one") }
}

fn main() {
  io.make_folders("data")
  for (name, bytes) in old_data { io.save("data/{name}", bytes) }

  running = server.start()
  maya = server.sign_in("login", "maya", "maya password")
  carry_on(maya)
  name_usual_assistant(maya)
  server.stop(running)
}
