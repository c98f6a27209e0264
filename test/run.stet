// Runs the built server at its largest sizes: the longest team match, which is killed partway and
// has every adjustment that it may, and a member with as many matches as they may have, whose usual
// assistant comes into each new one.
import exec
import json { Json }
import web
import ./server

data Player is Json { is_up: Bool }
data Option is Json { number: Int, hint: Text = "" }
data Shortcut is Json { name: Text }
data Menu is Json { step: Int, options: List<Option>, shortcuts: List<Shortcut>, can_release: Bool }

data Visit is Json {
  id: Text,
  stage: Text,
  description: List<Text>,
  players: List<Player>,
  menu: Menu?,
}

data Listed is Json { id: Text }
data Page is Json { matches: List<Listed>, next: Text? }

// Follows the hints to the jack, so that the balls crowd around it. Otherwise it takes the middle
// option.
fn throw(player: web.Client, id: Str) -> Visit {
  var visit = player.get_json<Visit>("/matches/{id}")
  loop {
    menu = visit.menu else panic("the player who's up has no menu")
    if menu.can_release { return adjust_and_release(player, id, menu.step) }

    request = json.object().put("step", menu.step)
    wanted = menu.options.first_where(
      option => option.hint.contains("the jack")
        and not option.hint.starts_with("Passes")
        and not option.hint.starts_with("Goes out")
        and not option.hint.starts_with("Too short")
    )
    number = wanted?.number else menu.options.size / 2 + 1
    visit = player.post_json<Visit>("/matches/{id}/choose", request.put("option", number).finish())
  }
}

// Turns the ready throw left and right by turns, 40 times in all, so that it ends as it began.
fn adjust_and_release(player: web.Client, id: Str, step: Int) -> Visit {
  for done in 0..40 {
    request = json.object()
      .put("step", step + done)
      .put("name", if done % 2 == 0 { "left" } else { "right" })
    menu = player.post_json<Visit>("/matches/{id}/shortcut", request.finish()).menu
      else panic("a shortcut ended the turn")
    if menu.shortcuts.is_empty() != (done == 39) { panic("the limit isn't 40 adjustments") }
  }

  player.post_json<Visit>("/matches/{id}/release", json.object().put("step", step + 40).finish())
}

fn fill_quota(ann: web.Client, cy: web.Client) {
  _ = ann.send("/me/assistant", web.Request { method: "PUT", body: :json(`{"name":"cy"}`) })
  singles = `{"red":["ann"],"blue":["bo"]}`
  for _ in 1..1_000 { _ = ann.post_json<Visit>("/matches", singles) }
  extra = ann.send("/matches", web.Request { method: "POST", body: :json(singles) })
  if extra.status() != 409 { panic("a 1,001st match wasn't refused") }

  (listed, assisted) = (count_matches(ann, ""), count_matches(cy, "assistant"))
  if listed != 1_000 { panic("{listed} matches were listed") }
  if assisted != 999 { panic("the usual assistant came into {assisted} matches") }
}

fn count_matches(member: web.Client, role: Str) -> Int {
  var listed = 0, cursor = ""
  loop {
    page = member.get_json<Page>("/matches?limit=100&role={role}&from={cursor}")
    listed += page.matches.size
    cursor = page.next else return listed
  }
}

fn main() {
  var running = server.start()
  names = ["ann", "bo", "cy", "di", "ed", "flo"]  // in the order of their seats
  players = names.map(name => server.sign_in("join", name, "a long password"))
  teams = `{"red":["ann","cy","ed"],"blue":["bo","di","flo"],"ends":6}`
  var visit = players[0].post_json<Visit>("/matches", teams)
  id = copy visit.id
  for guest in players[1..] {
    visit = guest.post_json<Visit>("/matches/{id}/accept", "\{}")
  }

  for thrown in 0..6 * 13 {
    if thrown == 40 {
      seen = players[0].get_json<Visit>("/matches/{id}")
      _ = exec.stop(running, :kill, 0s)
      running = server.start()
      if players[0].get_json<Visit>("/matches/{id}") != seen { panic("the court wasn't saved") }
    }

    up = visit.players.find_where(player => player.is_up) else panic("nobody is up")
    visit = throw(players[up], id)
  }

  if visit.stage != "finished" { panic("the match didn't finish") }
  fill_quota(players[0], players[2])
  server.stop(running)
}
