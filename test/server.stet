// Starts, stops and signs in to the built server, for the scripts beside this file.
import exec
import json { Json }
import settings
import web

data Login is Json { name: Text, password: Text }
data Session is Json { token: Text }

// Returns once the server says that it's ready.
pub fn start() -> exec.Child {
  program = settings.program("PROGRAM") else panic("PROGRAM isn't set")
  options = exec.Start { output: :pipe, error: :inherit, overrides: exec.any_environment() }
  :started(child) = exec.start(program, options) else panic("the server didn't start")
  if Exec.stream(child, :output)?.next() is none { panic("the server didn't start") }
  child
}

pub fn stop(child: exec.Child) {
  if exec.stop(child, :term, 10s) is not :exited(0) { panic("the server didn't stop cleanly") }
}

// `route` is "join" or "login".
pub fn sign_in(route: Str, name: Str, password: Str) -> web.Client {
  url = settings.url("URL") else panic("URL isn't set")
  var api = web.Client { site: web.site(url) }
  token = api.post_json<Session>("/{route}", json.encode(Login { name, password })).token
  api.auth = web.bearer_from_secret(copy token, url)
  api
}
