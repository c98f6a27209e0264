// These tests find every route by themselves, including a new one.
import server/access_test { Customer }
import server/request_search
import server/scenarios
import ../helpers { straight }
import ../main { with_server }
import ./requests {
  at_step, choice, delete_account, invite, join, log_in, make, name_assistant, name_usual, prepare,
  press, step_of, stop_assisting,
}

// A customer here is a group of people who share a match.
fn set_up_customer(name: Str) -> Customer {
  (host, spare, rival) = (join(name), log_in(name), join("{name}-rival"))
  path = invite(host, [name], ["{name}-rival"])
  expect rival.post("{path}/accept", "").status() == 200

  // The access test has to see a request to stop assisting that works.
  expect name_assistant(host, path, "{name}-rival").status() == 200
  expect stop_assisting(rival, path).status() == 204

  // It can't guess a password, so it has to see an account deleted.
  expect delete_account(join("{name}-leaver")).status() == 204

  helper = join("{name}-helper")
  expect name_assistant(host, path, "{name}-helper").status() == 200
  _ = make(host, path, straight())
  expect host.post("{path}/back", at_step(prepare(helper, path, straight()))).status() == 200

  // It also has to see a shortcut that works.
  expect host.post("{path}/choose", choice(step_of(host, path), 1)).status() == 200
  _ = press(helper, path, "left")
  expect name_usual(host, "{name}-helper").status() == 200
  Customer {
    people: [host, rival, helper],
    refused: [(helper, "POST /matches/:id/release")],
    leavers: [(spare, spare.new_request("POST", "/logout", ""))],
  }
}

test "no route lets an outsider see or change a match" with scenarios {
  set_time_limit(5m)

  // Any member may be named as a player or an assistant.
  access_test.run(with_server, set_up_customer, [
    :shared("POST /matches"),
    :shared_input("PUT /matches/:id/assistant", "name"),
    :shared_input("PUT /me/assistant", "name"),
  ])
}

// This fails if a generated request breaks a rule in state.stet, causes a panic or gets a 500.
test "no sequence of requests breaks a rule" (seed: request_search.Seed) with scenarios {
  request_search.run(with_server, seed, set_up_customer)
}
