// Joining, logging in and deleting an account. The rules for a name are in names.tests.
import server/scenarios { TestClient, anonymous, as_user, becomes_true, day, move_clock, wait }
import ../helpers { straight }
import ../main { with_server }
import ./requests { delete_account, join, log_in, make, post_join, post_login, singles }

// --- Logging in ---

test "joining and logging in take a form, as well as JSON" with scenarios {
  with_server(() => {
    for route in ["/join", "/login"] {
      reply = anonymous().post(route, "name=ann&password=a+long+password", :form)
      expect as_user("ann").with_login(reply).get("/matches").status() == 200
    }

    expect post_login("ann").status() == 200
  })
}

fn is_signed_in(client: TestClient) -> Bool {
  status = client.get("/matches").status()
  expect status is 200 | 401
  status == 200
}

test "a 21st login ends the least recently used one, and logging out ends only its own"
    with scenarios {
  with_server(() => {
    joined = join("Zed")
    logins = List.filled_by(20, _ => log_in("Zed"))
    expect not is_signed_in(joined) and logins.all(is_signed_in)

    expect logins[19].post("/logout", "").status() == 204
    expect not is_signed_in(logins[19]) and is_signed_in(logins[18])
  })
}

// --- Deleting an account ---

test "a new login can't delete its account without the right password" with scenarios {
  with_server(() => {
    (_, _, path) = singles()
    ann = log_in("ann")
    seen = ann.get(path).body
    expect ann.call("DELETE", "/me", `{"password":"not her password"}`).status() == 403
    expect ann.delete("/me").status() == 403
    wait(1m)
    expect ann.get(path).body == seen
    expect delete_account(ann).status() == 204
  })
}

// A login's age in seconds. It's negative if the server's clock has been put back.
type LoginAge = Int where -900 <= it <= 900

test "at any age of a login, a wrong or missing password is refused as it is after a day" (
  age: LoginAge,
) with scenarios {
  body = each("", "\{}", `{"password":null}`, `{"password":""}`, `{"password":"bo password"}`)
  with_server(() => {
    ann = join("ann")
    expect post_join("bo", "bo password").status() == 200
    move_clock(Duration.from_seconds(age))
    early = ann.call("DELETE", "/me", body)
    move_clock(day)
    late = ann.call("DELETE", "/me", body)
    expect early.status() == 403 and late.status() == 403 and early.body == late.body
    expect ann.get("/matches").status() == 200
  })
}

test "deleting an account leaves its matches, and takes its name out of them" with scenarios {
  with_server(() => {
    (ann, bo, path) = singles()
    _ = make(ann, path, straight())
    wait(day)
    expect ann.delete("/me").status() == 403
    expect delete_account(ann).status() == 204
    expect becomes_true(1m, () => bo.get(path).text_at("stage") == "forfeited")
    expect not bo.get(path).body.contains("ann")
    expect join("ann").get(path).status() == 404
  })
}
