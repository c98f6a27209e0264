// Runs the real server on a simulated network, disk and clock. The tests that do so are in scenes/,
// with a file for each subject.
import server/scenarios
import server/verbs { Verbs }

pub fn with_server(scenario: fn()) { scenarios.run(main, scenario) }

// Starts with a build that had no rules for names. `start(["ANY_NAME=no"])` then starts this one.
pub fn with_older_build(scenario: fn()) {
  scenarios.run(either_build, settings: ["ANY_NAME=yes"], scenario)
}

fn either_build() -> u8 {
  if Env.get("ANY_NAME") != "yes" { return main() }
  sign_up_any_name() catch failure { panic("{failure}") }
  0
}

// Stands in for a build that had no rules for names.
fn sign_up_any_name() {
  with saved_state.Store = database.open() {
    http.serve(
      "127.0.0.1",
      scenarios.port,
      http.Config {},
      sign_in,
      http.coded_errors,
      router => router.with(members.slow, group => {
        group.write("POST /join", (_: http.Anyone<http.NoLimit>, request: http.Request) => {
          members.sign_up_by_name(request, database)
        })
      }),
      store: database.upkeep(),
    )
  }
}
