// These tests run the real server on a simulated network, disk and clock.
import server/access_test { Customer }
import server/request_search
import server/scenarios { TestClient, anonymous, as_user, day, kill, start, wait }

fn with_server(scenario: fn()) { scenarios.run(main, scenario) }

fn sign_up(name: Str) -> TestClient {
  as_user(name).with_login(anonymous().post("/join", "name={name}&password={name}+password", :form))
}

fn log_in(name: Str) -> TestClient {
  as_user(name)
    .with_login(anonymous().post("/login", "name={name}&password={name}+password", :form))
}

fn set_up_customer(name: Str) -> Customer {
  (owner, spare) = (sign_up(name), log_in(name))
  expect owner.patch("/profile", `{"language":"de"}`).status() == 200
  Customer { people: [owner], leavers: [(spare, spare.new_request("POST", "/logout", ""))] }
}

test "each route keeps travelers apart" with scenarios {
  set_time_limit(5m)
  access_test.run(with_server, set_up_customer)
}

test "no sequence of requests breaks a rule" (seed: request_search.Seed) with scenarios {
  request_search.run(with_server, seed, set_up_customer)
}

test "an old session needs the password to delete the account" with scenarios {
  with_server(() => {
    ann = sign_up("ann")
    wait(day)
    expect ann.delete("/me").status() == 403
    expect ann.call("DELETE", "/me", `{"password":"ann password"}`).status() == 204
  })
}

test "a profile keeps the fields that a change leaves out, and survives a crash" with scenarios {
  with_server(() => {
    ann = sign_up("ann")
    expect ann.patch("/profile", `{"pace_percent":150}`).status() == 200
    expect ann.patch("/profile", `{"language":"fr"}`).status() == 200
    expect ann.patch("/profile", `{"pace_percent":0}`).status() == 400
    expect ann.patch("/profile", `{"threshold_minutes":-1}`).status() == 400

    kill()
    start([])
    expect ann.get("/profile").body
      == `{"language":"fr","pace_percent":150,"min_change_minutes":2,"threshold_minutes":5}`
  })
}
