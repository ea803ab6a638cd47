// These tests run the real server on a simulated network, disk and clock.
import json
import server/access_test { Customer }
import server/request_search
import server/scenarios { TestClient, anonymous, as_user, day, wait }
import ./samples { scout }

fn with_server(scenario: fn()) {
  scenarios.run(main, settings: ["SCULPTOR_NAME=sue", "SCULPTOR_PASSWORD=sue password"], scenario)
}

fn sign_up(name: Str) -> TestClient {
  as_user(name).with_login(anonymous().post("/join", "name={name}&password={name}+password", :form))
}

fn log_in(name: Str) -> TestClient {
  as_user(name)
    .with_login(anonymous().post("/login", "name={name}&password={name}+password", :form))
}

test "only the sculptor enters figures" with scenarios {
  with_server(() => {
    figure = json.encode(scout())
    expect anonymous().post("/figures", figure).status() == 401
    expect sign_up("ann").post("/figures", figure).status() == 403
    expect log_in("sue").post("/figures", figure).int_at("standing.cylinders.1.radius") == 4
  })
}

test "a figure's eyes can't be above its head" with scenarios {
  with_server(() => {
    (sue, figure) = (log_in("sue"), json.encode(scout()))
    expect sue.post("/figures", figure.replace(`"eye_height":29`, `"eye_height":32`)).status()
      == 201
    expect sue.post("/figures", figure.replace(`"eye_height":29`, `"eye_height":33`)).status()
      == 400
  })
}

test "an old session needs the password to delete the account" with scenarios {
  with_server(() => {
    ann = sign_up("ann")
    wait(day)
    expect ann.delete("/me").status() == 403
    expect ann.call("DELETE", "/me", `{"password":"ann password"}`).status() == 204
  })
}

// The next two tests find each route by themselves, starting from these requests.
fn set_up_customer(name: Str) -> Customer {
  (sue, player) = (log_in("sue"), sign_up(name))
  _ = sue.post("/figures", json.encode(scout()))
  Customer { people: [player], staff: [sue], staff_only: ["POST /figures"] }
}

test "each route keeps customers apart" with scenarios {
  set_time_limit(5m)
  access_test.run(with_server, set_up_customer)
}

test "no sequence of requests breaks a rule" (seed: request_search.Seed) with scenarios {
  request_search.run(with_server, seed, set_up_customer)
}
