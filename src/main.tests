// These tests run the real server on a simulated network, disk and clock.
import json
import server/access_test { Customer }
import server/request_search
import server/scenarios { TestClient, anonymous, as_user, day, wait }
import ./samples { garden, point, scout, wall }

fn with_server(scenario: fn()) {
  scenarios.run(main, settings: ["SCULPTOR_NAME=sue", "SCULPTOR_PASSWORD=sue password"], scenario)
}

fn sign_up(name: Str) -> TestClient {
  as_user(name).with_login(anonymous().post("/join", "name={name}&password={name}+password", :form))
}

fn log_in(name: Str) -> TestClient {
  as_user(name)
    .with_login(anonymous().post("/login", "name={name}&password={name}+password", :form))
}

test "only the sculptor enters figures" with scenarios {
  with_server(() => {
    figure = json.encode(scout())
    expect anonymous().post("/figures", figure).status() == 401
    expect sign_up("ann").post("/figures", figure).status() == 403
    expect log_in("sue").post("/figures", figure).int_at("standing.cylinders.1.radius") == 4
  })
}

test "a figure's eyes can't be above its head" with scenarios {
  with_server(() => {
    (sue, figure) = (log_in("sue"), json.encode(scout()))
    expect sue.post("/figures", figure.replace(`"eye_height":29`, `"eye_height":32`)).status()
      == 201
    expect sue.post("/figures", figure.replace(`"eye_height":29`, `"eye_height":33`)).status()
      == 400
  })
}

// A tall wall hides the west half of each side's home from the other's.
fn walled_garden() -> Text {
  json.encode(garden([wall(point(0, 200), point(300, 200), 60)]))
}

test "anyone can look through the catalog, until the sculptor withdraws an entry" with scenarios {
  with_server(() => {
    (sue, ann) = (log_in("sue"), sign_up("ann"))
    for (kind, body) in [("figures", json.encode(scout())), ("tabletops", walled_garden())] {
      expect ann.post("/{kind}", body).status() == 403
      (first, second) = (sue.post("/{kind}", body), sue.post("/{kind}", body))
      path = "/{kind}/{first.text_at("id")}"
      expect anonymous().get(path).body == first.body
      next = anonymous().get("/{kind}?limit=1").text_at("next")
      expect anonymous().get("/{kind}?from={next}").int_at("{kind}.size") == 1

      expect ann.delete(path).status() == 403
      expect sue.delete(path).status() == 204
      expect anonymous().get(path).status() == 404
      expect anonymous().get("/{kind}").text_at("{kind}.0.id") == second.text_at("id")
    }
  })
}

test "a tabletop has to hold its obstacles, and keep the two homes apart" with scenarios {
  with_server(() => {
    sue = log_in("sue")
    for (good, bad, why) in [
      (`"x":300`, `"x":601`, "beyond its edge"),
      (`"x":300`, `"x":0`, "has no length"),
      (`"home_depth":100`, `"home_depth":200`, "home_depth"),
    ] {
      reply = sue.post("/tabletops", walled_garden().replace(good, bad))
      expect reply.status() == 400 and reply.contains(why)
    }
  })
}

test "an old session needs the password to delete the account" with scenarios {
  with_server(() => {
    ann = sign_up("ann")
    wait(day)
    expect ann.delete("/me").status() == 403
    expect ann.call("DELETE", "/me", `{"password":"ann password"}`).status() == 204
  })
}

// The next two tests find each route by themselves, starting from these requests.
fn set_up_customer(name: Str) -> Customer {
  (sue, player) = (log_in("sue"), sign_up(name))
  _ = sue.post("/figures", json.encode(scout()))
  _ = sue.post("/tabletops", walled_garden())
  Customer {
    people: [player],
    staff: [sue],
    staff_only: ["POST DELETE /figures/*", "POST DELETE /tabletops/*"],
  }
}

test "each route keeps customers apart" with scenarios {
  set_time_limit(5m)
  access_test.run(with_server, set_up_customer, [
    :shared("GET /figures/*"),
    :shared("GET /tabletops/*"),
  ])
}

test "no sequence of requests breaks a rule" (seed: request_search.Seed) with scenarios {
  request_search.run(with_server, seed, set_up_customer)
}
