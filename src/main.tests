// A scene runs the real server on a simulated network, disk and clock. Those here are about
// starting it, or try all of its routes. The rest are in scenes/, with a file for each subject.
import json
import server/access_test { Customer }
import server/request_search
import server/scenarios {
  TestClient, anonymous, as_user, minute, run_command, send_sigterm, start, wait,
}
import ./samples { scout }
import ./scenes/steps {
  duel_plans, log_in, north_steps_out, sign_up, south_steps_out, start_behind_a_screen,
  stock_catalog, walled_garden,
}

pub fn with_server(scenario: fn()) {
  scenarios.run(main, settings: ["SCULPTOR_NAME=sue", "SCULPTOR_PASSWORD=sue password"], scenario)
}

// Restarts the server. An empty name leaves the setting out.
fn start_with_sculptor(name: Str) {
  start(["SCULPTOR_NAME={name}", "SCULPTOR_PASSWORD={name} password"])
}

fn adds_figure(player: TestClient) -> Bool {
  status = player.post("/figures", json.encode(scout())).status()
  expect status == 201 or status == 403
  status == 201
}

// Earlier releases started like this, so their data can have several sculptors.
fn add_sculptor_beside_others(_program: Str) -> u8 {
  {
    with saved_state.Store = saved_state_disk.open(database) {
      members.add_admin_from_env("SCULPTOR_NAME", "SCULPTOR_PASSWORD", database, sculptor_role)
    }
  } catch _ {
    return 1
  }

  0
}

type Person = sue | sal | sid | ann
type Restart = named(Person) | in_capitals(Person) | without_password(Person) | unnamed
type Restarts = List<Restart> where it.size <= 5

// The last two tests find each route by themselves, starting from these requests. A customer is two
// players who have games with each other.
fn set_up_customer(name: Str) -> Customer {
  (catalog, host, guest, spare) = (stock_catalog(), sign_up(name), sign_up("{name}2"), log_in(name))
  _ = guest.post("/games", catalog.challenge(name))
  finished = catalog.start(host, guest, turn_seconds: 10, turn_limit: 2)
  wait(15s)
  _ = guest.post("{finished.path}/resign", "")
  in_play = catalog.start(host, guest, turn_seconds: 3_600, turn_limit: 2)
  _ = in_play.order(host, 1, south_steps_out)
  _ = in_play.rehearse(host, 1, duel_plans(south_steps_out, 250, 350, north_steps_out))
  Customer {
    people: [host, guest],
    staff: [log_in("sue")],
    staff_only: ["POST DELETE /figures/*", "POST DELETE /tabletops/*"],
    leavers: [(spare, spare.new_request("POST", "/logout", ""))],
  }
}

test "a new sculptor replaces the old one, who plays on" with scenarios {
  with_server(() => {
    (catalog, sue, ann) = (stock_catalog(), log_in("sue"), sign_up("ann"))
    game = catalog.start(sue, ann, turn_seconds: 3_600)
    start_with_sculptor("sal")
    sal = log_in("sal")
    expect adds_figure(sal)
    for session in [sue, log_in("sue")] {
      expect not adds_figure(session)
      expect session.delete("/figures/{catalog.figure}").status() == 403
    }

    expect sue.post("/games", catalog.challenge("ann")).status() == 201
    expect game.order(sue, 1, "[]").status() == 204
    for name in ["sue", "ann", ""] {
      start_with_sculptor(name)
      expect [sal, sue, ann].map(player => adds_figure(player)) == [true, false, false]
    }
  })
}

test "whatever fails as a new sculptor is named, just one can change the catalog" with scenarios {
  set_time_limit(5m)
  with_server(() => {
    sue = log_in("sue")
    simulate(() => start_with_sculptor("sal"))
    start_with_sculptor("")
    sal = anonymous().post("/login", "name=sal&password=sal+password", :form)
    expect adds_figure(sue) != (sal.status() == 200)
    if sal.status() == 200 { expect adds_figure(as_user("sal").with_login(sal)) }
  })
}

// Ann is an ordinary player, and the data starts with Sue as a sculptor, and perhaps Sal too.
test "after any restarts, just the sculptor who was last named changes the catalog" (
  has_two: Bool,
  restarts: Restarts,
) with scenarios {
  set_time_limit(120s)
  first = ["SCULPTOR_NAME=sue", "SCULPTOR_PASSWORD=sue password"]
  scenarios.run(main, settings: first, other_programs: add_sculptor_beside_others, () => {
    var sessions: List<(Person, TestClient)> = [(:sue, log_in("sue")), (:ann, sign_up("ann"))]
    var sculptors: List<Person> = [:sue]
    if has_two {
      send_sigterm()
      command = "SCULPTOR_NAME=sal SCULPTOR_PASSWORD='sal password'"
      expect run_command(command, program: "earlier").exit_code == 0
      start_with_sculptor("")
      sessions.push((:sal, log_in("sal")))
      sculptors.push(:sal)
    }

    for restart in restarts {
      (name, password) = match restart {
        :named(person) => ("{person}", "{person} password")
        :in_capitals(person) => (person.name.upper_ascii(), "{person} password")
        :without_password(person) => ("{person}", "")
        :unnamed => ("", "")
      }

      start(["SCULPTOR_NAME={name}", "SCULPTOR_PASSWORD={password}"])
      if Person.from_name(name.lower_ascii()) is some(person) {
        is_new = not password.is_empty() and sessions.all(((known, _)) => known != person)
        if is_new { sessions.push((person, log_in(person.name))) }
        if is_new or sculptors.has(person) { sculptors = [person] }
      }

      for (person, session) in sessions {
        expect adds_figure(session) == sculptors.has(person)
        expect session.post("/tabletops", walled_garden()).status()
          == if sculptors.has(person) { 201 } else { 403 }
      }
    }
  })
}

test "a restart changes no list, game or replay, and keeps the players' tokens" with scenarios {
  with_server(() => {
    (resigned, catalog) = (start_behind_a_screen(), stock_catalog())
    (ann, bo) = (resigned.ann, resigned.bo)
    wait(minute + 5s)
    expect ann.post("{resigned.path}/resign", "").status() == 204
    in_play = catalog.start(ann, bo, turn_seconds: 3_600)
    expect in_play.order(ann, 1, south_steps_out).status() == 204
    challenge = "/games/{ann.post("/games", catalog.challenge("bo")).text_at("id")}"

    paths = ["/games", challenge, in_play.path, resigned.path, "{resigned.path}/turns/1/replay"]
    earlier = [ann, bo].flat_map(player => paths.map(path => player.get(path)))
    expect earlier.all(reply => reply.status() == 200)
    start([])
    expect [ann, bo].flat_map(player => paths.map(path => player.get(path).body))
      == earlier.map(reply => reply.body)
  })
}

test "each route keeps customers apart" with scenarios {
  set_time_limit(5m)
  access_test.run(with_server, set_up_customer, [
    // The catalog is for everyone.
    :shared("GET /figures/*"),
    :shared("GET /tabletops/*"),
    :shared_input("POST /games", "tabletop"),
    :shared_input("POST /games/*", "figure"),

    // Anyone may challenge anyone.
    :shared_input("POST /games", "opponent"),
  ])
}

test "no sequence of requests breaks a rule" (seed: request_search.Seed) with scenarios {
  set_time_limit(5m)
  request_search.run(with_server, seed, set_up_customer, except: [
    "POST /games/:id/turns/:turn/rehearsal",
  ])
}
