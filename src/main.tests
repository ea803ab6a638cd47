// These tests run the real server on a simulated network, disk and clock.
import json
import tasks
import server/access_test { Customer }
import server/request_search
import server/scenarios {
  TestClient, anonymous, as_user, kill, minute, run_command, send_sigterm, start, wait,
}
import ./figure { Figure }
import ./samples { point, post, scout, tree }
import ./scenes/steps {
  Catalog, Match, duel_plans, fates_in, is_refused, log_in, north_steps_out, sign_up,
  south_steps_out, start_duel, start_example, start_pairs, steps_seeing, stock_bare_tabletop,
  stock_catalog, throws_in, walled_garden, watchers_in,
}

pub fn with_server(scenario: fn()) {
  scenarios.run(main, settings: ["SCULPTOR_NAME=sue", "SCULPTOR_PASSWORD=sue password"], scenario)
}

// Restarts the server. An empty name leaves the setting out.
fn start_with_sculptor(name: Str) {
  start(["SCULPTOR_NAME={name}", "SCULPTOR_PASSWORD={name} password"])
}

fn adds_figure(player: TestClient) -> Bool {
  status = player.post("/figures", json.encode(scout())).status()
  expect status == 201 or status == 403
  status == 201
}

test "a new sculptor replaces the old one, who plays on" with scenarios {
  with_server(() => {
    (catalog, sue, ann) = (stock_catalog(), log_in("sue"), sign_up("ann"))
    game = catalog.start(sue, ann, turn_seconds: 3_600)
    start_with_sculptor("sal")
    sal = log_in("sal")
    expect adds_figure(sal)
    for session in [sue, log_in("sue")] {
      expect not adds_figure(session)
      expect session.delete("/figures/{catalog.figure}").status() == 403
    }

    expect sue.post("/games", catalog.challenge("ann")).status() == 201
    expect game.order(sue, 1, "[]").status() == 204
    for name in ["sue", "ann", ""] {
      start_with_sculptor(name)
      expect [sal, sue, ann].map(player => adds_figure(player)) == [true, false, false]
    }
  })
}

test "whatever fails as a new sculptor is named, just one can change the catalog" with scenarios {
  set_time_limit(5m)
  with_server(() => {
    sue = log_in("sue")
    simulate(() => start_with_sculptor("sal"))
    start_with_sculptor("")
    sal = anonymous().post("/login", "name=sal&password=sal+password", :form)
    expect adds_figure(sue) != (sal.status() == 200)
    if sal.status() == 200 { expect adds_figure(as_user("sal").with_login(sal)) }
  })
}

// Earlier releases started like this, so their data can have several sculptors.
fn add_sculptor_beside_others(_program: Str) -> u8 {
  {
    with saved_state.Store = saved_state_disk.open(database) {
      members.add_admin_from_env("SCULPTOR_NAME", "SCULPTOR_PASSWORD", database, sculptor_role)
    }
  } catch _ {
    return 1
  }

  0
}

type Person = sue | sal | sid | ann
type Restart = named(Person) | in_capitals(Person) | without_password(Person) | unnamed
type Restarts = List<Restart> where it.size <= 5

// Ann is an ordinary player, and the data starts with Sue as a sculptor, and perhaps Sal too.
test "after any restarts, just the sculptor who was last named changes the catalog" (
  has_two: Bool,
  restarts: Restarts,
) with scenarios {
  set_time_limit(120s)
  first = ["SCULPTOR_NAME=sue", "SCULPTOR_PASSWORD=sue password"]
  scenarios.run(main, settings: first, other_programs: add_sculptor_beside_others, () => {
    var sessions: List<(Person, TestClient)> = [(:sue, log_in("sue")), (:ann, sign_up("ann"))]
    var sculptors: List<Person> = [:sue]
    if has_two {
      send_sigterm()
      command = "SCULPTOR_NAME=sal SCULPTOR_PASSWORD='sal password'"
      expect run_command(command, program: "earlier").exit_code == 0
      start_with_sculptor("")
      sessions.push((:sal, log_in("sal")))
      sculptors.push(:sal)
    }

    for restart in restarts {
      (name, password) = match restart {
        :named(person) => ("{person}", "{person} password")
        :in_capitals(person) => (person.name.upper_ascii(), "{person} password")
        :without_password(person) => ("{person}", "")
        :unnamed => ("", "")
      }

      start(["SCULPTOR_NAME={name}", "SCULPTOR_PASSWORD={password}"])
      if Person.from_name(name.lower_ascii()) is some(person) {
        is_new = not password.is_empty() and sessions.all(((known, _)) => known != person)
        if is_new { sessions.push((person, log_in(person.name))) }
        if is_new or sculptors.has(person) { sculptors = [person] }
      }

      for (person, session) in sessions {
        expect adds_figure(session) == sculptors.has(person)
        expect session.post("/tabletops", walled_garden()).status()
          == if sculptors.has(person) { 201 } else { 403 }
      }
    }
  })
}

const take_cover = `[{"move":{"x":180,"y":185}},{"pose":"crouching"}]`
const linger = `[{"pause":40},{"move":{"x":180,"y":185}}]`

test "a rehearsal warns of friends whose paths cross" with scenarios {
  with_server(() => {
    game = start_pairs()
    plans = `{"enemies":[],"pieces":[{"piece":0,"orders":[{"move":{"x":200,"y":120}}]},`
      + `{"piece":1,"orders":[{"move":{"x":100,"y":120}}]}]}`
    crossed = game.rehearse(game.ann, 1, plans)
    expect crossed.int_at("frames.size") == 60
    expect fates_in(crossed) == [[139, 59, 0, 51, 14], [161, 59, 0, 51, 14]]
    expect [0, 1].all(index => crossed.json_at("report.{index}.seen_by") == "[]")

    staggered = plans.replace(`1,"orders":[`, `1,"orders":[{"pause":10},`)
    expect fates_in(game.rehearse(game.ann, 1, staggered))
      == [[200, 120, 0, 0, 0], [100, 120, 0, 0, 0]]
  })
}

test "a rehearsal plays my orders against a guess" with scenarios {
  with_server(() => {
    game = start_duel()
    reply = game.rehearse(game.ann, 1, duel_plans(take_cover, 180, 311))
    expect reply.status() == 200 and reply.int_at("turn") == 1 and reply.int_at("frames.size") == 60
    expect throws_in(reply, "incoming") == [(4, false)]
      and throws_in(reply, "thrown") == [(8, true)]
    expect reply.json_at("report")
      == `[{"piece":0,"end":{"at":{"x":180,"y":185},"pose":"crouching","watch":0},"hits":0,`
        + `"steps_blocked":0,"steps_undone":0,`
        + `"seen_by":[{"piece":0,"first_step":1,"steps":17,"most_exposed":48}]}]`
  })
}

test "a rehearsal that puts me out leaves the game and my saved orders as they were"
    with scenarios {
  with_server(() => {
    game = start_duel()
    expect game.order(game.ann, 1, take_cover).status() == 204
    views = [game.ann, game.bo].map(player => player.get(game.path).body)
    reply = game.rehearse(game.ann, 1, duel_plans(linger, 180, 150))
    expect throws_in(reply, "incoming") == [(4, true), (23, true), (42, true)]
    expect reply.int_at("frames.size") == 42 and fates_in(reply) == [[180, 92, 3, 0, 15]]
    expect reply.json_at("report.0.seen_by")
      == `[{"piece":0,"first_step":1,"steps":42,"most_exposed":100}]`
    expect [game.ann, game.bo].map(player => player.get(game.path).body) == views
  })
}

test "an enemy that's left off the tabletop keeps a rehearsal going" with scenarios {
  with_server(() => {
    game = start_pairs()
    first = `{"piece":0,"at":{"x":100,"y":150},"watch":0}`
    second = `{"piece":1,"at":{"x":200,"y":150},"watch":0}`
    one = game.rehearse(game.ann, 1, "\{\"enemies\":[{second}]}")
    expect one.int_at("frames.22.enemies.0.hits") >= 3 and one.int_at("frames.23.enemies.size") == 0
    expect one.int_at("frames.size") == 60

    both = game.rehearse(game.ann, 1, "\{\"enemies\":[{first},{second}]}")
    expect both.int_at("frames.size") == 42
    expect [0, 1].map(piece => both.int_at("frames.41.enemies.{piece}.hits")) == [3, 3]
    expect game.rehearse(game.ann, 1, "\{\"enemies\":[{second},{first}]}").body == both.body
  })
}

test "a right guess shows the replay to come, and the next turn is rehearsed from there"
    with scenarios {
  with_server(() => {
    (game, theirs) = (start_duel(), `[{"pause":20},{"move":{"x":180,"y":380}}]`)
    expect game.order(game.ann, 1, `[{"pause":20},{"move":{"x":180,"y":185}}]`).status() == 204
    expect game.order(game.bo, 1, theirs).status() == 204
    guess = `{"enemies":[{"piece":0,"at":{"x":180,"y":520},"orders":` + theirs + "}]}"
    first = game.rehearse(game.ann, 1, guess)
    expect throws_in(first, "thrown") == [(31, true), (50, true)]
    expect throws_in(first, "incoming") == [(31, false), (50, false)]
    expect first.json_at("report.0.seen_by")
      == `[{"piece":0,"first_step":1,"steps":60,"most_exposed":31}]`

    wait(minute + 5s)
    expect first.int_at("frames.size") == 60
    expect game.replay(game.ann, 1).json_at("frames") == first.json_at("frames")

    second = game.rehearse(game.ann, 2, "\{}")
    expect second.json_at("frames.0.enemies")
      == `[{"piece":0,"stance":{"at":{"x":180,"y":380},"pose":"standing","watch":180},"hits":2}]`
    expect throws_in(second, "incoming") == [(4, false)]
      and throws_in(second, "thrown") == [(9, true)]
    expect second.int_at("turn") == 2 and second.int_at("frames.size") == 9
    expect second.json_at("report.0.seen_by")
      == `[{"piece":0,"first_step":1,"steps":9,"most_exposed":24}]`

    for turn in [1, 3] {
      expect is_refused(game.rehearse(game.ann, turn, "\{}"), 409, "turn_closed")
    }

    expect game.rehearse(sign_up("cy"), 2, "\{}").status() == 404
  })
}

test "in a rehearsal, an empty list isn't a missing one" with scenarios {
  with_server(() => {
    game = start_duel()
    expect game.order(game.bo, 1, `[{"move":{"x":180,"y":380}}]`).status() == 204
    expect game.order(game.ann, 1, `[{"watch":1}]`).status() == 204
    expect game.rehearse(game.bo, 1, "\{}").int_at("frames.59.friends.0.stance.at.y") == 380
    expect game.rehearse(game.bo, 1, `{"pieces":[]}`).int_at("frames.59.friends.0.stance.at.y")
      == 520

    wait(minute + 5s)
    expect game.rehearse(game.bo, 2, "\{}").int_at("frames.0.enemies.0.stance.watch") == 1
    expect game.rehearse(game.bo, 2, `{"enemies":[]}`).int_at("frames.0.enemies.size") == 0
  })
}

test "a turn can be rehearsed just while it takes orders" with scenarios {
  with_server(() => {
    (game, challenge) = (start_duel(), stock_catalog().challenge("bo"))
    pending = Match { ..game, path: "/games/{game.ann.post("/games", challenge).text_at("id")}" }
    for player in [game.ann, game.bo] {
      expect is_refused(pending.rehearse(player, 1, "\{}"), 409, "turn_closed")
    }

    expect game.rehearse(anonymous(), 1, "\{}").status() == 401
    expect game.bo.post("{game.path}/resign", "").status() == 204
    expect is_refused(game.rehearse(game.ann, 1, "\{}"), 409, "turn_closed")
  })
}

// Plans for a duel, each with the code and the field that it's refused with.
fn bad_plans() -> List<(Text, Text, Text)> {
  (into_wall, good) = (`[{"move":{"x":180,"y":190}}]`, duel_plans("[]", 180, 311))
  [
    (duel_plans("[]", 9, 300), "off_the_table", "enemies[0].at"),
    (duel_plans("[]", 3_000, 300), "off_the_table", "enemies[0].at"),
    (duel_plans("[]", 3_001, 300), "bad_request", "enemies[0].at.x"),
    (duel_plans("[]", 180, 210), "on_a_wall", "enemies[0].at"),
    (duel_plans("[]", 180, 100), "on_another_figure", "enemies[0].at"),
    (good.replace(`0,"at"`, `1,"at"`), "not_in_play", "enemies[0].piece"),
    (duel_plans("[]", 180, 311, into_wall), "into_a_wall", "enemies[0].orders[0]"),
    (
      `{"enemies":[{"piece":0,"at":{"x":50,"y":50}},{"piece":0,"at":{"x":0,"y":0}}]}`,
      "ordered_twice",
      "enemies[1].piece",
    ),
    (duel_plans(into_wall, 9, 300), "into_a_wall", "pieces[0].orders[0]"),
  ]
}

test "a bad rehearsal says what's wrong" with scenarios {
  with_server(() => {
    game = start_duel()
    for (plans, code, field) in bad_plans() {
      reply = game.rehearse(game.ann, 1, plans)
      expect is_refused(reply, 400, code) and reply.text_at("field") == field
    }

    for y in [211, 101] {
      expect game.rehearse(game.ann, 1, duel_plans("[]", 180, y)).status() == 200
    }
  })
}

test "a rehearsal is the same wherever the enemy really is, and whatever its orders"
    with scenarios {
  with_server(() => {
    game = start_duel()
    other = start_example(game.ann, game.bo, [point(180, 80)], [point(420, 520)])
    expect other.order(other.bo, 1, `[{"move":{"x":420,"y":420}}]`).status() == 204
    on_the_spot = duel_plans("[]", 420, 520)
    expect other.rehearse(other.ann, 1, on_the_spot).status() == 200

    var tried = bad_plans().map(((plans, _, _)) => plans)
    tried.append([
      on_the_spot,
      duel_plans(take_cover, 180, 311),
      duel_plans(linger, 180, 150),
      "\{}",
    ])
    for y in [211, 101] { tried.push(duel_plans("[]", 180, y)) }
    for plans in tried {
      (one, two) = (game.rehearse(game.ann, 1, plans), other.rehearse(other.ann, 1, plans))
      expect one.status() == two.status() and one.body == two.body
    }
  })
}

test "rehearsals and orders that are sent at once leave each other alone" with scenarios {
  with_server(() => {
    (game, theirs) = (start_duel(), `[{"move":{"x":180,"y":380}}]`)
    plans = [(game.ann, duel_plans(linger, 180, 150)), (game.bo, duel_plans("[]", 180, 400))]
    alone = plans.map(((player, body)) => game.rehearse(player, 1, body).body)
    (together, statuses) = simulate(
      only: [],
      () => tasks.all(
        () => tasks.map(plans, ((player, body)) => game.rehearse(player, 1, body).body),
        () => tasks.map(
          [(game.ann, take_cover), (game.bo, theirs)],
          ((player, orders)) => game.order(player, 1, orders).status(),
        ),
      ),
    )

    expect together == alone and statuses == [204, 204]
    expect game.ann.get(game.path).json_at("orders.0.orders") == take_cover
    expect game.bo.get(game.path).json_at("orders.0.orders") == theirs
  })
}

test "a replay's report tells of friends whose paths crossed, and just in that turn"
    with scenarios {
  with_server(() => {
    game = start_pairs(face_away: true)
    crossing = `{"pieces":[{"piece":0,"orders":[{"move":{"x":200,"y":120}}]},`
      + `{"piece":1,"orders":[{"move":{"x":100,"y":120}}]}]}`
    expect game.ann.put("{game.path}/turns/1/orders", crossing).status() == 204
    wait(minute + 5s)
    (south, north) = (game.replay(game.ann, 1), game.replay(game.bo, 1))
    expect fates_in(south) == [[139, 59, 0, 51, 14], [161, 59, 0, 51, 14]]
    expect fates_in(north) == [[100, 580, 0, 0, 0], [200, 580, 0, 0, 0]]
    expect watchers_in(south) == [[], []] and watchers_in(north) == [[], []]

    wait(minute)
    expect fates_in(game.replay(game.ann, 2)) == [[139, 59, 0, 0, 0], [161, 59, 0, 0, 0]]
  })
}

test "a replay's report goes by the last orders that were saved" with scenarios {
  with_server(() => {
    game = start_duel()
    expect game.order(game.ann, 1, `[{"pause":60}]`).status() == 204
    expect game.order(game.ann, 1, take_cover).status() == 204
    wait(minute + 5s)
    expect game.replay(game.ann, 1).json_at("report")
      == `[{"piece":0,"end":{"at":{"x":180,"y":185},"pose":"crouching","watch":0},"hits":0,`
        + `"steps_blocked":0,"steps_undone":0,`
        + `"seen_by":[{"piece":0,"first_step":1,"steps":17,"most_exposed":31}]}]`
    north = game.replay(game.bo, 1)
    expect fates_in(north) == [[180, 520, 1, 0, 0]] and watchers_in(north) == [[(0, 1, 17, 100)]]
  })
}

test "the turn that ends a game has its report, and no report changes afterward" with scenarios {
  with_server(() => {
    game = start_duel()
    expect game.order(game.ann, 1, `[{"pause":20},{"move":{"x":180,"y":185}}]`).status() == 204
    expect game.order(game.bo, 1, `[{"pause":20},{"move":{"x":180,"y":380}}]`).status() == 204
    wait(minute + 5s)
    first = [game.ann, game.bo].map(player => game.replay(player, 1))
    expect first.map(fates_in) == [[[180, 185, 0, 0, 0]], [[180, 380, 2, 0, 0]]]
    expect first.map(watchers_in) == [[[(0, 1, 60, 31)]], [[(0, 1, 60, 100)]]]

    expect game.order(game.ann, 2, `[{"pause":12}]`).status() == 204
    expect game.order(game.bo, 2, `[{"pause":30},{"pose":"crouching"}]`).status() == 204
    wait(minute)
    expect game.ann.get(game.path).text_at("status") == "over"
    last = [game.ann, game.bo].map(player => game.replay(player, 2))
    expect last.map(fates_in) == [[[180, 185, 0, 0, 3]], [[180, 380, 3, 0, 22]]]
    expect last.map(watchers_in) == [[[(0, 1, 9, 24)]], [[(0, 1, 9, 100)]]]
    expect last[1].text_at("report.0.end.pose") == "standing"
    expect game.replay(game.bo, 1).body == first[1].body

    reports = [first[0], last[0]].map(reply => reply.json_at("report"))
    expect [1, 2].map(turn => game.replay(game.ann, turn).json_at("report")) == reports
    kill()
    start([])
    expect [1, 2].map(turn => game.replay(game.ann, turn).json_at("report")) == reports
    expect game.bo.delete("/me").status() == 204
    wait(10s)
    expect [1, 2].map(turn => game.replay(game.ann, turn).json_at("report")) == reports
  })
}

test "a figure that's put out is in that turn's report, and not in the next" with scenarios {
  with_server(() => {
    (south, north) = ([point(20, 80), point(60, 80)], [point(20, 520), point(60, 520)])
    game = start_example(sign_up("ann"), sign_up("bo"), south, north)
    expect game.order(game.ann, 1, `[{"move":{"x":20,"y":230}},{"pause":36}]`).status() == 204
    expect game.order(game.bo, 1, `[{"move":{"x":20,"y":460}}]`).status() == 204
    wait(minute + 5s)
    first = game.replay(game.ann, 1)
    expect fates_in(first) == [[20, 230, 3, 0, 31], [60, 80, 1, 0, 0]]
    expect watchers_in(first)
      == [[(0, 1, 29, 100), (1, 1, 29, 100)], [(0, 1, 30, 100), (1, 1, 60, 100)]]

    wait(minute)
    second = game.replay(game.ann, 2)
    expect second.int_at("report.0.piece") == 1 and fates_in(second) == [[60, 80, 1, 0, 0]]
    expect watchers_in(second) == [[(1, 1, 60, 100)]]
  })
}

// North's piece 1 stands just behind south's piece 0, where neither of south's figures looks.
fn start_behind_a_screen() -> Match {
  catalog = stock_bare_tabletop()
  catalog.start(
    sign_up("ann"),
    sign_up("bo"),
    south: [catalog.place(point(300, 280), watch: 180), catalog.place(point(20, 20), watch: 332)],
    north: [catalog.place(point(300, 590), watch: 170), catalog.place(point(300, 311), watch: 0)],
  )
}

test "an unseen enemy gives cover in a rehearsal's report, but not in a replay's" with scenarios {
  with_server(() => {
    game = start_behind_a_screen()
    guesses = `{"enemies":[{"piece":0,"at":{"x":300,"y":590},"watch":170},`
      + `{"piece":1,"at":{"x":300,"y":311},"watch":0}]}`
    rehearsed = game.rehearse(game.ann, 1, guesses)
    wait(minute + 5s)
    played = game.replay(game.ann, 1)
    expect played.json_at("frames") == rehearsed.json_at("frames")
    expect watchers_in(rehearsed) == [[(0, 1, 60, 1)], [(0, 1, 60, 100)]]
    expect watchers_in(played) == [[(0, 1, 60, 100)], [(0, 1, 60, 100)]]
  })
}

test "a restart changes no list, game or replay, and keeps the players' tokens" with scenarios {
  with_server(() => {
    (resigned, catalog) = (start_behind_a_screen(), stock_catalog())
    (ann, bo) = (resigned.ann, resigned.bo)
    wait(minute + 5s)
    expect ann.post("{resigned.path}/resign", "").status() == 204
    in_play = catalog.start(ann, bo, turn_seconds: 3_600)
    expect in_play.order(ann, 1, south_steps_out).status() == 204
    challenge = "/games/{ann.post("/games", catalog.challenge("bo")).text_at("id")}"

    paths = ["/games", challenge, in_play.path, resigned.path, "{resigned.path}/turns/1/replay"]
    earlier = [ann, bo].flat_map(player => paths.map(path => player.get(path)))
    expect earlier.all(reply => reply.status() == 200)
    start([])
    expect [ann, bo].flat_map(player => paths.map(path => player.get(path).body))
      == earlier.map(reply => reply.body)
  })
}

// The example garden's hedge runs through (300, 300). Returns the game after its second turn.
fn walk_up_the_garden(y: Int) -> Match {
  game = start_example(sign_up("ann"), sign_up("bo"), [point(300, 80)], [point(300, 520)])
  expect game.order(game.ann, 1, `[{"move":{"x":300,"y":230}}]`).status() == 204
  wait(minute + 5s)
  expect game.order(game.ann, 2, `[{"move":{"x":300,"y":Y}}]`.replace("Y", "{y}")).status() == 204
  rehearsed = game.rehearse(game.ann, 2, `{"enemies":[{"piece":0,"at":{"x":300,"y":520}}]}`)
  wait(minute)
  expect game.replay(game.ann, 2).json_at("frames") == rehearsed.json_at("frames")
  game
}

test "a figure that stands right on a hedge sees out, and throws back" with scenarios {
  with_server(() => {
    game = walk_up_the_garden(y: 300)
    south = game.replay(game.ann, 2)
    expect steps_seeing(south) == List.filled_by(41, index => 12 + index)
    expect throws_in(south, "thrown") == [(16, true), (35, true)]
    expect throws_in(south, "incoming") == [(14, true), (33, true), (52, true)]
    expect game.ann.get(game.path).json_at("outcome") == `{"winner":"north","reason":"knockout"}`
    expect game.replay(game.bo, 2).json_at("report.0.seen_by")
      == `[{"piece":0,"first_step":12,"steps":41,"most_exposed":100}]`
  })
}

test "a figure that stands a millimetre behind a hedge sees nobody" with scenarios {
  with_server(() => {
    game = walk_up_the_garden(y: 299)
    south = game.replay(game.ann, 2)
    expect steps_seeing(south) == [] and throws_in(south, "thrown") == []
    expect south.int_at("frames.size") == 52 and south.int_at("report.0.hits") == 3
  })
}

test "a guess that's right on a hedge, or on its end, sees out" with scenarios {
  with_server(() => {
    game = start_example(sign_up("ann"), sign_up("bo"), [point(300, 80)], [point(300, 520)])
    three_hits: List<(Int, Bool)> = [(4, true), (23, true), (42, true)]
    for (x, y) in [(300, 300), (360, 280)] {
      on_it = game.rehearse(game.ann, 1, duel_plans("[]", x, y))
      expect on_it.int_at("frames.size") == 42
      expect throws_in(on_it, "thrown") == three_hits and throws_in(on_it, "incoming") == three_hits
      expect on_it.json_at("report.0.seen_by")
        == `[{"piece":0,"first_step":1,"steps":42,"most_exposed":100}]`
    }

    behind = game.rehearse(game.ann, 1, duel_plans("[]", 300, 301))
    expect throws_in(behind, "thrown") == three_hits and throws_in(behind, "incoming") == []
    expect behind.json_at("report.0.seen_by") == "[]"
  })
}

test "a scout sees the foot of an enemy under a tree, and throws at it" with scenarios {
  with_server(() => {
    (catalog, sue) = (stock_bare_tabletop(), log_in("sue"))
    var tall = post(radius: 20, height: 170)
    (tall.standing.eye_height, tall.crouching.eye_height) = (160, 160)
    [trees, posts] = [tree(trunk: 35), tall].map(sculpt => Catalog {
      ..catalog,
      figure: sue.post("/figures", json.encode(Figure { ..sculpt, allowance: 150 })).text_at("id"),
    }) else panic("there are two")

    game = catalog.start(
      sign_up("ann"),
      sign_up("bo"),
      south: [catalog.place(point(300, 100)), trees.place(point(315, 162), watch: 180)],
      north: [posts.place(point(300, 330), watch: 0), catalog.place(point(20, 580), watch: 0)],
      turn_seconds: 10,
    )

    wait(15s)
    south = game.replay(game.ann, 1)
    expect steps_seeing(south) == List.filled_by(60, index => 1 + index)
    expect throws_in(south, "thrown") == [(4, false), (23, false), (42, false)]
  })
}

// The next two tests find each route by themselves, starting from these requests. A customer is two
// players who have games with each other.
fn set_up_customer(name: Str) -> Customer {
  (catalog, host, guest, spare) = (stock_catalog(), sign_up(name), sign_up("{name}2"), log_in(name))
  _ = guest.post("/games", catalog.challenge(name))
  finished = catalog.start(host, guest, turn_seconds: 10, turn_limit: 2)
  wait(15s)
  _ = guest.post("{finished.path}/resign", "")
  in_play = catalog.start(host, guest, turn_seconds: 3_600, turn_limit: 2)
  _ = in_play.order(host, 1, south_steps_out)
  _ = in_play.rehearse(host, 1, duel_plans(south_steps_out, 250, 350, north_steps_out))
  Customer {
    people: [host, guest],
    staff: [log_in("sue")],
    staff_only: ["POST DELETE /figures/*", "POST DELETE /tabletops/*"],
    leavers: [(spare, spare.new_request("POST", "/logout", ""))],
  }
}

test "each route keeps customers apart" with scenarios {
  set_time_limit(5m)
  access_test.run(with_server, set_up_customer, [
    // The catalog is for everyone.
    :shared("GET /figures/*"),
    :shared("GET /tabletops/*"),
    :shared_input("POST /games", "tabletop"),
    :shared_input("POST /games/*", "figure"),

    // Anyone may challenge anyone.
    :shared_input("POST /games", "opponent"),
  ])
}

test "no sequence of requests breaks a rule" (seed: request_search.Seed) with scenarios {
  set_time_limit(5m)
  request_search.run(with_server, seed, set_up_customer, except: [
    "POST /games/:id/turns/:turn/rehearsal",
  ])
}
