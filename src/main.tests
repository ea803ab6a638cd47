// These tests run the real server on a simulated network, disk and clock.
import json
import tasks
import time
import server/access_test { Customer }
import server/request_search
import server/scenarios { anonymous, checkpoint, day, kill, minute, start, wait }
import server/two_worlds
import ./samples { scout }
import ./scenes {
  Match, is_refused, log_in, sign_up, start_match, stock_catalog, stock_runners, walled_garden,
}

fn with_server(scenario: fn()) {
  scenarios.run(main, settings: ["SCULPTOR_NAME=sue", "SCULPTOR_PASSWORD=sue password"], scenario)
}

test "only the sculptor enters figures" with scenarios {
  with_server(() => {
    figure = json.encode(scout())
    expect anonymous().post("/figures", figure).status() == 401
    expect sign_up("ann").post("/figures", figure).status() == 403
    expect log_in("sue").post("/figures", figure).int_at("standing.cylinders.1.radius") == 4
  })
}

test "a figure's eyes can't be above its head" with scenarios {
  with_server(() => {
    (sue, figure) = (log_in("sue"), json.encode(scout()))
    expect sue.post("/figures", figure.replace(`"eye_height":29`, `"eye_height":32`)).status()
      == 201
    expect sue.post("/figures", figure.replace(`"eye_height":29`, `"eye_height":33`)).status()
      == 400
  })
}

test "anyone can look through the catalog, until the sculptor withdraws an entry" with scenarios {
  with_server(() => {
    (sue, ann) = (log_in("sue"), sign_up("ann"))
    for (kind, body) in [("figures", json.encode(scout())), ("tabletops", walled_garden())] {
      expect ann.post("/{kind}", body).status() == 403
      (first, second) = (sue.post("/{kind}", body), sue.post("/{kind}", body))
      path = "/{kind}/{first.text_at("id")}"
      expect anonymous().get(path).body == first.body
      next = anonymous().get("/{kind}?limit=1").text_at("next")
      expect anonymous().get("/{kind}?from={next}").int_at("{kind}.size") == 1

      expect ann.delete(path).status() == 403
      expect sue.delete(path).status() == 204
      expect anonymous().get(path).status() == 404
      expect anonymous().get("/{kind}").text_at("{kind}.0.id") == second.text_at("id")
    }
  })
}

test "a tabletop has to hold its obstacles, and keep the two homes apart" with scenarios {
  with_server(() => {
    sue = log_in("sue")
    for (good, bad, why) in [
      (`"x":300`, `"x":601`, "beyond its edge"),
      (`"x":300`, `"x":0`, "has no length"),
      (`"home_depth":100`, `"home_depth":200`, "home_depth"),
    ] {
      reply = sue.post("/tabletops", walled_garden().replace(good, bad))
      expect reply.status() == 400 and reply.contains(why)
    }
  })
}

test "a home may reach to half a millimetre from the middle" with scenarios {
  with_server(() => {
    tabletop = `{"name":"Odd","width":600,"depth":601,"home_depth":300,"obstacles":[]}`
    expect log_in("sue").post("/tabletops", tabletop).status() == 201
  })
}

test "an old session needs the password to delete the account" with scenarios {
  with_server(() => {
    ann = sign_up("ann")
    wait(day)
    expect ann.delete("/me").status() == 403
    expect ann.call("DELETE", "/me", `{"password":"ann password"}`).status() == 204
  })
}

test "a game starts when the challenge is accepted, and is only for its two players"
    with scenarios {
  with_server(() => {
    (catalog, ann, bo, cy) = (stock_catalog(), sign_up("ann"), sign_up("bo"), sign_up("cy"))
    path = "/games/{ann.post("/games", catalog.challenge("bo")).text_at("id")}"
    expect bo.get("/games").text_at("games.0.opponent") == "ann"
    expect bo.get(path).text_at("status") == "challenged"
      and bo.get(path).int_at("friends.size") == 0
    expect cy.get(path).status() == 404 and cy.get("/games").int_at("games.size") == 0
    expect cy.post("{path}/accept", catalog.acceptance()).status() == 404
    expect is_refused(ann.post("{path}/accept", catalog.acceptance()), 409, "already_joined")

    accepted = bo.post("{path}/accept", catalog.acceptance())
    expect accepted.int_at("friends.0.stance.watch") == 180
      and accepted.is_time_near("deadline", minute)
    expect ann.get(path).text_at("status") == "playing"
  })
}

test "a bad challenge or acceptance says what's wrong" with scenarios {
  with_server(() => {
    (catalog, ann, bo) = (stock_catalog(), sign_up("ann"), sign_up("bo"))
    good = catalog.challenge("bo")
    for (body, code, field) in [
      (catalog.challenge("nobody"), "unknown_player", "opponent"),
      (catalog.challenge("ann"), "own_opponent", "opponent"),
      (good.replace(catalog.tabletop, "gone"), "unknown_tabletop", "tabletop"),
      (good.replace(catalog.figure, "gone"), "unknown_figure", "squad[0].figure"),
      (catalog.challenge("bo", x: 595), "outside_home", "squad[0].at"),
    ] {
      reply = ann.post("/games", body)
      expect is_refused(reply, 400, code) and reply.text_at("field") == field
    }

    pair =
      good.replace("}}]", `}},{"figure":"ID","at":{"x":50,"y":50}}]`.replace("ID", catalog.figure))
    path = "/games/{ann.post("/games", pair).text_at("id")}"
    expect is_refused(bo.post("{path}/accept", catalog.acceptance()), 400, "uneven_squads")
  })
}

test "of two acceptances at once, one counts" with scenarios {
  with_server(() => {
    (catalog, ann, bo) = (stock_catalog(), sign_up("ann"), sign_up("bo"))
    path = "/games/{ann.post("/games", catalog.challenge("bo")).text_at("id")}"
    statuses = simulate(
      only: [],
      () => tasks.map_index(2, i => bo.post("{path}/accept", catalog.acceptance(100 + i)).status()),
    )
    expect statuses.sorted() == [200, 409]
    expect bo.get(path).int_at("friends.0.stance.at.x")
      == if statuses[0] == 200 { 100 } else { 101 }
  })
}

test "both players see that a challenge lapses after three turns, or at least five minutes"
    with scenarios {
  with_server(() => {
    (catalog, ann, bo) = (stock_catalog(), sign_up("ann"), sign_up("bo"))
    for (body, allowed) in [
      (catalog.challenge("bo", turn_seconds: 10), 5m),
      (catalog.challenge("bo", turn_seconds: 101), 303s),
      (catalog.challenge("bo").replace(`"turn_seconds":60,`, ""), 3 * day),
      (catalog.challenge("bo", turn_seconds: 30 * 24 * 60 * 60), 90 * day),
    ] {
      sent = Moment.from_ms(checkpoint().at)
      challenge = ann.post("/games", body)
      (path, accept_by) = ("/games/{challenge.text_at("id")}", challenge.text_at("accept_by"))
      expect time.parse(accept_by) is some(moment)
        and sent <= moment - allowed <= Moment.from_ms(checkpoint().at)
      for player in [ann, bo] {
        expect player.get(path).text_at("accept_by") == accept_by
        expect player.get("/games").text_at("games.0.accept_by") == accept_by
      }

      expect ann.delete(path).status() == 204
    }
  })
}

test "a game that's accepted in time shows no accept_by, and plays on past it" with scenarios {
  with_server(() => {
    (catalog, ann, bo) = (stock_catalog(), sign_up("ann"), sign_up("bo"))
    path = "/games/{ann.post("/games", catalog.challenge("bo")).text_at("id")}"
    wait(5 * minute - 1s)
    accepted = bo.post("{path}/accept", catalog.acceptance())
    expect accepted.status() == 200 and not accepted.contains("accept_by")

    wait(minute + 5s)
    expect is_refused(bo.post("{path}/accept", catalog.acceptance()), 409, "already_joined")
    for player in [ann, bo] {
      expect player.get(path).int_at("open_turn") == 2
      expect not player.get(path).contains("accept_by")
      expect not player.get("/games").contains("accept_by")
    }
  })
}

test "a lapsed challenge is gone for both players within a minute, and leaves room for another"
    with scenarios {
  with_server(() => {
    (catalog, ann, bo) = (stock_catalog(), sign_up("ann"), sign_up("bo"))
    paths =
      List.filled_by(100, _ => "/games/{ann.post("/games", catalog.challenge("bo")).text_at("id")}")
    expect ann.post("/games", catalog.challenge("bo")).status() == 409

    wait(6 * minute)
    for player in [ann, bo] {
      expect player.get("/games").int_at("games.size") == 0
      expect player.get(paths[0]).status() == 404 and player.get(paths[99]).status() == 404
    }

    expect ann.post("/games", catalog.challenge("bo")).status() == 201
  })
}

test "a restart doesn't extend a challenge" with scenarios {
  is_back_in_time = each(true, false)
  with_server(() => {
    (catalog, ann, bo) = (stock_catalog(), sign_up("ann"), sign_up("bo"))
    challenge = ann.post("/games", catalog.challenge("bo"))
    path = "/games/{challenge.text_at("id")}"
    kill()
    wait(if is_back_in_time { 4 * minute } else { 5 * minute })
    start([])
    if is_back_in_time {
      expect bo.get(path).text_at("accept_by") == challenge.text_at("accept_by")
      wait(minute)
    }

    late = bo.post("{path}/accept", catalog.acceptance())
    expect late.status() == 404 or is_refused(late, 409, "lapsed")
    wait(minute)
    expect ann.get(path).status() == 404 and bo.get(path).status() == 404
  })
}

test "an acceptance that races the lapse either starts a game that stays, or leaves nothing"
    with scenarios {
  set_time_limit(120s)
  with_server(() => {
    (catalog, ann, bo) = (stock_catalog(), sign_up("ann"), sign_up("bo"))
    challenges =
      List.filled_by(4, _ => ann.post("/games", catalog.challenge("bo", turn_seconds: 100)))
    wait(5 * minute - 1s)
    replies = simulate(only: [], () => tasks.map_index(4, index => {
      accept_by = time.parse(challenges[index].text_at("accept_by")) else panic("it's a time")
      wait(accept_by - Moment.from_ms(checkpoint().at) - [500ms, 2ms, 1ms, 0ms][index])
      bo.post("/games/{challenges[index].text_at("id")}/accept", catalog.acceptance())
    }))

    expect replies[0].status() == 200 and replies[3].status() != 200
    wait(minute)
    for index, reply in replies {
      game = ann.get("/games/{challenges[index].text_at("id")}")
      if reply.status() == 200 {
        deadline = time.parse(game.text_at("deadline")) else panic("it's a time")
        expect time.parse(challenges[index].text_at("accept_by")) is some(accept_by)
          and deadline - 100s < accept_by
      } else {
        expect reply.status() == 404 or is_refused(reply, 409, "lapsed")
        expect game.status() == 404
      }
    }
  })
}

test "a player keeps at most 100 games, however many challenges they're sent" with scenarios {
  with_server(() => {
    (catalog, ann, bo) = (stock_catalog(), sign_up("ann"), sign_up("bo"))
    for _ in 0..100 {
      expect ann.post("/games", catalog.challenge("bo")).status() == 201
    }

    expect ann.post("/games", catalog.challenge("bo")).status() == 409
    path = "/games/{bo.post("/games", catalog.challenge("ann")).text_at("id")}"
    expect ann.post("{path}/accept", catalog.acceptance()).status() == 409
  })
}

test "orders are kept until they're replaced, and bad ones change nothing" with scenarios {
  with_server(() => {
    game = start_match()
    orders = `[{"watch":30},{"move":{"x":300,"y":50}},{"pause":5},{"pose":"crouching"}]`
    expect game.order(game.ann, 1, `[{"pause":1}]`).status() == 204
    expect game.order(game.ann, 1, orders).status() == 204

    refused = game.order(game.ann, 1, `[{"pause":1},{"move":{"x":371,"y":50}}]`)
    expect is_refused(refused, 400, "too_far") and refused.text_at("field") == "pieces[0].orders[1]"
    expect is_refused(game.order(game.ann, 2, "[]"), 409, "turn_closed")
    expect game.order(sign_up("cy"), 1, "[]").status() == 404
    expect game.ann.get(game.path).json_at("orders.0.orders") == orders
  })
}

test "orders are refused from the deadline on" with scenarios {
  with_server(() => {
    game = start_match()
    wait(minute - 5s)
    expect game.order(game.ann, 1, "[]").status() == 204
    wait(5s)
    expect is_refused(game.order(game.ann, 1, "[]"), 409, "turn_closed")
  })
}

test "nobody else can tell that Ann has given orders" with scenarios {
  set_time_limit(5m)
  two_worlds.run(with_server, worlds => {
    game = start_match()
    _ = worlds.secretly(
      owner: game.ann,
      outsiders: [game.bo, anonymous()],
      () => game.order(game.ann, 1, `[{"move":{"x":200,"y":50}}]`),
    )
  })
}

// Each of these brings a scout out from behind the wall.
const south_steps_out = `[{"move":{"x":350,"y":50}}]`
const north_steps_out = `[{"move":{"x":350,"y":350}}]`

test "both sides' throws count, whoever submitted first" with scenarios {
  is_ann_first = each(true, false)
  with_server(() => {
    game = start_match()
    if is_ann_first {
      expect game.order(game.ann, 1, south_steps_out).status() == 204
    }

    expect game.order(game.bo, 1, north_steps_out).status() == 204
    if not is_ann_first {
      expect game.order(game.ann, 1, south_steps_out).status() == 204
    }

    wait(minute - 5s)
    expect game.replay(game.ann, 1).status() == 404
    wait(10s)
    for player in [game.ann, game.bo] {
      expect player.get(game.path).json_at("outcome") == `{"reason":"knockout"}`
      expect player.get(game.path).json_at("hits_landed") == `{"south":3,"north":3}`
      expect player.get(game.path).int_at("enemies.size") == 0
      expect game.replay(player, 1).int_at("frames.0.enemies.size") == 0
      expect game.replay(player, 1).int_at("frames.19.enemies.0.stance.at.x") == 350
    }

    expect game.replay(sign_up("cy"), 1).status() == 404
    expect is_refused(game.order(game.ann, 2, "[]"), 409, "turn_closed")
  })
}

test "a game goes on from where each turn left it, up to its limit" with scenarios {
  with_server(() => {
    game = start_match()
    _ = game.order(game.bo, 1, `[{"watch":0},{"move":{"x":350,"y":350}}]`)
    _ = game.order(game.ann, 1, `[{"pause":40},{"move":{"x":350,"y":50}}]`)
    wait(minute + 5s)
    (ann, bo) = (game.ann.get(game.path), game.bo.get(game.path))
    expect ann.int_at("open_turn") == 2 and ann.int_at("orders.size") == 0
    expect ann.int_at("enemies.0.stance.at.x") == 350 and bo.int_at("enemies.size") == 0
    expect bo.int_at("friends.0.hits") == 1

    _ = game.order(game.bo, 2, `[{"move":{"x":230,"y":350}}]`)
    _ = game.order(game.ann, 2, `[{"watch":180}]`)
    wait(minute)
    expect game.bo.get(game.path).json_at("outcome") == `{"winner":"south","reason":"turn_limit"}`
    expect game.bo.get(game.path).int_at("friends.0.stance.at.x") == 230
  })
}

test "a long outage costs only the turn that was open" with scenarios {
  with_server(() => {
    game = start_match()
    kill()
    wait(day)
    start([])
    wait(1s)
    expect game.ann.get(game.path).int_at("open_turn") == 2
    expect game.ann.get(game.path).is_time_near("deadline", minute)
  })
}

test "whatever fails, a turn is played once, with the orders that were acknowledged"
    with scenarios {
  set_time_limit(5m)
  with_server(() => {
    // Recovering from a fault takes minutes, and the second deadline has to come after that.
    game = start_match(turn_seconds: 600)
    wait(598s)
    moves = [(game.ann, `[{"move":{"x":200,"y":50}}]`), (game.bo, `[{"move":{"x":200,"y":350}}]`)]
    replies = simulate(() => {
      sent = tasks.map(moves, ((player, orders)) => game.order(player, 1, orders))
      wait(4s)
      sent
    })

    wait(30s)
    for index, (player, _) in moves {
      view = player.get(game.path)
      expect view.int_at("turns_played") == 1
      x = view.int_at("friends.0.stance.at.x")
      expect game.replay(player, 1).int_at("frames.59.friends.0.stance.at.x") == x
      if replies[index].end is :status(204) { expect x == 200 }
      if replies[index].end is :status(409) { expect x == 250 }
    }
  })
}

test "Bo can't tell where Ann went behind the wall" with scenarios {
  set_time_limit(5m)
  two_worlds.run(with_server, worlds => {
    game = start_match()
    _ = worlds.secretly(
      owner: game.ann,
      outsiders: [game.bo, anonymous()],
      () => game.order(game.ann, 1, `[{"pose":"crouching"},{"move":{"x":200,"y":150}}]`),
    )
    wait(minute + 5s)
    worlds.also_get(["{game.path}/turns/1/replay"])
  })
}

test "Bo can't tell where Ann placed her squad, even by ordering a move to that spot"
    with scenarios {
  set_time_limit(5m)
  two_worlds.run(with_server, worlds => {
    (catalog, ann, bo) = (stock_runners(), sign_up("ann"), sign_up("bo"))
    elsewhere = catalog.challenge("bo", x: 40).replace(`"at"`, `"pose":"crouching","watch":90,"at"`)
    challenge = worlds.secretly_either(
      owner: ann,
      outsiders: [bo, anonymous()],
      () => ann.post("/games", catalog.challenge("bo", x: 250)),
      () => ann.post("/games", elsewhere),
    )

    game = Match { ann, bo, path: "/games/{challenge.text_at("id")}" }
    expect bo.get(game.path).status() == 200 and bo.get("/games").int_at("games.size") == 1
    expect bo.post("{game.path}/accept", catalog.acceptance()).status() == 200
    expect game.order(bo, 1, `[{"move":{"x":250,"y":50}}]`).status() == 204
    expect game.order(bo, 1, `[{"move":{"x":250,"y":220}}]`).status() == 204
    wait(minute + 5s)
    expect game.replay(bo, 1).status() == 200
  })
}

test "Ann can't tell where Bo placed his squad" with scenarios {
  set_time_limit(5m)
  two_worlds.run(with_server, worlds => {
    (catalog, ann, bo) = (stock_runners(), sign_up("ann"), sign_up("bo"))
    game = Match {
      ann,
      bo,
      path: "/games/{ann.post("/games", catalog.challenge("bo")).text_at("id")}",
    }

    _ = worlds.secretly_either(
      owner: bo,
      outsiders: [ann, anonymous()],
      () => bo.post("{game.path}/accept", catalog.acceptance(250)),
      () => bo.post("{game.path}/accept", catalog.acceptance(40)),
    )

    expect ann.get(game.path).text_at("status") == "playing"
    expect game.order(ann, 1, `[{"move":{"x":250,"y":350}}]`).status() == 204
    expect game.order(ann, 1, "[]").status() == 204
    wait(minute + 5s)
    expect game.replay(ann, 1).status() == 200
  })
}

test "either player can end a challenge, for both of them" with scenarios {
  with_server(() => {
    (catalog, ann, bo) = (stock_catalog(), sign_up("ann"), sign_up("bo"))
    for player in [ann, bo] {
      path = "/games/{ann.post("/games", catalog.challenge("bo")).text_at("id")}"
      expect is_refused(player.post("{path}/resign", ""), 409, "not_playing")
      expect player.delete(path).status() == 204
      expect ann.get(path).status() == 404 and bo.get(path).status() == 404
    }
  })
}

test "a player who resigns and deletes the game leaves the other's record alone" with scenarios {
  with_server(() => {
    game = start_match()
    wait(minute + 5s)
    expect is_refused(game.ann.delete(game.path), 409, "still_playing")
    expect game.ann.post("{game.path}/resign", "").status() == 204
    expect game.ann.delete(game.path).status() == 204
    expect game.replay(game.ann, 1).status() == 404

    wait(2 * minute)
    expect game.bo.get(game.path).json_at("outcome") == `{"winner":"north","reason":"resignation"}`
    expect game.replay(game.bo, 1).status() == 200 and game.replay(game.bo, 2).status() == 404
  })
}

test "when both resign at once, the first loses" with scenarios {
  with_server(() => {
    game = start_match()
    players = [game.ann, game.bo]
    statuses = simulate(
      only: [],
      () => tasks.map(players, player => player.post("{game.path}/resign", "").status()),
    )
    expect statuses.sorted() == [204, 409]
    expect game.ann.get(game.path).text_at("outcome.winner")
      == if statuses[0] == 204 { "north" } else { "south" }
  })
}

test "deleting an account resigns its games and ends its challenges" with scenarios {
  with_server(() => {
    game = start_match()
    _ = game.bo.post("/games", stock_catalog().challenge("ann"))
    wait(minute + 5s)
    expect game.ann.delete("/me").status() == 204
    wait(10s)
    games = game.bo.get("/games")
    expect games.int_at("games.size") == 1 and games.text_at("games.0.outcome.winner") == "north"
    expect not games.contains(`"ann"`) and game.replay(game.bo, 1).status() == 200
  })
}

test "a game outlasts the catalog's entries" with scenarios {
  with_server(() => {
    (game, sue) = (start_match(), log_in("sue"))
    for kind in ["figures", "tabletops"] {
      expect sue.delete("/{kind}/{sue.get("/{kind}").text_at("{kind}.0.id")}").status() == 204
    }

    expect game.order(game.ann, 1, south_steps_out).status() == 204
    wait(minute + 5s)
    expect game.ann.get(game.path).int_at("friends.0.stance.at.x") == 350
  })
}

// The next two tests find each route by themselves, starting from these requests. A customer is two
// players who have games with each other.
fn set_up_customer(name: Str) -> Customer {
  (catalog, host, guest, spare) = (stock_catalog(), sign_up(name), sign_up("{name}2"), log_in(name))
  _ = guest.post("/games", catalog.challenge(name))
  finished = catalog.start(host, guest, "{name}2", turn_seconds: 10)
  wait(15s)
  _ = guest.post("{finished.path}/resign", "")
  in_play = catalog.start(host, guest, "{name}2", turn_seconds: 3_600)
  _ = in_play.order(host, 1, south_steps_out)
  Customer {
    people: [host, guest],
    staff: [log_in("sue")],
    staff_only: ["POST DELETE /figures/*", "POST DELETE /tabletops/*"],
    leavers: [(spare, spare.new_request("POST", "/logout", ""))],
  }
}

test "each route keeps customers apart" with scenarios {
  set_time_limit(5m)
  access_test.run(with_server, set_up_customer, [
    // The catalog is for everyone.
    :shared("GET /figures/*"),
    :shared("GET /tabletops/*"),
    :shared_input("POST /games", "tabletop"),
    :shared_input("POST /games/*", "figure"),

    // Anyone may challenge anyone.
    :shared_input("POST /games", "opponent"),
  ])
}

test "no sequence of requests breaks a rule" (seed: request_search.Seed) with scenarios {
  set_time_limit(5m)
  request_search.run(with_server, seed, set_up_customer)
}
