// Making, accepting and ending a challenge, its lapsing, and the list of a player's games.
import tasks
import time
import server/scenarios { TestClient, checkpoint, day, kill, minute, start, wait }
import ../main { with_server }
import ../samples { point }
import ./steps { Catalog, is_refused, sign_up, stock_catalog }

// Follows `next` to the end of the list, and returns the ids on each page.
fn pages_of(player: TestClient, query: Str) -> List<List<Text>> {
  var pages = List<List<Text>>(), from = ""
  loop {
    page = player.get("/games?{query}&from={from}")
    pages.push(List.filled_by(page.int_at("games.size"), index => page.text_at("games.{index}.id")))
    if not page.contains(`"next"`) { return pages }
    from = page.text_at("next")
  }
}

test "a game starts when the challenge is accepted, and is only for its two players"
    with scenarios {
  with_server(() => {
    (catalog, ann, bo, cy) = (stock_catalog(), sign_up("ann"), sign_up("bo"), sign_up("cy"))
    path = "/games/{ann.post("/games", catalog.challenge("bo")).text_at("id")}"
    expect bo.get("/games").text_at("games.0.opponent") == "ann"
    expect bo.get(path).text_at("status") == "challenged"
      and bo.get(path).int_at("friends.size") == 0
    expect cy.get(path).status() == 404 and cy.get("/games").int_at("games.size") == 0
    expect cy.post("{path}/accept", catalog.acceptance()).status() == 404
    expect is_refused(ann.post("{path}/accept", catalog.acceptance()), 409, "already_joined")

    accepted = bo.post("{path}/accept", catalog.acceptance())
    expect accepted.int_at("friends.0.stance.watch") == 180
      and accepted.is_time_near("deadline", minute)
    expect ann.get(path).text_at("status") == "playing"
  })
}

test "a bad challenge or acceptance says what's wrong" with scenarios {
  with_server(() => {
    (catalog, ann, bo) = (stock_catalog(), sign_up("ann"), sign_up("bo"))
    for (body, code, field) in [
      (catalog.challenge("nobody"), "unknown_player", "opponent"),
      (catalog.challenge("ann"), "own_opponent", "opponent"),
      (Catalog { ..catalog, tabletop: "gone" }.challenge("bo"), "unknown_tabletop", "tabletop"),
      (Catalog { ..catalog, figure: "gone" }.challenge("bo"), "unknown_figure", "squad[0].figure"),
      (catalog.challenge("bo", [catalog.place(point(595, 50))]), "outside_home", "squad[0].at"),
    ] {
      reply = ann.post("/games", body)
      expect is_refused(reply, 400, code) and reply.text_at("field") == field
    }

    pair = catalog.challenge("bo", [catalog.place(point(250, 50)), catalog.place(point(50, 50))])
    path = "/games/{ann.post("/games", pair).text_at("id")}"
    expect is_refused(bo.post("{path}/accept", catalog.acceptance()), 400, "uneven_squads")
  })
}

test "of two acceptances at once, one counts" with scenarios {
  with_server(() => {
    (catalog, ann, bo) = (stock_catalog(), sign_up("ann"), sign_up("bo"))
    path = "/games/{ann.post("/games", catalog.challenge("bo")).text_at("id")}"
    bodies = [100, 101].map(x => catalog.acceptance([catalog.place(point(x, 350))]))
    statuses =
      simulate(only: [], () => tasks.map(bodies, body => bo.post("{path}/accept", body).status()))
    expect statuses.sorted() == [200, 409]
    expect bo.get(path).int_at("friends.0.stance.at.x")
      == if statuses[0] == 200 { 100 } else { 101 }
  })
}

test "either player can end a challenge, for both of them" with scenarios {
  with_server(() => {
    (catalog, ann, bo) = (stock_catalog(), sign_up("ann"), sign_up("bo"))
    for player in [ann, bo] {
      path = "/games/{ann.post("/games", catalog.challenge("bo")).text_at("id")}"
      expect is_refused(player.post("{path}/resign", ""), 409, "not_playing")
      expect player.delete(path).status() == 204
      expect ann.get(path).status() == 404 and bo.get(path).status() == 404
    }
  })
}

test "both players see that a challenge lapses after three turns, or at least five minutes"
    with scenarios {
  with_server(() => {
    (catalog, ann, bo) = (stock_catalog(), sign_up("ann"), sign_up("bo"))
    for (body, allowed) in [
      (catalog.challenge("bo", turn_seconds: 10), 5m),
      (catalog.challenge("bo", turn_seconds: 101), 303s),
      (catalog.challenge("bo", turn_seconds: none), 3 * day),
      (catalog.challenge("bo", turn_seconds: 30 * 24 * 60 * 60), 90 * day),
    ] {
      sent = Moment.from_ms(checkpoint().at)
      challenge = ann.post("/games", body)
      (path, accept_by) = ("/games/{challenge.text_at("id")}", challenge.text_at("accept_by"))
      expect time.parse(accept_by) is some(moment)
        and sent <= moment - allowed <= Moment.from_ms(checkpoint().at)
      for player in [ann, bo] {
        expect player.get(path).text_at("accept_by") == accept_by
        expect player.get("/games").text_at("games.0.accept_by") == accept_by
      }

      expect ann.delete(path).status() == 204
    }
  })
}

test "a game that's accepted in time shows no accept_by, and plays on past it" with scenarios {
  with_server(() => {
    (catalog, ann, bo) = (stock_catalog(), sign_up("ann"), sign_up("bo"))
    path = "/games/{ann.post("/games", catalog.challenge("bo")).text_at("id")}"
    wait(5 * minute - 1s)
    accepted = bo.post("{path}/accept", catalog.acceptance())
    expect accepted.status() == 200 and not accepted.contains("accept_by")

    wait(minute + 5s)
    expect is_refused(bo.post("{path}/accept", catalog.acceptance()), 409, "already_joined")
    for player in [ann, bo] {
      expect player.get(path).int_at("open_turn") == 2
      expect not player.get(path).contains("accept_by")
      expect not player.get("/games").contains("accept_by")
    }
  })
}

test "a restart doesn't extend a challenge" with scenarios {
  is_back_in_time = each(true, false)
  with_server(() => {
    (catalog, ann, bo) = (stock_catalog(), sign_up("ann"), sign_up("bo"))
    challenge = ann.post("/games", catalog.challenge("bo"))
    path = "/games/{challenge.text_at("id")}"
    kill()
    wait(if is_back_in_time { 4 * minute } else { 5 * minute })
    start([])
    if is_back_in_time {
      expect bo.get(path).text_at("accept_by") == challenge.text_at("accept_by")
      wait(minute)
    }

    late = bo.post("{path}/accept", catalog.acceptance())
    expect late.status() == 404 or is_refused(late, 409, "lapsed")
    wait(minute)
    expect ann.get(path).status() == 404 and bo.get(path).status() == 404
  })
}

test "an acceptance that races the lapse either starts a game that stays, or leaves nothing"
    with scenarios {
  set_time_limit(120s)
  with_server(() => {
    (catalog, ann, bo) = (stock_catalog(), sign_up("ann"), sign_up("bo"))
    challengers = [ann, ann, ann, sign_up("cy")]
    challenges =
      challengers.map(player => player.post("/games", catalog.challenge("bo", turn_seconds: 100)))
    wait(5 * minute - 1s)
    replies = simulate(only: [], () => tasks.map_index(4, index => {
      accept_by = time.parse(challenges[index].text_at("accept_by")) else panic("it's a time")
      wait(accept_by - Moment.from_ms(checkpoint().at) - [500ms, 2ms, 1ms, 0ms][index])
      bo.post("/games/{challenges[index].text_at("id")}/accept", catalog.acceptance())
    }))

    expect replies[0].status() == 200 and replies[3].status() != 200
    wait(minute)
    for index, reply in replies {
      game = challengers[index].get("/games/{challenges[index].text_at("id")}")
      if reply.status() == 200 {
        deadline = time.parse(game.text_at("deadline")) else panic("it's a time")
        expect time.parse(challenges[index].text_at("accept_by")) is some(accept_by)
          and deadline - 100s < accept_by
      } else {
        expect reply.status() == 404 or is_refused(reply, 409, "lapsed")
        expect game.status() == 404
      }
    }
  })
}

test "a player can list just the games that have one status, in full pages" with scenarios {
  with_server(() => {
    (catalog, ann, bo, cy) = (stock_catalog(), sign_up("ann"), sign_up("bo"), sign_up("cy"))
    sent = List.filled_by(3, _ => cy.post("/games", catalog.challenge("bo")).text_at("id"))
    games = List.filled_by(2, _ => catalog.start(ann, bo))
    [first, second] = games.map(game => bo.get(game.path).text_at("id")) else panic("there are two")
    expect bo.post("{games[0].path}/resign", "").status() == 204

    expect pages_of(bo, "status=playing&limit=1") == [[second]]
    expect pages_of(bo, "status=over") == [[first]]
    expect pages_of(bo, "status=challenged&limit=2") == [[sent[0], sent[1]], [sent[2]]]
    expect pages_of(bo, "limit=50") == [sent + [first, second]]
    expect pages_of(cy, "status=playing") == [[]]
    for status in ["won", "", "Over", "playing,over"] {
      expect is_refused(bo.get("/games?status={status}"), 400, "bad_request")
    }

    later = ann.post("/games", catalog.challenge("bo")).text_at("id")
    expect pages_of(bo, "status=challenged&limit=2") == [[sent[0], sent[1]], [sent[2], later]]
    expect bo.delete(games[0].path).status() == 204
    expect pages_of(bo, "status=over") == [[]] and pages_of(ann, "status=over") == [[first]]
  })
}
