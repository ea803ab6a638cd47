// Resigning, deleting a game, and deleting an account, which makes its player a leaver.
import tasks
import time
import server/scenarios { checkpoint, day, kill, minute, send_sigterm, set_disk_fault, start, wait }
import ../main { with_server }
import ./steps { Match, is_refused, sign_up, start_ambush, start_match, stock_catalog }

fn expect_walkover(game: Match) {
  view = game.ann.get(game.path)
  expect view.json_at("outcome") == `{"winner":"south","reason":"resignation"}`
  expect view.int_at("turns_played") == 0 and game.replay(game.ann, 1).status() == 404
}

test "a player who resigns and deletes the game leaves the other's record alone" with scenarios {
  with_server(() => {
    game = start_match()
    wait(minute + 5s)
    expect is_refused(game.ann.delete(game.path), 409, "still_playing")
    expect game.ann.post("{game.path}/resign", "").status() == 204
    expect game.ann.delete(game.path).status() == 204
    expect game.replay(game.ann, 1).status() == 404

    wait(2 * minute)
    expect game.bo.get(game.path).json_at("outcome") == `{"winner":"north","reason":"resignation"}`
    expect game.replay(game.bo, 1).status() == 200 and game.replay(game.bo, 2).status() == 404
  })
}

test "when both resign at once, the first loses" with scenarios {
  with_server(() => {
    game = start_match()
    players = [game.ann, game.bo]
    statuses = simulate(
      only: [],
      () => tasks.map(players, player => player.post("{game.path}/resign", "").status()),
    )
    expect statuses.sorted() == [204, 409]
    expect game.ann.get(game.path).text_at("outcome.winner")
      == if statuses[0] == 204 { "north" } else { "south" }
  })
}

test "an old session needs the password to delete the account" with scenarios {
  with_server(() => {
    ann = sign_up("ann")
    wait(day)
    expect ann.delete("/me").status() == 403
    expect ann.call("DELETE", "/me", `{"password":"ann password"}`).status() == 204
  })
}

test "deleting an account resigns its games and ends its challenges" with scenarios {
  with_server(() => {
    game = start_match()
    _ = game.bo.post("/games", stock_catalog().challenge("ann"))
    wait(minute + 5s)
    expect game.ann.delete("/me").status() == 204
    wait(10s)
    games = game.bo.get("/games")
    expect games.int_at("games.size") == 1 and games.text_at("games.0.outcome.winner") == "north"
    expect not games.contains(`"ann"`) and game.replay(game.bo, 1).status() == 200
  })
}

test "a leaver's turn isn't played when the server comes back after its deadline" with scenarios {
  is_killed = each(true, false)
  with_server(() => {
    game = start_ambush(finished_games: if is_killed { 5 } else { 20 })
    wait(2s)
    set_disk_fault(:slow(1ms))
    expect game.bo.delete("/me").status() == 204
    if is_killed { kill() } else { send_sigterm() }
    wait(10s)
    start([])
    wait(minute)
    expect_walkover(game)
  })
}

test "a leaver's turn isn't played, though he left just before its deadline" with scenarios {
  with_server(() => {
    game = start_ambush(finished_games: 99)
    deadline = time.parse(game.ann.get(game.path).text_at("deadline")) else panic("it's a time")
    set_disk_fault(:slow(1ms))
    wait(deadline - Moment.from_ms(checkpoint().at) - 30ms)
    expect game.bo.delete("/me").status() == 204
    wait(minute)
    expect_walkover(game)
  })
}

test "nobody can resign to a leaver" with scenarios {
  with_server(() => {
    game = start_ambush(finished_games: 5)
    set_disk_fault(:slow(1ms))
    expect game.bo.delete("/me").status() == 204
    expect is_refused(game.ann.post("{game.path}/resign", ""), 409, "not_playing")
    wait(minute)
    expect_walkover(game)
  })
}

test "a leaver's challenge can't be accepted" with scenarios {
  with_server(() => {
    (catalog, ann, bo) = (stock_catalog(), sign_up("ann"), sign_up("bo"))
    path = "/games/{bo.post("/games", catalog.challenge("ann")).text_at("id")}"
    set_disk_fault(:slow(1ms))
    expect bo.delete("/me").status() == 204
    expect ann.post("{path}/accept", catalog.acceptance()).status() == 404
    wait(minute)
    expect ann.get("/games").int_at("games.size") == 0
  })
}

test "a leaver can't be challenged, and keeps a win from before he left" with scenarios {
  with_server(() => {
    (game, catalog) = (start_match(), stock_catalog())
    expect game.ann.post("{game.path}/resign", "").status() == 204
    path = "/games/{game.ann.post("/games", catalog.challenge("bo")).text_at("id")}"
    set_disk_fault(:slow(1ms))
    expect game.bo.delete("/me").status() == 204
    expect game.ann.post("{path}/accept", catalog.acceptance()).status() == 404
    expect is_refused(game.ann.post("/games", catalog.challenge("bo")), 400, "unknown_player")

    wait(minute)
    games = game.ann.get("/games")
    expect games.int_at("games.size") == 1 and not games.contains(`"opponent"`)
    expect games.json_at("games.0.outcome") == `{"winner":"north","reason":"resignation"}`
  })
}

test "when one player resigns as the other becomes a leaver, the first loses" with scenarios {
  with_server(() => {
    game = start_ambush(finished_games: 2)
    (left, resigned) = simulate(
      only: [],
      () => tasks.all(() => game.bo.delete("/me"), () => game.ann.post("{game.path}/resign", "")),
    )

    expect left.status() == 204
    wait(minute)
    if resigned.status() == 204 {
      expect game.ann.get(game.path).json_at("outcome")
        == `{"winner":"north","reason":"resignation"}`
    } else {
      expect is_refused(resigned, 409, "not_playing")
      expect_walkover(game)
    }
  })
}
