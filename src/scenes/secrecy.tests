// What one player does in secret changes nothing that the other is sent. rehearsals.tests has the
// same for a rehearsal.
import server/scenarios { anonymous, minute, wait }
import server/two_worlds
import ../main { with_server }
import ../samples { point }
import ./steps { Match, sign_up, start_duel, start_example, start_match, stock_runners }

test "nobody else can tell that Ann has given orders" with scenarios {
  set_time_limit(5m)
  two_worlds.run(with_server, worlds => {
    game = start_match()
    _ = worlds.secretly(
      owner: game.ann,
      outsiders: [game.bo, anonymous()],
      () => game.order(game.ann, 1, `[{"move":{"x":200,"y":50}}]`),
    )
  })
}

test "Bo can't tell where Ann went behind the wall" with scenarios {
  set_time_limit(5m)
  two_worlds.run(with_server, worlds => {
    game = start_match()
    _ = worlds.secretly(
      owner: game.ann,
      outsiders: [game.bo, anonymous()],
      () => game.order(game.ann, 1, `[{"pose":"crouching"},{"move":{"x":200,"y":150}}]`),
    )
    wait(minute + 5s)
    worlds.also_get(["{game.path}/turns/1/replay"])
  })
}

test "Bo can't tell where Ann placed her squad, even by ordering a move to that spot"
    with scenarios {
  set_time_limit(5m)
  two_worlds.run(with_server, worlds => {
    (catalog, ann, bo) = (stock_runners(), sign_up("ann"), sign_up("bo"))
    elsewhere = catalog.challenge("bo", [catalog.place(point(40, 50), watch: 90, pose: :crouching)])
    challenge = worlds.secretly_either(
      owner: ann,
      outsiders: [bo, anonymous()],
      () => ann.post("/games", catalog.challenge("bo", [catalog.place(point(250, 50))])),
      () => ann.post("/games", elsewhere),
    )

    game = Match { ann, bo, path: "/games/{challenge.text_at("id")}" }
    expect bo.get(game.path).status() == 200 and bo.get("/games").int_at("games.size") == 1
    expect bo.post("{game.path}/accept", catalog.acceptance()).status() == 200
    expect game.order(bo, 1, `[{"move":{"x":250,"y":50}}]`).status() == 204
    expect game.order(bo, 1, `[{"move":{"x":250,"y":220}}]`).status() == 204
    wait(minute + 5s)
    expect game.replay(bo, 1).status() == 200
  })
}

test "Ann can't tell where Bo placed his squad" with scenarios {
  set_time_limit(5m)
  two_worlds.run(with_server, worlds => {
    (catalog, ann, bo) = (stock_runners(), sign_up("ann"), sign_up("bo"))
    game = Match {
      ann,
      bo,
      path: "/games/{ann.post("/games", catalog.challenge("bo")).text_at("id")}",
    }

    _ = worlds.secretly_either(
      owner: bo,
      outsiders: [ann, anonymous()],
      () => bo.post("{game.path}/accept", catalog.acceptance([catalog.place(point(250, 350))])),
      () => bo.post("{game.path}/accept", catalog.acceptance([catalog.place(point(40, 350))])),
    )

    expect ann.get(game.path).text_at("status") == "playing"
    expect game.order(ann, 1, `[{"move":{"x":250,"y":350}}]`).status() == 204
    expect game.order(ann, 1, "[]").status() == 204
    wait(minute + 5s)
    expect game.replay(ann, 1).status() == 200
  })
}

test "a replay is the same whether or not an enemy that's never seen is watching" with scenarios {
  with_server(() => {
    watched = start_duel()
    alone = start_example(watched.ann, watched.bo, [point(180, 80)], [point(180, 520)])
    for game in [watched, alone] {
      expect game.order(game.ann, 1, `[{"watch":180}]`).status() == 204
    }

    expect alone.order(alone.bo, 1, `[{"watch":0}]`).status() == 204
    wait(minute + 5s)
    expect [watched, alone].map(game => game.replay(game.bo, 1).int_at("frames.0.enemies.size"))
      == [1, 0]
    expect watched.replay(watched.ann, 1).body == alone.replay(alone.ann, 1).body
  })
}
