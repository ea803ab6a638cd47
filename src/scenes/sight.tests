// What figures see from a hedge, and under a tree.
import json
import server/scenarios { minute, wait }
import ../figure { Figure }
import ../main { with_server }
import ../samples { point, post, tree }
import ./steps {
  Catalog, Match, duel_plans, log_in, sign_up, start_example, steps_seeing, stock_bare_tabletop,
  throws_in,
}

// The example garden's hedge runs through (300, 300). Returns the game after its second turn.
fn walk_up_the_garden(y: Int) -> Match {
  game = start_example(sign_up("ann"), sign_up("bo"), [point(300, 80)], [point(300, 520)])
  expect game.order(game.ann, 1, `[{"move":{"x":300,"y":230}}]`).status() == 204
  wait(minute + 5s)
  expect game.order(game.ann, 2, `[{"move":{"x":300,"y":Y}}]`.replace("Y", "{y}")).status() == 204
  rehearsed = game.rehearse(game.ann, 2, `{"enemies":[{"piece":0,"at":{"x":300,"y":520}}]}`)
  wait(minute)
  expect game.replay(game.ann, 2).json_at("frames") == rehearsed.json_at("frames")
  game
}

test "a figure that stands right on a hedge sees out, and throws back" with scenarios {
  with_server(() => {
    game = walk_up_the_garden(y: 300)
    south = game.replay(game.ann, 2)
    expect steps_seeing(south) == List.filled_by(41, index => 12 + index)
    expect throws_in(south, "thrown") == [(16, true), (35, true)]
    expect throws_in(south, "incoming") == [(14, true), (33, true), (52, true)]
    expect game.ann.get(game.path).json_at("outcome") == `{"winner":"north","reason":"knockout"}`
    expect game.replay(game.bo, 2).json_at("report.0.seen_by")
      == `[{"piece":0,"first_step":12,"steps":41,"most_exposed":100}]`
  })
}

test "a figure that stands a millimetre behind a hedge sees nobody" with scenarios {
  with_server(() => {
    game = walk_up_the_garden(y: 299)
    south = game.replay(game.ann, 2)
    expect steps_seeing(south) == [] and throws_in(south, "thrown") == []
    expect south.int_at("frames.size") == 52 and south.int_at("report.0.hits") == 3
  })
}

test "a guess that's right on a hedge, or on its end, sees out" with scenarios {
  with_server(() => {
    game = start_example(sign_up("ann"), sign_up("bo"), [point(300, 80)], [point(300, 520)])
    three_hits: List<(Int, Bool)> = [(4, true), (23, true), (42, true)]
    for (x, y) in [(300, 300), (360, 280)] {
      on_it = game.rehearse(game.ann, 1, duel_plans("[]", x, y))
      expect on_it.int_at("frames.size") == 42
      expect throws_in(on_it, "thrown") == three_hits and throws_in(on_it, "incoming") == three_hits
      expect on_it.json_at("report.0.seen_by")
        == `[{"piece":0,"first_step":1,"steps":42,"most_exposed":100}]`
    }

    behind = game.rehearse(game.ann, 1, duel_plans("[]", 300, 301))
    expect throws_in(behind, "thrown") == three_hits and throws_in(behind, "incoming") == []
    expect behind.json_at("report.0.seen_by") == "[]"
  })
}

test "a scout sees the foot of an enemy under a tree, and throws at it" with scenarios {
  with_server(() => {
    (catalog, sue) = (stock_bare_tabletop(), log_in("sue"))
    tall = post(radius: 20, height: 170, eye_height: 160)
    [trees, posts] = [tree(trunk: 35), tall].map(sculpt => Catalog {
      ..catalog,
      figure: sue.post("/figures", json.encode(Figure { ..sculpt, allowance: 150 })).text_at("id"),
    }) else panic("there are two")

    game = catalog.start(
      sign_up("ann"),
      sign_up("bo"),
      south: [catalog.place(point(300, 100)), trees.place(point(315, 162), watch: 180)],
      north: [posts.place(point(300, 330), watch: 0), catalog.place(point(20, 580), watch: 0)],
      turn_seconds: 10,
    )

    wait(15s)
    south = game.replay(game.ann, 1)
    expect steps_seeing(south) == List.filled_by(60, index => 1 + index)
    expect throws_in(south, "thrown") == [(4, false), (23, false), (42, false)]
  })
}
