// Trying a turn against guessed enemies.
import tasks
import server/scenarios { anonymous, minute, wait }
import ../main { with_server }
import ../samples { point }
import ./steps {
  Match, duel_plans, fates_in, is_refused, sign_up, start_duel, start_example, start_pairs,
  stock_catalog, take_cover, throws_in,
}

const linger = `[{"pause":40},{"move":{"x":180,"y":185}}]`

// Plans for a duel, each with the code and the field that it's refused with.
fn bad_plans() -> List<(Text, Text, Text)> {
  (into_wall, good) = (`[{"move":{"x":180,"y":190}}]`, duel_plans("[]", 180, 311))
  [
    (duel_plans("[]", 9, 300), "off_the_table", "enemies[0].at"),
    (duel_plans("[]", 3_000, 300), "off_the_table", "enemies[0].at"),
    (duel_plans("[]", 3_001, 300), "bad_request", "enemies[0].at.x"),
    (duel_plans("[]", 180, 210), "on_a_wall", "enemies[0].at"),
    (duel_plans("[]", 180, 100), "on_another_figure", "enemies[0].at"),
    (good.replace(`0,"at"`, `1,"at"`), "not_in_play", "enemies[0].piece"),
    (duel_plans("[]", 180, 311, into_wall), "into_a_wall", "enemies[0].orders[0]"),
    (
      `{"enemies":[{"piece":0,"at":{"x":50,"y":50}},{"piece":0,"at":{"x":0,"y":0}}]}`,
      "ordered_twice",
      "enemies[1].piece",
    ),
    (duel_plans(into_wall, 9, 300), "into_a_wall", "pieces[0].orders[0]"),
  ]
}

test "a rehearsal warns of friends whose paths cross" with scenarios {
  with_server(() => {
    game = start_pairs()
    plans = `{"enemies":[],"pieces":[{"piece":0,"orders":[{"move":{"x":200,"y":120}}]},`
      + `{"piece":1,"orders":[{"move":{"x":100,"y":120}}]}]}`
    crossed = game.rehearse(game.ann, 1, plans)
    expect crossed.int_at("frames.size") == 60
    expect fates_in(crossed) == [[139, 59, 0, 51, 14], [161, 59, 0, 51, 14]]
    expect [0, 1].all(index => crossed.json_at("report.{index}.seen_by") == "[]")

    staggered = plans.replace(`1,"orders":[`, `1,"orders":[{"pause":10},`)
    expect fates_in(game.rehearse(game.ann, 1, staggered))
      == [[200, 120, 0, 0, 0], [100, 120, 0, 0, 0]]
  })
}

test "a rehearsal plays my orders against a guess" with scenarios {
  with_server(() => {
    game = start_duel()
    reply = game.rehearse(game.ann, 1, duel_plans(take_cover, 180, 311))
    expect reply.status() == 200 and reply.int_at("turn") == 1 and reply.int_at("frames.size") == 60
    expect throws_in(reply, "incoming") == [(4, false)]
      and throws_in(reply, "thrown") == [(8, true)]
    expect reply.json_at("report")
      == `[{"piece":0,"end":{"at":{"x":180,"y":185},"pose":"crouching","watch":0},"hits":0,`
        + `"steps_blocked":0,"steps_undone":0,`
        + `"seen_by":[{"piece":0,"first_step":1,"steps":17,"most_exposed":48}]}]`
  })
}

test "a rehearsal that puts me out leaves the game and my saved orders as they were"
    with scenarios {
  with_server(() => {
    game = start_duel()
    expect game.order(game.ann, 1, take_cover).status() == 204
    views = [game.ann, game.bo].map(player => player.get(game.path).body)
    reply = game.rehearse(game.ann, 1, duel_plans(linger, 180, 150))
    expect throws_in(reply, "incoming") == [(4, true), (23, true), (42, true)]
    expect reply.int_at("frames.size") == 42 and fates_in(reply) == [[180, 92, 3, 0, 15]]
    expect reply.json_at("report.0.seen_by")
      == `[{"piece":0,"first_step":1,"steps":42,"most_exposed":100}]`
    expect [game.ann, game.bo].map(player => player.get(game.path).body) == views
  })
}

test "an enemy that's left off the tabletop keeps a rehearsal going" with scenarios {
  with_server(() => {
    game = start_pairs()
    first = `{"piece":0,"at":{"x":100,"y":150},"watch":0}`
    second = `{"piece":1,"at":{"x":200,"y":150},"watch":0}`
    one = game.rehearse(game.ann, 1, "\{\"enemies\":[{second}]}")
    expect one.int_at("frames.22.enemies.0.hits") >= 3 and one.int_at("frames.23.enemies.size") == 0
    expect one.int_at("frames.size") == 60

    both = game.rehearse(game.ann, 1, "\{\"enemies\":[{first},{second}]}")
    expect both.int_at("frames.size") == 42
    expect [0, 1].map(piece => both.int_at("frames.41.enemies.{piece}.hits")) == [3, 3]
    expect game.rehearse(game.ann, 1, "\{\"enemies\":[{second},{first}]}").body == both.body
  })
}

test "a right guess shows the replay to come, and the next turn is rehearsed from there"
    with scenarios {
  with_server(() => {
    (game, theirs) = (start_duel(), `[{"pause":20},{"move":{"x":180,"y":380}}]`)
    expect game.order(game.ann, 1, `[{"pause":20},{"move":{"x":180,"y":185}}]`).status() == 204
    expect game.order(game.bo, 1, theirs).status() == 204
    guess = `{"enemies":[{"piece":0,"at":{"x":180,"y":520},"orders":` + theirs + "}]}"
    first = game.rehearse(game.ann, 1, guess)
    expect throws_in(first, "thrown") == [(31, true), (50, true)]
    expect throws_in(first, "incoming") == [(31, false), (50, false)]
    expect first.json_at("report.0.seen_by")
      == `[{"piece":0,"first_step":1,"steps":60,"most_exposed":31}]`

    wait(minute + 5s)
    expect first.int_at("frames.size") == 60
    expect game.replay(game.ann, 1).json_at("frames") == first.json_at("frames")

    second = game.rehearse(game.ann, 2, "\{}")
    expect second.json_at("frames.0.enemies")
      == `[{"piece":0,"stance":{"at":{"x":180,"y":380},"pose":"standing","watch":180},"hits":2}]`
    expect throws_in(second, "incoming") == [(4, false)]
      and throws_in(second, "thrown") == [(9, true)]
    expect second.int_at("turn") == 2 and second.int_at("frames.size") == 9
    expect second.json_at("report.0.seen_by")
      == `[{"piece":0,"first_step":1,"steps":9,"most_exposed":24}]`

    for turn in [1, 3] {
      expect is_refused(game.rehearse(game.ann, turn, "\{}"), 409, "turn_closed")
    }

    expect game.rehearse(sign_up("cy"), 2, "\{}").status() == 404
  })
}

test "in a rehearsal, an empty list isn't a missing one" with scenarios {
  with_server(() => {
    game = start_duel()
    expect game.order(game.bo, 1, `[{"move":{"x":180,"y":380}}]`).status() == 204
    expect game.order(game.ann, 1, `[{"watch":1}]`).status() == 204
    expect game.rehearse(game.bo, 1, "\{}").int_at("frames.59.friends.0.stance.at.y") == 380
    expect game.rehearse(game.bo, 1, `{"pieces":[]}`).int_at("frames.59.friends.0.stance.at.y")
      == 520

    wait(minute + 5s)
    expect game.rehearse(game.bo, 2, "\{}").int_at("frames.0.enemies.0.stance.watch") == 1
    expect game.rehearse(game.bo, 2, `{"enemies":[]}`).int_at("frames.0.enemies.size") == 0
  })
}

test "a turn can be rehearsed just while it takes orders" with scenarios {
  with_server(() => {
    (game, challenge) = (start_duel(), stock_catalog().challenge("bo"))
    pending = Match { ..game, path: "/games/{game.ann.post("/games", challenge).text_at("id")}" }
    for player in [game.ann, game.bo] {
      expect is_refused(pending.rehearse(player, 1, "\{}"), 409, "turn_closed")
    }

    expect game.rehearse(anonymous(), 1, "\{}").status() == 401
    expect game.bo.post("{game.path}/resign", "").status() == 204
    expect is_refused(game.rehearse(game.ann, 1, "\{}"), 409, "turn_closed")
  })
}

test "a bad rehearsal says what's wrong" with scenarios {
  with_server(() => {
    game = start_duel()
    for (plans, code, field) in bad_plans() {
      reply = game.rehearse(game.ann, 1, plans)
      expect is_refused(reply, 400, code) and reply.text_at("field") == field
    }

    for y in [211, 101] {
      expect game.rehearse(game.ann, 1, duel_plans("[]", 180, y)).status() == 200
    }
  })
}

test "a rehearsal is the same wherever the enemy really is, and whatever its orders"
    with scenarios {
  with_server(() => {
    game = start_duel()
    other = start_example(game.ann, game.bo, [point(180, 80)], [point(420, 520)])
    expect other.order(other.bo, 1, `[{"move":{"x":420,"y":420}}]`).status() == 204
    on_the_spot = duel_plans("[]", 420, 520)
    expect other.rehearse(other.ann, 1, on_the_spot).status() == 200

    var tried = bad_plans().map(((plans, _, _)) => plans)
    tried.append([
      on_the_spot,
      duel_plans(take_cover, 180, 311),
      duel_plans(linger, 180, 150),
      "\{}",
    ])
    for y in [211, 101] { tried.push(duel_plans("[]", 180, y)) }
    for plans in tried {
      (one, two) = (game.rehearse(game.ann, 1, plans), other.rehearse(other.ann, 1, plans))
      expect one.status() == two.status() and one.body == two.body
    }
  })
}

test "rehearsals and orders that are sent at once leave each other alone" with scenarios {
  with_server(() => {
    (game, theirs) = (start_duel(), `[{"move":{"x":180,"y":380}}]`)
    plans = [(game.ann, duel_plans(linger, 180, 150)), (game.bo, duel_plans("[]", 180, 400))]
    alone = plans.map(((player, body)) => game.rehearse(player, 1, body).body)
    (together, statuses) = simulate(
      only: [],
      () => tasks.all(
        () => tasks.map(plans, ((player, body)) => game.rehearse(player, 1, body).body),
        () => tasks.map(
          [(game.ann, take_cover), (game.bo, theirs)],
          ((player, orders)) => game.order(player, 1, orders).status(),
        ),
      ),
    )

    expect together == alone and statuses == [204, 204]
    expect game.ann.get(game.path).json_at("orders.0.orders") == take_cover
    expect game.bo.get(game.path).json_at("orders.0.orders") == theirs
  })
}
