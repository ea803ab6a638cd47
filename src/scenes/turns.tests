// Giving orders, and playing each turn at its deadline.
import tasks
import server/scenarios { day, kill, minute, start, wait }
import ../main { with_server }
import ./steps { is_refused, north_steps_out, sign_up, south_steps_out, start_match }

test "orders are kept until they're replaced, and bad ones change nothing" with scenarios {
  with_server(() => {
    game = start_match()
    orders = `[{"watch":30},{"move":{"x":300,"y":50}},{"pause":5},{"pose":"crouching"}]`
    expect game.order(game.ann, 1, `[{"pause":1}]`).status() == 204
    expect game.order(game.ann, 1, orders).status() == 204

    refused = game.order(game.ann, 1, `[{"pause":1},{"move":{"x":371,"y":50}}]`)
    expect is_refused(refused, 400, "too_far") and refused.text_at("field") == "pieces[0].orders[1]"
    expect is_refused(game.order(game.ann, 2, "[]"), 409, "turn_closed")
    expect game.order(sign_up("cy"), 1, "[]").status() == 404
    expect game.ann.get(game.path).json_at("orders.0.orders") == orders
  })
}

test "orders are refused from the deadline on" with scenarios {
  with_server(() => {
    game = start_match()
    wait(minute - 5s)
    expect game.order(game.ann, 1, "[]").status() == 204
    wait(5s)
    expect is_refused(game.order(game.ann, 1, "[]"), 409, "turn_closed")
  })
}

test "both sides' throws count, whoever submitted first" with scenarios {
  is_ann_first = each(true, false)
  with_server(() => {
    game = start_match()
    if is_ann_first {
      expect game.order(game.ann, 1, south_steps_out).status() == 204
    }

    expect game.order(game.bo, 1, north_steps_out).status() == 204
    if not is_ann_first {
      expect game.order(game.ann, 1, south_steps_out).status() == 204
    }

    wait(minute - 5s)
    expect game.replay(game.ann, 1).status() == 404
    wait(10s)
    for player in [game.ann, game.bo] {
      expect player.get(game.path).json_at("outcome") == `{"reason":"knockout"}`
      expect player.get(game.path).json_at("hits_landed") == `{"south":3,"north":3}`
      expect player.get(game.path).int_at("enemies.size") == 0
      expect game.replay(player, 1).int_at("frames.0.enemies.size") == 0
      expect game.replay(player, 1).int_at("frames.19.enemies.0.stance.at.x") == 350
    }

    expect game.replay(sign_up("cy"), 1).status() == 404
    expect is_refused(game.order(game.ann, 2, "[]"), 409, "turn_closed")
  })
}

test "a game goes on from where each turn left it, up to its limit" with scenarios {
  with_server(() => {
    game = start_match()
    _ = game.order(game.bo, 1, `[{"watch":0},{"move":{"x":350,"y":350}}]`)
    _ = game.order(game.ann, 1, `[{"pause":40},{"move":{"x":350,"y":50}}]`)
    wait(minute + 5s)
    (ann, bo) = (game.ann.get(game.path), game.bo.get(game.path))
    expect ann.int_at("open_turn") == 2 and ann.int_at("orders.size") == 0
    expect ann.int_at("enemies.0.stance.at.x") == 350 and bo.int_at("enemies.size") == 0
    expect bo.int_at("friends.0.hits") == 1

    _ = game.order(game.bo, 2, `[{"move":{"x":230,"y":350}}]`)
    _ = game.order(game.ann, 2, `[{"watch":180}]`)
    wait(minute)
    expect game.bo.get(game.path).json_at("outcome") == `{"winner":"south","reason":"turn_limit"}`
    expect game.bo.get(game.path).int_at("friends.0.stance.at.x") == 230
  })
}

test "a long outage costs only the turn that was open" with scenarios {
  with_server(() => {
    game = start_match()
    kill()
    wait(day)
    start([])
    wait(1s)
    expect game.ann.get(game.path).int_at("open_turn") == 2
    expect game.ann.get(game.path).is_time_near("deadline", minute)
  })
}

test "whatever fails, a turn is played once, with the orders that were acknowledged"
    with scenarios {
  set_time_limit(5m)
  with_server(() => {
    // Recovering from a fault takes minutes, and the second deadline has to come after that.
    game = start_match(turn_seconds: 600)
    wait(598s)
    moves = [(game.ann, `[{"move":{"x":200,"y":50}}]`), (game.bo, `[{"move":{"x":200,"y":350}}]`)]
    replies = simulate(() => {
      sent = tasks.map(moves, ((player, orders)) => game.order(player, 1, orders))
      wait(4s)
      sent
    })

    wait(30s)
    for index, (player, _) in moves {
      view = player.get(game.path)
      expect view.int_at("turns_played") == 1
      x = view.int_at("friends.0.stance.at.x")
      expect game.replay(player, 1).int_at("frames.59.friends.0.stance.at.x") == x
      if replies[index].end is :status(204) { expect x == 200 }
      if replies[index].end is :status(409) { expect x == 250 }
    }
  })
}
