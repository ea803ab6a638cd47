import ./samples { challenge_to_bo, point, scout }

// Ann has challenged Bo to game "g", and he accepts.
fn accept_at(now: Moment, lapses_at: Moment?) -> Summary {
  var state = State {}, tx = saved_state.fake_tx("", now)
  ann = members.add_account(edit tx, "ann", members.no_password(), database).id
  bo = members.add_account(edit tx, "bo", members.no_password(), database).id
  state.figures.put("scout", scout())
  players = BySide { south: ann, north: bo }
  state.games.put("g", Game { ..challenge_to_bo(), players, lapses_at })
  state.seats.put((bo, "g"), Private(bo, Seat { side: :north, has_joined: false }))
  saved_state.act_as(edit tx, bo)
  placement = Placement { figure: "scout", at: point(250, 350), watch: none }
  join_game(edit state, tx, "g", [placement]).summary.value
}

test "a challenge can be accepted until the instant of its accept_by" {
  accept_by = Moment.epoch() + 5m
  started = accept_at(accept_by - 1ms, accept_by)
  expect started.status == :playing and started.accept_by is none
  for late in [0ms, 1ms, 1_000 * 24h] {
    expect accept_at(accept_by + late, accept_by) fails refusal
      and refusal.status == 409
      and refusal.code == "lapsed"
  }
}

test "a challenge that was stored without an accept_by stays open" {
  expect accept_at(Moment.epoch() + 100_000 * 24h, none).status == :playing
}
