import server/private_rows { Private }
import ./samples { challenge_to_bo }
import ./state { Replay, Seat }

// Both players have a seat at game "g", and a replay of each turn that it has had.
fn seated(game: Game) -> State {
  var state = State {}
  state.games.put("g", game)
  for side in Side.all {
    player = game.players.of(side)
    state.seats.put((player, "g"), Private(player, Seat { side, has_joined: true }))
    for turn in 1..=game.turns_played {
      state.replays.put((player, "g", turn), Private(player, Replay { frames: [] }))
    }
  }

  state
}

fn after_one_turn() -> State {
  seated(Game { ..challenge_to_bo(), phase: :playing(Moment.epoch() + 120s), turns_played: 1 })
}

fn remove_member(edit state: State, id: Str) {
  var tx = saved_state.fake_tx(id, Moment.epoch())
  expect leave_one_game(edit state, edit tx, id)
  expect not leave_one_game(edit state, edit tx, id)
}

test "a removed member's rows are deleted, and nothing is left once both have gone" {
  var state = after_one_turn()
  remove_member(edit state, "ann")
  expect state.games.has("g") and state.seats.all().keys() == [("bo", "g")]
  expect state.replays.all().keys() == [("bo", "g", 1)]

  remove_member(edit state, "bo")
  expect state.games.size() == 0 and state.seats.size() == 0 and state.replays.size() == 0
}

test "a removed member's own games are ended before the challenges that they were sent" {
  var state = after_one_turn(), tx = saved_state.fake_tx("bo", Moment.epoch())
  state.games.put("a", challenge_to_bo())
  state.seats.put(("bo", "a"), Private("bo", Seat { side: :north, has_joined: false }))
  expect leave_one_game(edit state, edit tx, "bo")
  expect state.games.get("g")?.outcome() is not none and state.games.has("a")

  remove_member(edit state, "bo")
  expect state.games.all().keys() == ["g"]
}

test "nothing is left of a lapsed challenge" {
  var state = seated(Game { ..challenge_to_bo(), lapses_at: Moment.epoch() + 5m })
  var tx = saved_state.fake_tx("", Moment.epoch() + 5m)
  remove_lapsed(edit state, edit tx, "g")
  expect state.games.size() == 0 and state.seats.size() == 0
}
