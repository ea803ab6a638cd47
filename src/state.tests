// These tests break each rule in `State.rules` on purpose. The routes never do, so nothing else
// would notice if a rule were weakened or removed.
import ./piece { BySide }
import ./samples { garden, scout }

// Returns whether the rules let `user_id` make this edit at the time `now`.
fn is_allowed(before: State, user_id: Str, now: Moment, make_edit: fn(edit State)) -> Bool {
  var after = copy before, tx = saved_state.fake_tx(user_id, now)
  make_edit(edit after)
  saved_state.run_rules(before, after, edit tx)
  tx.broken_rule is none
}

test "a player can't change the catalog" {
  expect not is_allowed(State {}, "ann", Moment.epoch(), state => state.figures.put("1", scout()))
  expect not is_allowed(
    State {},
    "ann",
    Moment.epoch(),
    state => state.tabletops.put("1", garden([])),
  )
}

fn seat_of(player: Str) -> Private<Seat> {
  Private(player, Seat { side: :south, has_joined: true })
}

// Ann and Bo are in game "g", whose first deadline is a minute after the epoch.
fn in_play() -> State {
  var state = State {}
  var game = Game {
    players: BySide { south: "ann", north: "bo" },
    tabletop: garden([]),
    figures: BySide { south: [scout()], north: [] },
    turn_seconds: 60,
    turn_limit: 2,
  }

  game.start([scout()], Moment.epoch())
  state.games.put("g", game)
  state.seats.put(("ann", "g"), seat_of("ann"))
  state
}

test "a seat belongs to one of its game's players" {
  now = Moment.epoch()
  expect is_allowed(in_play(), "bo", now, state => state.seats.put(("bo", "g"), seat_of("bo")))
  expect not is_allowed(in_play(), "bo", now, state => state.seats.put(("bo", "g"), seat_of("ann")))
  expect not is_allowed(in_play(), "cy", now, state => state.seats.put(("cy", "g"), seat_of("cy")))
}

fn disband(edit state: State) {
  state.seats.put(("ann", "g"), Private("ann", Seat { side: :south, has_joined: false }))
}

test "a seat is changed by its player, before the deadline" {
  deadline = Moment.epoch() + 60s
  expect is_allowed(in_play(), "ann", deadline - 1ms, disband)
  expect not is_allowed(in_play(), "ann", deadline, disband)
  expect not is_allowed(in_play(), "bo", deadline - 1ms, disband)
  expect not is_allowed(in_play(), "", deadline - 1ms, disband)
}
