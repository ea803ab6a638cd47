// These tests break each rule in `State.rules` on purpose. The routes never do, so nothing else
// would notice if a rule were weakened or removed.
import ./samples { challenge_to_bo, garden, placed, point, scout }

// Returns whether the rules let `user_id` make this edit at the time `now`.
fn is_allowed(before: State, user_id: Str, now: Moment, make_edit: fn(edit State)) -> Bool {
  var after = copy before, tx = saved_state.fake_tx(user_id, now)
  make_edit(edit after)
  saved_state.run_rules(before, after, edit tx)
  tx.broken_rule is none
}

test "a player can't change the catalog" {
  expect not is_allowed(State {}, "ann", Moment.epoch(), state => state.figures.put("1", scout()))
  expect not is_allowed(
    State {},
    "ann",
    Moment.epoch(),
    state => state.tabletops.put("1", garden([])),
  )
}

fn seat_of(player: Str) -> Private<Seat> {
  Private(player, Seat { side: :south, has_joined: true })
}

// Ann has challenged Bo to game "g", which lapses five minutes after the epoch.
fn challenged() -> State {
  var state = State {}
  state.games.put("g", Game { ..challenge_to_bo(), lapses_at: Moment.epoch() + 5m })
  state.seats.put(("ann", "g"), seat_of("ann"))
  state
}

fn start(edit state: State) {
  _ = state.games.update("g", game => game.start([scout()], Moment.epoch()))
}

// The game's first deadline is a minute after the epoch.
fn in_play() -> State {
  var state = challenged()
  start(edit state)
  state
}

test "a seat belongs to one of its game's players" {
  now = Moment.epoch()
  expect is_allowed(in_play(), "bo", now, state => state.seats.put(("bo", "g"), seat_of("bo")))
  expect not is_allowed(in_play(), "bo", now, state => state.seats.put(("bo", "g"), seat_of("ann")))
  expect not is_allowed(in_play(), "cy", now, state => state.seats.put(("cy", "g"), seat_of("cy")))
}

fn disband(edit state: State) {
  state.seats.put(("ann", "g"), Private("ann", Seat { side: :south, has_joined: false }))
}

fn add_turns(edit state: State, turns: Size) {
  _ = state.games.update("g", game => { game.turns_played += turns })
}

test "a seat is changed by its player before the deadline, or by the turn" {
  deadline = Moment.epoch() + 60s
  expect is_allowed(in_play(), "ann", deadline - 1ms, disband)
  expect not is_allowed(in_play(), "ann", deadline, disband)
  expect not is_allowed(in_play(), "bo", deadline - 1ms, disband)
  expect not is_allowed(in_play(), "", deadline - 1ms, disband)
  expect not is_allowed(in_play(), "", deadline, disband)
  expect is_allowed(in_play(), "", deadline, state => {
    disband(edit state)
    add_turns(edit state, 1)
  })
}

test "a challenge's accept_by never moves, and no game starts from then on" {
  accept_by = Moment.epoch() + 5m
  expect is_allowed(challenged(), "bo", accept_by - 1ms, start)
  expect not is_allowed(challenged(), "bo", accept_by, start)
  for moved in [some(accept_by + 1ms), none] {
    expect not is_allowed(challenged(), "bo", Moment.epoch(), state => {
      _ = state.games.update("g", game => { game.lapses_at = moved })
    })
  }
}

test "turns are played one at a time, and never before their deadline" {
  deadline = Moment.epoch() + 60s
  expect is_allowed(in_play(), "", deadline, state => add_turns(edit state, 1))
  expect not is_allowed(in_play(), "", deadline, state => add_turns(edit state, 2))
  expect not is_allowed(in_play(), "", deadline - 1ms, state => add_turns(edit state, 1))
}

test "a replay is written once, for its own player" {
  (now, blank) = (Moment.epoch(), Replay { frames: [] })
  key: (Text, Text, Int) = ("ann", "g", 1)
  expect is_allowed(in_play(), "", now, state => state.replays.put(key, Private("ann", blank)))
  expect not is_allowed(in_play(), "", now, state => state.replays.put(key, Private("bo", blank)))

  var played = in_play()
  frame = Frame { step: 1, friends: [], enemies: [], thrown: [], incoming: [] }
  played.replays.put(key, Private("ann", Replay { frames: [frame] }))
  expect not is_allowed(played, "", now, state => state.replays.put(key, Private("ann", blank)))
}

fn resign(edit state: State, side: Side) { _ = state.games.update("g", game => game.resign(side)) }

test "a result is final, and a game is kept while anyone has a seat at it" {
  var (finished, now) = (in_play(), Moment.epoch())
  resign(edit finished, :south)
  expect not is_allowed(finished, "ann", now, state => {
    _ = state.games.update("g", game => { game.phase = :challenged })
  })

  expect not is_allowed(finished, "bo", now, state => state.games.remove("g"))
  expect is_allowed(finished, "ann", now, state => {
    state.seats.remove(("ann", "g"))
    state.games.remove("g")
  })
}

test "a game in play keeps both seats" {
  expect not is_allowed(in_play(), "ann", Moment.epoch(), state => state.seats.remove(("ann", "g")))
}

// Ann takes a seat at a game that's like "g".
fn join_copy(edit state: State, id: Str) {
  game = state.games.get("g") else panic("it's there")
  state.games.put(id, game)
  state.seats.put(("ann", id), seat_of("ann"))
}

test "a player keeps at most 100 games" {
  (count, is_room) = each((99, true), (100, false))
  var busy = in_play()
  for index in 1..count { join_copy(edit busy, "g{index}") }
  expect is_allowed(busy, "ann", Moment.epoch(), state => join_copy(edit state, "new")) == is_room
}

// Ann has sent Bo this many challenges, which are like "g".
fn flooded(count: Int, lapses_at: Moment? = Moment.epoch() + 5m) -> State {
  var state = challenged()
  _ = state.games.update("g", game => { game.lapses_at = lapses_at })
  game = state.games.get("g") else panic("it's there")
  for index in 1..count { state.games.put("g{index}", game) }
  state
}

fn challenge_again(edit state: State) {
  game = state.games.get("g") else panic("it's there")
  state.games.put("new", Game { ..game, lapses_at: Moment.epoch() + 10m })
}

test "a player opens at most three challenges to one opponent" {
  (now, accept_by) = (Moment.epoch(), Moment.epoch() + 5m)
  expect is_allowed(flooded(2), "ann", now, challenge_again)
  expect not is_allowed(flooded(3), "ann", accept_by - 1ms, challenge_again)
  expect is_allowed(flooded(3), "ann", accept_by, challenge_again)

  // An earlier release saved these.
  expect not is_allowed(flooded(3, lapses_at: none), "ann", accept_by, challenge_again)
  expect is_allowed(flooded(100), "bo", now, start)
  expect is_allowed(flooded(100), "bo", now, state => state.games.remove("g1"))
}

test "a route that was saved as stances walks wherever its place changes" {
  body = placed(scout(), point(100, 100))
  there = Stance { ..body.stance, at: point(105, 100) }
  saved = PieceV1 {
    side: :north,
    number: 1,
    body,
    route: [there, there],
    hits: 2,
    aim: 3,
    packing: 4,
  }

  expect saved.upgraded() == Piece {
    side: :north,
    number: 1,
    body,
    route: [Step { stance: there, is_walking: true }, Step { stance: there, is_walking: false }],
    hits: 2,
    aim: 3,
    packing: 4,
  }
}
