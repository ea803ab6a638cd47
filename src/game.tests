import ./samples { challenge_to_bo, point, scout, scout_at }

fn started(turn_limit: TurnLimit) -> Game {
  var game = Game { ..challenge_to_bo(), turn_limit }
  game.start([scout()], Moment.epoch())
  game
}

fn side_result(survivors: Size, hits_landed: Int) -> SideResult {
  SideResult { survivors: List.filled(survivors, scout_at(:south, 0, point(50, 50))), hits_landed }
}

fn Game.after(self, south: SideResult, north: SideResult) -> Game {
  var next = copy self
  next.finish_turn(BySide { south, north }, @deadline() else panic("it's in play"))
  next
}

test "the last side standing wins, whatever the score" {
  for turn_limit in [1, 5] {
    game = started(TurnLimit(turn_limit))
    expect game.after(side_result(1, 3), side_result(0, 9)).outcome()
      == Outcome { winner: :south, reason: :knockout }
    expect game.after(side_result(0, 9), side_result(1, 3)).outcome()
      == Outcome { winner: :north, reason: :knockout }
    expect game.after(side_result(0, 3), side_result(0, 4)).outcome()
      == Outcome { winner: none, reason: :knockout }
  }
}

test "at the turn limit, the hits of all the turns decide" {
  game = started(2).after(side_result(1, 2), side_result(1, 0))
  expect game.open_turn() == 2 and game.outcome() is none
  expect game.after(side_result(1, 0), side_result(2, 1)).outcome()
    == Outcome { winner: :south, reason: :turn_limit }
  expect game.after(side_result(1, 0), side_result(2, 2)).outcome()
    == Outcome { winner: none, reason: :turn_limit }
  expect game.after(side_result(1, 0), side_result(2, 3)).outcome()
    == Outcome { winner: :north, reason: :turn_limit }
}

test "a turn takes orders until the instant of its deadline" {
  deadline = Moment.epoch() + 60s
  expect started(2).takes_orders(1, deadline - 1ms) and not started(2).takes_orders(1, deadline)
}
