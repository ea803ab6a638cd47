import ./samples { garden, point, scout, scout_at }

fn started(turn_limit: TurnLimit) -> Game {
  var game = Game {
    players: BySide { south: "ann", north: "bo" },
    tabletop: garden([]),
    figures: BySide { south: [scout()], north: [] },
    turn_seconds: 60,
    turn_limit,
  }

  game.start([scout()], Moment.epoch())
  game
}

fn report(survivors: Size, hits_landed: Int) -> Report {
  Report { survivors: List.filled(survivors, scout_at(:south, 0, point(50, 50))), hits_landed }
}

fn Game.after(self, south: Report, north: Report) -> Game {
  var next = copy self
  next.finish_turn(BySide { south, north }, @deadline() else panic("it's in play"))
  next
}

test "the last side standing wins, whatever the score" {
  for turn_limit in [1, 5] {
    game = started(TurnLimit(turn_limit))
    expect game.after(report(1, 3), report(0, 9)).outcome()
      == Outcome { winner: :south, reason: :knockout }
    expect game.after(report(0, 9), report(1, 3)).outcome()
      == Outcome { winner: :north, reason: :knockout }
    expect game.after(report(0, 3), report(0, 4)).outcome()
      == Outcome { winner: none, reason: :knockout }
  }
}

test "at the turn limit, the hits of all the turns decide" {
  game = started(2).after(report(1, 2), report(1, 0))
  expect game.open_turn() == 2 and game.outcome() is none
  expect game.after(report(1, 0), report(2, 1)).outcome()
    == Outcome { winner: :south, reason: :turn_limit }
  expect game.after(report(1, 0), report(2, 2)).outcome()
    == Outcome { winner: none, reason: :turn_limit }
  expect game.after(report(1, 0), report(2, 3)).outcome()
    == Outcome { winner: :north, reason: :turn_limit }
}

test "a turn takes orders until the instant of its deadline" {
  deadline = Moment.epoch() + 60s
  expect started(2).takes_orders(1, deadline - 1ms) and not started(2).takes_orders(1, deadline)
}
