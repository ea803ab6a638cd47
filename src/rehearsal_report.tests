import ./report { Watcher }
import ./samples { garden, ordered, placed, point, post, scout_at }
import ./turn

fn south_report(pieces: [Piece]) -> List<Entry> {
  BySide { south, north } = turn.play(garden([]), copy pieces)
  report_on(:south, pieces, BySide { south: south.frames, north: north.frames }, [])
}

test "an enemy is reported even if it's never seen, and is out of range" {
  var lurker = Piece { ..scout_at(:south, 1, point(300, 20)), side: :north }
  lurker.body.figure.range = 1
  facing_away = ordered(scout_at(:north, 0, point(20, 380)), [:watch(0)])
  quarry = scout_at(:south, 2, point(590, 390))
  [entry] = south_report([
    quarry,
    facing_away,
    ordered(lurker, [:watch(180), :pause(9), :watch(0)]),
  ]) else panic("south has one figure")
  expect entry.piece == 2
  expect entry.seen_by == [Watcher { piece: 1, first_step: 11, steps: 50, most_exposed: 100 }]
}

test "a figure that's put out is reported as it was then, and gives no cover afterward" {
  shield = Piece {
    side: :south,
    number: 0,
    body: placed(post(30, 60), point(300, 200), watch: 180),
    hits: 2,
  }

  behind = ordered(scout_at(:south, 1, point(300, 100)), [:watch(180)])
  report =
    south_report([ordered(shield, [:pause(10)]), behind, scout_at(:north, 0, point(300, 350))])
  expect report.map(entry => (entry.hits, entry.steps_undone)) == [(3, 6), (2, 0)]
  expect report[0].seen_by == [Watcher { piece: 0, first_step: 1, steps: 4, most_exposed: 100 }]
  expect report[1].seen_by == [Watcher { piece: 0, first_step: 5, steps: 56, most_exposed: 100 }]
}

test "what a winner had no time for is undone" {
  victim = ordered(Piece { ..scout_at(:north, 0, point(300, 350)), hits: 2 }, [:watch(0)])
  report = south_report([ordered(scout_at(:south, 0, point(300, 100)), [:pause(60)]), victim])
  expect report.map(entry => (entry.steps_blocked, entry.steps_undone, entry.seen_by.size))
    == [(0, 56, 0)]
}
