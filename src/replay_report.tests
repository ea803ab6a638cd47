import ./piece { Piece }
import ./samples { garden, ordered, placed, point, post, scout_at }
import ./sight
import ./turn

// Plays a turn in the open. Each side's pieces are numbered from 0.
fn south_replay(south: [Piece], north: [Piece]) -> (List<Frame>, List<Entry>) {
  frames = turn.play(garden([]), south + north).south.frames
  facts = TurnFacts {
    obstacles: [],
    ours: south.map(piece => piece.body.figure),
    theirs: north.map(piece => piece.body.figure),
    steps_ordered: south.map(piece => piece.route.size),
    edition: sight.current_edition,
  }

  (frames, facts.report(frames))
}

// Scouts at (20, 20) and (590, 390) see each other, but are out of range.
fn far_north() -> Piece { scout_at(:north, 0, point(590, 390)) }

test "an enemy that's never seen isn't reported, even if it throws" {
  facing_away = ordered(scout_at(:south, 0, point(300, 100)), [:watch(180)])
  (frames, report) = south_replay([facing_away], [scout_at(:north, 0, point(300, 350))])
  expect frames[3].incoming.size == 1
  expect report.map(entry => (entry.hits, entry.seen_by.size)) == [(3, 0)]
}

test "an enemy counts just at the steps when it's in sight, in range or not" {
  glancing = ordered(scout_at(:south, 0, point(20, 20)), [
    :watch(180),
    :pause(9),
    :watch(45),
    :pause(4),
    :watch(180),
    :pause(9),
    :watch(45),
    :watch(180),
  ])
  (_, report) = south_replay([glancing], [ordered(far_north(), [:watch(225)])])
  expect report[0].seen_by == [Watcher { piece: 0, first_step: 11, steps: 6, most_exposed: 100 }]
}

test "an enemy that's in sight but looks away isn't reported" {
  (frames, report) =
    south_replay([scout_at(:south, 0, point(20, 20))], [ordered(far_north(), [:watch(0)])])
  expect frames.all(frame => frame.enemies.size == 1) and report[0].seen_by == []
}

test "an enemy that one figure sees is reported for another that it watches" {
  facing_away = ordered(scout_at(:south, 1, point(200, 20)), [:watch(200)])
  (frames, report) = south_replay([scout_at(:south, 0, point(20, 20)), facing_away], [far_north()])
  expect frames.all(frame => frame.friends[1].sees == [])
  expect report[1].seen_by == [Watcher { piece: 0, first_step: 1, steps: 60, most_exposed: 100 }]
}

test "an enemy gives cover only if it's in sight, so the report can't show where a hidden one is" {
  var watcher = scout_at(:north, 0, point(300, 390))
  watcher.body.figure.range = 1
  screen = Piece { side: :north, number: 1, body: placed(post(20, 60), point(300, 70), watch: 90) }
  elsewhere = Piece { ..screen, body: placed(post(20, 60), point(500, 70), watch: 90) }
  facing_away = ordered(scout_at(:south, 0, point(300, 20)), [:watch(180)])
  lookout = scout_at(:south, 1, point(20, 20))

  (frames, report) = south_replay([facing_away, lookout], [watcher, screen])
  expect frames.all(frame => frame.enemies.map(enemy => enemy.piece) == [0])
  expect south_replay([facing_away, lookout], [watcher, elsewhere]) == (frames, report)

  var sees_both = ordered(lookout, [:watch(45)])
  sees_both.body.figure.range = 1
  expect south_replay([facing_away, sees_both], [watcher, screen]).1[0].seen_by == []
}
