// A report is worked out each time that it's asked for, so these pin what saved replays get.
import codec
import random { Rng }
import sha256
import ./body { Stance }
import ./figure { Cylinder, Figure, Shape }
import ./geometry { Point }
import ./piece { BySide }
import ./replay { Enemy, Friend }
import ./samples { challenge_to_bo, garden, hedge, point, scout }
import ./state { Replay, Seat }
import ./tabletop { Obstacle }

// Returns the report that the route gives for south's saved replay.
fn report_for(
  replay: Replay,
  figures: BySide<List<Figure>>,
  obstacles: List<Obstacle>,
) -> List<Entry> {
  var state = State {}
  state.games.put("g", Game { ..challenge_to_bo(), tabletop: garden(obstacles), figures })
  state.seats.put(("ann", "g"), Private("ann", Seat { side: :south, has_joined: true }))
  state.replays.put(("ann", "g", 1), Private("ann", replay))
  tx = saved_state.fake_tx("ann", Moment.epoch())
  played = replay_for(state, access.writer_for(tx), "g", 1, tx.members)
  (played.facts else panic("it has a report")).report(played.frames)
}

// Everyone stands, and every enemy is in sight.
fn frame_of(ours: [Point], theirs: [Point]) -> Frame {
  Frame {
    step: 1,
    friends: List.filled_by(ours.size, piece => Friend {
      piece,
      stance: Stance { at: ours[piece], pose: :standing, watch: 180 },
      hits: 0,
      is_blocked: false,
      sees: [],
    }),
    enemies: List.filled_by(theirs.size, piece => Enemy {
      piece,
      stance: Stance { at: theirs[piece], pose: :standing, watch: 0 },
      hits: 0,
    }),
    thrown: [],
    incoming: [],
  }
}

// Many are trees, with a thin trunk under a wide crown.
fn draw_figure(edit rng: Rng) -> Figure {
  var cylinders = List<Cylinder>()
  for _ in 0..=rng.below(2) {
    cylinders.push(Cylinder { radius: [2, 10, 45][rng.below(3)], height: 1 + rng.below(150) })
  }

  eye_height = rng.below(1 + cylinders.sum(cylinder => cylinder.height))
  Figure { ..scout(), standing: Shape { cylinders, eye_height } }
}

// Returns a digest of the reports of 500 scenes. They're on a grid, so that figures stand in file
// and on hedges. Drawing them differently would change the digest, so they use none of drawn.tests.
fn digest_of_reports(saved_as: fn(List<Frame>) -> Replay) -> Text {
  var rng = random.new(1), reports = ""
  var grid = List.filled_by(12, cell => point(100 + cell % 3 * 100, 50 + cell / 3 * 100))
  for _ in 0..500 {
    var figures = BySide { south: List<Figure>(), north: List<Figure>() }
    for _ in 0..4 {
      for side in Side.all { figures.of(side).push(draw_figure(edit rng)) }
    }

    rng.shuffle(edit grid)
    hedges = [hedge(grid[0], grid[1], 1 + rng.below(150))]
    rng.shuffle(edit grid)
    frames: List<Frame> = [frame_of(grid[..4], grid[4..8])]
    report = report_for(saved_as(frames), figures, hedges)
    reports.add(json.encode(ReplayView { turn: 1, opponent: none, frames, report }))
  }

  codec.hex(sha256.sha256(reports)[..8])
}

// If a change to sight or cover fails these, it has changed turns that were already played.
test "replays that earlier releases saved keep their reports, word for word" {
  expect digest_of_reports(frames => Replay { frames, steps_ordered: [0, 0, 0, 0] })
    == "3c1b82338f5bca31"
}

test "replays of the second edition of sight keep their reports, word for word" {
  expect digest_of_reports(frames => Replay {
    frames,
    steps_ordered: [0, 0, 0, 0],
    edition: :second,
  }) == "89ebd8cac73d1f0c"
}

test "in a turn that an earlier release played, an enemy on a hedge is still no watcher" {
  replay = Replay { frames: [frame_of([point(300, 390)], [point(300, 300)])], steps_ordered: [0] }
  scouts = BySide<List<Figure>> { south: [scout()], north: [scout()] }
  expect report_for(replay, scouts, [])[0].seen_by.size == 1
  expect report_for(replay, scouts, [hedge(point(240, 320), point(360, 280), 45)])[0].seen_by == []
}
