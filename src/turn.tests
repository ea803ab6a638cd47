import ./body { Bearing, Body, Pose }
import ./figure { Figure }
import ./geometry { Point, Segment }
import ./orders { Order, plan }
import ./samples { garden, hedge, ordered, placed, point, post, scout, scout_at, wall }
import ./tabletop { Obstacle, Obstacles }

test "an even duel puts both figures out at the same instant" {
  results =
    play(garden([]), [scout_at(:south, 0, point(300, 50)), scout_at(:north, 0, point(300, 350))])
  for side_result in [results.south, results.north] {
    expect side_result.survivors == []
      and side_result.hits_landed == 3
      and side_result.frames.size == 42
  }
}

test "a side with figures off the tabletop plays on when those on it are out" {
  side = each(Side.all)
  var pieces = [scout_at(:south, 0, point(300, 50)), scout_at(:north, 0, point(300, 350))]
  for edit piece in pieces {
    if piece.side == side { piece.hits = 2 }
  }

  expect play(garden([]), copy pieces, absent: side).south.frames.size == 60
  expect play(garden([]), copy pieces, absent: side.opponent()).south.frames.size == 4
}

test "a figure that's hit from behind doesn't learn who threw" {
  tabletop = garden([])
  quarry =
    ordered(scout_at(:north, 0, point(300, 350)), [:watch(0), :pause(20), :watch(180)], tabletop)
  frames = play(tabletop, [scout_at(:south, 0, point(300, 50)), quarry]).north.frames
  expect frames[3].enemies == []
    and frames[3].incoming == [replay.Snowball { by: none, target: 0, is_hit: true }]
  expect frames[22].enemies.size == 1 and frames[22].incoming[0].by == 0
}

test "the order of incoming snowballs doesn't tell which figure threw unseen" {
  (quarry, in_front) = (scout_at(:north, 0, point(300, 300)), scout_at(:south, 1, point(300, 100)))
  behind = Piece { ..scout_at(:north, 0, point(330, 380)), side: :south }
  first = play(garden([]), [behind, in_front, quarry]).north.frames
  last = play(garden([]), [in_front, Piece { ..behind, number: 2 }, quarry]).north.frames
  expect last[3].incoming.map(snowball => snowball.by) == [none, 1]
  expect first == last
}

test "a slow figure aims for 8 steps on the move, though some steps gain under a millimetre" {
  var crawler = scout_at(:south, 0, point(300, 100)), quarry = scout_at(:north, 0, point(300, 350))
  (crawler.body.figure.allowance, crawler.body.stance.pose) = (40, :crouching)
  quarry.body.stance.watch = 0
  crawling = ordered(crawler, [:move(point(328, 128))])
  frames = play(garden([]), [crawling, quarry]).south.frames
  expect frames.first_where(frame => not frame.thrown.is_empty())?.step == 8
}

test "a replay shows an enemy only while it crosses a gap" {
  tabletop =
    garden([wall(point(0, 300), point(290, 300), 60), wall(point(310, 300), point(600, 300), 60)])
  runner = ordered(scout_at(:north, 0, point(240, 330)), [:move(point(360, 330))], tabletop)
  frames = play(tabletop, [scout_at(:south, 0, point(300, 50)), runner]).south.frames
  expect frames.flat_map(frame => frame.enemies.map(enemy => enemy.stance.at.x))
    == [285, 290, 295, 300, 305, 310, 315]
}

test "a figure that's out no longer blocks the way, and a route isn't carried over" {
  tabletop = garden([])
  walker = ordered(scout_at(:south, 0, point(300, 100)), [:move(point(300, 220))], tabletop)
  victim = ordered(scout_at(:north, 0, point(300, 125)), [:watch(0)], tabletop)
  bystander = ordered(scout_at(:north, 1, point(20, 20)), [], tabletop)
  survivors = play(tabletop, [walker, victim, bystander]).south.survivors
  expect survivors[0].body.stance.at == point(300, 190) and survivors[0].route == []
}

// A turn with no orders, in which each side's one figure faces the other's edge.
fn duel(obstacles: Obstacles, south: Body, north: Body) -> BySide<SideResult> {
  var pieces: List<Piece> = [
    Piece { side: :south, number: 0, body: south },
    Piece { side: :north, number: 0, body: north },
  ]

  for edit piece in pieces { piece.body.stance.watch = piece.side.forward() }
  play(Tabletop { name: "Square", width: 600, depth: 600, home_depth: 299, obstacles }, pieces)
}

// Returns the step of each of the side's throws, and whether it hit.
fn SideResult.throws(self) -> List<(Int, Bool)> {
  @frames.flat_map(frame => frame.thrown.map(snowball => (frame.step, snowball.is_hit)))
}

fn SideResult.steps_in_sight(self) -> Int { @frames.count(frame => not frame.enemies.is_empty()) }

const three_hits: List<(Int, Bool)> = [(4, true), (23, true), (42, true)]
const three_misses: List<(Int, Bool)> = [(4, false), (23, false), (42, false)]

test "a scout with a quarter of its outline over a wall is missed from 126 mm" {
  (cover, attacker) = (wall(point(0, 200), point(600, 200), 22), placed(scout(), point(300, 311)))
  standing = duel([cover], placed(scout(), point(300, 185)), attacker)
  expect standing.north.throws() == three_misses and standing.south.throws() == three_hits
  expect standing.south.survivors.size == 1 and standing.north.survivors == []

  crouching = duel([cover], placed(scout(), point(300, 185), :crouching), attacker)
  expect crouching.south.steps_in_sight() == 0 and crouching.north.steps_in_sight() == 0
}

test "a kerb saves a scout from the longest throws" {
  (kerb, quarry) = (wall(point(0, 111), point(600, 111), 5), placed(scout(), point(300, 100)))
  expect duel([kerb], quarry, placed(scout(), point(300, 480))).north.throws() == three_misses

  nearer = duel([kerb], quarry, placed(scout(), point(300, 400)))
  expect nearer.north.throws() == three_hits
  expect nearer.south.survivors == [] and nearer.north.survivors == []
}

test "figures that show 1 mm of 40 see each other, and miss" {
  figure = Figure { ..post(radius: 8, height: 40, eye_height: 39), range: 1_000 }
  BySide { south, north } = duel(
    [wall(point(0, 300), point(600, 300), 39)],
    placed(figure, point(300, 250)),
    placed(figure, point(300, 350)),
  )

  for side_result in [south, north] {
    expect side_result.steps_in_sight() == 60 and side_result.throws() == three_misses
  }
}

test "a wide figure that throws through a slit is seen through it" {
  wide = Figure { ..post(radius: 50, height: 40, eye_height: 35), range: 1_000 }
  BySide { south, north } = duel(
    [wall(point(0, 152), point(303, 152), 60), wall(point(311, 152), point(600, 152), 60)],
    placed(wide, point(300, 100)),
    placed(scout(), point(340, 400)),
  )

  expect north.steps_in_sight() == 42 and north.frames.size == 42
  expect north.throws() == three_misses and south.throws() == three_hits
  expect north.frames.flat_map(frame => frame.incoming.map(snowball => snowball.by)) == [0, 0, 0]
}

type Near = Int where 100 <= it <= 300
type Low = Int where 10 <= it <= 40
type Drawn = go(Near, Near) | wait | look(Bearing) | stand(Pose)
data DrawnObstacle { is_wall: Bool, ends: [Near; 4], height: Low }
data DrawnTurn { obstacles: [DrawnObstacle; 3], orders: [[Drawn; 4]; 4] }

fn DrawnTurn.tabletop(self) -> Tabletop {
  garden(@obstacles.map(drawn => {
    (from, to) = (point(drawn.ends[0], drawn.ends[1]), point(drawn.ends[2] + 1, drawn.ends[3]))

    // It's lengthened toward the middle, since a figure can't be placed touching a wall.
    end = if from == to {
      point(to.x, if to.y < 200 { to.y + 50 } else { to.y - 50 })
    } else {
      to
    }

    if drawn.is_wall { wall(from, end, drawn.height) } else { hedge(from, end, drawn.height) }
  }))
}

// Each figure keeps those of its orders that it can carry out.
fn DrawnTurn.pieces(self) -> List<Piece> {
  starts = [
    scout_at(:south, 0, point(150, 85)),
    scout_at(:south, 1, point(250, 85)),
    scout_at(:north, 0, point(150, 315)),
    scout_at(:north, 1, point(250, 315)),
  ]

  List.filled_by(4, index => {
    var piece = copy starts[index], kept = List<Order>()
    for drawn in @orders[index] {
      order: Order = match drawn {
        :go(x, y) => :move(Segment { from: piece.body.stance.at, to: point(x, y) }.point_at(1, 2))
        :wait => :pause(7)
        :look(bearing) => :watch(bearing)
        :stand(pose) => :pose(pose)
      }

      piece.route = plan(piece.body, kept + [order], @tabletop()) catch _ { continue }
      kept.push(order)
    }

    piece
  })
}

test "it doesn't matter who comes first, or which side is which" (drawn: DrawnTurn) {
  results = play(drawn.tabletop(), drawn.pieces())
  [a, b, c, d] = drawn.pieces() else panic("there are four")
  expect play(drawn.tabletop(), [c, d, a, b]) == results

  swapped = play(
    drawn.tabletop(),
    drawn.pieces().map(piece => Piece { ..piece, side: piece.side.opponent() }),
  )
  expect swapped.south.frames == results.north.frames
    and swapped.north.frames == results.south.frames
}

test "the replays keep the rules, and agree with each other" (drawn: DrawnTurn) {
  (tabletop, pieces) = (drawn.tabletop(), drawn.pieces())
  results = play(tabletop, pieces)
  for piece in pieces {
    (ours, theirs) = (results.of(piece.side).frames, results.of(piece.side.opponent()).frames)
    var at = piece.body.stance.at, hits = 0
    for index, frame in ours {
      friend = frame.friends.first_where(each => each.piece == piece.number) else break
      expect piece.body.stance.at.distance(friend.stance.at) <= piece.body.figure.allowance
      expect tabletop.lets_pass(Segment { from: at, to: friend.stance.at }, 10)
      at = friend.stance.at

      for snowball in frame.thrown.filter(each => each.by == piece.number) {
        expect friend.sees.has(snowball.target)
      }

      hits += theirs[index].thrown.count(each => each.is_hit and each.target == piece.number)
      expect friend.hits == hits
      is_shown = theirs[index].enemies.any(
        enemy => enemy.piece == piece.number and enemy.stance == friend.stance
      )
      expect is_shown == theirs[index].friends.any(each => each.sees.has(piece.number))
    }
  }
}
