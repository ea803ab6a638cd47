import ./geometry { Coordinate }
import ./samples { hedge, point, scout_at, wall }

// Returns each throw as (step, thrower, target, whether it hit).
fn throws_in(
  steps: Int,
  edit pieces: List<Piece>,
  obstacles: [Obstacle] = [],
  progress: Progress = :still,
) -> List<(Int, Int, Int, Bool)> {
  var all = List<(Int, Int, Int, Bool)>()
  for step in 1..=steps {
    for throw in exchange(edit pieces, List.filled(pieces.size, progress), obstacles).throws {
      all.push((step, throw.thrower, throw.target, throw.is_hit))
    }
  }

  all
}

// The second has its back to the first.
fn ambush(distance: Coordinate) -> List<Piece> {
  var quarry = scout_at(:north, 0, point(300, 20 + distance))
  quarry.body.stance.watch = 0
  [scout_at(:south, 0, point(300, 20)), quarry]
}

test "a figure aims for 4 steps, or 8 on the move, and then packs another snowball" {
  var still = ambush(200), moving = ambush(200)
  expect throws_in(30, edit still) == [(4, 0, 1, true), (23, 0, 1, true)]
  expect still[1].hits == 2
  expect throws_in(30, edit moving, progress: :moved) == [(8, 0, 1, true)]
}

test "a target that's out of range is seen, but nothing is thrown" {
  var near = ambush(400), far = ambush(401)
  expect throws_in(4, edit near) == [(4, 0, 1, true)]
  expect throws_in(60, edit far) == []
  expect exchange(edit far, [:still, :still], []).sightings.size == 1
}

test "a target that ducks out of sight spoils the aim" {
  var pieces = ambush(200)
  expect throws_in(3, edit pieces) == []
  expect throws_in(1, edit pieces, [wall(point(0, 100), point(600, 100), 60)]) == []
  expect throws_in(4, edit pieces) == [(4, 0, 1, true)]
}

test "a target that's mostly behind a wall is only hit from close by" {
  (distance, is_hit) = each((100, true), (101, false))
  var pieces = ambush(distance)
  cover = wall(point(0, distance + 9), point(600, distance + 9), 22)
  expect scene_of(pieces, [cover]).exposure(pieces[0].body, pieces[1].body) == 25
  expect throws_in(4, edit pieces, [cover]) == [(4, 0, 1, is_hit)]
  expect pieces[1].hits == if is_hit { 1 } else { 0 }
}

test "a target in the open is hit, even with its back in a hedge" {
  var pieces = ambush(400)
  behind = hedge(point(0, 421), point(600, 421), 45)
  expect throws_in(4, edit pieces, [behind]) == [(4, 0, 1, true)]
}

test "throws at the same instant all count, even a figure's last" {
  var pieces: List<Piece> = [
    scout_at(:south, 0, point(300, 100)),
    scout_at(:north, 0, point(250, 300)),
    scout_at(:north, 1, point(350, 300)),
  ]

  for edit piece in pieces { piece.hits = 2 }
  expect throws_in(4, edit pieces) == [(4, 0, 1, true), (4, 1, 0, true), (4, 2, 0, true)]
  expect pieces.map(piece => piece.hits) == [4, 3, 2]
}

test "a figure throws at the nearest target that it can hit, and never at a friend" {
  squads: List<Piece> = [
    scout_at(:south, 0, point(300, 20)),
    scout_at(:south, 1, point(260, 70)),
    scout_at(:north, 0, point(450, 300)),
    scout_at(:north, 1, point(300, 250)),
  ]

  var open = copy squads, covered = copy squads
  expect throws_in(4, edit open)[0] == (4, 0, 3, true)
  expect throws_in(4, edit covered, [wall(point(280, 235), point(320, 235), 25)])[0]
    == (4, 0, 2, true)
}
