import ./figure { Allowance, Figure }
import ./geometry { Point }
import ./orders { plan, steps_per_turn }
import ./samples { garden, placed, point, scout }

// A scout moves 5 mm a step, and two of them touch when they're 20 mm apart.
fn walker(from: Point, to: Point, allowance: Allowance = 120) -> Piece {
  body = placed(Figure { ..scout(), allowance }, from)
  Piece { side: :south, number: 0, body, route: plan(body, [:move(to)], garden([])) }
}

fn places(pieces: [Piece]) -> List<Point> { pieces.map(piece => piece.body.stance.at) }

fn after_a_turn(take pieces: List<Piece>) -> List<Point> {
  for _ in 0..steps_per_turn { _ = advance(edit pieces) }
  places(pieces)
}

test "a figure takes one step at a time, and then stands still" {
  var pieces: List<Piece> = [walker(point(100, 100), point(110, 100))]
  expect advance(edit pieces) == [:moved] and places(pieces) == [point(105, 100)]
  expect advance(edit pieces) == [:moved] and places(pieces) == [point(110, 100)]
  expect advance(edit pieces) == [:still] and places(pieces) == [point(110, 100)]
}

test "two figures that meet head on both stop" {
  (west, east) = (point(100, 100), point(200, 100))
  expect after_a_turn([walker(west, east), walker(east, west)])
    == [point(135, 100), point(165, 100)]
}

test "a figure waits for the one in front, and doesn't hold it back" {
  var pieces: List<Piece> = [
    walker(point(100, 100), point(200, 100)),
    walker(point(121, 100), point(221, 100)),
  ]
  expect advance(edit pieces) == [:blocked, :moved]
  expect after_a_turn(pieces) == [point(200, 100), point(221, 100)]
}

// They pass 9 mm apart.
test "two figures that only just miss each other both get through" {
  ends = [point(210, 55), point(265, 105)]
  expect after_a_turn([
    walker(point(240, 175), ends[0], 600),
    walker(point(180, 185), ends[1], 600),
  ]) == ends
}

type Nearby = Int where 60 <= it <= 140

test "figures never touch, and none has priority" (ends: [(Nearby, Nearby); 4]) {
  starts = [point(70, 70), point(130, 70), point(70, 130), point(130, 130)]
  var pieces =
    List.filled_by(4, index => walker(starts[index], point(ends[index].0, ends[index].1)))
  var backward = pieces.reversed()
  for _ in 0..steps_per_turn {
    expect advance(edit pieces) == advance(edit backward).reversed()
    now = places(pieces)
    for index, at in now {
      expect now[..index].all(other => at.squared_distance(other) > 20 * 20)
    }
  }
}
