fn line(x1: Coordinate, y1: Coordinate, x2: Coordinate, y2: Coordinate) -> Segment {
  Segment { from: Point { x: x1, y: y1 }, to: Point { x: x2, y: y2 } }
}

test "a tape rounds up" {
  origin = Point { x: 0, y: 0 }
  expect origin.distance(origin) == 0
  expect origin.distance(Point { x: 30, y: 40 }) == 50
  expect origin.distance(Point { x: 50, y: 1 }) == 51
}

test "segments cross, touch, overlap or miss" {
  expect line(0, 5, 8, 5).contact(line(2, 0, 2, 10)) == :crossing(20, 80)
  expect line(0, 5, 8, 5).contact(line(8, 5, 8, 10)) == :crossing(40, 40)
  expect line(0, 5, 8, 5).contact(line(9, 0, 9, 10)) is none
  expect line(0, 0, 4, 4).contact(line(4, 4, 9, 9))
    == :overlap(Stretch { low: 4, high: 4, whole: 4 })
  expect line(2, 9, 2, 1).contact(line(2, 3, 2, 8))
    == :overlap(Stretch { low: 1, high: 6, whole: 8 })
  expect line(0, 0, 4, 4).contact(line(5, 5, 9, 9)) is none
  expect line(3, 3, 3, 3).contact(line(0, 0, 9, 9)) == :overlap(end_to_end)
}

test "only the given stretch counts as coming near" {
  (path, center) = (line(0, 0, 100, 0), Point { x: 80, y: 5 })
  expect path.comes_within(5, center, end_to_end)
  expect not path.comes_within(4, center, end_to_end)
  expect not path.comes_within(5, center, Stretch { low: 0, high: 3, whole: 4 })
}

test "the largest tabletop doesn't overflow" {
  (diagonal, corner) = (line(0, 0, 3_000, 3_000), Point { x: 0, y: 3_000 })
  expect not diagonal.comes_within(100, corner, Stretch { low: 1, high: 1_800, whole: 1_800 })
  expect not diagonal.comes_within(100, corner, Stretch { low: 1_799, high: 1_800, whole: 1_800 })
}

type Small = Int where 0 <= it <= 20

// Measures between 201 points of each. That's at most 0.15 more than the true distance.
fn sampled_distance(a: Segment, b: Segment) -> F64 {
  var least = F64.infinity()
  for i in 0..=200 {
    for j in 0..=200 {
      x = (a.from.x - b.from.x) * 200 + (a.to.x - a.from.x) * i - (b.to.x - b.from.x) * j
      y = (a.from.y - b.from.y) * 200 + (a.to.y - a.from.y) * i - (b.to.y - b.from.y) * j
      least = min(least, F64(x * x + y * y))
    }
  }

  least.sqrt() / 200.0
}

test "keeping clear agrees with measuring" (a: [Small; 4], b: [Small; 4], gap: Small) {
  (one, other) = (line(a[0], a[1], a[2], a[3]), line(b[0], b[1], b[2], b[3]))
  measured = sampled_distance(one, other)
  if one.keeps_clear(other, gap) {
    expect measured > F64(gap)
  } else {
    expect measured <= F64(gap) + 0.15
  }
}
