import ./samples { garden, hedge, placed, point, scout, wall }
import ./tabletop { Obstacle }

// The scout's allowance is 120 mm, and its footprint's radius is 10 mm.
fn route_for(orders: [Order], obstacles: [Obstacle] = []) -> List<Stance> {
  plan(placed(scout(), point(100, 100)), orders, garden(copy obstacles)).map(step => step.stance)
}

test "orders are carried out one after another" {
  route = route_for([
    :watch(90),
    :move(point(110, 100)),
    :pause(2),
    :pose(:crouching),
    :move(point(110, 105)),
  ])
  expect route.map(stance => (stance.at.x, stance.at.y)) == [
    (100, 100),
    (105, 100),
    (110, 100),
    (110, 100),
    (110, 100),
    (110, 100),
    (110, 102),
    (110, 105),
  ]
  expect route.all(stance => stance.watch == 90)
  expect route.find_where(stance => stance.pose is :crouching) == 5
}

test "a figure may move its whole allowance, and no more" {
  expect route_for([:move(point(172, 196))]).last()?.at == point(172, 196)
  expect route_for([:move(point(172, 197))]) fails BadOrder { order: 0, fault: :too_far }
  expect route_for([:move(point(160, 100)), :move(point(100, 100))]).size == 24
  expect route_for([:move(point(161, 100)), :move(point(100, 100))]) fails BadOrder {
    order: 1,
    fault: :too_far,
  }
}

test "the allowance is measured along the leg, and not along its rounded steps" {
  (start, slow) = (point(100, 100), figure.Figure { ..scout(), allowance: 24 })
  route = plan(placed(slow, start, :crouching), [:move(point(118, 115))], garden([]))
  var at = start, zigzag = 0.0
  for next in route {
    zigzag += F64(at.squared_distance(next.stance.at)).sqrt()
    at = next.stance.at
  }

  expect start.distance(at) == 24 and zigzag.round() == 31.0
}

test "orders have to fit in the turn" {
  crawl: List<Order> = [:pose(:crouching), :move(point(220, 100))]
  expect route_for(crawl + [:pause(11)]).size == steps_per_turn
  expect route_for(crawl + [:pause(12)]) fails BadOrder { order: 2, fault: :too_slow }
  expect route_for(List.filled(61, Order.move(point(100, 100)))) fails BadOrder {
    order: 60,
    fault: :too_slow,
  }
}

test "a figure stays on the table" {
  expect route_for([:move(point(10, 100))]).last()?.at == point(10, 100)
  expect route_for([:move(point(9, 100))]) fails BadOrder { order: 0, fault: :off_the_table }
}

test "a figure can push through a hedge, but can't touch even the lowest wall" {
  (west, east, north) = (point(0, 150), point(200, 150), Order.move(point(100, 200)))
  expect route_for([north], [hedge(west, east, 50)]).size == 20
  expect route_for([north], [wall(west, east, 1)]) fails BadOrder { order: 0, fault: :into_a_wall }
  expect route_for([:move(point(100, 139))], [wall(west, east, 1)]).size == 8
  expect route_for([:move(point(100, 140))], [wall(west, east, 1)]) fails BadOrder {
    order: 0,
    fault: :into_a_wall,
  }
}

test "a figure only fits through a gap that's wider than it is" {
  (west, north) = (wall(point(0, 150), point(89, 150), 30), Order.move(point(100, 200)))
  expect route_for([north], [west, wall(point(111, 150), point(200, 150), 30)]).size == 20
  expect route_for([north], [west, wall(point(110, 150), point(200, 150), 30)]) fails BadOrder {
    order: 0,
    fault: :into_a_wall,
  }
}

test "a thin, fast figure can't hop a wall between two steps" {
  runner = placed(figure.Figure { ..samples.post(2, 30), allowance: 600 }, point(100, 100))
  tabletop = garden([wall(point(0, 112), point(200, 112), 30)])
  expect plan(runner, [:move(point(100, 300))], tabletop) fails BadOrder {
    order: 0,
    fault: :into_a_wall,
  }
}

type Nearby = Int where 20 <= it <= 180

test "a move goes straight to its end, and never backward" (x: Nearby, y: Nearby) {
  (start, end) = (point(100, 100), point(x, y))
  route = route_for([:move(end)])
  expect route.last()?.at == end
  expect route.map(stance => start.squared_distance(stance.at)).is_sorted()
  for stance in route {
    expect Segment { from: start, to: end }.comes_within(1, stance.at, geometry.end_to_end)
  }
}
