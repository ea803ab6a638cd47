// How far a route goes, and what it means for one to follow its orders and keep clear of walls.
part of orders

pub spec fn stances_of(route: [Step]) -> [Stance] { route.map(step => step.stance) }

pub spec fn is_fair_route(steps: [Step], body: Body, tabletop: Tabletop) -> Bool {
  (route, start, allowance) = (stances_of(steps), body.stance.at, body.figure.allowance)
  avoids_walls(start, route, tabletop)
    and (every next in route { is_within(start, next.at, allowance) })
    and steps_add_up_to_at_most(allowance, start, route)
    and any orders: List<Order> {
      follows(start, orders, route) and path_length(start, orders) <= allowance
    }
}

pub proof fn staying_is_fair(body: Body, tabletop: Tabletop) {
  claim is_fair_route([], body, tabletop)

  prove follows(body.stance.at, List<Order>(), [])
    and path_length(body.stance.at, List<Order>()) == 0
}

spec fn path_end(start: Point, orders: [Order]) -> Point {
  last = orders.last() else return start
  if last is :move(to) { to } else { path_end(start, orders[..orders.size - 1]) }
}

// The sum of the path's legs, as a tape measures each.
spec fn path_length(start: Point, orders: [Order]) -> Int {
  last = orders.last() else return 0
  earlier = orders[..orders.size - 1]
  path_length(start, earlier)
    + if last is :move(to) { path_end(start, earlier).distance(to) } else { 0 }
}

pub spec fn avoids_walls(start: Point, route: [Stance], tabletop: Tabletop) -> Bool {
  every index in 0..route.size {
    tabletop.misses_walls(Segment {
      from: if index == 0 { start } else { route[index - 1].at },
      to: route[index].at,
    })
  }
}

pub spec fn last_place(start: Point, route: [Stance]) -> Point { route.last()?.at else start }

// The route is one run of steps for each order, and each run goes straight along that order's leg.
pub spec fn follows(start: Point, orders: [Order], route: [Stance]) -> Bool {
  if orders.size == 0 { return route.size == 0 }

  earlier = orders[..orders.size - 1]
  leg = Segment { from: path_end(start, earlier), to: path_end(start, orders) }
  any split in 0..route.size {
    follows(start, earlier, route[..split]) and paces_out(leg, route[split..])
  }
}

// The steps divide the leg evenly, but for less than a millimetre of rounding in each coordinate.
spec fn paces_out(leg: Segment, run: [Stance]) -> Bool {
  every index in 0..run.size { leg.is_rounded(run[index].at, index + 1, run.size) }
}

pub type Axis = east_west | north_south

pub spec fn along(axis: Axis, point: Point) -> Int {
  if axis is :east_west { point.x } else { point.y }
}

// The sum of the route's steps along one axis, whichever way each goes.
pub spec fn travel(axis: Axis, start: Point, route: [Stance]) -> Int {
  claim result >= 0

  last = route.last() else return 0
  earlier = route[..route.size - 1]
  travel(axis, start, earlier)
    + (along(axis, last.at) - along(axis, last_place(start, earlier))).abs()
}

// If every step were turned to the north-east, they'd still take the figure no farther than this.
// That doesn't look at the orders, and allows nothing for rounding.
pub spec fn steps_add_up_to_at_most(length: Int, start: Point, route: [Stance]) -> Bool {
  (x, y) = (travel(:east_west, start, route), travel(:north_south, start, route))
  x * x + y * y <= length * length
}

proof fn travel_adds_up(axis: Axis, start: Point, first: [Stance], second: [Stance]) {
  claim travel(axis, start, first + second)
    == travel(axis, start, first) + travel(axis, last_place(start, first), second)

  if second.size > 0 {
    travel_adds_up(axis, start, first, second[..second.size - 1])
  }
}

pub proof fn part_is_no_longer(length: Int, start: Point, route: [Stance], count: Int) {
  require 0 <= count <= route.size and steps_add_up_to_at_most(length, start, route)
  claim steps_add_up_to_at_most(length, start, route[..count])

  travel_adds_up(:east_west, start, route[..count], route[count..])
  travel_adds_up(:north_south, start, route[..count], route[count..])
}

proof fn lengths_add_up(start: Point, route: [Stance], walked: Int, run: [Stance], length: Int) {
  require walked >= 0 and steps_add_up_to_at_most(walked, start, route)
  require length >= 0 and steps_add_up_to_at_most(length, last_place(start, route), run)
  claim steps_add_up_to_at_most(walked + length, start, route + run)

  corner = last_place(start, route)
  travel_adds_up(:east_west, start, route, run)
  travel_adds_up(:north_south, start, route, run)  // So the travels add up as vectors do.
  geometry.cauchy_schwarz(
    travel(:east_west, start, route),
    travel(:north_south, start, route),
    travel(:east_west, corner, run),
    travel(:north_south, corner, run),
    walked,
    length,
  )
}

// Rounding never takes a step backward, so the steps add up to just the distance that's gained.
proof fn no_step_is_wasted(axis: Axis, from: Point, span: Int, steps: Int, run: [Stance]) {
  require steps > 0
  require every index in 0..run.size {
    along(axis, run[index].at) == along(axis, from) + span * (index + 1) / steps
  }

  claim travel(axis, from, run) == (span * run.size / steps).abs()

  if run.size > 0 {
    no_step_is_wasted(axis, from, span, steps, run[..run.size - 1])
  }
}

proof fn no_travel_in_place(axis: Axis, at: Point, run: [Stance]) {
  require every next in run { next.at == at }
  claim travel(axis, at, run) == 0
}
