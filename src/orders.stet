// A player's orders for one figure, and the route that they give it for a turn.
import ./body { Bearing, Body, Pose, Stance }
import ./figure { Allowance }
import ./geometry { Point, Segment, is_within }
import ./tabletop { Tabletop }

pub const steps_per_turn = 60

pub type Pause = Int where 1 <= it <= steps_per_turn

// A move takes time by its length. To watch another way or take a pose takes one step.
pub type Order = move(Point) | pause(Pause) | watch(Bearing) | pose(Pose)

// Where and how a figure is to stand after each of its coming steps.
pub type Route = List<Stance> where it.size <= steps_per_turn

pub type Fault = too_far | too_slow | off_the_table | into_a_wall

// `order` is the position of the first order that can't be carried out.
pub data BadOrder { order: Int, fault: Fault }

pub fn plan(body: Body, orders: [Order], tabletop: Tabletop) -> Route {
  claim if succeeds { path_length(body.stance.at, orders) <= body.figure.allowance }
  claim if succeeds {
    every next in result { is_within(body.stance.at, next.at, body.figure.allowance) }
  }

  claim if succeeds { avoids_walls(body.stance.at, result, tabletop) }

  start = body.stance.at
  var route = List<Stance>(), walked = 0
  for index, order in orders {
    invariant 0 <= walked <= body.figure.allowance and walked == path_length(start, orders[..index])
    invariant end_of(body.stance, route).at == path_end(start, orders[..index])

    // A figure is never farther from its start than it has walked, by the triangle inequality.
    invariant is_within(start, end_of(body.stance, route).at, walked)

    from = end_of(body.stance, route)
    length = if order is :move(to) { from.at.distance(to) } else { 0 }
    if walked + length > body.figure.allowance { fail BadOrder { order: index, fault: :too_far } }

    stances = stances_for(order, from, body.figure.allowance)
    if route.size + stances.size > steps_per_turn {
      fail BadOrder { order: index, fault: :too_slow }
    }

    if fault_in(from.at, stances, body.figure.footprint(), tabletop) is some(fault) {
      fail BadOrder { order: index, fault }
    }

    prove every next in stances {
      is_within(start, next.at, walked + length)
        and is_within(start, next.at, body.figure.allowance)
    } by {
      geometry.no_shortcut(start, from.at, next.at, walked, length, walked + length)
    }

    route.append(stances)
    walked += length
  }

  route
}

fn end_of(start: Stance, route: [Stance]) -> Stance { route.last() else start }

fn fault_in(start: Point, stances: [Stance], footprint: Int, tabletop: Tabletop) -> Fault? {
  claim if result is none { avoids_walls(start, stances, tabletop) }

  for index, next in stances {
    step = Segment { from: if index == 0 { start } else { stances[index - 1].at }, to: next.at }
    if not tabletop.has_room_at(step.to, footprint) { return :off_the_table }
    if not tabletop.lets_pass(step, footprint) { return :into_a_wall }
  }

  none
}

// How many steps a figure takes to move its whole allowance.
table steps_for_allowance(pose: Pose) -> Int {
  :standing  => 24
  :crouching => 48
}

fn stances_for(order: Order, from: Stance, allowance: Allowance) -> List<Stance> {
  spec end = if order is :move(to) { to } else { from.at }
  claim result.last()?.at == end
  claim every next in result { is_within(from.at, next.at, from.at.distance(end)) }

  match order {
    :move(to) => {
      leg = Segment { from: from.at, to }
      steps = max((from.at.distance(to) * steps_for_allowance(from.pose)).ceil_div(allowance), 1)
      List.filled_by(steps, index => Stance { ..from, at: leg.point_at(index + 1, steps) })
    }
    :pause(steps) => List.filled(steps, from)
    :watch(watch) => [Stance { ..from, watch }]
    :pose(pose) => [Stance { ..from, pose }]
  }
}

spec fn path_end(start: Point, orders: [Order]) -> Point {
  last = orders.last() else return start
  if last is :move(to) { to } else { path_end(start, orders[..orders.size - 1]) }
}

// The sum of the path's legs, as a tape measures each.
spec fn path_length(start: Point, orders: [Order]) -> Int {
  last = orders.last() else return 0
  earlier = orders[..orders.size - 1]
  path_length(start, earlier)
    + if last is :move(to) { path_end(start, earlier).distance(to) } else { 0 }
}

pub spec fn avoids_walls(start: Point, route: [Stance], tabletop: Tabletop) -> Bool {
  every index in 0..route.size {
    tabletop.misses_walls(Segment {
      from: if index == 0 { start } else { route[index - 1].at },
      to: route[index].at,
    })
  }
}
