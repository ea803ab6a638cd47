// A player's orders for one figure, and the route that they give it for a turn.
part orders_proofs

import ./body { Bearing, Body, Pose, Stance }
import ./figure { Allowance }
import ./geometry { Point, Segment, is_within }
import ./tabletop { Tabletop }

pub const steps_per_turn = 60

pub type Pause = Int where 1 <= it <= steps_per_turn

// A move takes time by its length. To watch another way or take a pose takes one step.
pub type Order = move(Point) | pause(Pause) | watch(Bearing) | pose(Pose)

// Where and how a figure is to stand after one of its coming steps. Places are rounded, so a slow
// figure may be walking though its place is the same.
pub data Step { stance: Stance, is_walking: Bool }

pub type Route = List<Step> where it.size <= steps_per_turn

pub type Fault = too_far | too_slow | off_the_table | into_a_wall

// `order` is the position of the first order that can't be carried out.
pub data BadOrder { order: Int, fault: Fault }

pub fn plan(body: Body, orders: [Order], tabletop: Tabletop) -> Route {
  claim if succeeds { path_length(body.stance.at, orders) <= body.figure.allowance }
  claim if succeeds { follows(body.stance.at, orders, stances_of(result)) }
  claim if succeeds { is_fair_route(result, body, tabletop) }
  claim if fails BadOrder { fault: :too_far, .. } {
    path_length(body.stance.at, orders) > body.figure.allowance
  }

  start = body.stance.at
  var route = List<Step>(), walked = 0
  for index, order in orders {
    invariant 0 <= walked <= body.figure.allowance and walked == path_length(start, orders[..index])
    invariant end_of(body.stance, route).at == path_end(start, orders[..index])
    invariant follows(start, orders[..index], stances_of(route))
      and steps_add_up_to_at_most(walked, start, stances_of(route))

    // A figure is never farther from its start than it has walked, by the triangle inequality.
    invariant is_within(start, end_of(body.stance, route).at, walked)

    from = end_of(body.stance, route)
    length = if order is :move(to) { from.at.distance(to) } else { 0 }
    if walked + length > body.figure.allowance { fail BadOrder { order: index, fault: :too_far } }

    stances = stances_for(order, from, body.figure.allowance)
    if route.size + stances.size > steps_per_turn {
      fail BadOrder { order: index, fault: :too_slow }
    }

    if fault_in(from.at, stances, body.figure.footprint(), tabletop) is some(fault) {
      fail BadOrder { order: index, fault }
    }

    prove every next in stances {
      is_within(start, next.at, walked + length)
        and is_within(start, next.at, body.figure.allowance)
    } by {
      geometry.no_shortcut(start, from.at, next.at, walked, length, walked + length)
    }

    spec earlier = stances_of(route)
    proof lengths_add_up(start, earlier, walked, stances, length)
    route.append(stances.map(stance => Step { stance, is_walking: length > 0 }))
    prove stances_of(route) == earlier + stances
    walked += length
  }

  route
}

fn end_of(start: Stance, route: [Step]) -> Stance { route.last()?.stance else start }

fn fault_in(start: Point, stances: [Stance], footprint: Int, tabletop: Tabletop) -> Fault? {
  claim if result is none { avoids_walls(start, stances, tabletop) }

  for index, next in stances {
    step = Segment { from: if index == 0 { start } else { stances[index - 1].at }, to: next.at }
    if not tabletop.has_room_at(step.to, footprint) { return :off_the_table }
    if not tabletop.lets_pass(step, footprint) { return :into_a_wall }
  }

  none
}

// How many steps a figure takes to move its whole allowance.
table steps_for_allowance(pose: Pose) -> Int {
  :standing  => 24
  :crouching => 48
}

fn stances_for(order: Order, from: Stance, allowance: Allowance) -> List<Stance> {
  spec end = if order is :move(to) { to } else { from.at }
  claim result.last()?.at == end
  claim every next in result { is_within(from.at, next.at, from.at.distance(end)) }
  claim paces_out(Segment { from: from.at, to: end }, result)
  claim steps_add_up_to_at_most(from.at.distance(end), from.at, result)

  stances: List<Stance> = match order {
    :move(to) => {
      steps = max((from.at.distance(to) * steps_for_allowance(from.pose)).ceil_div(allowance), 1)
      return walk(from, to, steps)
    }
    :pause(steps) => List.filled(steps, from)
    :watch(watch) => [Stance { ..from, watch }]
    :pose(pose) => [Stance { ..from, pose }]
  }

  proof no_travel_in_place(:east_west, from.at, stances)
  proof no_travel_in_place(:north_south, from.at, stances)  // The claim is about both axes.
  stances
}

fn walk(from: Stance, to: Point, steps: Int) -> List<Stance> {
  require steps > 0
  claim result.last()?.at == to and paces_out(Segment { from: from.at, to }, result)
  claim every next in result { is_within(from.at, next.at, from.at.distance(to)) }
  claim steps_add_up_to_at_most(from.at.distance(to), from.at, result)

  leg = Segment { from: from.at, to }
  run = List.filled_by(steps, index => Stance { ..from, at: leg.point_at(index + 1, steps) })
  proof no_step_is_wasted(:east_west, from.at, to.x - from.at.x, steps, run)
  proof no_step_is_wasted(:north_south, from.at, to.y - from.at.y, steps, run)
  run
}
