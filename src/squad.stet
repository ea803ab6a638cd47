// One side's figures in a game: where they start, and their orders for the coming turn. All of it
// is secret from the other side.
part squad_proofs

import ./body { Body }
import ./geometry { Point, Segment }
import ./orders { BadOrder, Order, follows, is_fair_route, plan, stances_of }
import ./piece { Piece, Side }
import ./tabletop { Tabletop }
import ./turn

pub const max_figures = 6

pub data PieceOrders { piece: Size, orders: List<Order> }

// `pieces` has those that are still in play.
pub data Squad { pieces: List<Piece> = [], orders: List<PieceOrders> = [] }

pub type Misplacement = outside_home | off_the_table | on_a_wall | on_another_figure

// `entry` is a position in the list that was given.
pub type Refusal =
  | misplaced(entry: Int, why: Misplacement)
  | not_in_play(entry: Int)
  | ordered_twice(entry: Int)
  | bad_order(entry: Int, why: BadOrder)

pub fn deploy(side: Side, bodies: [Body], tabletop: Tabletop) -> Squad {
  claim if succeeds { is_fit(result.pieces, side, tabletop) }
  claim if succeeds { are_in_half(places(result.pieces), side, tabletop) }

  var squad = Squad {}
  for number, body in bodies {
    invariant squad.pieces.size == number and turn.are_distinct(squad.pieces)

    proof orders.staying_is_fair(body, tabletop)
    if misplacement(side, body, bodies[..number], tabletop) is some(why) {
      fail Refusal.misplaced(number, why)
    }

    squad.pieces.push(Piece { side, number, body })
  }

  squad
}

fn misplacement(side: Side, body: Body, others: [Body], tabletop: Tabletop) -> Misplacement? {
  claim if result is none {
    are_in_half([body.stance.at], side, tabletop)
      and every other in others { other.stance.at != body.stance.at }
  }

  (at, radius) = (body.stance.at, body.figure.footprint())
  from_own_edge = if side is :south { at.y } else { tabletop.depth - at.y }
  if not tabletop.has_room_at(at, radius) or from_own_edge + radius > tabletop.home_depth {
    return :outside_home
  }

  obstruction(body, others, tabletop)
}

// Returns why there's no room for the body's footprint, wherever on the tabletop it is.
pub fn obstruction(body: Body, others: [Body], tabletop: Tabletop) -> Misplacement? {
  claim if result is none {
    every other in others { other.stance.at != body.stance.at }
  }

  (at, radius) = (body.stance.at, body.figure.footprint())
  if not tabletop.has_room_at(at, radius) { return :off_the_table }
  if not tabletop.lets_pass(Segment { from: at, to: at }, radius) { return :on_a_wall }
  if others.any(
    other => at.squared_distance(other.stance.at) <= (radius + other.figure.footprint()).pow(2)
  ) {
    return :on_another_figure
  }

  none
}

// Returns the squad with these orders in place of any that it had. A figure that isn't named holds
// its stance.
pub fn Squad.with_orders(self, given: [PieceOrders], tabletop: Tabletop) -> Squad {
  claim if succeeds {
    every piece in result.pieces { is_fair_route(piece.route, piece.body, tabletop) }
  }

  claim if succeeds {
    result.orders == given and are_rerouted(@pieces, given, result.pieces)
  }

  claim if succeeds { places(result.pieces) == places(@pieces) }
  claim every side: Side {
    if succeeds and is_fit(@pieces, side, tabletop) { is_fit(result.pieces, side, tabletop) }
  }

  prove every body: Body { is_fair_route([], body, tabletop) } by {
    orders.staying_is_fair(body, tabletop)
  }

  var pieces = @pieces.map(piece => Piece { ..piece, route: [] })
  for entry, wanted in given {
    invariant are_rerouted(@pieces, given[..entry], pieces)

    if given[..entry].any(earlier => earlier.piece == wanted.piece) {
      fail Refusal.ordered_twice(entry)
    }

    edit piece =
      pieces.first_where(each => each.number == wanted.piece) else fail Refusal.not_in_play(entry)
    piece.route = plan(piece.body, wanted.orders, tabletop) catch why {
      fail Refusal.bad_order(entry, why)
    }
  }

  Squad { pieces, orders: copy given }
}
