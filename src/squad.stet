// One side's figures in a game: where they start, and their orders for the coming turn. All of it
// is secret from the other side.
import ./body { Body }
import ./geometry { Segment, is_within }
import ./orders { BadOrder, Order, avoids_walls, plan }
import ./piece { Piece, Side }
import ./tabletop { Tabletop }

pub const max_figures = 6

pub data PieceOrders { piece: Size, orders: List<Order> }

// `pieces` has those that are still in play.
pub data Squad { pieces: List<Piece> = [], orders: List<PieceOrders> = [] }

pub type Misplacement = outside_home | on_a_wall | on_another_figure

// `entry` is a position in the list that was given.
pub type Refusal =
  | misplaced(entry: Int, why: Misplacement)
  | not_in_play(entry: Int)
  | ordered_twice(entry: Int)
  | bad_order(entry: Int, why: BadOrder)

pub fn deploy(side: Side, bodies: [Body], tabletop: Tabletop) -> Squad {
  var squad = Squad {}
  for number, body in bodies {
    if misplacement(side, body, bodies[..number], tabletop) is some(why) {
      fail Refusal.misplaced(number, why)
    }

    squad.pieces.push(Piece { side, number, body })
  }

  squad
}

fn misplacement(side: Side, body: Body, others: [Body], tabletop: Tabletop) -> Misplacement? {
  (at, radius) = (body.stance.at, body.figure.footprint())
  from_own_edge = if side is :south { at.y } else { tabletop.depth - at.y }
  if not tabletop.has_room_at(at, radius) or from_own_edge + radius > tabletop.home_depth {
    return :outside_home
  }

  if not tabletop.lets_pass(Segment { from: at, to: at }, radius) { return :on_a_wall }
  if others.any(
    other => at.squared_distance(other.stance.at) <= (radius + other.figure.footprint()).pow(2)
  ) {
    return :on_another_figure
  }

  none
}

// Returns the squad with these orders in place of any that it had. A figure that isn't named holds
// its stance.
pub fn Squad.with_orders(self, given: [PieceOrders], tabletop: Tabletop) -> Squad {
  claim if succeeds {
    every piece in result.pieces { has_fair_route(piece, tabletop) }
  }

  var pieces = @pieces.map(piece => Piece { ..piece, route: [] })
  for entry, wanted in given {
    if given[..entry].any(earlier => earlier.piece == wanted.piece) {
      fail Refusal.ordered_twice(entry)
    }

    edit piece =
      pieces.first_where(each => each.number == wanted.piece) else fail Refusal.not_in_play(entry)
    piece.route = plan(piece.body, wanted.orders, tabletop) catch why {
      fail Refusal.bad_order(entry, why)
    }
  }

  Squad { pieces, orders: copy given }
}

spec fn has_fair_route(piece: Piece, tabletop: Tabletop) -> Bool {
  avoids_walls(piece.body.stance.at, piece.route, tabletop) and every next in piece.route {
    is_within(piece.body.stance.at, next.at, piece.body.figure.allowance)
  }
}
