// What a squad has to be like for a turn to keep the rules, and what orders may change.
part of squad

pub spec fn is_fit(pieces: [Piece], side: Side, tabletop: Tabletop) -> Bool {
  opaque

  claim if pieces.is_empty() { result }

  turn.are_distinct(pieces) and every piece in pieces {
    piece.side == side and is_fair_route(piece.route, piece.body, tabletop)
  }
}

pub spec fn places(pieces: [Piece]) -> [Point] {
  opaque

  claim result.size == pieces.size

  pieces.map(piece => piece.body.stance.at)
}

pub spec fn are_in_half(spots: [Point], side: Side, tabletop: Tabletop) -> Bool {
  every at in spots {
    if side is :south { 2 * at.y < tabletop.depth } else { 2 * at.y > tabletop.depth }
  }
}

pub spec fn share_none(ours: [Point], theirs: [Point]) -> Bool {
  every at in ours { not theirs.has(at) }
}

pub proof fn distinct_if_apart(south: [Piece], north: [Piece]) {
  require every piece in south { piece.side is :south }
  require every piece in north { piece.side is :north }
  claim turn.are_distinct(south + north)
    == (turn.are_distinct(south)
      and turn.are_distinct(north)
      and share_none(places(south), places(north)))
}

// Orders change nothing but routes. A figure's follows the orders that name it, or else is empty.
pub spec fn are_rerouted(before: [Piece], given: [PieceOrders], after: [Piece]) -> Bool {
  after.size == before.size
    and (every index in 0..after.size {
      after[index] == Piece { ..before[index], route: after[index].route }
    })
    and (every piece in after {
      piece.route.is_empty() or given.any(wanted => wanted.piece == piece.number)
    })
    and every wanted in given {
      any piece in after {
        piece.number == wanted.piece
          and follows(piece.body.stance.at, wanted.orders, stances_of(piece.route))
      }
    }
}
