// What a frame has to say, and all that it may say.
part of replay

pub spec fn Frame.is_true_to(
  self,
  side: Side,
  pieces: [Piece],
  progress: [Progress],
  exchange: Exchange,
) -> Bool {
  // A new field won't compile until it's listed here.
  Frame { step: _, friends, enemies, thrown, incoming } = self

  are_described(indexes_of(side, pieces.size, pieces), friends, pieces, progress, exchange)
    and enemies == sighted_by(side, pieces.size, pieces, exchange)
    and thrown == thrown_by(side, exchange.throws, pieces)
    and is_permutation(incoming, thrown_at(side, exchange.throws, pieces, exchange))
    and is_in_plain_order(incoming)
}

pub spec fn are_described(
  indexes: [Int],
  friends: [Friend],
  pieces: [Piece],
  progress: [Progress],
  exchange: Exchange,
) -> Bool {
  friends.size == indexes.size and every at in 0..friends.size {
    friends[at].describes(indexes[at], pieces, progress, exchange)
  }
}

// The positions of the side's figures, among the first `count` pieces.
pub spec fn indexes_of(side: Side, count: Int, pieces: [Piece]) -> [Int] {
  range_list(0, count).filter(index => pieces.get(index)?.side == side)
}

pub spec fn Friend.describes(
  self,
  index: Int,
  pieces: [Piece],
  progress: [Progress],
  exchange: Exchange,
) -> Bool {
  Friend { piece: number, stance, hits, is_blocked, sees } = self
  piece = pieces.get(index) else return false
  number == piece.number
    and stance == piece.body.stance
    and hits == piece.hits
    and is_blocked == (progress.get(index) is some(:blocked))
    and sees == exchange.sightings
      .filter(seen => seen.viewer == index)
      .map(seen => number_of(seen.target, pieces))
}

spec fn sighted_by(side: Side, count: Int, pieces: [Piece], exchange: Exchange) -> [Enemy] {
  piece = pieces.get(count - 1) else return []
  earlier = sighted_by(side, count - 1, pieces, exchange)
  if not is_sighted_by(side, count - 1, pieces, exchange) { return earlier }
  earlier + [Enemy { piece: piece.number, stance: piece.body.stance, hits: piece.hits }]
}

spec fn is_sighted_by(side: Side, index: Int, pieces: [Piece], exchange: Exchange) -> Bool {
  pieces.get(index)?.side != side and any seen in exchange.sightings {
    seen.target == index and pieces.get(seen.viewer)?.side == side
  }
}

pub spec fn thrown_by(side: Side, throws: [Throw], pieces: [Piece]) -> [Snowball] {
  throws.filter(throw => pieces.get(throw.thrower)?.side == side).map(throw => Snowball {
    by: number_of(throw.thrower, pieces),
    target: number_of(throw.target, pieces),
    is_hit: throw.is_hit,
  })
}

spec fn thrown_at(side: Side, throws: [Throw], pieces: [Piece], exchange: Exchange) -> [Snowball] {
  throws.filter(throw => pieces.get(throw.thrower)?.side != side).map(throw => Snowball {
    by: if is_sighted_by(side, throw.thrower, pieces, exchange) {
      some(number_of(throw.thrower, pieces))
    } else {
      none
    },
    target: number_of(throw.target, pieces),
    is_hit: throw.is_hit,
  })
}

// The order follows from what the snowballs themselves say, so it tells nothing more.
spec fn is_in_plain_order(snowballs: [Snowball]) -> Bool {
  every index in 1..snowballs.size {
    (a, b) = (snowballs[index - 1], snowballs[index])
    (a.by else -1, a.target, a.is_hit) <= (b.by else -1, b.target, b.is_hit)
  }
}

pub spec fn is_between_sides(exchange: Exchange, pieces: [Piece]) -> Bool {
  every seen in exchange.sightings {
    seen.viewer < pieces.size
      and seen.target < pieces.size
      and pieces[seen.viewer].side != pieces[seen.target].side
  }
}

// The 0 is never used, since an exchange only names pieces that are in the list.
spec fn number_of(index: Int, pieces: [Piece]) -> Size { pieces.get(index)?.number else 0 }
