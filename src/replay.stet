// What one side's figures saw at one instant. A replay is a turn's frames, and is all that a player
// is told about the other side's moves. A figure is named by its place in its squad.
part replay_proofs

import ./body { Stance }
import ./movement { Progress }
import ./piece { Piece, Side }
import ./throwing { Exchange, Throw }

pub data Friend { piece: Size, stance: Stance, hits: Size, is_blocked: Bool, sees: List<Size> }
pub data Enemy { piece: Size, stance: Stance, hits: Size }

// `by` is none if nobody on this side could see the thrower.
pub data Snowball { by: Size?, target: Size, is_hit: Bool }

pub data Frame {
  step: Int,
  friends: List<Friend>,
  enemies: List<Enemy>,
  thrown: List<Snowball>,
  incoming: List<Snowball>,
}

// Returns none once the piece has left the tabletop.
pub fn Frame.friend(self, piece: Size) -> Friend? {
  @friends.first_where(friend => friend.piece == piece)
}

// Returns none unless the piece is in sight.
pub fn Frame.enemy(self, piece: Size) -> Enemy? {
  @enemies.first_where(enemy => enemy.piece == piece)
}

pub fn frame_for(
  side: Side,
  step: Int,
  pieces: [Piece],
  progress: [Progress],
  exchange: Exchange,
) -> Frame {
  proved require is_between_sides(exchange, pieces) and progress.size == pieces.size
  claim result.step == step and result.is_true_to(side, pieces, progress, exchange)

  var frame = Frame { step, friends: [], enemies: [], thrown: [], incoming: [] }
  for index, piece in pieces {
    invariant are_described(
      indexes_of(side, index, pieces),
      frame.friends,
      pieces,
      progress,
      exchange,
    )
    invariant frame.enemies == sighted_by(side, index, pieces, exchange)

    (stance, hits) = (piece.body.stance, piece.hits)
    if piece.side == side {
      sees = exchange.sightings
        .filter(seen => seen.viewer == index)
        .map(seen => pieces[seen.target].number)
      frame.friends.push(Friend {
        piece: piece.number,
        stance,
        hits,
        is_blocked: progress[index] is :blocked,
        sees,
      })
    } else if is_seen(index, exchange) {
      frame.enemies.push(Enemy { piece: piece.number, stance, hits })
    }
  }

  for index, throw in exchange.throws {
    invariant frame.thrown == thrown_by(side, exchange.throws[..index], pieces)
    invariant frame.incoming == thrown_at(side, exchange.throws[..index], pieces, exchange)

    thrower = pieces[throw.thrower]
    snowball = Snowball {
      by: thrower.number,
      target: pieces[throw.target].number,
      is_hit: throw.is_hit,
    }

    if thrower.side == side {
      frame.thrown.push(snowball)
    } else {
      frame.incoming.push(
        if is_seen(throw.thrower, exchange) { snowball } else { Snowball { ..snowball, by: none } }
      )
    }
  }

  // In the throwers' order, a snowball's place beside a named one would tell who threw it unseen.
  frame.incoming.sort_by(snowball => (snowball.by else -1, snowball.target, snowball.is_hit))
  frame
}

fn is_seen(index: Int, exchange: Exchange) -> Bool {
  exchange.sightings.any(seen => seen.target == index)
}
