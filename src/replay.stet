// What one side's figures saw at one instant. A replay is a turn's frames, and is all that a player
// is told about the other side's moves. A figure is named by its place in its squad.
import ./body { Stance }
import ./movement { Progress }
import ./piece { Piece, Side }
import ./throwing { Exchange }

pub data Friend { piece: Size, stance: Stance, hits: Size, is_blocked: Bool, sees: List<Size> }
pub data Enemy { piece: Size, stance: Stance, hits: Size }

// `by` is none if nobody on this side could see the thrower.
pub data Snowball { by: Size?, target: Size, is_hit: Bool }

pub data Frame {
  step: Int,
  friends: List<Friend>,
  enemies: List<Enemy>,
  thrown: List<Snowball>,
  incoming: List<Snowball>,
}

pub fn frame_for(
  side: Side,
  step: Int,
  pieces: [Piece],
  progress: [Progress],
  exchange: Exchange,
) -> Frame {
  claim every friend in result.friends {
    any piece in pieces {
      piece.side == side and piece.number == friend.piece and piece.body.stance == friend.stance
    }
  }

  claim every enemy in result.enemies {
    any index in 0..pieces.size {
      pieces[index].side != side
        and (any seen in exchange.sightings { seen.target == index })
        and pieces[index].number == enemy.piece
        and pieces[index].body.stance == enemy.stance
    }
  }

  var frame = Frame { step, friends: [], enemies: [], thrown: [], incoming: [] }
  for index, piece in pieces {
    (stance, hits) = (piece.body.stance, piece.hits)
    if piece.side == side {
      sees = exchange.sightings
        .filter(seen => seen.viewer == index)
        .map(seen => pieces[seen.target].number)
      frame.friends.push(Friend {
        piece: piece.number,
        stance,
        hits,
        is_blocked: progress[index] is :blocked,
        sees,
      })
    } else if is_seen(index, exchange) {
      frame.enemies.push(Enemy { piece: piece.number, stance, hits })
    }
  }

  for throw in exchange.throws {
    thrower = pieces[throw.thrower]
    snowball = Snowball {
      by: thrower.number,
      target: pieces[throw.target].number,
      is_hit: throw.is_hit,
    }

    if thrower.side == side {
      frame.thrown.push(snowball)
    } else {
      frame.incoming.push(
        if is_seen(throw.thrower, exchange) { snowball } else { Snowball { ..snowball, by: none } }
      )
    }
  }

  // In the throwers' order, a snowball's place beside a named one would tell who threw it unseen.
  frame.incoming.sort_by(snowball => (snowball.by else -1, snowball.target, snowball.is_hit))
  frame
}

fn is_seen(index: Int, exchange: Exchange) -> Bool {
  exchange.sightings.any(seen => seen.target == index)
}
