// A whole turn. At each step everyone moves, then looks and throws, and then those who are out
// leave the tabletop.
part turn_proofs, trail_proofs

import ./body { Stance }
import ./geometry { Point, Segment }
import ./movement { Progress }
import ./orders { is_fair_route, stances_of, steps_per_turn }
import ./piece { BySide, Piece, Side, puts_out }
import ./replay { Frame, frame_for }
import ./sight { Scene }
import ./tabletop { Tabletop }
import ./throwing { Exchange }

// How a turn went for one side.
pub data SideResult { survivors: List<Piece> = [], frames: List<Frame> = [], hits_landed: Int = 0 }

// It ends early if a side has nobody left. `absent` is a side that has more figures in play than
// these, as when a rehearsal leaves some off the tabletop.
pub fn play(
  tabletop: Tabletop,
  take pieces: List<Piece>,
  absent: Side? = none,
) -> BySide<SideResult> {
  spec start = (old pieces)
  claim is_fair_turn(tabletop, start, absent, result)
  claim every piece in result.south.survivors { piece.side is :south and piece.route.is_empty() }
  claim every piece in result.north.survivors { piece.side is :north and piece.route.is_empty() }
  claim if are_distinct(start) {
    are_distinct(result.south.survivors + result.north.survivors)
  }

  claim every piece in start {
    if are_distinct(start) and is_fair_route(piece.route, piece.body, tabletop) {
      result.of(piece.side).shows_fair_trail(piece, tabletop)
    }
  }

  spec var instants = List<Instant>()
  var south = SideResult {}, north = SideResult {}
  for done in 0..steps_per_turn {
    invariant instants.size == done and both_sides_last(instants, absent)
    invariant unfolds(tabletop, start, instants) and pieces == left_after(start, instants)
    invariant are_true_to(south.frames, :south, instants)
      and are_true_to(north.frames, :north, instants)
    invariant south.hits_landed == hits_by(:south, instants)
      and north.hits_landed == hits_by(:north, instants)

    progress = movement.advance(edit pieces)
    spec moved = pieces
    exchange = throwing.exchange(edit pieces, progress, tabletop.obstacles)
    spec now = Instant {
      progress,
      moved,
      scene: throwing.scene_of(moved, tabletop.obstacles),
      exchange,
      struck: pieces,
    }

    prove throwing.is_scene_of(now.scene, moved, tabletop.obstacles)
    prove now.is_fair(tabletop, left_after(start, instants))
    spec instants = instants + [now]

    south.record(frame_for(:south, done + 1, pieces, progress, exchange))
    north.record(frame_for(:north, done + 1, pieces, progress, exchange))
    proof frame_shows_every_hit(now, south.frames[done], :south)
    proof frame_shows_every_hit(now, north.frames[done], :north)

    pieces.retain(piece => not puts_out(piece.hits))
    if Side.all.any(side => side != absent and pieces.all(piece => piece.side != side)) { break }
  }

  south.survivors = survivors(:south, pieces)
  north.survivors = survivors(:north, pieces)
  results = BySide { south, north }
  proof history_is_fair(tabletop, start, absent, results, History { instants })
  results
}

fn SideResult.record(edit self, take frame: Frame) {
  @hits_landed += frame.thrown.count(snowball => snowball.is_hit)
  @frames.push(frame)
}

// What a figure had no time for isn't carried into the next turn.
fn survivors(side: Side, pieces: [Piece]) -> List<Piece> {
  claim result == at_rest(side, pieces)

  pieces.filter(piece => piece.side == side).map(piece => Piece { ..piece, route: [] })
}
