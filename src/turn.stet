// A whole turn. At each step everyone moves, then looks and throws, and then those who are out
// leave the tabletop.
import ./movement
import ./orders { steps_per_turn }
import ./piece { BySide, Piece, Side, puts_out }
import ./replay { Frame, frame_for }
import ./tabletop { Tabletop }
import ./throwing

// How a turn went for one side.
pub data Report { survivors: List<Piece> = [], frames: List<Frame> = [], hits_landed: Int = 0 }

// It ends early if a side has nobody left.
pub fn play(tabletop: Tabletop, take pieces: List<Piece>) -> BySide<Report> {
  var reports = BySide { south: Report {}, north: Report {} }
  for step in 1..=steps_per_turn {
    progress = movement.advance(edit pieces)
    exchange = throwing.exchange(edit pieces, progress, tabletop.obstacles)
    for side in Side.all {
      frame = frame_for(side, step, pieces, progress, exchange)
      reports.of(side).hits_landed += frame.thrown.count(snowball => snowball.is_hit)
      reports.of(side).frames.push(frame)
    }

    pieces.retain(piece => not puts_out(piece.hits))
    if Side.all.any(side => pieces.all(piece => piece.side != side)) { break }
  }

  // What a figure had no time for isn't carried into the next turn.
  for piece in take pieces {
    reports.of(piece.side).survivors.push(Piece { ..piece, route: [] })
  }

  reports
}
