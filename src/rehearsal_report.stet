// A rehearsal's report. Every enemy counts, as a watcher and as cover, even one that the player
// never sees. That's no secret only because the enemies are guesses.
import ./body { Body }
import ./piece { BySide, Piece, Side }
import ./replay { Frame }
import ./report { Entry, Look, entry_for, watcher_of }
import ./sight { Scene }
import ./tabletop { Obstacle }

// `pieces` is both sides' figures as the turn began.
pub fn report_on(
  side: Side,
  pieces: [Piece],
  frames: BySide<List<Frame>>,
  obstacles: [Obstacle],
) -> List<Entry> {
  scenes = List.filled_by(
    frames.south.size,
    index => Scene(
      obstacles,
      pieces.filter_map(piece => body_in(frames.of(piece.side)[index], piece)),
    ),
  )

  enemies = pieces.filter(piece => piece.side != side)
  pieces.filter(piece => piece.side == side).map(piece => {
    seen_by =
      enemies.filter_map(enemy => watcher_of(enemy.number, looks_at(piece, enemy, frames, scenes)))
    entry_for(piece.number, piece.route.size, frames.of(side), seen_by)
  })
}

// The enemy counts whenever its own side's frame says that it sees the piece.
fn looks_at(
  piece: Piece,
  enemy: Piece,
  frames: BySide<List<Frame>>,
  scenes: [Scene],
) -> List<Look> {
  var looks = List<Look>()
  for index, frame in frames.of(enemy.side) {
    guess = frame.friend(enemy.number) else break
    if not guess.sees.has(piece.number) { continue }

    viewer = Body { ..enemy.body, stance: guess.stance }
    target = body_in(frames.of(piece.side)[index], piece) else panic("what's seen is in play")
    looks.push(Look { step: frame.step, scene: scenes[index], viewer, target })
  }

  looks
}

// The frame is of the piece's own side.
fn body_in(frame: Frame, piece: Piece) -> Body? {
  Body { ..piece.body, stance: (try frame.friend(piece.number)).stance }
}
