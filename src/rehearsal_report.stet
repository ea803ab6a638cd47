// A rehearsal's report. Every enemy counts, as a watcher and as cover, even one that the player
// never sees. That's no secret only because the enemies are guesses.
import ./body { Body }
import ./piece { BySide, Piece, Side }
import ./replay { Frame }
import ./report { Entry, Watcher, entry_for }
import ./sight { Scene }
import ./tabletop { Obstacle }

// `pieces` is both sides' figures as the turn began.
pub fn report_on(
  side: Side,
  pieces: [Piece],
  frames: BySide<List<Frame>>,
  obstacles: [Obstacle],
) -> List<Entry> {
  scenes = List.filled_by(
    frames.south.size,
    index => Scene(
      obstacles,
      pieces.filter_map(piece => body_in(frames.of(piece.side)[index], piece)),
    ),
  )

  enemies = pieces.filter(piece => piece.side != side)
  pieces.filter(piece => piece.side == side).map(piece => {
    seen_by = enemies.filter_map(enemy => watcher_of(piece, enemy, frames, scenes))
    entry_for(piece.number, piece.route.size, frames.of(side), seen_by)
  })
}

// Returns none if the enemy never sees the piece.
fn watcher_of(
  piece: Piece,
  enemy: Piece,
  frames: BySide<List<Frame>>,
  scenes: [Scene],
) -> Watcher? {
  var found: Watcher? = none
  for index, frame in frames.of(enemy.side) {
    viewer = frame.friend(enemy.number) else break
    if not viewer.sees.has(piece.number) { continue }

    target = body_in(frames.of(piece.side)[index], piece) else panic("what's seen is in play")
    exposed = scenes[index].exposure(Body { ..enemy.body, stance: viewer.stance }, target)
    var watcher = found
      else Watcher { piece: enemy.number, first_step: frame.step, steps: 0, most_exposed: 0 }
    watcher.steps += 1
    watcher.most_exposed = max(watcher.most_exposed, exposed)
    found = watcher
  }

  found
}

// The frame is of the piece's own side.
fn body_in(frame: Frame, piece: Piece) -> Body? {
  Body { ..piece.body, stance: (try frame.friend(piece.number)).stance }
}
