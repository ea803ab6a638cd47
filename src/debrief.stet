// A rehearsal's report: how the turn went for each of the player's figures. It draws on the
// enemies' frames too, which is no secret only because those enemies are guesses.
import ./body { Body, Stance }
import ./piece { BySide, Piece, Side }
import ./replay { Frame, Friend }
import ./sight { Scene }
import ./tabletop { Obstacle }

// An enemy that saw the figure. `most_exposed` is in percent.
pub data Watcher { piece: Size, first_step: Int, steps: Size, most_exposed: Int }

pub data Entry {
  piece: Size,
  end: Stance,
  hits: Size,
  steps_blocked: Size,
  steps_undone: Size,
  seen_by: List<Watcher>,
}

// `pieces` is both sides' figures as the turn began.
pub fn report_on(
  side: Side,
  pieces: [Piece],
  frames: BySide<List<Frame>>,
  obstacles: [Obstacle],
) -> List<Entry> {
  scenes = List.filled_by(
    frames.south.size,
    index => Scene(
      obstacles,
      pieces.filter_map(piece => body_in(frames.of(piece.side)[index], piece)),
    ),
  )

  enemies = pieces.filter(piece => piece.side != side)
  pieces.filter(piece => piece.side == side).map(piece => {
    seen_by = enemies.filter_map(enemy => watcher_of(piece, enemy, frames, scenes))
    entry_for(piece, frames.of(side), seen_by)
  })
}

fn entry_for(piece: Piece, frames: [Frame], take seen_by: List<Watcher>) -> Entry {
  trail = frames.filter_map(frame => shown_in(frame, piece))
  last = trail.last() else panic("a figure that begins a turn is in its first frame")
  steps_blocked = trail.count(friend => friend.is_blocked)

  // In each frame where it isn't blocked, it takes a step of its route if it has one left.
  steps_done = min(trail.size - steps_blocked, piece.route.size)
  Entry {
    piece: piece.number,
    end: last.stance,
    hits: last.hits,
    steps_blocked,
    steps_undone: piece.route.size - steps_done,
    seen_by,
  }
}

// Returns none if the enemy never sees the piece.
fn watcher_of(
  piece: Piece,
  enemy: Piece,
  frames: BySide<List<Frame>>,
  scenes: [Scene],
) -> Watcher? {
  var found: Watcher? = none
  for index, frame in frames.of(enemy.side) {
    viewer = shown_in(frame, enemy) else break
    if not viewer.sees.has(piece.number) { continue }

    target = body_in(frames.of(piece.side)[index], piece) else panic("what's seen is in play")
    exposed = scenes[index].exposure(Body { ..enemy.body, stance: viewer.stance }, target)
    var watcher = found
      else Watcher { piece: enemy.number, first_step: frame.step, steps: 0, most_exposed: 0 }
    watcher.steps += 1
    watcher.most_exposed = max(watcher.most_exposed, exposed)
    found = watcher
  }

  found
}

// The frame is of the piece's own side. Returns none once the piece has left the tabletop.
fn shown_in(frame: Frame, piece: Piece) -> Friend? {
  frame.friends.first_where(friend => friend.piece == piece.number)
}

fn body_in(frame: Frame, piece: Piece) -> Body? {
  Body { ..piece.body, stance: (try shown_in(frame, piece)).stance }
}
