// A report: how a turn went for each of the player's figures.
import ./body { Body, Stance }
import ./piece { BySide, Piece, Side }
import ./replay { Frame }
import ./sight { Scene }
import ./tabletop { Obstacle }

// An enemy that saw the figure. `most_exposed` is in percent.
pub data Watcher { piece: Size, first_step: Int, steps: Size, most_exposed: Int }

pub data Entry {
  piece: Size,
  end: Stance,
  hits: Size,
  steps_blocked: Size,
  steps_undone: Size,
  seen_by: List<Watcher>,
}

// A rehearsal's report. It draws on the enemies' frames too, which is no secret only because those
// enemies are guesses, so a real turn's is made in recap.stet. `pieces` is both sides' figures as
// the turn began.
pub fn report_on(
  side: Side,
  pieces: [Piece],
  frames: BySide<List<Frame>>,
  obstacles: [Obstacle],
) -> List<Entry> {
  scenes = List.filled_by(
    frames.south.size,
    index => Scene(
      obstacles,
      pieces.filter_map(piece => body_in(frames.of(piece.side)[index], piece)),
    ),
  )

  enemies = pieces.filter(piece => piece.side != side)
  pieces.filter(piece => piece.side == side).map(piece => {
    seen_by = enemies.filter_map(enemy => watcher_of(piece, enemy, frames, scenes))
    entry_for(piece.number, piece.route.size, frames.of(side), seen_by)
  })
}

pub fn entry_for(
  piece: Size,
  steps_ordered: Size,
  frames: [Frame],
  take seen_by: List<Watcher>,
) -> Entry {
  claim result.piece == piece and result.seen_by == old seen_by
  claim result.agrees_with(frames)

  trail = frames.filter_map(frame => frame.friend(piece))
  last = trail.last() else panic("a figure that begins a turn is in its first frame")
  steps_blocked = trail.count(friend => friend.is_blocked)

  // In each frame where it isn't blocked, it takes a step of its route if it has one left.
  steps_done = min(trail.size - steps_blocked, steps_ordered)
  Entry {
    piece,
    end: last.stance,
    hits: last.hits,
    steps_blocked,
    steps_undone: steps_ordered - steps_done,
    seen_by,
  }
}

// Its stance and hits are those of the last frame that it's in, and it's blocked as often as they
// say.
pub spec fn Entry.agrees_with(self, frames: [Frame]) -> Bool {
  trail = frames.filter_map(frame => frame.friend(@piece))
  last = trail.last() else return false
  @end == last.stance
    and @hits == last.hits
    and @steps_blocked == trail.count(friend => friend.is_blocked)
}

// Returns none if the enemy never sees the piece.
fn watcher_of(
  piece: Piece,
  enemy: Piece,
  frames: BySide<List<Frame>>,
  scenes: [Scene],
) -> Watcher? {
  var found: Watcher? = none
  for index, frame in frames.of(enemy.side) {
    viewer = frame.friend(enemy.number) else break
    if not viewer.sees.has(piece.number) { continue }

    target = body_in(frames.of(piece.side)[index], piece) else panic("what's seen is in play")
    exposed = scenes[index].exposure(Body { ..enemy.body, stance: viewer.stance }, target)
    var watcher = found
      else Watcher { piece: enemy.number, first_step: frame.step, steps: 0, most_exposed: 0 }
    watcher.steps += 1
    watcher.most_exposed = max(watcher.most_exposed, exposed)
    found = watcher
  }

  found
}

// The frame is of the piece's own side.
fn body_in(frame: Frame, piece: Piece) -> Body? {
  Body { ..piece.body, stance: (try frame.friend(piece.number)).stance }
}
