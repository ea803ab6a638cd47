// A report tells a player how a turn went for each of their figures, with an entry for each. A
// rehearsal's and a replay's differ only in which enemies count, which rehearsal_report.stet and
// replay_report.stet decide.
import ./body { Body, Stance }
import ./replay { Frame }
import ./sight { Scene }

// An enemy that saw the figure. `most_exposed` is in percent.
pub data Watcher { piece: Size, first_step: Int, steps: Size, most_exposed: Int }

pub data Entry {
  piece: Size,
  end: Stance,
  hits: Size,
  steps_blocked: Size,
  steps_undone: Size,
  seen_by: List<Watcher>,
}

// A step at which an enemy counts as seeing one of the player's figures.
pub data Look { step: Int, scene: read Scene, viewer: Body, target: Body }

// Tallies one enemy's looks at one figure, which are in order. Returns none if there aren't any.
pub fn watcher_of(enemy: Size, looks: [Look]) -> Watcher? {
  claim if result is some(watcher) {
    watcher.piece == enemy
      and watcher.steps == looks.size > 0
      and watcher.first_step == looks[0].step
  }

  first_step = try looks.first()?.step
  var most_exposed = 0
  for look in looks {
    most_exposed = max(most_exposed, look.scene.exposure(look.viewer, look.target))

    // Measuring the share takes most of a report's time.
    if most_exposed == 100 { break }
  }

  Watcher { piece: enemy, first_step, steps: looks.size, most_exposed }
}

pub fn entry_for(
  piece: Size,
  steps_ordered: Size,
  frames: [Frame],
  take seen_by: List<Watcher>,
) -> Entry {
  claim result.piece == piece and result.seen_by == old seen_by
  claim result.agrees_with(frames)

  trail = frames.filter_map(frame => frame.friend(piece))
  last = trail.last() else panic("a figure that begins a turn is in its first frame")
  steps_blocked = trail.count(friend => friend.is_blocked)

  // In each frame where it isn't blocked, it takes a step of its route if it has one left.
  steps_done = min(trail.size - steps_blocked, steps_ordered)
  Entry {
    piece,
    end: last.stance,
    hits: last.hits,
    steps_blocked,
    steps_undone: steps_ordered - steps_done,
    seen_by,
  }
}

// Its stance and hits are those of the last frame that it's in, and it's blocked as often as they
// say.
pub spec fn Entry.agrees_with(self, frames: [Frame]) -> Bool {
  trail = frames.filter_map(frame => frame.friend(@piece))
  last = trail.last() else return false
  @end == last.stance
    and @hits == last.hits
    and @steps_blocked == trail.count(friend => friend.is_blocked)
}
