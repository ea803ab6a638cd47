// A played turn's report. It's worked out from the player's own frames and what both players know,
// so an enemy that's out of sight plays no part in it, either as a watcher or as cover.
import ./body { Body }
import ./debrief { Entry, Watcher, entry_for }
import ./figure { Figure }
import ./replay { Enemy, Frame, Friend }
import ./sight { Scene }
import ./tabletop { Obstacle }

// What a report needs besides the frames. Each side's figures are listed by piece, and
// `steps_ordered` has an item for each friend in the first frame.
pub data Recap {
  obstacles: List<Obstacle>,
  ours: List<Figure>,
  theirs: List<Figure>,
  steps_ordered: List<Size>,
}

pub fn Recap.report(self, frames: [Frame]) -> List<Entry> {
  scenes = frames.map(frame => @scene_in(frame))
  starters = frames[0].friends
  List.filled_by(starters.size, index => {
    piece = starters[index].piece
    entry_for(piece, @steps_ordered[index], frames, @watchers_of(piece, frames, scenes))
  })
}

fn Recap.watchers_of(self, piece: Size, frames: [Frame], scenes: [Scene]) -> List<Watcher> {
  var watchers = List<Watcher>()
  for enemy in 0..@theirs.size {
    if @watcher_of(piece, enemy, frames, scenes) is some(watcher) { watchers.push(watcher) }
  }

  watchers
}

// Returns none if the enemy never sees the piece while it's in sight itself.
fn Recap.watcher_of(self, piece: Size, enemy: Size, frames: [Frame], scenes: [Scene]) -> Watcher? {
  var found: Watcher? = none
  for index, frame in frames {
    target = @friend_body(frame.friend(piece) else break)
    viewer = @enemy_body(frame.enemy(enemy) else continue)
    if scenes[index].glimpse(viewer, target) is none { continue }

    var watcher = found
      else Watcher { piece: enemy, first_step: frame.step, steps: 0, most_exposed: 0 }
    watcher.steps += 1

    // Measuring the share takes most of a report's time.
    if watcher.most_exposed < 100 {
      watcher.most_exposed = max(watcher.most_exposed, scenes[index].exposure(viewer, target))
    }

    found = watcher
  }

  found
}

fn Recap.scene_in(self, frame: Frame) -> Scene {
  friends = frame.friends.map(friend => @friend_body(friend))
  Scene(@obstacles, friends + frame.enemies.map(enemy => @enemy_body(enemy)))
}

fn Recap.friend_body(self, friend: Friend) -> Body {
  Body { figure: @ours[friend.piece], stance: friend.stance }
}

fn Recap.enemy_body(self, enemy: Enemy) -> Body {
  Body { figure: @theirs[enemy.piece], stance: enemy.stance }
}
