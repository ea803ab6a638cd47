// A replay's report. It's worked out from the player's own frames and what both players know,
// so an enemy that's out of sight plays no part in it, either as a watcher or as cover.
import ./body { Body }
import ./figure { Figure }
import ./replay { Enemy, Frame, Friend }
import ./report { Entry, Look, Watcher, entry_for, watcher_of }
import ./sight { Edition, Scene }
import ./tabletop { Obstacle }

// What a report needs besides the frames. Each side's figures are listed by piece, and
// `steps_ordered` has an item for each friend in the first frame.
pub data TurnFacts {
  obstacles: List<Obstacle>,
  ours: List<Figure>,
  theirs: List<Figure>,
  steps_ordered: List<Size>,
  edition: Edition,
}

pub fn TurnFacts.report(self, frames: [Frame]) -> List<Entry> {
  claim frames.first() is some(first)
    and result.size == first.friends.size
    and every index in 0..result.size { result[index].piece == first.friends[index].piece }
  claim every entry in result { entry.agrees_with(frames) }
  claim every entry in result {
    every watcher in entry.seen_by { was_in_sight(watcher, entry.piece, frames) }
  }

  scenes = frames.map(frame => @scene_in(frame))
  starters = frames[0].friends
  List.filled_by(starters.size, index => {
    piece = starters[index].piece
    entry_for(piece, @steps_ordered[index], frames, @watchers_of(piece, frames, scenes))
  })
}

fn TurnFacts.watchers_of(self, piece: Size, frames: [Frame], scenes: [Scene]) -> List<Watcher> {
  claim every watcher in result { was_in_sight(watcher, piece, frames) }

  var watchers = List<Watcher>()
  for enemy in 0..@theirs.size {
    looks = @looks_at(piece, enemy, frames, scenes)
    if watcher_of(enemy, looks) is some(watcher) { watchers.push(watcher) }
  }

  watchers
}

// The enemy counts only at the steps when it's in sight itself.
fn TurnFacts.looks_at(
  self,
  piece: Size,
  enemy: Size,
  frames: [Frame],
  scenes: [Scene],
) -> List<Look> {
  claim result.size <= frames.count(frame => shows_both(frame, piece, enemy))
  claim every look in result {
    any frame in frames { frame.step == look.step and shows_both(frame, piece, enemy) }
  }

  var looks = List<Look>()
  for index, frame in frames {
    invariant looks.size <= frames[..index].count(each => shows_both(each, piece, enemy))

    friend = frame.friend(piece) else break
    in_sight = frame.enemy(enemy) else continue
    (viewer, target) = (@enemy_body(in_sight), @friend_body(friend))
    if scenes[index].glimpse(viewer, target) is not none {
      looks.push(Look { step: frame.step, scene: scenes[index], viewer, target })
    }
  }

  looks
}

fn TurnFacts.scene_in(self, frame: Frame) -> Scene {
  friends = frame.friends.map(friend => @friend_body(friend))
  Scene(@obstacles, friends + frame.enemies.map(enemy => @enemy_body(enemy)), @edition)
}

fn TurnFacts.friend_body(self, friend: Friend) -> Body {
  Body { figure: @ours[friend.piece], stance: friend.stance }
}

fn TurnFacts.enemy_body(self, enemy: Enemy) -> Body {
  Body { figure: @theirs[enemy.piece], stance: enemy.stance }
}

// The frames show the watcher, with the piece in play, at its first step and for at least as many.
spec fn was_in_sight(watcher: Watcher, piece: Size, frames: [Frame]) -> Bool {
  (any frame in frames {
    frame.step == watcher.first_step and shows_both(frame, piece, watcher.piece)
  }) and 0 < watcher.steps <= frames.count(frame => shows_both(frame, piece, watcher.piece))
}

spec fn shows_both(frame: Frame, piece: Size, enemy: Size) -> Bool {
  frame.friends.any(each => each.piece == piece) and frame.enemies.any(each => each.piece == enemy)
}
