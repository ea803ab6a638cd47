// What it means for a turn to be played by the rules, and what follows from that.
part of turn

// What happened at one step. `moved` is the pieces before the snowballs land, and `struck` after.
pub spec data Instant {
  progress: List<Progress>,
  moved: List<Piece>,
  scene: Scene,
  exchange: Exchange,
  struck: List<Piece>,
}

pub spec data History { instants: List<Instant> }

// The results tell the truth about a run of steps, each of which kept the rules.
pub spec fn is_fair_turn(
  tabletop: Tabletop,
  start: [Piece],
  absent: Side?,
  results: BySide<SideResult>,
) -> Bool {
  any history: History {
    unfolds(tabletop, start, history.instants)
      and is_whole(history.instants, absent)
      and results.south.tells(:south, start, history.instants)
      and results.north.tells(:north, start, history.instants)
  }
}

// Each step starts from where the one before left off.
spec fn unfolds(tabletop: Tabletop, start: [Piece], instants: [Instant]) -> Bool {
  last = instants.last() else return true
  earlier = instants[..instants.size - 1]
  unfolds(tabletop, start, earlier) and last.is_fair(tabletop, left_after(start, earlier))
}

spec fn Instant.is_fair(self, tabletop: Tabletop, before: [Piece]) -> Bool {
  opaque

  movement.has_advanced(before, @progress, @moved)
    and throwing.is_scene_of(@scene, @moved, tabletop.obstacles)
    and throwing.are_fair_sightings(@exchange.sightings, @moved, @scene)
    and throwing.are_fair_throws(@exchange, @moved, @progress, @scene)
    and throwing.all_land(@exchange.throws, @moved, @struck)
    and throwing.all_take_aim(@exchange.sightings, @moved, @progress, @struck)
}

spec fn left_after(start: [Piece], instants: [Instant]) -> [Piece] {
  last = instants.last() else return start
  last.struck.filter(piece => piece.hits < 3)
}

spec fn Instant.leaves_anyone(self, side: Side, absent: Side?) -> Bool {
  side == absent or @struck.any(piece => piece.side == side and piece.hits < 3)
}

spec fn both_sides_last(instants: [Instant], absent: Side?) -> Bool {
  every instant in instants {
    instant.leaves_anyone(:south, absent) and instant.leaves_anyone(:north, absent)
  }
}

// It ends at the first step that leaves a side with nobody, or else at the 60th.
spec fn is_whole(instants: [Instant], absent: Side?) -> Bool {
  0 < instants.size <= 60
    and both_sides_last(instants[..instants.size - 1], absent)
    and (instants.size == 60 or not both_sides_last(instants, absent))
}

spec fn SideResult.tells(self, side: Side, start: [Piece], instants: [Instant]) -> Bool {
  are_true_to(@frames, side, instants)
    and @hits_landed == hits_by(side, instants)
    and @survivors == at_rest(side, left_after(start, instants))
}

spec fn are_true_to(frames: [Frame], side: Side, instants: [Instant]) -> Bool {
  frames.size == instants.size and every index in 0..frames.size {
    frames[index].step == index + 1 and instants[index].is_shown_by(frames[index], side)
  }
}

spec fn Instant.is_shown_by(self, frame: Frame, side: Side) -> Bool {
  opaque

  frame.is_true_to(side, @struck, @progress, @exchange)
}

spec fn hits_by(side: Side, instants: [Instant]) -> Int {
  instants.sum(instant => instant.hits_by(side))
}

spec fn Instant.hits_by(self, side: Side) -> Int {
  @exchange.throws.count(throw => throw.is_hit and @struck.get(throw.thrower)?.side == side)
}

spec fn at_rest(side: Side, pieces: [Piece]) -> [Piece] {
  pieces.filter(piece => piece.side == side).map(piece => Piece { ..piece, route: [] })
}

proof fn frame_shows_every_hit(instant: Instant, frame: Frame, side: Side) {
  require instant.is_shown_by(frame, side)
  claim frame.thrown.count(snowball => snowball.is_hit) == instant.hits_by(side)
}

proof fn history_is_fair(
  tabletop: Tabletop,
  start: [Piece],
  absent: Side?,
  results: BySide<SideResult>,
  history: History,
) {
  require unfolds(tabletop, start, history.instants) and is_whole(history.instants, absent)
  require results.south.tells(:south, start, history.instants)
  require results.north.tells(:north, start, history.instants)
  claim is_fair_turn(tabletop, start, absent, results)
  claim if are_distinct(start) {
    are_distinct(results.south.survivors + results.north.survivors)
  }

  claim every piece in start {
    if are_distinct(start) and is_fair_route(piece.route, piece.body, tabletop) {
      results.of(piece.side).shows_fair_trail(piece, tabletop)
    }
  } by {
    trail_is_fair(piece, tabletop, start, history.instants, results.of(piece.side))
  }

  if are_distinct(start) {
    stay_distinct(tabletop, start, history.instants)
    survivors_are_distinct(left_after(start, history.instants))
  }
}
