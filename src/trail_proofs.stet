// What follows from a fair turn for each figure's trail, which is its stance in each frame.
part of turn

// As its own side's replay shows it, the figure keeps to its route, crosses no wall and goes no
// farther than its allowance. It starts the next turn where its trail ends.
pub spec fn SideResult.shows_fair_trail(self, piece: Piece, tabletop: Tabletop) -> Bool {
  (start, trail) = (piece.body.stance, trail_of(piece.number, @frames))
  (any taken in 0..=piece.route.size { dawdles_along(piece, taken, trail) })
    and crosses_no_wall(start.at, trail, tabletop)
    and orders.steps_add_up_to_at_most(piece.body.figure.allowance, start.at, trail)
    and every survivor in @survivors {
      if survivor.number == piece.number {
        survivor.body.figure == piece.body.figure
          and survivor.body.stance == (trail.last() else start)
      }
    }
}

spec fn trail_of(number: Int, frames: [Frame]) -> [Stance] {
  last = frames.last() else return []
  earlier = trail_of(number, frames[..frames.size - 1])
  friend = last.friends.first_where(each => each.piece == number) else return earlier
  earlier + [friend.stance]
}

// The trail is the first `taken` steps of the piece's route, in order, with waits between them.
spec fn dawdles_along(piece: Piece, taken: Int, trail: [Stance]) -> Bool {
  last = trail.last() else return taken == 0
  earlier = trail[..trail.size - 1]
  0 <= taken <= piece.route.size
    and last == stance_after(piece, taken)
    and (dawdles_along(piece, taken, earlier) or dawdles_along(piece, taken - 1, earlier))
}

spec fn stance_after(piece: Piece, taken: Int) -> Stance {
  piece.route.get(taken - 1)?.stance else piece.body.stance
}

spec fn crosses_no_wall(start: Point, trail: [Stance], tabletop: Tabletop) -> Bool {
  last = trail.last() else return true
  earlier = trail[..trail.size - 1]
  step = Segment { from: orders.last_place(start, earlier), to: last.at }
  crosses_no_wall(start, earlier, tabletop)
    and (step.from == step.to or tabletop.misses_walls(step))
}

spec fn is_same_figure(one: Piece, other: Piece) -> Bool {
  one.side == other.side and one.number == other.number
}

pub spec fn differ(one: Piece, other: Piece) -> Bool {
  not is_same_figure(one, other) and one.body.stance.at != other.body.stance.at
}

// No two have the same number on one side, or the same center.
pub spec fn are_distinct(pieces: [Piece]) -> Bool {
  every later in 0..pieces.size {
    every earlier in 0..later { differ(pieces[earlier], pieces[later]) }
  }
}

proof fn some_are_distinct(pieces: [Piece], keeps: fn(Piece) -> Bool) {
  require are_distinct(pieces)
  claim are_distinct(pieces.filter(keeps))

  if pieces.size > 0 { some_are_distinct(pieces[..pieces.size - 1], keeps) }
}

// So at every step of a fair turn, each figure has a center of its own.
proof fn stay_distinct(tabletop: Tabletop, start: [Piece], instants: [Instant]) {
  require are_distinct(start) and unfolds(tabletop, start, instants)
  claim are_distinct(left_after(start, instants))
  claim every instant in instants { movement.are_apart(instant.moved) }

  if instants.last() is some(last) {
    earlier = instants[..instants.size - 1]
    stay_distinct(tabletop, start, earlier)
    step_keeps_distinct(tabletop, left_after(start, earlier), last)
  }
}

proof fn step_keeps_distinct(tabletop: Tabletop, before: [Piece], instant: Instant) {
  require are_distinct(before) and instant.is_fair(tabletop, before)
  claim movement.are_apart(instant.moved) and are_distinct(instant.struck)

  prove movement.are_apart(before)
}

proof fn survivors_are_distinct(pieces: [Piece]) {
  require are_distinct(pieces)
  claim are_distinct(at_rest(:south, pieces) + at_rest(:north, pieces))

  some_are_distinct(pieces, piece => piece.side == :south)
  some_are_distinct(pieces, piece => piece.side == :north)
  prove are_distinct(at_rest(:south, pieces)) and are_distinct(at_rest(:north, pieces))
  prove every one in pieces {
    every other in pieces { one.side == other.side or differ(one, other) }
  }

  prove every one in at_rest(:south, pieces) {
    every other in at_rest(:north, pieces) { differ(one, other) }
  }
}

// If the piece is still in the list, it's `taken` steps along the route that it had.
spec fn has_taken(piece: Piece, taken: Int, pieces: [Piece]) -> Bool {
  0 <= taken <= piece.route.size and every now in pieces {
    if is_same_figure(piece, now) {
      now.body.figure == piece.body.figure
        and now.body.stance == stance_after(piece, taken)
        and now.route == piece.route[taken..]
    }
  }
}

spec fn taken_after(piece: Piece, taken: Int, instant: Instant) -> Int {
  index = instant.struck.find_where(now => is_same_figure(piece, now)) else return taken
  if instant.progress.get(index) is some(:blocked) or taken == piece.route.size {
    taken
  } else {
    taken + 1
  }
}

spec fn steps_taken(piece: Piece, instants: [Instant]) -> Int {
  last = instants.last() else return 0
  taken_after(piece, steps_taken(piece, instants[..instants.size - 1]), last)
}

proof fn step_keeps_to_route(
  piece: Piece,
  taken: Int,
  tabletop: Tabletop,
  before: [Piece],
  instant: Instant,
) {
  require are_distinct(instant.struck)
    and instant.is_fair(tabletop, before)
    and has_taken(piece, taken, before)
  claim has_taken(piece, taken_after(piece, taken, instant), instant.struck)
}

proof fn frame_shows_stance(piece: Piece, instant: Instant, frame: Frame) {
  require instant.is_shown_by(frame, piece.side)
  claim every friend in frame.friends {
    if friend.piece == piece.number {
      any now in instant.struck {
        is_same_figure(piece, now) and now.body.stance == friend.stance
      }
    }
  }

  claim every index in 0..instant.struck.size {
    if is_same_figure(piece, instant.struck[index]) {
      frame.friends.any(friend => friend.piece == piece.number)
    }
  }
}

proof fn trail_keeps_to_route(
  piece: Piece,
  tabletop: Tabletop,
  start: [Piece],
  instants: [Instant],
  frames: [Frame],
) {
  require are_distinct(start) and has_taken(piece, 0, start)
  require unfolds(tabletop, start, instants) and are_true_to(frames, piece.side, instants)
  claim has_taken(piece, steps_taken(piece, instants), left_after(start, instants))
  claim dawdles_along(piece, steps_taken(piece, instants), trail_of(piece.number, frames))

  if instants.last() is some(last) {
    earlier = instants[..instants.size - 1]
    trail_keeps_to_route(piece, tabletop, start, earlier, frames[..earlier.size])
    stay_distinct(tabletop, start, earlier)
    step_keeps_distinct(tabletop, left_after(start, earlier), last)
    step_keeps_to_route(
      piece,
      steps_taken(piece, earlier),
      tabletop,
      left_after(start, earlier),
      last,
    )
    frame_shows_stance(piece, last, frames[earlier.size])
  }
}

proof fn waiting_adds_nothing(piece: Piece, taken: Int, trail: [Stance], tabletop: Tabletop) {
  spec start = piece.body.stance

  require 0 <= taken <= piece.route.size and dawdles_along(piece, taken, trail)
  require orders.avoids_walls(start.at, stances_of(piece.route), tabletop)

  claim (trail.last() else start) == stance_after(piece, taken)
  claim crosses_no_wall(start.at, trail, tabletop)
  claim every axis: orders.Axis {
    orders.travel(axis, start.at, trail)
      == orders.travel(axis, start.at, stances_of(piece.route)[..taken])
  }

  if trail.size > 0 {
    earlier = trail[..trail.size - 1]
    before = if dawdles_along(piece, taken, earlier) { taken } else { taken - 1 }
    waiting_adds_nothing(piece, before, earlier, tabletop)
  }
}

proof fn trail_is_fair(
  piece: Piece,
  tabletop: Tabletop,
  start: [Piece],
  instants: [Instant],
  side_result: SideResult,
) {
  require are_distinct(start)
    and start.has(piece)
    and is_fair_route(piece.route, piece.body, tabletop)
  require unfolds(tabletop, start, instants) and side_result.tells(piece.side, start, instants)
  claim side_result.shows_fair_trail(piece, tabletop)

  taken = steps_taken(piece, instants)
  trail_keeps_to_route(piece, tabletop, start, instants, side_result.frames)
  waiting_adds_nothing(piece, taken, trail_of(piece.number, side_result.frames), tabletop)
  orders.part_is_no_longer(
    piece.body.figure.allowance,
    piece.body.stance.at,
    stances_of(piece.route),
    taken,
  )
}
