// One time step of movement, for every figure at once. Figures can't pass through one another. One
// that would touch another waits, and tries the same step again at the next instant.
import ./figure { Radius }
import ./geometry { Coordinate, Point, Segment, end_to_end, ever_close }
import ./piece { Piece }

pub type Progress = still | moved | blocked

// Returns how each piece fared.
pub fn advance(edit pieces: List<Piece>) -> List<Progress> {
  claim has_advanced(old pieces, result, pieces)

  progress = settle_right_of_way(pieces)
  for index in 0..pieces.size {
    if progress[index] is not :blocked { take_step(edit pieces[index]) }
  }

  progress
}

pub spec fn has_advanced(before: [Piece], progress: [Progress], after: [Piece]) -> Bool {
  after.size == before.size
    and progress.size == before.size
    and (every index in 0..before.size {
      keeps_to_route(before[index], progress[index], after[index])
    })
    and moves_when_walking(before, progress)
    and is_blocked_for_cause(before, progress)
    and makes_no_contact(before, progress)
    and if are_apart(before) { are_apart(after) }
}

// Unless it's blocked, a figure is on the move just when its route has it walking.
spec fn moves_when_walking(pieces: [Piece], progress: [Progress]) -> Bool {
  progress.size == pieces.size and every index in 0..pieces.size {
    progress[index] is :blocked
      or (progress[index] is :moved) == (pieces[index].route.first()?.is_walking else false)
  }
}

// A figure only waits if its step would touch another, as that one stays or takes its own step.
spec fn is_blocked_for_cause(pieces: [Piece], progress: [Progress]) -> Bool {
  progress.size == pieces.size and every index in 0..pieces.size {
    progress[index] is not :blocked or any other in 0..pieces.size {
      other != index
        and (touch(pieces[index], :moved, pieces[other], :blocked)
          or touch(pieces[index], :moved, pieces[other], :moved))
    }
  }
}

// Two figures that don't touch as the step begins don't touch at any moment of it.
spec fn makes_no_contact(pieces: [Piece], progress: [Progress]) -> Bool {
  progress.size == pieces.size and every later in 0..pieces.size {
    every earlier in 0..later {
      touch(pieces[earlier], :blocked, pieces[later], :blocked)
        or not touch(pieces[earlier], progress[earlier], pieces[later], progress[later])
    }
  }
}

// Their footprints meet at some moment of a step in which they fare like this.
spec fn touch(one: Piece, fares: Progress, other: Piece, other_fares: Progress) -> Bool {
  ever_close(
    Segment { from: one.body.stance.at, to: next_place(one, fares) },
    Segment { from: other.body.stance.at, to: next_place(other, other_fares) },
    one.body.figure.footprint() + other.body.figure.footprint(),
  )
}

// The piece took the next step of its route unless it was blocked, and nothing else about it
// changed.
pub spec fn keeps_to_route(before: Piece, progress: Progress, after: Piece) -> Bool {
  if progress is :blocked or before.route.is_empty() { return after == before }

  after.body.stance == before.route[0].stance
    and after.route == before.route[1..]
    and after.body.figure == before.body.figure
    and after == Piece { ..before, body: after.body, route: after.route }
}

// No two figures share a center. Sight relies on that to tell a third figure from the other two.
pub spec fn are_apart(pieces: [Piece]) -> Bool {
  every later in 0..pieces.size {
    every earlier in 0..later {
      pieces[earlier].body.stance.at != pieces[later].body.stance.at
    }
  }
}

spec fn next_place(piece: Piece, progress: Progress) -> Point {
  if progress is :blocked or piece.route.is_empty() {
    piece.body.stance.at
  } else {
    piece.route[0].stance.at
  }
}

fn take_step(edit piece: Piece) {
  if not piece.route.is_empty() { piece.body.stance = piece.route.remove(0).stance }
}

// A figure's footprint, and the way that it would slide during a step.
data Sweep { path: Segment, radius: Radius }

fn sweep_of(piece: Piece) -> Sweep {
  from = piece.body.stance.at
  Sweep {
    path: Segment { from, to: piece.route.first()?.stance.at else from },
    radius: piece.body.figure.footprint(),
  }
}

fn Sweep.held_back(self) -> Sweep {
  Sweep { ..self, path: Segment { from: @path.from, to: @path.from } }
}

// Two paths may cross, so long as the figures aren't there at the same moment.
fn Sweep.hits(self, other: Sweep) -> Bool { @path.closes_on(other.path, @radius + other.radius) }

// No figure has priority, so the order of the list doesn't matter. It takes two passes so that a
// figure isn't held back by one that's following it, which has to wait anyway.
fn settle_right_of_way(pieces: [Piece]) -> List<Progress> {
  claim moves_when_walking(pieces, result)
  claim is_blocked_for_cause(pieces, result)
  claim makes_no_contact(pieces, result)
  claim every later in 0..pieces.size {
    every earlier in 0..later {
      pieces[earlier].body.stance.at == pieces[later].body.stance.at
        or next_place(pieces[earlier], result[earlier]) != next_place(pieces[later], result[later])
    }
  }

  prove every a: Segment, b: Segment, gap: Int {
    ever_close(a, b, gap) == ever_close(b, a, gap) and if a.to == b.to { ever_close(a, b, gap) }
  } by {
    geometry.closeness_is_mutual(a, b, gap)
  }

  sweeps = pieces.map(piece => sweep_of(piece))
  has_room = List.filled_by(
    sweeps.size,
    index => not any_other(
      sweeps.size,
      index,
      other => sweeps[index].hits(sweeps[other].held_back()),
    ),
  )

  List.filled_by(sweeps.size, index => {
    sweep = sweeps[index]
    is_walking = pieces[index].route.first()?.is_walking else false
    unhindered = if is_walking { Progress.moved } else { Progress.still }
    if sweep.path.from == sweep.path.to { return unhindered }

    collides = any_other(sweeps.size, index, other => has_room[other] and sweep.hits(sweeps[other]))
    if has_room[index] and not collides { unhindered } else { Progress.blocked }
  })
}

fn any_other(count: Int, index: Int, holds: fn(Int) -> Bool) -> Bool {
  for other in 0..count {
    if other != index and holds(other) { return true }
  }

  false
}
