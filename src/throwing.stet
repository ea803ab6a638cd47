// One instant's sight checks and throws. Every throw is decided before any of them lands.
import ./body { Spot }
import ./geometry { is_within }
import ./movement { Progress }
import ./piece { Piece }
import ./sight { Scene, current_edition }
import ./tabletop { Obstacle }

// A figure throws once its aim reaches this. It gains 2 for each step that it has a target in sight
// and in range, or 1 if it's moving.
const aim_to_throw = 8

// After a throw, it can't aim for this long.
const steps_to_pack = 15

// `viewer` and `target` are positions in the list of pieces.
pub data Sighting { viewer: Size, target: Size, spot: Spot }
pub data Throw { thrower: Size, target: Size, spot: Spot, is_hit: Bool }
pub data Exchange { sightings: List<Sighting>, throws: List<Throw> }

pub fn exchange(edit pieces: List<Piece>, progress: [Progress], obstacles: [Obstacle]) -> Exchange {
  require progress.size == pieces.size
  spec before = (old pieces)
  claim are_fair_sightings(result.sightings, before, scene_of(before, obstacles))
  claim are_fair_throws(result, before, progress, scene_of(before, obstacles))
  claim all_land(result.throws, before, pieces)
  claim all_take_aim(result.sightings, before, progress, pieces)

  scene = scene_of(pieces, obstacles)
  sightings = look_around(pieces, scene)
  in_range = sightings.filter(seen => is_in_range(pieces[seen.viewer], pieces[seen.target]))
  throws = decide_throws(pieces, progress, in_range, scene)
  for index in 0..pieces.size {
    invariant pieces.size == before.size
      and every later in index..pieces.size { pieces[later] == before[later] }
    invariant every done in 0..index {
      takes_aim(
        before[done],
        progress[done],
        sights_a_target(done, sightings, before),
        pieces[done],
      )
    }

    has_target = in_range.any(seen => seen.viewer == index)
    prove has_target == sights_a_target(index, sightings, before)
    work_arm(edit pieces[index], progress[index], has_target)
    pieces[index].hits += throws.count(throw => throw.is_hit and throw.target == index)
  }

  Exchange { sightings, throws }
}

// Each figure sights just those enemies that show to it.
pub spec fn are_fair_sightings(sightings: [Sighting], pieces: [Piece], scene: Scene) -> Bool {
  (every seen in sightings {
    is_fair_sighting(seen.viewer, seen.target, seen.spot, pieces, scene)
  })
    and every viewer in 0..pieces.size {
      every target in 0..pieces.size {
        is_sighted_if_shown(viewer, target, sightings, pieces, scene)
      }
    }
}

spec fn is_sighted_if_shown(
  viewer: Int,
  target: Int,
  sightings: [Sighting],
  pieces: [Piece],
  scene: Scene,
) -> Bool {
  require 0 <= viewer < pieces.size and 0 <= target < pieces.size

  pieces[viewer].side == pieces[target].side
    or scene.glimpse(pieces[viewer].body, pieces[target].body) is none
    or any seen in sightings { seen.viewer == viewer and seen.target == target }
}

// A figure throws just if it's ready and has sighted an enemy in range, and then only once. None of
// that depends on what's thrown at it at this instant.
pub spec fn are_fair_throws(
  exchange: Exchange,
  pieces: [Piece],
  progress: [Progress],
  scene: Scene,
) -> Bool {
  progress.size == pieces.size
    and (every throw in exchange.throws { is_from(throw, exchange.sightings) })
    and (every throw in exchange.throws {
      is_fair_throw(throw, pieces, scene)
        and is_ready(pieces[throw.thrower], progress[throw.thrower])
    })
    and are_by_different_figures(exchange.throws)
    and every seen in exchange.sightings {
      if seen.viewer < pieces.size
          and seen.target < pieces.size
          and is_in_range(pieces[seen.viewer], pieces[seen.target])
          and is_ready(pieces[seen.viewer], progress[seen.viewer]) {
        exchange.throws.any(throw => throw.thrower == seen.viewer)
      }
    }
}

pub spec fn is_fair_throw(throw: Throw, pieces: [Piece], scene: Scene) -> Bool {
  is_fair_sighting(throw.thrower, throw.target, throw.spot, pieces, scene)
    and is_in_range(pieces[throw.thrower], pieces[throw.target])
    and is_settled_by_cover(throw, pieces, scene)
}

spec fn is_settled_by_cover(throw: Throw, pieces: [Piece], scene: Scene) -> Bool {
  thrower = pieces.get(throw.thrower)?.body else return false
  target = pieces.get(throw.target)?.body else return false
  if scene.exposure(thrower, target) returns percent {
    throw.is_hit
      == (100 * thrower.stance.at.distance(target.stance.at) <= thrower.figure.range * percent)
  }
}

spec fn are_by_different_figures(throws: [Throw]) -> Bool {
  every later in 0..throws.size {
    every earlier in 0..later { throws[earlier].thrower != throws[later].thrower }
  }
}

// Every hit counts, and nobody is moved.
pub spec fn all_land(throws: [Throw], before: [Piece], after: [Piece]) -> Bool {
  after.size == before.size and every index in 0..after.size {
    after[index].hits
        == before[index].hits + throws.count(throw => throw.is_hit and throw.target == index)
      and after[index].side == before[index].side
      and after[index].number == before[index].number
      and after[index].body == before[index].body
      and after[index].route == before[index].route
  }
}

// Aim and packing go by what a figure sights and how it moves, so no hit sets them back.
pub spec fn all_take_aim(
  sightings: [Sighting],
  before: [Piece],
  progress: [Progress],
  after: [Piece],
) -> Bool {
  after.size == before.size and progress.size == before.size and every index in 0..after.size {
    takes_aim(
      before[index],
      progress[index],
      sights_a_target(index, sightings, before),
      after[index],
    )
  }
}

spec fn sights_a_target(index: Int, sightings: [Sighting], pieces: [Piece]) -> Bool {
  viewer = pieces.get(index) else return false
  any seen in sightings {
    seen.viewer == index and seen.target < pieces.size and is_in_range(viewer, pieces[seen.target])
  }
}

spec fn takes_aim(before: Piece, progress: Progress, has_target: Bool, after: Piece) -> Bool {
  if before.packing > 0 {
    return after.packing == before.packing - 1 and after.aim == before.aim
  }

  aim = if has_target {
    before.aim + if progress is :moved { 1 } else { 2 }
  } else {
    0
  }

  if aim >= 8 {
    after.aim == 0 and after.packing == 15
  } else {
    after.aim == aim and after.packing == 0
  }
}

pub spec fn is_fair_sighting(
  viewer: Int,
  target: Int,
  spot: Spot,
  pieces: [Piece],
  scene: Scene,
) -> Bool {
  0 <= viewer < pieces.size
    and 0 <= target < pieces.size
    and pieces[viewer].side != pieces[target].side
    and scene.is_visible(spot, pieces[viewer].body, pieces[target].body)
}

// The scene has every obstacle and each figure's every cylinder, and nothing else. It goes by
// today's rules of sight.
pub spec fn is_scene_of(scene: Scene, pieces: [Piece], obstacles: [Obstacle]) -> Bool {
  scene.obstacles == obstacles
    and scene.edition == current_edition
    and (every piece in pieces {
      every index in 0..piece.body.stack().size {
        any solid in scene.solids { piece.body.has_solid(index, solid) }
      }
    })
    and every solid in scene.solids {
      any piece in pieces {
        any index in 0..piece.body.stack().size { piece.body.has_solid(index, solid) }
      }
    }
}

pub fn scene_of(pieces: [Piece], obstacles: [Obstacle]) -> Scene {
  claim is_scene_of(result, pieces, obstacles)

  Scene(obstacles, pieces.map(piece => piece.body))
}

fn look_around(pieces: [Piece], scene: Scene) -> List<Sighting> {
  claim are_fair_sightings(result, pieces, scene)

  var sightings = List<Sighting>()
  for viewer, one in pieces {
    invariant every done in 0..viewer {
      every target in 0..pieces.size { is_sighted_if_shown(done, target, sightings, pieces, scene) }
    }

    for target, other in pieces {
      invariant every seen in sightings {
        is_fair_sighting(seen.viewer, seen.target, seen.spot, pieces, scene)
      }

      invariant every done in 0..target {
        is_sighted_if_shown(viewer, done, sightings, pieces, scene)
      }

      if one.side != other.side and scene.glimpse(one.body, other.body) is some(spot) {
        sightings.push(Sighting { viewer, target, spot })
      }
    }
  }

  sightings
}

fn distance(thrower: Piece, target: Piece) -> Int {
  thrower.body.stance.at.distance(target.body.stance.at)
}

fn is_in_range(thrower: Piece, target: Piece) -> Bool {
  claim result
    == is_within(thrower.body.stance.at, target.body.stance.at, thrower.body.figure.range)

  distance(thrower, target) <= thrower.body.figure.range
}

fn aim_gained(progress: Progress) -> Int {
  if progress is :moved { 1 } else { 2 }
}

fn is_ready(piece: Piece, progress: Progress) -> Bool {
  piece.packing == 0 and piece.aim + aim_gained(progress) >= aim_to_throw
}

fn work_arm(edit piece: Piece, progress: Progress, has_target: Bool) {
  if piece.packing > 0 {
    piece.packing -= 1
  } else if not has_target {
    piece.aim = 0
  } else if is_ready(piece, progress) {
    piece.aim = 0
    piece.packing = steps_to_pack
  } else {
    piece.aim += aim_gained(progress)
  }
}

fn decide_throws(
  pieces: [Piece],
  progress: [Progress],
  in_range: [Sighting],
  scene: Scene,
) -> List<Throw> {
  proved require progress.size == pieces.size
  claim every throw in result {
    is_from(throw, in_range) and is_settled_by_cover(throw, pieces, scene)
  }

  claim every throw in result {
    throw.thrower < pieces.size and is_ready(pieces[throw.thrower], progress[throw.thrower])
  }

  claim are_by_different_figures(result)
  claim every seen in in_range {
    if seen.viewer < pieces.size
        and seen.viewer < progress.size
        and is_ready(pieces[seen.viewer], progress[seen.viewer]) {
      result.any(throw => throw.thrower == seen.viewer)
    }
  }

  var throws = List<Throw>()
  for index, piece in pieces {
    invariant every throw in throws { throw.thrower < index }

    if not is_ready(piece, progress[index]) { continue }
    if best_throw(index, in_range, pieces, scene) is some(throw) { throws.push(throw) }
  }

  throws
}

spec fn is_from(throw: Throw, sightings: [Sighting]) -> Bool {
  sightings.has(Sighting { viewer: throw.thrower, target: throw.target, spot: throw.spot })
}

// It prefers a target that it would hit, then the nearest, and then the first in the other squad.
fn best_throw(thrower: Size, in_range: [Sighting], pieces: [Piece], scene: Scene) -> Throw? {
  claim (result is not none) == in_range.any(seen => seen.viewer == thrower)
  claim if result is some(throw) { throw.thrower == thrower and is_from(throw, in_range) }
  claim if result is some(throw) { is_settled_by_cover(throw, pieces, scene) }

  from = pieces[thrower]
  choices = in_range.filter(seen => seen.viewer == thrower).map(seen => Throw {
    thrower,
    target: seen.target,
    spot: seen.spot,
    is_hit: would_hit(from, pieces[seen.target], scene),
  })

  choices.min_by(
    throw => (not throw.is_hit, distance(from, pieces[throw.target]), pieces[throw.target].number)
  )
}

// Cover shortens the range at which a throw hits, in proportion to how much of the target it hides.
fn would_hit(thrower: Piece, target: Piece, scene: Scene) -> Bool {
  100 * distance(thrower, target)
    <= thrower.body.figure.range * scene.exposure(thrower.body, target.body)
}
