// One instant's sight checks and throws. Every throw is decided before any of them lands.
import ./body { Spot }
import ./geometry { is_within }
import ./movement { Progress }
import ./piece { Piece }
import ./sight { Scene }
import ./tabletop { Obstacle }

// A figure throws once its aim reaches this. It gains 2 for each step that it has a target in sight
// and in range, or 1 if it's moving.
const aim_to_throw = 8

// After a throw, it can't aim for this long.
const steps_to_pack = 15

// `viewer` and `target` are positions in the list of pieces.
pub data Sighting { viewer: Size, target: Size, spot: Spot }
pub data Throw { thrower: Size, target: Size, spot: Spot, is_hit: Bool }
pub data Exchange { sightings: List<Sighting>, throws: List<Throw> }

pub fn exchange(edit pieces: List<Piece>, progress: [Progress], obstacles: [Obstacle]) -> Exchange {
  require progress.size == pieces.size
  spec before = (old pieces)
  claim every seen in result.sightings {
    is_fair_sighting(seen.viewer, seen.target, seen.spot, before, scene_of(before, obstacles))
  }

  claim every throw in result.throws {
    is_fair_sighting(throw.thrower, throw.target, throw.spot, before, scene_of(before, obstacles))
  }

  claim every throw in result.throws { is_in_range(before[throw.thrower], before[throw.target]) }

  // A figure that's ready throws, whatever hits it at this instant, and every hit counts.
  claim every seen in result.sightings {
    if is_in_range(before[seen.viewer], before[seen.target])
        and is_ready(before[seen.viewer], progress[seen.viewer]) {
      result.throws.any(throw => throw.thrower == seen.viewer)
    }
  }

  claim pieces.size == before.size
  claim every index in 0..pieces.size {
    pieces[index].hits
        == before[index].hits + result.throws.count(throw => throw.is_hit and throw.target == index)
      and pieces[index].body == before[index].body
      and pieces[index].route == before[index].route
  }

  scene = scene_of(pieces, obstacles)
  sightings = look_around(pieces, scene)
  in_range = sightings.filter(seen => is_in_range(pieces[seen.viewer], pieces[seen.target]))
  throws = decide_throws(pieces, progress, in_range, scene)
  for index in 0..pieces.size {
    work_arm(
      edit pieces[index],
      progress[index],
      has_target: in_range.any(seen => seen.viewer == index),
    )
    pieces[index].hits += throws.count(throw => throw.is_hit and throw.target == index)
  }

  Exchange { sightings, throws }
}

spec fn is_fair_sighting(
  viewer: Int,
  target: Int,
  spot: Spot,
  pieces: [Piece],
  scene: Scene,
) -> Bool {
  0 <= viewer < pieces.size
    and 0 <= target < pieces.size
    and pieces[viewer].side != pieces[target].side
    and scene.is_visible(spot, pieces[viewer].body, pieces[target].body)
}

fn scene_of(pieces: [Piece], obstacles: [Obstacle]) -> Scene {
  claim result.obstacles == obstacles
  claim every piece in pieces {
    every solid in piece.body.solids() { result.solids.has(solid) }
  }

  Scene(obstacles, pieces.map(piece => piece.body))
}

fn look_around(pieces: [Piece], scene: Scene) -> List<Sighting> {
  claim every seen in result {
    is_fair_sighting(seen.viewer, seen.target, seen.spot, pieces, scene)
  }

  var sightings = List<Sighting>()
  for viewer, one in pieces {
    for target, other in pieces {
      if one.side != other.side and scene.glimpse(one.body, other.body) is some(spot) {
        sightings.push(Sighting { viewer, target, spot })
      }
    }
  }

  sightings
}

fn distance(thrower: Piece, target: Piece) -> Int {
  thrower.body.stance.at.distance(target.body.stance.at)
}

fn is_in_range(thrower: Piece, target: Piece) -> Bool {
  distance(thrower, target) <= thrower.body.figure.range
}

fn aim_gained(progress: Progress) -> Int {
  if progress is :moved { 1 } else { 2 }
}

fn is_ready(piece: Piece, progress: Progress) -> Bool {
  piece.packing == 0 and piece.aim + aim_gained(progress) >= aim_to_throw
}

fn work_arm(edit piece: Piece, progress: Progress, has_target: Bool) {
  if piece.packing > 0 {
    piece.packing -= 1
  } else if not has_target {
    piece.aim = 0
  } else if is_ready(piece, progress) {
    piece.aim = 0
    piece.packing = steps_to_pack
  } else {
    piece.aim += aim_gained(progress)
  }
}

fn decide_throws(
  pieces: [Piece],
  progress: [Progress],
  in_range: [Sighting],
  scene: Scene,
) -> List<Throw> {
  claim every throw in result { is_from(throw, in_range) }
  claim every seen in in_range {
    if seen.viewer < pieces.size
        and seen.viewer < progress.size
        and is_ready(pieces[seen.viewer], progress[seen.viewer]) {
      result.any(throw => throw.thrower == seen.viewer)
    }
  }

  var throws = List<Throw>()
  for index, piece in pieces {
    if not is_ready(piece, progress[index]) { continue }
    if best_throw(index, in_range, pieces, scene) is some(throw) { throws.push(throw) }
  }

  throws
}

spec fn is_from(throw: Throw, sightings: [Sighting]) -> Bool {
  sightings.has(Sighting { viewer: throw.thrower, target: throw.target, spot: throw.spot })
}

// It prefers a target that it would hit, then the nearest, and then the first in the other squad.
fn best_throw(thrower: Size, in_range: [Sighting], pieces: [Piece], scene: Scene) -> Throw? {
  claim (result is not none) == in_range.any(seen => seen.viewer == thrower)
  claim if result is some(throw) { throw.thrower == thrower and is_from(throw, in_range) }

  from = pieces[thrower]
  choices = in_range.filter(seen => seen.viewer == thrower).map(seen => Throw {
    thrower,
    target: seen.target,
    spot: seen.spot,
    is_hit: would_hit(from, pieces[seen.target], scene),
  })

  choices.min_by(
    throw => (not throw.is_hit, distance(from, pieces[throw.target]), pieces[throw.target].number)
  )
}

// Cover shortens the range at which a throw hits, in proportion to how much of the target it hides.
fn would_hit(thrower: Piece, target: Piece, scene: Scene) -> Bool {
  100 * distance(thrower, target)
    <= thrower.body.figure.range * scene.exposure(thrower.body, target.body)
}
