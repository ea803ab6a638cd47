// What one figure can see of another. A sight line runs from the viewer's eyes to a spot on the
// target, and is blocked by any wall, hedge or third figure that it so much as touches.
part sight_proofs

import ./body { Bearing, Body, Heading, Solid, Spot, heading, unit }
import ./geometry {
  Point, Segment, Stretch, Vector, between, in_circle_at, meet_at, stretch_between,
}
import ./tabletop { Obstacle }

// Everything on the tabletop at one instant.
pub data Scene { obstacles: List<Obstacle>, solids: List<Solid> }

pub fn Scene.new(obstacles: [Obstacle], bodies: [Body]) -> Scene {
  Scene { obstacles: copy obstacles, solids: bodies.flat_map(body => body.solids()) }
}

// Returns a spot on the target that the viewer can see.
pub fn Scene.glimpse(self, viewer: Body, target: Body) -> Spot? {
  claim if result is some(spot) { @is_visible(spot, viewer, target) }
  claim (result is none)
    == every solid in target.solids() { @hides_all(surface(solid), viewer, target) }

  eyes = viewer.eyes()
  var suspect: Blocker? = none
  for solid in reverse target.solids() {
    invariant @could_block(suspect, eyes.at, target.stance.at)

    spots = surface(solid)
    for tried, spot in spots {
      invariant @hides_all(spots[..tried], viewer, target)

      if @shows(eyes, viewer.stance.watch, solid, spot, edit suspect) { return spot }
    }
  }

  none
}

// Returns how much of the target the viewer can see, in percent and rounded up. Each cylinder
// counts by the area of its outline.
pub fn Scene.exposure(self, viewer: Body, target: Body) -> Int {
  spec outline = target.solids().sum(solid => outline_of(solid) * 96)
  spec visible =
    target.solids().sum(solid => outline_of(solid) * @count_visible(surface(solid), viewer, target))
  claim (result - 1) * outline < 100 * visible <= result * outline
  claim 0 <= result <= 100

  // Rounding never turns full cover into some, or some into full.
  claim (result == 0)
    == every solid in target.solids() { @hides_all(surface(solid), viewer, target) }

  var suspect: Blocker? = none
  var seen = 0, whole = 0
  solids = target.solids()
  for index, solid in solids {
    invariant @could_block(suspect, viewer.stance.at, target.stance.at) and 0 <= seen <= whole
    invariant (seen == 0)
      == every below in 0..index { @count_visible(surface(solids[below]), viewer, target) == 0 }
    invariant whole == solids[..index].sum(each => outline_of(each) * 96)
    invariant seen == solids[..index].sum(
      each => outline_of(each) * @count_visible(surface(each), viewer, target)
    )

    (spots, area) = (surface(solid), solid.radius * (solid.top - solid.bottom))
    shown = @count_shown(spots, solid, viewer, target, edit suspect)
    seen += area * shown
    whole += area * spots.size
  }

  (100 * seen).ceil_div(whole)
}

fn Scene.count_shown(
  self,
  spots: [Spot],
  part: Solid,
  viewer: Body,
  target: Body,
  edit suspect: Blocker?,
) -> Int {
  proved require part.center == target.stance.at
  proved require every spot in spots { part.holds(spot) and target.holds(spot) }
  proved require @could_block(suspect, viewer.stance.at, target.stance.at)
  claim @could_block(suspect, viewer.stance.at, target.stance.at)
  claim result == @count_visible(spots, viewer, target)

  eyes = viewer.eyes()
  var shown = 0
  for tried, spot in spots {
    invariant shown == spots[..tried].count(each => @is_visible(each, viewer, target))

    if @shows(eyes, viewer.stance.watch, part, spot, edit suspect) { shown += 1 }
  }

  shown
}

const rings = 4
const degrees_between_spots = 15

// Some headings are rounded up, which could put a spot outside its cylinder. These aren't.
type Outward = Heading where it.x * it.x + it.y * it.y <= unit * unit

type Ring = List<Outward> where it.size == 360 / degrees_between_spots

const around: Ring = List.filled_by(
  360 / degrees_between_spots,
  index => Outward(heading(index * degrees_between_spots)),
)

// The spots that sight lines are tried to: rings around the cylinder, from its top down.
fn surface(solid: Solid) -> List<Spot> {
  claim result.size == 96
  claim every spot in result { solid.holds(spot) }

  var spots = List<Spot>()
  for index, outward in around {
    invariant spots.size == index * rings
    invariant every spot in spots { solid.holds(spot) }

    proof rim_is_inside(outward, solid.radius)
    at = Point {
      x: solid.center.x + outward.x * solid.radius / unit,
      y: solid.center.y + outward.y * solid.radius / unit,
    }

    for ring in 0..rings {
      spots.push(Spot { at, z: solid.top - (solid.top - solid.bottom) * ring / rings })
    }
  }

  spots
}

type Blocker = obstacle(Obstacle) | solid(Solid)

// `suspect` is what hid the spot before. It usually hides this one too, so it's tried first.
fn Scene.shows(
  self,
  eyes: Spot,
  watch: Bearing,
  part: Solid,
  spot: Spot,
  edit suspect: Blocker?,
) -> Bool {
  proved require @could_block(suspect, eyes.at, part.center)
  claim @could_block(suspect, eyes.at, part.center)
  claim result
    == (part.holds(spot)
      and is_in_view(eyes.at, watch, spot.at)
      and @is_clear(eyes, spot, part.center))

  proof hiding_is_exact(eyes, spot)
  if not is_in_view(eyes.at, watch, spot.at) { return false }
  if suspect is some(:obstacle(obstacle)) and obstacle_hides(obstacle, eyes, spot) { return false }
  if suspect is some(:solid(solid)) and solid_hides(solid, eyes, spot) { return false }

  suspect = @blocker(eyes, spot, part.center)
  suspect is none and part.contains(spot)
}

fn Scene.blocker(self, eyes: Spot, spot: Spot, target: Point) -> Blocker? {
  claim (result is none) == @is_clear(eyes, spot, target)
  claim @could_block(result, eyes.at, target)

  proof hiding_is_exact(eyes, spot)
  for obstacle in @obstacles {
    if obstacle_hides(obstacle, eyes, spot) { return :obstacle(obstacle) }
  }

  // No two figures share a center, so that picks out the viewer's and the target's own cylinders.
  // The target's don't count, since a line that meets one has reached the target.
  for solid in @solids {
    if solid.center != eyes.at and solid.center != target and solid_hides(solid, eyes, spot) {
      return :solid(solid)
    }
  }

  none
}

// A figure sees 60 degrees to either side of where it watches, and the cosine of that is a half.
fn is_in_view(from: Point, watch: Bearing, to: Point) -> Bool {
  (forward, offset) = (heading(watch), from.toward(to))
  ahead = forward.dot(offset)
  ahead > 0 and 4 * ahead * ahead >= forward.dot(forward) * offset.dot(offset)
}

// A turn spends most of its time here and in `solid_hides`, so they and their helpers are inline.
inline fn obstacle_hides(obstacle: Obstacle, eyes: Spot, spot: Spot) -> Bool {
  match Segment { from: eyes.at, to: spot.at }.contact(obstacle.line()) {
    some(:crossing(part, whole)) => dips_to(obstacle.height, eyes, spot, part, whole)
    some(:overlap(shared)) =>
      dips_to(obstacle.height, eyes, spot, lower_end(shared, eyes, spot), shared.whole)
    none => false
  }
}

// Returns whether the sight line is at or below this height, `part / whole` of the way along.
inline fn dips_to(height: Int, eyes: Spot, spot: Spot, part: Int, whole: Int) -> Bool {
  eyes.z * whole + (spot.z - eyes.z) * part <= height * whole
}

fn lower_end(stretch: Stretch, eyes: Spot, spot: Spot) -> Int {
  if eyes.z <= spot.z { stretch.low } else { stretch.high }
}

inline fn solid_hides(solid: Solid, eyes: Spot, spot: Spot) -> Bool {
  level = stretch_between(solid.bottom, solid.top, eyes.z, spot.z) else return false
  Segment { from: eyes.at, to: spot.at }.comes_within(solid.radius, solid.center, level)
}
