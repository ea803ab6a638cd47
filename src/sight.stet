// What one figure can see of another. A sight line runs from the viewer's eyes to a spot on the
// target, and is blocked by any wall, hedge or third figure that it so much as touches, except for
// a hedge that the viewer's center is on.
part sight_proofs

import ./body { Bearing, Body, Heading, Solid, Spot, heading, unit }
import ./geometry {
  Point, Segment, Stretch, Vector, between, in_circle_at, meet_at, stretch_between,
}
import ./outline { Strip, microns, strip_count, strip_of }
import ./tabletop { Obstacle }

// The rules of sight. A turn's report goes by the edition that the turn was played by, so a change
// to sight or cover needs a new row, and a column that leaves the old rows as they were.
// `sees_out_of_hedges` is whether a hedge hides nothing from a figure that's on it. `rings` is how
// many rings of spots a cylinder has, from its top down, so the fifth is on its bottom edge.
pub table Edition | sees_out_of_hedges: Bool | rings: Int {
  first           | false                    | 4
  second          | true                     | 5
}

pub const current_edition = Edition.second

// Everything on the tabletop at one instant.
pub data Scene { obstacles: List<Obstacle>, solids: List<Solid>, edition: Edition }

pub fn Scene.new(
  obstacles: [Obstacle],
  bodies: [Body],
  edition: Edition = current_edition,
) -> Scene {
  Scene { obstacles: copy obstacles, solids: bodies.flat_map(body => body.solids()), edition }
}

// Returns a spot of the target that the viewer can see: its eyes, or else one on its surface.
pub fn Scene.glimpse(self, viewer: Body, target: Body) -> Spot? {
  claim if result is some(spot) { @is_visible(spot, viewer, target) }
  claim (result is none) == @hides(target, viewer)

  (eyes, their_eyes) = (viewer.eyes(), target.eyes())
  if is_in_view(eyes.at, viewer.stance.watch, their_eyes.at)
      and @blocker(eyes, their_eyes, target.stance.at) is none {
    return their_eyes
  }

  var suspect: Blocker? = none
  for solid in reverse target.solids() {
    invariant @could_block(suspect, eyes.at, target.stance.at)

    spots = surface(solid, @edition)
    for tried, spot in spots {
      invariant @hides_all(spots[..tried], viewer, target)

      if @shows(eyes, viewer.stance.watch, solid, spot, edit suspect) { return spot }
    }
  }

  none
}

// Returns how much of the target the viewer can see, in percent. That's the share of its outline,
// but a figure can also be seen by a sliver, or by its top or its underside.
pub fn Scene.exposure(self, viewer: Body, target: Body) -> Int {
  claim 0 <= result <= 100
  claim if result == 0 { @hides(target, viewer) }
  claim if @outline_share(viewer, target) returns share {
    result == if @hides(target, viewer) { share } else { max(share, 1) }
  }

  share = @outline_share(viewer, target)
  if share == 0 and @glimpse(viewer, target) is not none { 1 } else { share }
}

// Returns whether the obstacle counts for a viewer there, both for sight lines and for the share.
fn Scene.can_hide(self, obstacle: Obstacle, viewer: Point) -> Bool {
  claim result == not @is_underfoot(obstacle, viewer)

  not (@edition.sees_out_of_hedges and obstacle.kind is :hedge and obstacle.line().contains(viewer))
}

// Lists the obstacles that count. That pays for a share, which tries each on hundreds of strips,
// but it would make a turn half as slow again if every sight line did it.
fn Scene.cover_from(self, viewer: Point) -> List<Obstacle> {
  claim every obstacle: Obstacle {
    result.has(obstacle) == (@obstacles.has(obstacle) and not @is_underfoot(obstacle, viewer))
  }

  @obstacles.filter(obstacle => @can_hide(obstacle, viewer))
}

// Returns the percent of the target's outline that's exposed, rounded up.
fn Scene.outline_share(self, viewer: Body, target: Body) -> Int {
  // Each cylinder counts by its width, and by the microns in its 64 strips.
  spec outline = target.solids().sum(solid => solid.radius * (solid.top - solid.bottom) * 64_000)
  spec exposed = target.solids().sum(solid => {
    solid.radius * @exposed_strips(solid, viewer, @cover_from(viewer.stance.at))
  })

  claim (result - 1) * outline < 100 * exposed <= result * outline
  claim 0 <= result <= 100

  var seen = 0, whole = 0
  (solids, cover) = (target.solids(), @cover_from(viewer.stance.at))
  for index, solid in solids {
    invariant 0 <= seen <= whole
    invariant seen
      == solids[..index].sum(each => each.radius * @exposed_strips(each, viewer, cover))

    seen += solid.radius * @exposed_strips(solid, viewer, cover)
    whole += solid.radius * strips_height(solid)
  }

  (100 * seen).ceil_div(whole)
}

// The heights of all the cylinder's strips, added up.
fn strips_height(part: Solid) -> Int { strip_count * (part.top - part.bottom) * microns }

fn Scene.exposed_strips(self, part: Solid, viewer: Body, cover: [Obstacle]) -> Int {
  claim result
    == range_list(0, strip_count).sum(index => @exposed_height(part, index, viewer, cover))
  claim 0 <= result <= strips_height(part)

  var total = 0
  for index in 0..strip_count {
    invariant 0 <= total <= index * (part.top - part.bottom) * microns

    total += @exposed_height(part, index, viewer, cover)
  }

  total
}

// Walls and hedges cut a strip at their exact height. What's left of it is out of view, or behind
// another figure, if one spot on it is.
fn Scene.exposed_height(self, part: Solid, index: Int, viewer: Body, cover: [Obstacle]) -> Int {
  claim 0 <= result <= (part.top - part.bottom) * microns
  claim @is_exposed_height(result, part, index, viewer, cover)

  eyes = viewer.eyes()
  prove eyes == eyes_of(viewer)
  strip = strip_of(part, eyes.at, index)
  shown = strip.height_shown(part, eyes, cover)
  spot = spot_on(strip, index, part, shown)
  proof hiding_is_exact(eyes, spot)
  if shown == 0 or not is_in_view(eyes.at, viewer.stance.watch, spot.at) { return 0 }
  if @figure_between(eyes, spot, part.center) is none { shown } else { 0 }
}

const levels = 8

// From strip to strip, the spots step down through the height that's shown.
fn spot_on(strip: Strip, index: Int, part: Solid, shown: Int) -> Spot {
  depth = shown * (2 * (index % levels) + 1) / (2 * levels)
  Spot { at: strip.rounded_toward(part.center), z: part.top - depth / microns }
}

const bands = 4
const degrees_between_spots = 15

// Some headings are rounded up, which could put a spot outside its cylinder. These aren't.
type Outward = Heading where it.x * it.x + it.y * it.y <= unit * unit

type Ring = List<Outward> where it.size == 360 / degrees_between_spots

const around: Ring = List.filled_by(
  360 / degrees_between_spots,
  index => Outward(heading(index * degrees_between_spots)),
)

// The spots that sight lines are tried to: rings around the cylinder, from its top down, at the
// edges of equal bands.
fn surface(solid: Solid, edition: Edition) -> List<Spot> {
  claim result.size == if edition is :first { 96 } else { 120 }
  claim every spot in result { solid.holds(spot) }

  rings = edition.rings
  var spots = List<Spot>()
  for index, outward in around {
    invariant spots.size == index * rings
    invariant every spot in spots { solid.holds(spot) }

    proof rim_is_inside(outward, solid.radius)
    at = Point {
      x: solid.center.x + outward.x * solid.radius / unit,
      y: solid.center.y + outward.y * solid.radius / unit,
    }

    for ring in 0..rings {
      spots.push(Spot { at, z: solid.top - (solid.top - solid.bottom) * ring / bands })
    }
  }

  spots
}

type Blocker = obstacle(Obstacle) | solid(Solid)

// `suspect` is what hid the spot before. It usually hides this one too, so it's tried first.
fn Scene.shows(
  self,
  eyes: Spot,
  watch: Bearing,
  part: Solid,
  spot: Spot,
  edit suspect: Blocker?,
) -> Bool {
  proved require @could_block(suspect, eyes.at, part.center)
  claim @could_block(suspect, eyes.at, part.center)
  claim result
    == (part.holds(spot)
      and is_in_view(eyes.at, watch, spot.at)
      and @is_clear(eyes, spot, part.center))

  proof hiding_is_exact(eyes, spot)
  if not is_in_view(eyes.at, watch, spot.at) { return false }
  if suspect is some(:obstacle(obstacle)) and obstacle_hides(obstacle, eyes, spot) { return false }
  if suspect is some(:solid(solid)) and solid_hides(solid, eyes, spot) { return false }

  suspect = @blocker(eyes, spot, part.center)
  suspect is none and part.contains(spot)
}

fn Scene.blocker(self, eyes: Spot, spot: Spot, target: Point) -> Blocker? {
  claim (result is none) == @is_clear(eyes, spot, target)
  claim @could_block(result, eyes.at, target)

  proof hiding_is_exact(eyes, spot)
  for obstacle in @obstacles {
    if obstacle_hides(obstacle, eyes, spot) and @can_hide(obstacle, eyes.at) {
      return :obstacle(obstacle)
    }
  }

  :solid(try @figure_between(eyes, spot, target))
}

// No two figures share a center, so that picks out the viewer's and the target's own cylinders. The
// target's don't count, since a line that meets one has reached the target.
inline fn Scene.figure_between(self, eyes: Spot, spot: Spot, target: Point) -> Solid? {
  for solid in @solids {
    if solid.center != eyes.at and solid.center != target and solid_hides(solid, eyes, spot) {
      return solid
    }
  }

  none
}

// A figure sees 60 degrees to either side of where it watches, and the cosine of that is a half.
fn is_in_view(from: Point, watch: Bearing, to: Point) -> Bool {
  (forward, offset) = (heading(watch), from.toward(to))
  ahead = forward.dot(offset)
  ahead > 0 and 4 * ahead * ahead >= forward.dot(forward) * offset.dot(offset)
}

// A turn spends most of its time here and in `solid_hides`, so they and their helpers are inline.
inline fn obstacle_hides(obstacle: Obstacle, eyes: Spot, spot: Spot) -> Bool {
  match Segment { from: eyes.at, to: spot.at }.contact(obstacle.line()) {
    some(:crossing(part, whole)) => dips_to(obstacle.height, eyes, spot, part, whole)
    some(:overlap(shared)) =>
      dips_to(obstacle.height, eyes, spot, lower_end(shared, eyes, spot), shared.whole)
    none => false
  }
}

// Returns whether the sight line is at or below this height, `part / whole` of the way along.
inline fn dips_to(height: Int, eyes: Spot, spot: Spot, part: Int, whole: Int) -> Bool {
  eyes.z * whole + (spot.z - eyes.z) * part <= height * whole
}

fn lower_end(stretch: Stretch, eyes: Spot, spot: Spot) -> Int {
  if eyes.z <= spot.z { stretch.low } else { stretch.high }
}

inline fn solid_hides(solid: Solid, eyes: Spot, spot: Spot) -> Bool {
  level = stretch_between(solid.bottom, solid.top, eyes.z, spot.z) else return false
  Segment { from: eyes.at, to: spot.at }.comes_within(solid.radius, solid.center, level)
}
