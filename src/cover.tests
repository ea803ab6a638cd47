// Judges the exposed share against a figure's outline, as measured with floats.
import random { Rng }
import ./body { Body, Solid }
import ./drawn { draw_place_near }
import ./figure { Cylinder, Figure, Shape, max_cylinders, max_height }
import ./geometry { Point, Segment }
import ./samples { placed, point, post, scout }
import ./sight { Scene }
import ./tabletop { Obstacle }

// Seen from above, with the target's center at the origin and the viewer straight ahead of it.
data Place { aside: F64, ahead: F64 }

fn place_of(at: Point, viewer: Point, target: Point) -> Place {
  (to_viewer, offset) = (target.toward(viewer), target.toward(at))
  length = F64(to_viewer.dot(to_viewer)).sqrt()
  Place {
    aside: F64(offset.x * to_viewer.y - offset.y * to_viewer.x) / length,
    ahead: F64(offset.dot(to_viewer)) / length,
  }
}

// Returns the height up to which the obstacle hides the cylinder, this far to one side of its axis.
fn shadow(obstacle: Obstacle, viewer: Body, part: Solid, aside: F64) -> F64 {
  [eyes, from, to] = [viewer.stance.at, obstacle.from, obstacle.to].map(
    at => place_of(at, viewer.stance.at, part.center)
  ) else panic("there are three")

  // A hedge hides nothing from a viewer whose center is on it.
  (back, forth) = (viewer.stance.at.toward(obstacle.from), viewer.stance.at.toward(obstacle.to))
  if obstacle.kind is :hedge and back.cross(forth) == 0 and back.dot(forth) <= 0 { return 0.0 }

  // How far each end of the obstacle is to one side of the sight line.
  [first, last] = [from, to].map(end => end.aside - aside * (1.0 - end.ahead / eyes.ahead))
    else panic("there are two")
  if first * last > 0.0 or first == last { return 0.0 }

  along = first / (first - last)
  met = Place {
    aside: from.aside + (to.aside - from.aside) * along,
    ahead: from.ahead + (to.ahead - from.ahead) * along,
  }

  (eye_height, height) = (F64(viewer.eyes().z), F64(obstacle.height))
  is_inside = met.aside.powi(2) + met.ahead.powi(2) < F64(part.radius).powi(2)
  if is_inside or met.ahead < 0.0 or met.ahead > eyes.ahead { return 0.0 }

  eye_height + (height - eye_height) * eyes.ahead / (eyes.ahead - met.ahead)
}

fn percent_shown(viewer: Body, target: Body, obstacles: [Obstacle]) -> F64 {
  var shown = 0.0, whole = 0.0
  for part in target.solids() {
    (radius, bottom, top) = (F64(part.radius), F64(part.bottom), F64(part.top))
    for column in 0..1_000 {
      aside = radius * ((F64(column) + 0.5) / 500.0 - 1.0)
      var hidden = bottom
      for obstacle in obstacles { hidden = max(hidden, shadow(obstacle, viewer, part, aside)) }
      shown += radius * max(top - hidden, 0.0)
      whole += radius * (top - bottom)
    }
  }

  100.0 * shown / whole
}

// They run from discs of 1 mm to towers.
fn draw_sculpt(edit rng: Rng) -> Figure {
  (widest, tallest) = ([3, 15, 50][rng.below(3)], [2, 20, 60, max_height][rng.below(4)])
  var cylinders = List<Cylinder>()
  for _ in 0..=rng.below(max_cylinders) {
    cylinders.push(Cylinder { radius: 2 + rng.below(widest - 1), height: 1 + rng.below(tallest) })
  }

  Figure { ..scout(), standing: Shape { cylinders, eye_height: 0 } }
}

// It crosses the line to the target at any angle, and is about as high as some part of the target
// looks from there. A third are so close that the target may stand in them.
fn draw_cover(edit rng: Rng, viewer: Body, target: Body) -> Obstacle {
  line = Segment { from: target.stance.at, to: viewer.stance.at }
  length = line.from.distance(line.to)
  ahead = rng.below(if rng.below(3) == 0 { target.figure.footprint() } else { length })
  middle = line.point_at(ahead, length)
  run = middle.toward(draw_place_near(edit rng, middle, 600))

  cut = rng.below(1 + target.figure.standing.cylinders.sum(cylinder => cylinder.height))
  height = cut + (viewer.eyes().z - cut) * ahead / length
  Obstacle {
    kind: :hedge,
    from: point(middle.x - run.x, middle.y - run.y - 1),
    to: point(middle.x + run.x, middle.y + run.y + 2),
    height: height.clamp(1, max_height),
  }
}

test "the share is within 3 points of the outline that shows, for any sculpt and any cover" (
  seed: u64,
) {
  var rng = random.new(seed)
  target = placed(draw_sculpt(edit rng), point(1_500, 1_500))
  at = draw_place_near(edit rng, target.stance.at, [200, 800][rng.below(2)])
  if at.distance(target.stance.at) < 100 { return }

  toward = at.toward(target.stance.at)
  watch = F64(toward.x).atan2(F64(toward.y)).to_degrees().to_int_clamped(-180, 180).floor_mod(360)
  viewer = placed(post(5, 1 + rng.below([40, max_height][rng.below(2)])), at, watch: watch)
  expect Scene([], [viewer, target]).exposure(viewer, target) == 100

  for _ in 0..10 {
    var obstacles = List<Obstacle>()
    for _ in 0..=rng.below(2) { obstacles.push(draw_cover(edit rng, viewer, target)) }

    scene = Scene(obstacles, [viewer, target])
    share = scene.exposure(viewer, target)
    expect (F64(share) - percent_shown(viewer, target, obstacles)).abs() <= 3.0
    if scene.glimpse(viewer, target) is not none { expect share >= 1 }
  }
}
