import random
import ./body { Pose }
import ./drawn { draw_place_near, draw_squad, draw_tabletop }
import ./figure { Cylinder, Figure, Height, Shape }
import ./samples { hedge, placed, point, post, scout, tree, wall }

fn sees(viewer: Body, target: Body, obstacles: [Obstacle] = [], others: List<Body> = []) -> Bool {
  Scene(obstacles, others + [viewer, target]).glimpse(viewer, target) is not none
}

fn exposure(viewer: Body, target: Body, obstacles: [Obstacle]) -> Int {
  Scene(obstacles, [viewer, target]).exposure(viewer, target)
}

fn across(y: geometry.Coordinate, height: Height) -> Obstacle {
  wall(point(0, y), point(600, y), height)
}

fn lookout(pose: Pose = :standing) -> Body { placed(scout(), point(300, 100), pose) }

fn quarry(pose: Pose = :standing) -> Body { placed(scout(), point(300, 300), pose, watch: 180) }

test "a low wall hides a figure that crouches, and only part of one that stands" {
  low_wall = across(285, 22)
  expect exposure(lookout(), quarry(), []) == 100
  expect exposure(lookout(), quarry(), [low_wall]) == 24
  expect not sees(lookout(), quarry(:crouching), [low_wall])
  expect not sees(quarry(:crouching), lookout(), [low_wall])
  expect exposure(quarry(), lookout(), [low_wall]) == 100
}

test "a hedge hides as a wall does" {
  expect not sees(lookout(), quarry(), [hedge(point(0, 200), point(600, 200), 40)])
}

test "a taller sculpt sees over a wall, and is seen over it" {
  giant = placed(post(radius: 10, height: 80), point(300, 100))
  expect not sees(lookout(), quarry(), [across(200, 40)])
  expect sees(giant, quarry(), [across(200, 40)]) and sees(quarry(), giant, [across(200, 40)])
}

test "a hat that shows over a wall gives away a figure that can't see over it" {
  shape = Shape {
    cylinders: [Cylinder { radius: 8, height: 30 }, Cylinder { radius: 3, height: 30 }],
    eye_height: 27,
  }

  wizard = placed(Figure { ..scout(), standing: shape }, point(300, 300), watch: 180)
  expect sees(lookout(), wizard, [across(200, 35)])
  expect not sees(wizard, lookout(), [across(200, 35)])
}

test "a sight line that grazes the top of a wall is blocked" {
  (viewer, target) = (placed(post(5, 30), point(300, 100)), placed(post(5, 30), point(300, 300)))
  expect sees(viewer, target, [across(200, 29)])
  expect not sees(viewer, target, [across(200, 30)])
}

test "a shoulder shows past the end of a wall" {
  expect sees(lookout(), quarry(), [wall(point(0, 285), point(305, 285), 60)])
  expect not sees(lookout(), quarry(), [wall(point(0, 285), point(308, 285), 60)])
}

test "eyes meet through a slit, unless the viewer looks away or something is in the line" {
  slit: List<Obstacle> = [
    wall(point(0, 250), point(305, 250), 60),
    wall(point(306, 250), point(600, 250), 60),
  ]

  target = placed(post(50, 29), point(312, 420))
  expect sees(lookout(), target, slit)
  expect not sees(placed(scout(), point(300, 100), watch: 63), target, slit)
  expect sees(lookout(), target, slit + [across(200, 28)])
  expect not sees(lookout(), target, slit + [hedge(point(0, 200), point(600, 200), 29)])
  expect not sees(lookout(), target, slit, others: [placed(post(4, 29), point(304, 200))])
}

test "nothing shows through the joint of two walls" {
  joint = point(300, 200)
  expect not sees(lookout(), quarry(), [
    wall(point(0, 150), joint, 60),
    wall(joint, point(600, 170), 60),
  ])
}

test "a wall that's seen end on only blocks the lines that dip to it" {
  (viewer, target) = (placed(post(5, 80), point(300, 100)), placed(post(2, 10), point(300, 300)))
  (short, long) =
    (wall(point(300, 120), point(300, 140), 20), wall(point(300, 120), point(300, 290), 20))
  expect not obstacle_hides(short, viewer.eyes(), target.eyes())
  expect obstacle_hides(long, viewer.eyes(), target.eyes())

  // It has no thickness, so it covers none of the outline.
  expect exposure(viewer, target, [short]) == 100 and exposure(viewer, target, [long]) == 100
}

test "a figure sees 60 degrees to either side" {
  for watch in [0, 60, 300] {
    expect sees(placed(scout(), point(300, 100), watch: watch), quarry())
  }

  for watch in [63, 180, 297] {
    expect not sees(placed(scout(), point(300, 100), watch: watch), quarry())
  }

  expect sees(placed(scout(), point(100, 300), watch: 90), quarry())
}

test "a figure hides behind a larger one, unless that's too low or has a thin neck" {
  middle = point(300, 200)
  expect not sees(lookout(), quarry(), others: [placed(post(20, 50), middle)])
  expect sees(lookout(), quarry(), others: [placed(post(20, 25), middle)])

  cylinders: List<Cylinder> = [
    Cylinder { radius: 2, height: 40 },
    Cylinder { radius: 30, height: 20 },
  ]
  toadstool = Figure { ..scout(), standing: Shape { cylinders, eye_height: 50 } }
  expect sees(lookout(), quarry(), others: [placed(toadstool, middle)])
}

fn exposure_past(other: Body, obstacles: [Obstacle] = []) -> Int {
  (viewer, target) = (placed(post(5, 40), point(300, 100)), placed(post(20, 80), point(300, 300)))
  Scene(obstacles, [viewer, target, other]).exposure(viewer, target)
}

test "another figure covers what's behind it, and adds nothing to a wall that's as high" {
  (squat, tall) = (placed(post(50, 40), point(300, 200)), placed(post(20, 200), point(320, 200)))
  expect exposure_past(squat) == 50
  expect exposure_past(squat, [across(120, 40)]) == 50

  // This one covers the east half. Spots are in whole millimetres, so two more strips graze it.
  expect exposure_past(tall) == 47
  expect exposure_past(tall, [across(120, 40)]) == 24
}

test "what's out of the field of view isn't exposed" {
  expect exposure(placed(scout(), point(300, 100), watch: 60), quarry(), []) == 58
}

test "a figure that's only seen by its far rim counts as 1%" {
  giant = placed(post(5, 200), point(300, 100))
  expect exposure(giant, placed(post(50, 10), point(300, 300)), [across(200, 110)]) == 1
}

// By similar triangles, the far rim of the target's top is the last of it to sink behind the wall
// if the viewer is the taller, and otherwise the near rim is.
test "sight over a wall agrees with similar triangles" (
  eyes: Height,
  top: Height,
  wall_height: Height,
) {
  rim = if eyes > top { 210 } else { 190 }
  is_visible = (wall_height - eyes) * rim < (top - eyes) * 100
  (viewer, target) =
    (placed(post(10, eyes), point(300, 100)), placed(post(10, top), point(300, 300)))
  expect sees(viewer, target, [across(200, wall_height)]) == is_visible
  expect (exposure(viewer, target, [across(200, wall_height)]) > 0) == is_visible
}

// A tree's crown hides the target from above, and a wall may hide it from below. A line is tried to
// every millimetre of its height, to find what shows between them.
test "a figure is seen if its top, its foot or any quarter of its height shows" (seed: u64) {
  var rng = random.new(seed)
  for _ in 0..50 {
    (radius, height) = (2 + rng.below(30), 1 + rng.below(300))
    viewer = placed(post(5, 1 + rng.below(60)), point(300, 100))
    target = placed(post(radius, height), point(300, 400))
    shade = placed(tree(trunk: 1 + rng.below(80)), point(315, 160 + rng.below(150)))
    walls = List.filled(rng.below(2), across(365, 1 + rng.below(100)))
    scene = Scene(walls, [viewer, target, shade])
    shown = List.filled_by(height + 1, z => z).filter(z => {
      spot = Spot { at: point(300, 400 - radius), z }
      scene.blocker(viewer.eyes(), spot, target.stance.at) is none
    })

    quarter = height.ceil_div(4)
    if shown.has(0)
        or shown.has(height)
        or shown.any(z => shown.count(other => z <= other < z + quarter) == quarter) {
      expect scene.glimpse(viewer, target) is not none
    }
  }
}

// The target's radius is 10 mm, so its near side is at y = 290. Of its width, 46% sticks out of a
// hedge at 291, and 89% of one at 295.
test "a hedge that a figure stands in only hides what doesn't stick out of it" {
  (viewer, target) = (placed(post(10, 30), point(300, 100)), placed(post(10, 30), point(300, 300)))
  shares = [289, 290, 291, 295, 300, 310].map(y => exposure(viewer, target, [
    hedge(point(0, y), point(3_000, y), 60),
  ]))
  expect shares == [0, 0, 47, 88, 100, 100]

  // These are seen end on.
  expect exposure(viewer, target, [hedge(point(300, 295), point(300, 400), 60)]) == 100
  expect exposure(viewer, target, [hedge(point(300, 280), point(300, 400), 60)]) == 100
}

test "the share of an outline leaves out a hedge that the viewer is on" {
  scene = Scene([hedge(point(0, 100), point(600, 100), 60)], [lookout(), quarry()])
  expect scene.outline_share(lookout(), quarry()) == 100
  expect Scene { ..scene, edition: :first }.outline_share(lookout(), quarry()) == 0
}

// Returns a hedge that runs through the point, ends on it, stops short of it or passes a millimetre
// from it, and whether the point is on it.
fn draw_hedge_by(edit rng: random.Rng, at: Point) -> (Obstacle, Bool) {
  run = Vector { x: rng.below(7) - 3, y: 1 + rng.below(3) }
  (first, length, aside) = (rng.below(5) - 3, 1 + rng.below(4), [0, 0, 1][rng.below(3)])
  (reach, is_turned) = ([1, 20][rng.below(2)], rng.below(2) == 0)
  var ends = [first, first + length].map(along => {
    (x, y) = (run.x * along * reach + aside, run.y * along * reach)
    if is_turned { point(at.x + y, at.y + x) } else { point(at.x + x, at.y + y) }
  })

  rng.shuffle(edit ends)
  (hedge(ends[0], ends[1], 1 + rng.below(60)), aside == 0 and first <= 0 <= first + length)
}

test "a hedge hides nothing from a figure that's on it, and otherwise hides as a wall does" (
  seed: u64,
) {
  var rng = random.new(seed)
  for _ in 0..20 {
    at = point(500, 500)
    other_at = draw_place_near(edit rng, at, 200)
    if at.distance(other_at) <= 20 { continue }

    one = placed(scout(), at, Pose.all[rng.below(2)], watch: rng.below(360))
    other = placed(scout(), other_at, Pose.all[rng.below(2)], watch: rng.below(360))
    var hedges = List<Obstacle>(), walls = List<Obstacle>(), walls_for_one = List<Obstacle>()
    for _ in 0..=rng.below(3) {
      (drawn, is_under_one) = draw_hedge_by(edit rng, at)
      if not drawn.line().keeps_clear(Segment { from: other_at, to: other_at }, 0) { continue }

      hedges.push(drawn)
      walls.push(wall(drawn.from, drawn.to, drawn.height))
      if not is_under_one { walls_for_one.push(wall(drawn.from, drawn.to, drawn.height)) }
    }

    expect sees(one, other, hedges) == sees(one, other, walls_for_one)
    expect exposure(one, other, hedges) == exposure(one, other, walls_for_one)
    expect sees(other, one, hedges) == sees(other, one, walls)
    expect exposure(other, one, hedges) == exposure(other, one, walls)
  }
}

// The hedges are drawn close to the target, so that many of them run through it.
test "nothing behind a figure's center gives it cover" (seed: u64) {
  var rng = random.new(seed)
  tabletop = draw_tabletop(edit rng)
  var viewer = copy draw_squad(edit rng, :south, 1, tabletop).pieces[0].body
  target = draw_squad(edit rng, :north, 1, tabletop).pieces[0].body
  viewer.stance.watch = 0

  (center, away) = (target.stance.at, viewer.stance.at.toward(target.stance.at))
  var behind = List<Obstacle>()
  for _ in 0..20 {
    (from, to) = (draw_place_near(edit rng, center, 16), draw_place_near(edit rng, center, 16))
    if from != to and [from, to].all(end => away.dot(center.toward(end)) >= 0) {
      behind.push(hedge(from, to, 1 + rng.below(150)))
    }
  }

  hedged = Scene(behind + tabletop.obstacles, [viewer, target])
  bare = Scene(tabletop.obstacles, [viewer, target])
  expect hedged.outline_share(viewer, target) == bare.outline_share(viewer, target)

  // A hedge may hide the far rim, and so all that showed. Then there's no throw to settle.
  if hedged.glimpse(viewer, target) is not none {
    expect hedged.exposure(viewer, target) == bare.exposure(viewer, target)
  }
}

test "the tallest figures see each other past a third, across the largest tabletop" {
  cylinders = List.filled(figure.max_cylinders, Cylinder { radius: 50, height: figure.max_height })
  giant = Figure { ..scout(), standing: Shape { cylinders, eye_height: 1_800 } }
  (viewer, target) = (placed(giant, point(50, 50), watch: 45), placed(giant, point(2_950, 2_950)))
  scene = Scene([across(200, 300)], [viewer, target, placed(giant, point(1_500, 1_550))])
  expect 0 < scene.exposure(viewer, target) < 100
}

// The claims take `surface` and `is_in_view` as they are, so the next two test them by
// trigonometry.
test "the spots are every 15 degrees around the rim, at the top, the bottom and each quarter" {
  for radius in 2..=50 {
    solid = Solid { center: point(100, 200), radius, bottom: 7, top: 17 }
    spots = surface(solid, current_edition)
    expect spots.size == 120
    for index, spot in spots {
      angle = F64(index / 5 * 15).to_radians()
      expect (F64(spot.at.x - 100) - F64(radius) * angle.sin()).abs() < 1.0
      expect (F64(spot.at.y - 200) - F64(radius) * angle.cos()).abs() < 1.0
      expect spot.z == [17, 15, 12, 10, 7][index % 5]
    }

    expect surface(solid, :first) == spots.filter(spot => spot.z > 7)
  }
}

test "the field of view is the same for every bearing" {
  center = point(1_500, 1_500)
  for degrees in 0..360 {
    angle = (F64(degrees) + 0.5).to_radians()
    to = point(
      (1_500.0 + 1_400.0 * angle.sin()).to_int_clamped(0, 3_000),
      (1_500.0 + 1_400.0 * angle.cos()).to_int_clamped(0, 3_000),
    )

    for watch in 0..360 {
      clockwise = (degrees - watch).floor_mod(360)
      expect is_in_view(center, watch, to) == (clockwise < 60 or clockwise >= 300)
    }
  }
}
