// What "visible" means, in terms of every point on the sight line, and proofs that the tests in
// sight.stet overlook nothing that's in the way, and are stopped by nothing that isn't.
part of sight

pub spec fn Scene.is_visible(self, spot: Spot, viewer: Body, target: Body) -> Bool {
  opaque

  target.holds(spot)
    and is_in_view(viewer.stance.at, viewer.stance.watch, spot.at)
    and @is_clear(eyes_of(viewer), spot, target.stance.at)
}

// The line between their eyes is in the viewer's field of view, and touches nothing.
spec fn Scene.has_eye_contact(self, viewer: Body, target: Body) -> Bool {
  is_in_view(viewer.stance.at, viewer.stance.watch, target.stance.at)
    and @is_clear(eyes_of(viewer), eyes_of(target), target.stance.at)
}

spec fn eyes_of(body: Body) -> Spot {
  shape = if body.stance.pose is :standing { body.figure.standing } else { body.figure.crouching }
  Spot { at: body.stance.at, z: shape.eye_height }
}

// Their eyes don't meet, and none of the spots that are tried is visible.
spec fn Scene.hides(self, target: Body, viewer: Body) -> Bool {
  not @has_eye_contact(viewer, target)
    and every solid in target.solids() { @hides_all(surface(solid, @edition), viewer, target) }
}

spec fn Scene.hides_all(self, spots: [Spot], viewer: Body, target: Body) -> Bool {
  every spot in spots { not @is_visible(spot, viewer, target) }
}

spec fn Scene.is_clear(self, eyes: Spot, spot: Spot, target: Point) -> Bool {
  (every obstacle in @obstacles {
    @is_underfoot(obstacle, eyes.at) or misses_obstacle(eyes, spot, obstacle)
  }) and @misses_third_figures(eyes, spot, target)
}

// It's a hedge that the viewer's center is exactly on, and so hides nothing from that viewer.
spec fn Scene.is_underfoot(self, obstacle: Obstacle, viewer: Point) -> Bool {
  @edition is not :first
    and obstacle.kind is :hedge
    and Segment { from: obstacle.from, to: obstacle.to }.holds(viewer)
}

spec fn Scene.misses_third_figures(self, eyes: Spot, spot: Spot, target: Point) -> Bool {
  every solid in @solids {
    solid.center == eyes.at or solid.center == target or misses_solid(eyes, spot, solid)
  }
}

// It's all of the strip that shows over the cover, unless the line to its spot is out of view
// or touches a third figure.
spec fn Scene.is_exposed_height(
  self,
  height: Int,
  part: Solid,
  index: Int,
  viewer: Body,
  cover: [Obstacle],
) -> Bool {
  eyes = eyes_of(viewer)
  strip = strip_of(part, eyes.at, index)
  shown = strip.height_shown(part, eyes, cover)
  spot = spot_on(strip, index, part, shown)
  is_open = is_in_view(eyes.at, viewer.stance.watch, spot.at)
    and @misses_third_figures(eyes, spot, part.center)
  height == if is_open { shown } else { 0 }
}

// A blocker that's remembered is in this scene, and is no part of the viewer or the target.
spec fn Scene.could_block(self, blocker: Blocker?, viewer: Point, target: Point) -> Bool {
  match blocker {
    some(:obstacle(obstacle)) => @obstacles.has(obstacle) and not @is_underfoot(obstacle, viewer)
    some(:solid(solid)) => @solids.has(solid) and solid.center != viewer and solid.center != target
    none => true
  }
}

spec fn misses_obstacle(eyes: Spot, spot: Spot, obstacle: Obstacle) -> Bool {
  every i: Int, j: Int, whole: Int { not strikes_obstacle(eyes, spot, i, obstacle, j, whole) }
}

spec fn misses_solid(eyes: Spot, spot: Spot, solid: Solid) -> Bool {
  every i: Int, whole: Int { not strikes_solid(eyes, spot, i, solid, whole) }
}

// The point `i / whole` of the way along the sight line is on the obstacle's line, and not above
// it.
spec fn strikes_obstacle(
  eyes: Spot,
  spot: Spot,
  i: Int,
  obstacle: Obstacle,
  j: Int,
  whole: Int,
) -> Bool {
  meet_at(
    Segment { from: eyes.at, to: spot.at },
    i,
    Segment { from: obstacle.from, to: obstacle.to },
    j,
    whole,
  ) and between(eyes.z, spot.z, i, whole) <= obstacle.height * whole
}

// The point `i / whole` of the way along the sight line is in the cylinder.
spec fn strikes_solid(eyes: Spot, spot: Spot, i: Int, solid: Solid, whole: Int) -> Bool {
  whole > 0
    and 0 <= i <= whole
    and in_circle_at(Segment { from: eyes.at, to: spot.at }, i, whole, solid.center, solid.radius)
    and solid.bottom * whole <= between(eyes.z, spot.z, i, whole) <= solid.top * whole
}

proof fn hiding_is_exact(eyes: Spot, spot: Spot) {
  claim every obstacle: Obstacle {
    obstacle_hides(obstacle, eyes, spot) != misses_obstacle(eyes, spot, obstacle)
  }

  claim every solid: Solid {
    solid_hides(solid, eyes, spot) != misses_solid(eyes, spot, solid)
  }

  prove every obstacle: Obstacle {
    if obstacle_hides(obstacle, eyes, spot) { not misses_obstacle(eyes, spot, obstacle) }
  } by {
    obstacle_is_struck(eyes, spot, obstacle)
  }

  prove every solid: Solid {
    if solid_hides(solid, eyes, spot) { not misses_solid(eyes, spot, solid) }
  } by {
    solid_is_struck(eyes, spot, solid)
  }

  prove every obstacle: Obstacle, i: Int, j: Int, whole: Int {
    if strikes_obstacle(eyes, spot, i, obstacle, j, whole) { obstacle_hides(obstacle, eyes, spot) }
  } by {
    obstacle_is_found(eyes, spot, i, obstacle, j, whole)
  }

  prove every solid: Solid, i: Int, whole: Int {
    if strikes_solid(eyes, spot, i, solid, whole) { solid_hides(solid, eyes, spot) }
  } by {
    solid_is_found(eyes, spot, i, solid, whole)
  }
}

proof fn obstacle_is_found(eyes: Spot, spot: Spot, i: Int, obstacle: Obstacle, j: Int, whole: Int) {
  require strikes_obstacle(eyes, spot, i, obstacle, j, whole)
  claim obstacle_hides(obstacle, eyes, spot)

  line = Segment { from: eyes.at, to: spot.at }
  geometry.contact_misses_nothing(line, i, obstacle.line(), j, whole)
  if line.contact(obstacle.line()) is some(:overlap(shared)) {
    end = lower_end(shared, eyes, spot)
    lower_still(spot.z - eyes.z, obstacle.height - eyes.z, i, whole, end, shared.whole)
  }
}

// A line that's under a limit at `i / whole` is under it farther downhill too, at `end / all`.
proof fn lower_still(rise: Int, limit: Int, i: Int, whole: Int, end: Int, all: Int) {
  require whole > 0 and all > 0 and rise * i <= limit * whole
  require if rise >= 0 { end * whole <= i * all } else { end * whole >= i * all }
  claim rise * end <= limit * all
}

proof fn solid_is_found(eyes: Spot, spot: Spot, i: Int, solid: Solid, whole: Int) {
  require strikes_solid(eyes, spot, i, solid, whole)
  claim solid_hides(solid, eyes, spot)

  if stretch_between(solid.bottom, solid.top, eyes.z, spot.z) is some(level) {
    line = Segment { from: eyes.at, to: spot.at }
    geometry.comes_within_misses_nothing(line, solid.radius, solid.center, level, i, whole)
  }
}

proof fn obstacle_is_struck(eyes: Spot, spot: Spot, obstacle: Obstacle) {
  require obstacle_hides(obstacle, eyes, spot)
  claim not misses_obstacle(eyes, spot, obstacle)

  line = Segment { from: eyes.at, to: spot.at }
  match line.contact(obstacle.line()) {
    some(:crossing(part, whole)) => {
      geometry.crossing_is_real(line, obstacle.line(), part, whole)
      prove any j in 0..=whole { strikes_obstacle(eyes, spot, part, obstacle, j, whole) }
    }
    some(:overlap(shared)) => {
      end = lower_end(shared, eyes, spot)
      geometry.overlap_is_real(line, obstacle.line(), shared, end)
      prove every scale in 1..=geometry.max_coordinate {
        every j in 0..=shared.whole * scale {
          if meet_at(line, end * scale, obstacle.line(), j, shared.whole * scale) {
            strikes_obstacle(eyes, spot, end * scale, obstacle, j, shared.whole * scale)
          }
        }
      } by {
        mul_monotonic(
          between(eyes.z, spot.z, end, shared.whole),
          obstacle.height * shared.whole,
          scale,
        )
      }
    }
    none => {}
  }
}

proof fn solid_is_struck(eyes: Spot, spot: Spot, solid: Solid) {
  require solid_hides(solid, eyes, spot)
  claim not misses_solid(eyes, spot, solid)

  if stretch_between(solid.bottom, solid.top, eyes.z, spot.z) is some(level) {
    line = Segment { from: eyes.at, to: spot.at }
    geometry.comes_within_is_real(line, solid.radius, solid.center, level)
    prove every i: Int, whole: Int {
      if whole > 0
          and level.holds(i, whole)
          and in_circle_at(line, i, whole, solid.center, solid.radius) {
        strikes_solid(eyes, spot, i, solid, whole)
      }
    } by {
      geometry.stretch_is_real(solid.bottom, solid.top, eyes.z, spot.z, i, whole)
    }
  }
}

proof fn rim_is_inside(outward: Outward, radius: Int) {
  spec (x, y) = (outward.x * radius / unit, outward.y * radius / unit)
  claim x * x + y * y <= radius * radius

  rounding_shrinks(outward.x * radius)
  rounding_shrinks(outward.y * radius)
}

proof fn rounding_shrinks(n: Int) { claim (n / unit) * (n / unit) * (unit * unit) <= n * n }
