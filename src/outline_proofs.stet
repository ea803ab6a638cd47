// What it means for a point of an outline to be covered, in terms of every point on its sight line.
part of outline

// The line from the eyes to the strip, at a height of `z` microns, strikes the obstacle.
spec fn is_covered(strip: Strip, z: Int, part: Solid, eyes: Spot, obstacle: Obstacle) -> Bool {
  opaque

  not is_end_on(strip, eyes.at, obstacle)
    and any i: Int, j: Int, whole: Int { strikes(strip, z, part, eyes, i, obstacle, j, whole) }
}

spec fn is_end_on(strip: Strip, from: Point, obstacle: Obstacle) -> Bool {
  strip.run_from(from).cross(obstacle.from.toward(obstacle.to)) == 0
}

// The point `i / whole` of the way along the sight line is on the obstacle's line, and is neither
// above the obstacle nor, seen from above, inside the cylinder.
spec fn strikes(
  strip: Strip,
  z: Int,
  part: Solid,
  eyes: Spot,
  i: Int,
  obstacle: Obstacle,
  j: Int,
  whole: Int,
) -> Bool {
  meet_at(strip, eyes.at, i, obstacle, j, whole)
    and between(eyes.z * microns, z, i, whole) <= obstacle.height * microns * whole
    and not geometry.inside_circle_at(obstacle.line(), j, whole, part.center, part.radius)
}

spec fn meet_at(strip: Strip, from: Point, i: Int, obstacle: Obstacle, j: Int, whole: Int) -> Bool {
  whole > 0
    and 0 <= i <= whole
    and 0 <= j <= whole
    and between(from.x * microns, strip.x, i, whole)
      == between(obstacle.from.x, obstacle.to.x, j, whole) * microns
    and between(from.y * microns, strip.y, i, whole)
      == between(obstacle.from.y, obstacle.to.y, j, whole) * microns
}

spec fn is_struck_at_crossing(
  strip: Strip,
  z: Int,
  part: Solid,
  eyes: Spot,
  obstacle: Obstacle,
) -> Bool {
  Crossing { along_line, along_obstacle, whole } =
    strip.crossing(eyes.at, obstacle) else return false
  (z - eyes.z * microns) * along_line <= (obstacle.height - eyes.z) * microns * whole
    and not geometry.inside_circle_at(
      obstacle.line(),
      along_obstacle,
      whole,
      part.center,
      part.radius,
    )
}

proof fn crossing_decides(strip: Strip, z: Int, part: Solid, eyes: Spot, obstacle: Obstacle) {
  claim is_covered(strip, z, part, eyes, obstacle)
    == is_struck_at_crossing(strip, z, part, eyes, obstacle)

  if strip.crossing(eyes.at, obstacle) is some(crossing) {
    crossing_is_real(strip, eyes.at, obstacle, crossing)
    prove if is_struck_at_crossing(strip, z, part, eyes, obstacle) {
      strikes(
        strip, z, part, eyes, crossing.along_line, obstacle, crossing.along_obstacle,
        crossing.whole,
      )
    }
  }

  prove every i: Int, j: Int, whole: Int {
    if not is_end_on(strip, eyes.at, obstacle)
        and strikes(strip, z, part, eyes, i, obstacle, j, whole) {
      is_struck_at_crossing(strip, z, part, eyes, obstacle)
    }
  } by {
    strike_is_found(strip, z, part, eyes, i, obstacle, j, whole)
  }
}

proof fn crossing_is_real(strip: Strip, from: Point, obstacle: Obstacle, crossing: Crossing) {
  require strip.crossing(from, obstacle) == crossing
  claim not is_end_on(strip, from, obstacle)
  claim meet_at(strip, from, crossing.along_line, obstacle, crossing.along_obstacle, crossing.whole)
}

proof fn crossing_misses_nothing(
  strip: Strip,
  from: Point,
  i: Int,
  obstacle: Obstacle,
  j: Int,
  whole: Int,
) {
  require not is_end_on(strip, from, obstacle) and meet_at(strip, from, i, obstacle, j, whole)
  claim strip.crossing(from, obstacle) is some(crossing)
    and crossing.whole > 0
    and crossing.along_line * whole == i * crossing.whole
    and crossing.along_obstacle * whole == j * crossing.whole

  // By Cramer's rule, the ratios of these cross products are the fractions where the lines meet.
  (r, s, q) = (strip.run_from(from), obstacle.from.toward(obstacle.to), from.toward(obstacle.from))
  geometry.same_fraction(q.cross(s) * microns, r.cross(s), i, whole)
  geometry.same_fraction(q.cross(r), r.cross(s), j, whole)
}

proof fn strike_is_found(
  strip: Strip,
  z: Int,
  part: Solid,
  eyes: Spot,
  i: Int,
  obstacle: Obstacle,
  j: Int,
  whole: Int,
) {
  require not is_end_on(strip, eyes.at, obstacle)
    and strikes(strip, z, part, eyes, i, obstacle, j, whole)
  claim is_struck_at_crossing(strip, z, part, eyes, obstacle)

  crossing_misses_nothing(strip, eyes.at, i, obstacle, j, whole)
  if strip.crossing(eyes.at, obstacle) is some(crossing) {
    same_height(
      z - eyes.z * microns,
      (obstacle.height - eyes.z) * microns,
      i,
      whole,
      crossing.along_line,
      crossing.whole,
    )
    geometry.same_point_inside(
      obstacle.line(),
      j,
      whole,
      crossing.along_obstacle,
      crossing.whole,
      part.center,
      part.radius,
    )
  }
}

// The two fractions are equal, so a line that's under a limit at one is under it at the other.
proof fn same_height(rise: Int, limit: Int, i: Int, whole: Int, k: Int, all: Int) {
  require whole > 0 and all > 0 and k * whole == i * all and rise * i <= limit * whole
  claim rise * k <= limit * all
}

proof fn floor_is_greatest(n: Int, d: Int) {
  require d > 0
  claim every q: Int { (q <= n.floor_div(d)) == (q * d <= n) }
}
