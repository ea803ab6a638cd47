// What it means for lines to meet, in the terms that other modules' claims use, and proofs that the
// tests in geometry.stet miss no meeting and make none up. A point on a segment is any fraction of
// the way along it.
part of geometry

pub spec fn is_within(a: Point, b: Point, length: Int) -> Bool {
  (a.x - b.x) * (a.x - b.x) + (a.y - b.y) * (a.y - b.y) <= length * length
}

// The number that's `part / whole` of the way from one to the other, multiplied by `whole`.
pub spec fn between(from: Int, to: Int, part: Int, whole: Int) -> Int {
  from * whole + (to - from) * part
}

// The point `i / whole` of the way along `a` is the point `j / whole` of the way along `b`.
pub spec fn meet_at(a: Segment, i: Int, b: Segment, j: Int, whole: Int) -> Bool {
  whole > 0
    and 0 <= i <= whole
    and 0 <= j <= whole
    and between(a.from.x, a.to.x, i, whole) == between(b.from.x, b.to.x, j, whole)
    and between(a.from.y, a.to.y, i, whole) == between(b.from.y, b.to.y, j, whole)
}

// The point is some fraction of the way along the segment, or at either end.
pub spec fn Segment.holds(self, point: Point) -> Bool {
  opaque

  any i: Int, whole: Int { is_at(self, i, whole, point) }
}

spec fn is_at(line: Segment, i: Int, whole: Int, point: Point) -> Bool {
  whole > 0
    and 0 <= i <= whole
    and between(line.from.x, line.to.x, i, whole) == point.x * whole
    and between(line.from.y, line.to.y, i, whole) == point.y * whole
}

// The point `i / whole` of the way along `line` is in the circle.
pub spec fn in_circle_at(line: Segment, i: Int, whole: Int, center: Point, radius: Int) -> Bool {
  x = between(line.from.x, line.to.x, i, whole) - center.x * whole
  y = between(line.from.y, line.to.y, i, whole) - center.y * whole
  x * x + y * y <= (radius * whole) * (radius * whole)
}

// As `in_circle_at`, but the rim doesn't count.
pub spec fn inside_circle_at(
  line: Segment,
  i: Int,
  whole: Int,
  center: Point,
  radius: Int,
) -> Bool {
  x = between(line.from.x, line.to.x, i, whole) - center.x * whole
  y = between(line.from.y, line.to.y, i, whole) - center.y * whole
  x * x + y * y < (radius * whole) * (radius * whole)
}

// Two points slide along the segments in the same time, and at some moment are `gap` or less apart.
pub spec fn ever_close(a: Segment, b: Segment, gap: Int) -> Bool {
  opaque

  any i: Int, whole: Int { close_at(a, b, i, whole, gap) }
}

spec fn close_at(a: Segment, b: Segment, i: Int, whole: Int, gap: Int) -> Bool {
  x = between(a.from.x, a.to.x, i, whole) - between(b.from.x, b.to.x, i, whole)
  y = between(a.from.y, a.to.y, i, whole) - between(b.from.y, b.to.y, i, whole)
  whole > 0 and 0 <= i <= whole and x * x + y * y <= (gap * whole) * (gap * whole)
}

// Each coordinate is less than a millimetre from that of the point `i / whole` of the way along.
pub spec fn Segment.is_rounded(self, point: Point, i: Int, whole: Int) -> Bool {
  (point.x * whole - between(@from.x, @to.x, i, whole)).abs() < whole
    and (point.y * whole - between(@from.y, @to.y, i, whole)).abs() < whole
}

pub spec fn Stretch.holds(self, i: Int, whole: Int) -> Bool {
  @low * whole <= i * @whole <= @high * whole
}

pub proof fn contact_misses_nothing(a: Segment, i: Int, b: Segment, j: Int, whole: Int) {
  require meet_at(a, i, b, j, whole)
  claim a.contact(b) is not none
  claim if a.contact(b) is some(:crossing(part, all)) { all > 0 and part * whole == i * all }
  claim if a.contact(b) is some(:overlap(shared)) { shared.holds(i, whole) }

  // By Cramer's rule, the ratios of these cross products are the fractions where the lines meet.
  (r, s, q) = (a.from.toward(a.to), b.from.toward(b.to), a.from.toward(b.from))
  same_fraction(q.cross(s), r.cross(s), i, whole)
  same_fraction(q.cross(r), r.cross(s), j, whole)

  // The meeting point is within both segments' bounds, along each axis.
  ranges_overlap(a.from.x, a.to.x, i, b.from.x, b.to.x, j, whole)
  ranges_overlap(a.from.y, a.to.y, i, b.from.y, b.to.y, j, whole)
  stretch_misses_nothing(min(b.from.x, b.to.x), max(b.from.x, b.to.x), a.from.x, a.to.x, i, whole)
  stretch_misses_nothing(min(b.from.y, b.to.y), max(b.from.y, b.to.y), a.from.y, a.to.y, i, whole)
}

pub proof fn stretch_misses_nothing(
  least: Coordinate,
  most: Coordinate,
  from: Coordinate,
  to: Coordinate,
  i: Int,
  whole: Int,
) {
  require 0 <= i <= whole and whole > 0
  require least * whole <= between(from, to, i, whole) <= most * whole
  claim stretch_between(least, most, from, to) is some(stretch) and stretch.holds(i, whole)
}

pub proof fn same_fraction(part: Int, all: Int, i: Int, whole: Int) {
  require part * whole == i * all and 0 <= i <= whole and whole > 0
  claim min(0, all) <= part <= max(0, all)
}

proof fn ranges_overlap(a: Int, b: Int, i: Int, c: Int, d: Int, j: Int, whole: Int) {
  require 0 <= i <= whole and 0 <= j <= whole and whole > 0
  require between(a, b, i, whole) == between(c, d, j, whole)
  claim min(a, b) <= max(c, d) and min(c, d) <= max(a, b)
  claim min(c, d) * whole <= between(a, b, i, whole) <= max(c, d) * whole
}

pub proof fn crossing_is_real(a: Segment, b: Segment, part: Int, whole: Int) {
  require a.contact(b) is some(:crossing(i, all)) and i == part and all == whole
  claim any j in 0..=whole { meet_at(a, part, b, j, whole) }

  prove meet_at(a, part, b, a.from.toward(b.from).cross(a.from.toward(a.to)).abs(), whole)
}

pub proof fn overlap_is_real(a: Segment, b: Segment, shared: Stretch, part: Int) {
  require b.from != b.to and a.contact(b) == :overlap(shared) and shared.low <= part <= shared.high
  claim any scale in 1..=max_coordinate {
    any j in 0..=shared.whole * scale { meet_at(a, part * scale, b, j, shared.whole * scale) }
  }

  whole = shared.whole
  (r, s, q) = (a.from.toward(a.to), b.from.toward(b.to), a.from.toward(b.from))
  (x, y) = (r.x * part - q.x * whole, r.y * part - q.y * whole)
  if s.x != 0 {
    along_one_line(x, y, s.x, s.y, whole)
    prove meet_at(a, part * s.x.abs(), b, x.abs(), whole * s.x.abs())
  } else {
    along_one_line(y, x, s.y, s.x, whole)
    prove meet_at(a, part * s.y.abs(), b, y.abs(), whole * s.y.abs())
  }
}

// If (x, y) is parallel to (sx, sy) and x is a fraction of sx, then y is that fraction of sy.
proof fn along_one_line(x: Int, y: Int, sx: Int, sy: Int, whole: Int) {
  require sx != 0 and whole > 0 and x * sy == y * sx
  require min(0, sx) * whole <= x <= max(0, sx) * whole
  claim x.abs() <= whole * sx.abs()
  claim x * sx.abs() == sx * x.abs() and y * sx.abs() == sy * x.abs()
}

pub proof fn stretch_is_real(
  least: Coordinate,
  most: Coordinate,
  from: Coordinate,
  to: Coordinate,
  i: Int,
  whole: Int,
) {
  require whole > 0 and least <= most
  require stretch_between(least, most, from, to) is some(stretch) and stretch.holds(i, whole)
  claim 0 <= i <= whole and least * whole <= between(from, to, i, whole) <= most * whole
}

pub proof fn comes_within_is_real(line: Segment, radius: Int, center: Point, stretch: Stretch) {
  require 0 <= radius <= max_coordinate and line.comes_within(radius, center, stretch)
  claim any i: Int, whole: Int {
    whole > 0 and stretch.holds(i, whole) and in_circle_at(line, i, whole, center, radius)
  }

  (r, q) = (line.from.toward(line.to), line.from.toward(center))
  (length_squared, ahead) = (r.dot(r), r.dot(q))
  if stretch.low * length_squared < ahead * stretch.whole < stretch.high * length_squared {
    nearest_point_reaches(r.x, r.y, q.x, q.y, radius)
    prove length_squared > 0 and stretch.holds(ahead, length_squared)
    reaches_circle(line, ahead, length_squared, center, radius)
  } else {
    end = if ahead * stretch.whole <= stretch.low * length_squared {
      stretch.low
    } else {
      stretch.high
    }

    prove stretch.holds(end, stretch.whole)
  }
}

// It makes no difference how the fraction is written.
pub proof fn same_point_inside(
  line: Segment,
  i: Int,
  whole: Int,
  k: Int,
  all: Int,
  center: Point,
  radius: Int,
) {
  require whole > 0 and all > 0 and k * whole == i * all
  claim inside_circle_at(line, i, whole, center, radius)
    == inside_circle_at(line, k, all, center, radius)

  (r, q) = (line.from.toward(line.to), line.from.toward(center))
  same_gap(
    r.x * i - q.x * whole,
    r.y * i - q.y * whole,
    whole,
    r.x * k - q.x * all,
    r.y * k - q.y * all,
    all,
    radius,
  )
}

proof fn same_gap(x: Int, y: Int, whole: Int, u: Int, v: Int, all: Int, radius: Int) {
  require whole > 0 and all > 0 and x * all == u * whole and y * all == v * whole
  claim (x * x + y * y < (radius * whole) * (radius * whole))
    == (u * u + v * v < (radius * all) * (radius * all))

  // The two squared gaps differ by the square of the scale, and so do the two limits.
  prove (x * x + y * y) * (all * all) == (u * u + v * v) * (whole * whole)

  same_side(x * x + y * y, whole * whole, u * u + v * v, all * all, radius * radius)
}

proof fn same_side(a: Int, whole: Int, b: Int, all: Int, limit: Int) {
  require whole > 0 and all > 0 and a * all == b * whole
  claim (a < limit * whole) == (b < limit * all)
}

proof fn reaches_circle(line: Segment, i: Int, whole: Int, center: Point, radius: Int) {
  spec (r, q) = (line.from.toward(line.to), line.from.toward(center))

  require reaches(r.x, r.y, q.x, q.y, radius, i, whole)

  claim in_circle_at(line, i, whole, center, radius)
}

proof fn nearest_point_reaches(rx: Int, ry: Int, qx: Int, qy: Int, radius: Int) {
  require (rx * qy - ry * qx) * (rx * qy - ry * qx) <= radius * radius * (rx * rx + ry * ry)
  claim reaches(rx, ry, qx, qy, radius, rx * qx + ry * qy, rx * rx + ry * ry)
}

pub proof fn comes_within_misses_nothing(
  line: Segment,
  radius: Int,
  center: Point,
  stretch: Stretch,
  i: Int,
  whole: Int,
) {
  require 0 <= radius <= max_coordinate and whole > 0
  require stretch.holds(i, whole)
  require in_circle_at(line, i, whole, center, radius)
  claim line.comes_within(radius, center, stretch)

  (r, q) = (line.from.toward(line.to), line.from.toward(center))
  (length_squared, ahead) = (r.dot(r), r.dot(q))
  whole_line_reaches(r.x, r.y, q.x, q.y, radius, i, whole)
  if ahead * stretch.whole <= stretch.low * length_squared {
    nearer_end_reaches(r.x, r.y, q.x, q.y, radius, i, whole, stretch.low, stretch.whole)
  } else if ahead * stretch.whole >= stretch.high * length_squared {
    nearer_end_reaches(r.x, r.y, q.x, q.y, radius, i, whole, stretch.high, stretch.whole)
  }
}

proof fn containing_is_exact(line: Segment, point: Point) {
  claim line.comes_within(0, point, end_to_end) == line.holds(point)

  prove every i: Int, whole: Int {
    if is_at(line, i, whole, point) { line.comes_within(0, point, end_to_end) }
  } by {
    comes_within_misses_nothing(line, 0, point, end_to_end, i, whole)
  }

  if line.comes_within(0, point, end_to_end) {
    comes_within_is_real(line, 0, point, end_to_end)
    prove every i: Int, whole: Int {
      if whole > 0 and end_to_end.holds(i, whole) and in_circle_at(line, i, whole, point, 0) {
        is_at(line, i, whole, point)
      }
    } by {
      no_gap(
        between(line.from.x, line.to.x, i, whole) - point.x * whole,
        between(line.from.y, line.to.y, i, whole) - point.y * whole,
      )
    }
  }
}

proof fn no_gap(x: Int, y: Int) {
  claim if x * x + y * y <= 0 { x == 0 and y == 0 }
}

pub proof fn closeness_is_mutual(a: Segment, b: Segment, gap: Int) {
  claim ever_close(a, b, gap) == ever_close(b, a, gap)
  claim if a.to == b.to { ever_close(a, b, gap) }

  prove if a.to == b.to { close_at(a, b, 1, 1, gap) }
}

proof fn closing_is_exact(a: Segment, b: Segment, gap: Coordinate) {
  spec (r, q) = (a.run_past(b), a.from.toward(b.from))
  claim passes_within(r, gap, q, end_to_end) == ever_close(a, b, gap)

  prove every i: Int, whole: Int {
    if close_at(a, b, i, whole, gap) { passes_within(r, gap, q, end_to_end) }
  } by {
    closing_misses_nothing(a, b, gap, i, whole)
  }

  if passes_within(r, gap, q, end_to_end) { closing_is_real(a, b, gap) }
}

proof fn closing_misses_nothing(a: Segment, b: Segment, gap: Coordinate, i: Int, whole: Int) {
  spec (r, q) = (a.run_past(b), a.from.toward(b.from))

  require close_at(a, b, i, whole, gap)

  claim passes_within(r, gap, q, end_to_end)

  closing_is_reaching(a, b, gap, i, whole)
  whole_line_reaches(r.x, r.y, q.x, q.y, gap, i, whole)
  if r.dot(q) <= 0 {
    nearer_end_reaches(r.x, r.y, q.x, q.y, gap, i, whole, 0, 1)
  } else if r.dot(q) >= r.dot(r) {
    nearer_end_reaches(r.x, r.y, q.x, q.y, gap, i, whole, 1, 1)
  }
}

proof fn closing_is_real(a: Segment, b: Segment, gap: Coordinate) {
  spec (r, q) = (a.run_past(b), a.from.toward(b.from))

  require passes_within(r, gap, q, end_to_end)

  claim ever_close(a, b, gap)

  if 0 < r.dot(q) < r.dot(r) {
    nearest_point_reaches(r.x, r.y, q.x, q.y, gap)
    closing_is_reaching(a, b, gap, r.dot(q), r.dot(r))
  } else {
    closing_is_reaching(a, b, gap, if r.dot(q) <= 0 { 0 } else { 1 }, 1)
  }
}

proof fn closing_is_reaching(a: Segment, b: Segment, gap: Int, i: Int, whole: Int) {
  spec (r, q) = (a.run_past(b), a.from.toward(b.from))

  require 0 <= i <= whole and whole > 0

  claim close_at(a, b, i, whole, gap) == reaches(r.x, r.y, q.x, q.y, gap, i, whole)
}

// The squared distance from q to the point `i / w` of the way along r, multiplied by w squared.
spec fn gap_at(rx: Int, ry: Int, qx: Int, qy: Int, i: Int, w: Int) -> Int {
  (rx * i - qx * w) * (rx * i - qx * w) + (ry * i - qy * w) * (ry * i - qy * w)
}

spec fn reaches(rx: Int, ry: Int, qx: Int, qy: Int, radius: Int, i: Int, w: Int) -> Bool {
  gap_at(rx, ry, qx, qy, i, w) <= (radius * w) * (radius * w)
}

proof fn square_is_positive(a: Int) { claim a * a >= 0 }

proof fn whole_line_reaches(rx: Int, ry: Int, qx: Int, qy: Int, radius: Int, i: Int, w: Int) {
  require w > 0 and reaches(rx, ry, qx, qy, radius, i, w)
  claim (rx * qy - ry * qx) * (rx * qy - ry * qx) <= radius * radius * (rx * rx + ry * ry)

  // Pythagoras splits the gap into a part across the line and a part along it.
  (length_squared, across) = (rx * rx + ry * ry, rx * qy - ry * qx)
  along = length_squared * i - (rx * qx + ry * qy) * w
  gap = gap_at(rx, ry, qx, qy, i, w)
  prove gap * length_squared == across * across * (w * w) + along * along
  square_is_positive(along)
  mul_monotonic(gap, (radius * w) * (radius * w), length_squared)
}

// The point `end / all` lies between `i / w` and the line's nearest point, so it's nearer too.
proof fn nearer_end_reaches(
  rx: Int,
  ry: Int,
  qx: Int,
  qy: Int,
  radius: Int,
  i: Int,
  w: Int,
  end: Int,
  all: Int,
) {
  require w > 0 and all > 0 and reaches(rx, ry, qx, qy, radius, i, w)
  require ((rx * qx + ry * qy) * all <= end * (rx * rx + ry * ry) and end * w <= i * all)
    or ((rx * qx + ry * qy) * all >= end * (rx * rx + ry * ry) and end * w >= i * all)
  claim reaches(rx, ry, qx, qy, radius, end, all)

  length_squared = rx * rx + ry * ry
  (beyond, slope) = (i * all - end * w, end * length_squared - (rx * qx + ry * qy) * all)
  (far, near) = (gap_at(rx, ry, qx, qy, i, w), gap_at(rx, ry, qx, qy, end, all))
  prove far * (all * all) == near * (w * w) + growth(length_squared, beyond, slope, w)
  grows(length_squared, beyond, slope, w)
  mul_monotonic(far, (radius * w) * (radius * w), all * all)
}

spec fn growth(length_squared: Int, beyond: Int, slope: Int, w: Int) -> Int {
  length_squared * (beyond * beyond) + 2 * w * (beyond * slope)
}

proof fn grows(length_squared: Int, beyond: Int, slope: Int, w: Int) {
  require length_squared >= 0 and w > 0
  require (beyond >= 0 and slope >= 0) or (beyond <= 0 and slope <= 0)
  claim growth(length_squared, beyond, slope, w) >= 0
}

proof fn fraction_is_smaller(run: Int, part: Int, whole: Int) {
  require 0 <= part <= whole and whole > 0
  claim (run * part / whole) * (run * part / whole) <= run * run
}

// The triangle inequality.
pub proof fn no_shortcut(a: Point, b: Point, c: Point, first: Int, second: Int, total: Int) {
  require first >= 0 and second >= 0 and first + second <= total
  require is_within(a, b, first) and is_within(b, c, second)
  claim is_within(a, c, total)

  cauchy_schwarz(a.x - b.x, a.y - b.y, b.x - c.x, b.y - c.y, first, second)
}

pub proof fn cauchy_schwarz(ux: Int, uy: Int, vx: Int, vy: Int, u: Int, v: Int) {
  require u >= 0 and v >= 0 and ux * ux + uy * uy <= u * u and vx * vx + vy * vy <= v * v
  claim ux * vx + uy * vy <= u * v

  (dot, cross) = (ux * vx + uy * vy, ux * vy - uy * vx)
  product_grows(ux * ux + uy * uy, vx * vx + vy * vy, u * u, v * v)
  square_is_positive(cross)
  take_roots(dot, u * v)
}

proof fn take_roots(a: Int, b: Int) {
  require b >= 0 and a * a <= b * b
  claim a <= b
}
