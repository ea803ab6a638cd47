// Points and lines on the tabletop, seen from above. Lengths are in millimetres, and all arithmetic
// is on whole numbers, so no line slips through a corner by a rounding error.
part geometry_proofs

pub const max_coordinate = 3_000

pub type Coordinate = Int where 0 <= it <= max_coordinate

// x grows to the east, and y to the north.
pub data Point { x: Coordinate, y: Coordinate }
pub data Vector { x: Int, y: Int }

// It includes both ends, which may be the same point.
pub data Segment { from: Point, to: Point }

// The part of a segment from `low / whole` to `high / whole` of the way along it.
pub data Stretch { low: Int, high: Int, whole: Int }
  where 0 <= low <= high <= whole and 1 <= whole <= max_coordinate

pub const end_to_end = Stretch { low: 0, high: 1, whole: 1 }

// Returns the part of the way from one number to the other that's between `least` and `most`.
pub inline fn stretch_between(least: Int, most: Int, from: Int, to: Int) -> Stretch? {
  if max(from, to) < least or min(from, to) > most { return none }
  if from == to { return end_to_end }

  (low, high) = if from < to { (least - from, most - from) } else { (from - most, from - least) }
  whole = (to - from).abs()
  Stretch { low: max(low, 0), high: min(high, whole), whole }
}

pub fn Vector.dot(self, other: Vector) -> Int { @x * other.x + @y * other.y }

pub fn Vector.cross(self, other: Vector) -> Int { @x * other.y - @y * other.x }

pub fn Point.toward(self, other: Point) -> Vector { Vector { x: other.x - @x, y: other.y - @y } }

pub fn Point.squared_distance(self, other: Point) -> Int {
  offset = @toward(other)
  offset.dot(offset)
}

// The distance as a tape measures it, which is rounded up.
pub fn Point.distance(self, other: Point) -> Int {
  claim result >= 0 and is_within(self, other, result)
  claim result == 0 or not is_within(self, other, result - 1)

  squared = @squared_distance(other)
  root = squared.isqrt()
  if root * root == squared { root } else { root + 1 }
}

// Returns the point that's `part / whole` of the way along, rounded toward the start.
pub fn Segment.point_at(self, part: Int, whole: Int) -> Point {
  require 0 <= part <= whole and whole > 0
  claim if part == whole { result == @to }
  claim @is_rounded(result, part, whole)
  claim is_within(@from, result, @from.distance(@to))

  run = @from.toward(@to)
  proof fraction_is_smaller(run.x, part, whole)
  proof fraction_is_smaller(run.y, part, whole)
  Point { x: @from.x + run.x * part / whole, y: @from.y + run.y * part / whole }
}

// Two segments either cross at one point, which is `part / whole` of the way along the first, or
// lie on one line and share a stretch of the first.
pub type Contact = crossing(part: Int, whole: Int) | overlap(Stretch)

pub inline fn Segment.contact(self, other: Segment) -> Contact? {
  (run, other_run) = (@from.toward(@to), other.from.toward(other.to))
  offset = @from.toward(other.from)
  (whole, part, other_part) = (run.cross(other_run), offset.cross(other_run), offset.cross(run))
  if whole > 0 {
    if 0 <= part <= whole and 0 <= other_part <= whole { return :crossing(part, whole) }
  } else if whole < 0 {
    if whole <= part <= 0 and whole <= other_part <= 0 { return :crossing(-part, -whole) }
  } else if part == 0 and other_part == 0 and @shares_bounds(other) {
    return :overlap(try @stretch_beside(other))
  }

  none
}

// The two are on one line, so it's enough to compare a coordinate that changes along it.
fn Segment.stretch_beside(self, other: Segment) -> Stretch? {
  Segment { from, to } = other
  if @from.x != @to.x or from.x != to.x {
    stretch_between(min(from.x, to.x), max(from.x, to.x), @from.x, @to.x)
  } else {
    stretch_between(min(from.y, to.y), max(from.y, to.y), @from.y, @to.y)
  }
}

fn Segment.shares_bounds(self, other: Segment) -> Bool {
  min(@from.x, @to.x) <= max(other.from.x, other.to.x)
    and min(other.from.x, other.to.x) <= max(@from.x, @to.x)
    and min(@from.y, @to.y) <= max(other.from.y, other.to.y)
    and min(other.from.y, other.to.y) <= max(@from.y, @to.y)
}

// Returns whether some point of the stretch is `radius` or less from `center`.
pub fn Segment.comes_within(self, radius: Int, center: Point, stretch: Stretch) -> Bool {
  passes_within(@from.toward(@to), radius, @from.toward(center), stretch)
}

// Returns whether the point is exactly on the segment.
pub fn Segment.contains(self, point: Point) -> Bool {
  claim result == @holds(point)

  proof containing_is_exact(self, point)
  @comes_within(0, point, end_to_end)
}

// Two points slide along the segments in the same time. Returns whether they're ever `gap` or less
// apart.
pub fn Segment.closes_on(self, other: Segment, gap: Coordinate) -> Bool {
  claim result == ever_close(self, other, gap)

  proof closing_is_exact(self, other, gap)
  passes_within(@run_past(other), gap, @from.toward(other.from), end_to_end)
}

// How a point that slides along this segment moves, as seen from one that slides along the other.
fn Segment.run_past(self, other: Segment) -> Vector {
  (run, other_run) = (@from.toward(@to), other.from.toward(other.to))
  Vector { x: run.x - other_run.x, y: run.y - other_run.y }
}

// As `comes_within`, for a segment and a center that are both given from the segment's start.
inline fn passes_within(run: Vector, radius: Int, offset: Vector, stretch: Stretch) -> Bool {
  (length_squared, ahead) = (run.dot(run), run.dot(offset))
  Stretch { low, high, whole } = stretch

  // The nearest point of the whole line is `ahead / length_squared` of the way along.
  if low * length_squared < ahead * whole < high * length_squared {
    aside = run.cross(offset)
    return aside * aside <= radius * radius * length_squared
  }

  end = if ahead * whole <= low * length_squared { low } else { high }
  gap = Vector { x: run.x * end - offset.x * whole, y: run.y * end - offset.y * whole }
  gap.dot(gap) <= (radius * whole) * (radius * whole)
}

// Returns whether the point `part / whole` of the way along is inside the circle, and not just on
// its rim. A crossing's `whole` is large enough to need i128 here.
pub inline fn Segment.is_inside_at(
  self,
  part: Int,
  whole: Int,
  center: Point,
  radius: Int,
) -> Bool {
  claim result == inside_circle_at(self, part, whole, center, radius)

  (run, offset) = (@from.toward(@to), @from.toward(center))
  (x, y) = (i128(run.x * part - offset.x * whole), i128(run.y * part - offset.y * whole))
  x * x + y * y < i128(radius * whole) * i128(radius * whole)
}

// Returns whether the two are more than `gap` apart at every point.
pub fn Segment.keeps_clear(self, other: Segment, gap: Int) -> Bool {
  @contact(other) is none
    and not @comes_within(gap, other.from, end_to_end)
    and not @comes_within(gap, other.to, end_to_end)
    and not other.comes_within(gap, @from, end_to_end)
    and not other.comes_within(gap, @to, end_to_end)
}
