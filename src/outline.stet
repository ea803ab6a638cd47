// A cylinder's outline as a viewer faces it, and how much of that shows over walls and hedges. The
// outline is the upright rectangle through the cylinder's axis, and is measured in upright strips.
// A cylinder may be just 4 mm wide and 1 mm tall, so those are measured in microns.
part outline_proofs

import ./body { Solid, Spot }
import ./geometry { Point, Vector, between, max_coordinate }
import ./tabletop { Obstacle }

pub const microns = 1_000  // in a millimetre

// Cover that starts or ends within a strip is out by half of it at most. With both ends, and with
// the share rounded up, that's still under 3 points.
pub const strip_count = 64

type FineCoordinate = Int where 0 <= it <= max_coordinate * microns

// The middle of a strip, seen from above.
pub data Strip { x: FineCoordinate, y: FineCoordinate }

// They're listed from the viewer's left to its right.
pub fn strip_of(part: Solid, viewer: Point, index: Int) -> Strip {
  require 0 <= index < strip_count and viewer != part.center

  ahead = viewer.toward(part.center)
  length = (ahead.dot(ahead) * microns * microns).isqrt()
  aside = part.radius * microns * (2 * index + 1 - strip_count) / strip_count
  Strip {
    x: part.center.x * microns + ahead.y * aside * microns / length,
    y: part.center.y * microns - ahead.x * aside * microns / length,
  }
}

// Returns its place in whole millimetres. Rounding toward the center keeps it in the cylinder.
pub fn Strip.rounded_toward(self, center: Point) -> Point {
  Point {
    x: center.x + (@x - center.x * microns) / microns,
    y: center.y + (@y - center.y * microns) / microns,
  }
}

// Returns how many microns of the strip, from the cylinder's top down, show over the obstacles.
pub fn Strip.height_shown(self, part: Solid, eyes: Spot, obstacles: [Obstacle]) -> Int {
  spec bottom = part.bottom * microns
  spec top = part.top * microns
  claim 0 <= result <= top - bottom
  claim every z in bottom + 1..=top {
    (z <= top - result) == any obstacle in obstacles { is_covered(self, z, part, eyes, obstacle) }
  }

  var hidden = part.bottom * microns
  for obstacle in obstacles {
    prove every z: Int {
      is_covered(self, z, part, eyes, obstacle)
        == is_struck_at_crossing(self, z, part, eyes, obstacle)
    } by {
      crossing_decides(self, z, part, eyes, obstacle)
    }

    hidden = @height_hidden(hidden, part, eyes, obstacle)
    if hidden == part.top * microns { break }
  }

  part.top * microns - hidden
}

// Returns the height up to which the obstacle hides the strip, or `hidden` if that's more. A hedge
// is no cover where it's inside the cylinder, since the sight line has reached the figure by then.
inline fn Strip.height_hidden(
  self,
  hidden: Int,
  part: Solid,
  eyes: Spot,
  obstacle: Obstacle,
) -> Int {
  proved require 0 <= hidden <= part.top * microns
  claim hidden <= result <= part.top * microns
  claim every z in hidden + 1..=part.top * microns {
    (z <= result) == is_struck_at_crossing(self, z, part, eyes, obstacle)
  }

  Crossing { along_line, along_obstacle, whole } = @crossing(eyes.at, obstacle) else return hidden

  // By similar triangles, the line that grazes the obstacle rises `rise / along_line` on its way
  // to the strip. Most obstacles hide nothing new, so that's tested first, without dividing.
  rise = (obstacle.height - eyes.z) * microns * whole
  if rise < (hidden + 1 - eyes.z * microns) * along_line
      or obstacle.line().is_inside_at(along_obstacle, whole, part.center, part.radius) {
    return hidden
  }

  // The eyes are right over the obstacle, and no higher.
  if along_line == 0 { return part.top * microns }

  proof floor_is_greatest(rise, along_line)
  min(eyes.z * microns + rise.floor_div(along_line), part.top * microns)
}

// Seen from above, a sight line and an obstacle meet these fractions of the way along each.
data Crossing { along_line: Int, along_obstacle: Int, whole: Int }

// An obstacle that's seen end on has no width, so it doesn't count.
inline fn Strip.crossing(self, from: Point, obstacle: Obstacle) -> Crossing? {
  (run, other_run) = (@run_from(from), obstacle.from.toward(obstacle.to))
  offset = from.toward(obstacle.from)
  sign = run.cross(other_run).sign()
  whole = sign * run.cross(other_run)
  along_line = sign * offset.cross(other_run) * microns
  along_obstacle = sign * offset.cross(run)
  if whole > 0 and 0 <= along_line <= whole and 0 <= along_obstacle <= whole {
    return Crossing { along_line, along_obstacle, whole }
  }

  none
}

fn Strip.run_from(self, from: Point) -> Vector {
  Vector { x: @x - from.x * microns, y: @y - from.y * microns }
}
