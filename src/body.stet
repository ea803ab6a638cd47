// A figure where it stands on the tabletop, and the space that it fills there.
import ./figure { Cylinder, Elevation, Figure, Radius, Shape }
import ./geometry { Point, Vector, is_within }

pub type Pose = standing | crouching

// Degrees clockwise from north.
pub type Bearing = Int where 0 <= it < 360

pub data Stance { at: Point, pose: Pose, watch: Bearing }
pub data Body { figure: Figure, stance: Stance }

// A point in the air, `z` millimetres above `at`.
pub data Spot { at: Point, z: Elevation }

// One of a body's cylinders, in its place.
pub data Solid { center: Point, radius: Radius, bottom: Elevation, top: Elevation }
  where bottom < top

// The length of a `heading`.
pub const unit = 10_000

pub type Heading = Vector where -unit <= it.x <= unit and -unit <= it.y <= unit

const headings: List<Heading> = List.filled_by(360, degrees => {
  angle = F64(degrees).to_radians()
  Heading(Vector { x: in_units(angle.sin()), y: in_units(angle.cos()) })
})

fn in_units(fraction: F64) -> Int {
  (fraction * F64(unit)).round().to_int() else panic("it's finite")
}

pub fn heading(bearing: Bearing) -> Heading { headings[bearing] }

fn Body.shape(self) -> read Shape {
  match @stance.pose {
    :standing => @figure.standing
    :crouching => @figure.crouching
  }
}

pub fn Body.eyes(self) -> Spot {
  claim @holds(result)

  proof stack_has_no_gap(@stack(), @shape().eye_height)
  Spot { at: @stance.at, z: @shape().eye_height }
}

// They're listed from the ground up.
pub fn Body.solids(self) -> List<Solid> {
  claim every spot: Spot {
    if @holds(spot) {
      any solid in result { solid.holds(spot) }
    }
  }

  claim @is_made_of(result)
  claim every solid in result { solid.center == @stance.at }
  claim every solid in result {
    every spot: Spot {
      if solid.holds(spot) { @holds(spot) }
    }
  }

  cylinders = @shape().cylinders
  List.filled_by(cylinders.size, index => {
    bottom = cylinders[..index].sum(cylinder => cylinder.height)
    Solid {
      center: @stance.at,
      radius: cylinders[index].radius,
      bottom,
      top: bottom + cylinders[index].height,
    }
  })
}

pub fn Solid.contains(self, spot: Spot) -> Bool {
  claim result == @holds(spot)

  @bottom <= spot.z <= @top and @center.squared_distance(spot.at) <= @radius * @radius
}

pub spec fn Solid.holds(self, spot: Spot) -> Bool {
  @bottom <= spot.z <= @top and is_within(@center, spot.at, @radius)
}

// The spot is in one of the cylinders that the sculptor entered for the body's pose.
pub spec fn Body.holds(self, spot: Spot) -> Bool {
  stack = @stack()
  any index in 0..stack.size {
    0 <= spot.z - stack[..index].sum(cylinder => cylinder.height) <= stack[index].height
      and is_within(@stance.at, spot.at, stack[index].radius)
  }
}

// These are the cylinders of the body's pose, each resting on the one before.
pub spec fn Body.is_made_of(self, solids: [Solid]) -> Bool {
  solids.size == @stack().size
    and every index in 0..solids.size { @has_solid(index, solids[index]) }
}

pub spec fn Body.has_solid(self, index: Int, solid: Solid) -> Bool {
  cylinder = @stack().get(index) else return false
  solid.center == @stance.at
    and solid.radius == cylinder.radius
    and solid.bottom == @stack()[..index].sum(below => below.height)
    and solid.top == solid.bottom + cylinder.height
}

pub spec fn Body.stack(self) -> [Cylinder] {
  if @stance.pose is :standing { @figure.standing.cylinders } else { @figure.crouching.cylinders }
}

proof fn stack_has_no_gap(stack: [Cylinder], z: Int) {
  require stack.size > 0 and 0 <= z <= stack.sum(cylinder => cylinder.height)
  claim any index in 0..stack.size {
    0 <= z - stack[..index].sum(cylinder => cylinder.height) <= stack[index].height
  }

  below = stack[..stack.size - 1]
  if z < below.sum(cylinder => cylinder.height) { stack_has_no_gap(below, z) }
}
