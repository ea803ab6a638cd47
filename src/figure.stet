// A figure as it was sculpted: a stack of cylinders for each pose. Lengths are in millimetres.
import json { Json }

pub const max_cylinders = 6
pub const max_height = 300  // of one cylinder, or an obstacle

pub type Name = Text where 1 <= it.size <= 100
pub type Radius = Int where 2 <= it <= 50
pub type Height = Int where 1 <= it <= max_height
pub type Elevation = Int where 0 <= it <= max_cylinders * max_height
pub type Allowance = Int where 1 <= it <= 600
pub type Range = Int where 1 <= it <= 5_000

pub data Cylinder { radius: Radius, height: Height }

// The cylinders share one axis, and are listed from the ground up. The eyes are on that axis.
pub type Stack = List<Cylinder> where 1 <= it.size <= max_cylinders

pub data Shape { cylinders: Stack, eye_height: Elevation }
  where eye_height <= cylinders.sum(cylinder => cylinder.height), "has its eyes above its head"

pub data Figure {
  name: Name,
  allowance: Allowance,  // how far it may move in a turn
  range: Range,          // how far it can throw
  standing: Shape,
  crouching: Shape,
}

pub Figure is Json

// The radius of the ground that it needs. That's the same in both poses, so it can always change.
pub fn Figure.footprint(self) -> Radius { max(@standing.widest(), @crouching.widest()) }

fn Shape.widest(self) -> Radius {
  @cylinders.max_by(cylinder => cylinder.radius)?.radius else panic("a stack isn't empty")
}
