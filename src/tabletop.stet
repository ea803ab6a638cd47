// A measured tabletop, with its walls and hedges. Lengths are in millimetres.
import json { Json }
import ./figure { Height, Name }
import ./geometry { Point, Segment, max_coordinate, meet_at }

pub const max_obstacles = 64

pub type Extent = Int where 100 <= it <= max_coordinate

// Both hide what's behind them, but a figure can push through a hedge.
pub type ObstacleKind = wall | hedge

// It stands on the ground along a straight line, and has no thickness.
pub data Obstacle { kind: ObstacleKind, from: Point, to: Point, height: Height }
  where from != to, "has no length"

pub type Obstacles = List<Obstacle> where it.size <= max_obstacles

pub data Tabletop {
  name: Name,
  width: Extent,
  depth: Extent,
  home_depth: Int,  // of the strips along the south and north edges, where the two sides start
  obstacles: Obstacles,
}
  where 0 < home_depth < (depth + 1) / 2,
    "needs a home_depth that's above 0 and under half its depth",
    obstacles.all(each => each.fits(width, depth)), "has an obstacle beyond its edge"

pub Tabletop is Json

pub fn Obstacle.line(self) -> Segment { Segment { from: @from, to: @to } }

fn Obstacle.fits(self, width: Int, depth: Int) -> Bool {
  max(@from.x, @to.x) <= width and max(@from.y, @to.y) <= depth
}

// Returns whether a circle here is wholly on the tabletop.
pub fn Tabletop.has_room_at(self, center: Point, radius: Int) -> Bool {
  radius <= center.x <= @width - radius and radius <= center.y <= @depth - radius
}

// Returns whether a circle can slide along the path without touching a wall.
pub fn Tabletop.lets_pass(self, path: Segment, radius: Int) -> Bool {
  claim if result { @misses_walls(path) }

  prove every wall: Segment, i: Int, j: Int, whole: Int {
    if meet_at(path, i, wall, j, whole) { path.contact(wall) is not none }
  } by {
    geometry.contact_misses_nothing(path, i, wall, j, whole)
  }

  @obstacles.all(obstacle => obstacle.kind is :hedge or path.keeps_clear(obstacle.line(), radius))
}

// No point of the path is a point of a wall.
pub spec fn Tabletop.misses_walls(self, path: Segment) -> Bool {
  every obstacle in @obstacles {
    obstacle.kind is not :wall or every i: Int, j: Int, whole: Int {
      not meet_at(path, i, Segment { from: obstacle.from, to: obstacle.to }, j, whole)
    }
  }
}
