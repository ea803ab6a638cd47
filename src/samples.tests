// Figures, tabletops and a game that several modules' tests use.
import ./body { Bearing, Body, Pose, Stance }
import ./figure { Cylinder, Figure, Height, Radius, Shape }
import ./game { Game }
import ./geometry { Coordinate, Point }
import ./orders { Order, plan }
import ./piece { BySide, Piece, Side }
import ./tabletop { Obstacle, Obstacles, Tabletop }

// It's 32 mm tall when it stands, and 18 mm when it crouches.
pub fn scout() -> Figure {
  Figure {
    name: "Scout",
    allowance: 120,
    range: 400,
    standing: Shape {
      cylinders: [Cylinder { radius: 8, height: 24 }, Cylinder { radius: 4, height: 8 }],
      eye_height: 29,
    },
    crouching: Shape {
      cylinders: [Cylinder { radius: 10, height: 12 }, Cylinder { radius: 4, height: 6 }],
      eye_height: 16,
    },
  }
}

// One cylinder in either pose, with its eyes at the top unless they're given a height.
pub fn post(radius: Radius, height: Height, eye_height: Height? = none) -> Figure {
  shape = Shape { cylinders: [Cylinder { radius, height }], eye_height: eye_height else height }
  Figure { ..scout(), name: "Post", standing: shape, crouching: shape }
}

// A thin trunk under a wide crown, in either pose.
pub fn tree(trunk: Height) -> Figure {
  cylinders: List<Cylinder> = [
    Cylinder { radius: 2, height: trunk },
    Cylinder { radius: 50, height: 100 },
  ]
  shape = Shape { cylinders, eye_height: 100 }
  Figure { ..scout(), name: "Tree", standing: shape, crouching: shape }
}

pub fn point(x: Coordinate, y: Coordinate) -> Point { Point { x, y } }

pub fn placed(figure: Figure, at: Point, pose: Pose = :standing, watch: Bearing = 0) -> Body {
  Body { figure, stance: Stance { at, pose, watch } }
}

// It stands watching the other side's edge.
pub fn scout_at(side: Side, number: Size, at: Point) -> Piece {
  Piece { side, number, body: placed(scout(), at, watch: side.forward()) }
}

pub fn ordered(take piece: Piece, orders: [Order], tabletop: Tabletop = garden([])) -> Piece {
  piece.route = plan(piece.body, orders, tabletop)
  piece
}

pub fn wall(from: Point, to: Point, height: Height) -> Obstacle {
  Obstacle { kind: :wall, from, to, height }
}

pub fn hedge(from: Point, to: Point, height: Height) -> Obstacle {
  Obstacle { kind: :hedge, from, to, height }
}

pub fn garden(obstacles: Obstacles) -> Tabletop {
  Tabletop { name: "Garden", width: 600, depth: 400, home_depth: 100, obstacles }
}

// Ann has challenged Bo to two turns of a minute each, with one scout a side in a bare garden.
pub fn challenge_to_bo() -> Game {
  Game {
    players: BySide { south: "ann", north: "bo" },
    tabletop: garden([]),
    figures: BySide { south: [scout()], north: [] },
    turn_seconds: 60,
    turn_limit: 2,
  }
}
