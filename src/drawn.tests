// Random tabletops, sculpts and orders. The tabletops are small, so that figures meet.
import random { Rng }
import ./body { Body, Pose, Stance }
import ./figure { Cylinder, Figure, Shape, max_cylinders }
import ./geometry { Point }
import ./orders { Order }
import ./piece { Side }
import ./squad { Squad, deploy }
import ./tabletop { Obstacle, ObstacleKind, Tabletop }

fn number(edit rng: Rng, least: Int, most: Int) -> Int { least + rng.below(most - least + 1) }

// Half are on a coarse grid, where figures and obstacles line up.
fn place(edit rng: Rng, width: Int, depth: Int) -> Point {
  grid = if rng.below(2) == 0 { 1 } else { 50 }
  Point { x: number(edit rng, 0, width) / grid * grid, y: number(edit rng, 0, depth) / grid * grid }
}

pub fn draw_place_near(edit rng: Rng, center: Point, reach: Int) -> Point {
  Point {
    x: number(edit rng, max(center.x - reach, 0), center.x + reach),
    y: number(edit rng, max(center.y - reach, 0), center.y + reach),
  }
}

pub fn draw_tabletop(edit rng: Rng) -> Tabletop {
  (width, depth) = (number(edit rng, 200, 400), number(edit rng, 200, 400))
  var obstacles = List<Obstacle>()
  for _ in 0..rng.below(7) {
    (from, to) = (place(edit rng, width, depth), place(edit rng, width, depth))
    (kind, height) = (ObstacleKind.all[rng.below(2)], number(edit rng, 1, 50))
    if from != to { obstacles.push(Obstacle { kind, from, to, height }) }
  }

  Tabletop { name: "Drawn", width, depth, home_depth: depth / 2 - 1, obstacles }
}

fn draw_shape(edit rng: Rng) -> Shape {
  var cylinders = List<Cylinder>()
  for _ in 0..number(edit rng, 1, max_cylinders) {
    cylinders.push(Cylinder { radius: number(edit rng, 2, 15), height: number(edit rng, 1, 20) })
  }

  Shape { cylinders, eye_height: number(edit rng, 0, cylinders.sum(cylinder => cylinder.height)) }
}

// A third are so slow that a step may gain less than a millimetre.
fn draw_body(edit rng: Rng, tabletop: Tabletop) -> Body {
  fastest = if rng.below(3) == 0 { 60 } else { 600 }
  figure = Figure {
    name: "Drawn",
    allowance: number(edit rng, 1, fastest),
    range: number(edit rng, 1, 400),
    standing: draw_shape(edit rng),
    crouching: draw_shape(edit rng),
  }

  at = place(edit rng, tabletop.width, tabletop.depth)
  Body { figure, stance: Stance { at, pose: Pose.all[rng.below(2)], watch: rng.below(360) } }
}

pub fn draw_squad(edit rng: Rng, side: Side, size: Int, tabletop: Tabletop) -> Squad {
  var bodies = List<Body>()
  while bodies.size < size {
    body = draw_body(edit rng, tabletop)
    _ = deploy(side, bodies + [body], tabletop) catch _ { continue }
    bodies.push(body)
  }

  deploy(side, bodies, tabletop)
}

// It may not be one that the figure can carry out.
pub fn draw_order(edit rng: Rng, body: Body, tabletop: Tabletop) -> Order {
  match rng.below(10) {
    0 => :pause(number(edit rng, 1, 20))
    1 => :watch(rng.below(360))
    2 => :pose(Pose.all[rng.below(2)])
    3 | 4 => :move(draw_place_near(edit rng, body.stance.at, body.figure.allowance / 2))
    else => :move(place(edit rng, tabletop.width, tabletop.depth))
  }
}
