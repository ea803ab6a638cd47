import ./geometry { Point }
import ./samples { garden, hedge, placed, point, scout, wall }

// The homes are y 0 to 100 and y 300 to 400.
fn lawn() -> Tabletop {
  garden([wall(point(400, 50), point(500, 50), 20), hedge(point(200, 50), point(300, 50), 20)])
}

fn scouts(side: Side, places: [Point]) -> Squad {
  deploy(side, places.map(at => placed(scout(), at)), lawn())
}

fn go(piece: Size, to: Point) -> PieceOrders { PieceOrders { piece, orders: [:move(to)] } }

test "a figure starts wholly inside its own home" {
  expect scouts(:south, [point(10, 10), point(590, 90)]).pieces.size == 2
  expect scouts(:north, [point(10, 310), point(590, 390)]).pieces.size == 2
  for at in [point(50, 91), point(9, 50), point(591, 50), point(50, 350)] {
    expect scouts(:south, [at]) fails :misplaced(0, :outside_home)
  }

  for at in [point(50, 309), point(50, 391), point(50, 2_000)] {
    expect scouts(:north, [at]) fails :misplaced(0, :outside_home)
  }
}

test "a figure may start in a hedge, but not against a wall or a friend" {
  expect scouts(:south, [point(250, 50), point(271, 50), point(450, 39)]).pieces.size == 3
  expect scouts(:south, [point(450, 40)]) fails :misplaced(0, :on_a_wall)
  expect scouts(:south, [point(50, 50), point(70, 50)]) fails :misplaced(1, :on_another_figure)
}

test "new orders replace all of the old ones" {
  squad = scouts(:south, [point(50, 50), point(100, 50)])
    .with_orders([go(0, point(50, 150))], lawn())
    .with_orders([go(1, point(100, 60))], lawn())
  expect squad.pieces.map(piece => piece.route.size) == [0, 2]
  expect squad.orders == [go(1, point(100, 60))]
}

test "a figure takes one list of orders, and only while it's in play" {
  var squad = scouts(:south, [point(50, 50), point(100, 50)])
  _ = squad.pieces.remove(0)
  step = go(1, point(100, 60))
  expect squad.with_orders([step], lawn()).pieces[0].route.size == 2
  expect squad.with_orders([step, step], lawn()) fails :ordered_twice(1)
  expect squad.with_orders([step, go(0, point(50, 60))], lawn()) fails :not_in_play(1)
  expect squad.with_orders([go(1, point(100, 171))], lawn()) fails :bad_order(0, BadOrder {
    order: 0,
    fault: :too_far,
  })
}
