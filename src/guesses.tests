import ./orders { BadOrder }
import ./samples { garden, hedge, placed, point, post, scout, scout_at, wall }

fn lawn() -> Tabletop {
  garden([wall(point(100, 200), point(260, 200), 22), hedge(point(400, 200), point(500, 200), 45)])
}

fn hits(target: Size, count: Size) -> List<Snowball> {
  List.filled(count, Snowball { by: 0, target, is_hit: true })
}

// Piece 1 is a wide post that has been hit twice and missed once, and piece 2 is out.
fn north() -> Roster {
  Roster {
    side: :north,
    figures: [scout(), post(30, 40), scout()],
    snowballs: hits(1, 2) + [Snowball { by: 0, target: 1, is_hit: false }] + hits(2, 4),
  }
}

fn guess(piece: Size, x: Int, y: Int, take orders: List<Order> = []) -> Guess {
  Guess { piece, at: point(x, y), orders }
}

fn place(guesses: [Guess]) -> List<Piece> {
  north().place(guesses, [scout_at(:south, 0, point(180, 80))], lawn())
}

test "a guess has its real sculpt and hits, and stands facing my edge with a snowball in hand" {
  expect place([guess(1, 300, 50)]) == [
    Piece {
      side: :north,
      number: 1,
      body: placed(post(30, 40), point(300, 50), watch: 180),
      hits: 2,
    },
  ]

  south = Roster { ..north(), side: :south }
  expect south.place([guess(0, 300, 50)], [], lawn()) == [scout_at(:south, 0, point(300, 50))]
}

test "an enemy that's in sight is guessed as it was seen, with no orders" {
  stance = Stance { at: point(300, 300), pose: :crouching, watch: 45 }
  pieces = place([as_seen(Enemy { piece: 1, stance, hits: 2 })])
  expect pieces.map(piece => (piece.number, piece.body.stance, piece.route.size))
    == [(1, stance, 0)]
}

test "only a figure that's in play can be guessed, and only once" {
  expect place([guess(0, 50, 50), guess(each(2, 3), 300, 300)]) fails :not_in_play(1)
  expect place([guess(0, 50, 50), guess(0, 300, 300)]) fails :ordered_twice(1)
}

test "a guess may stand anywhere that its footprint fits, even in a hedge" {
  for (x, y) in [(10, 10), (590, 390), (180, 211), (180, 101), (450, 200)] {
    expect place([guess(0, x, y)]).size == 1
  }

  for (x, y) in [(9, 300), (591, 300), (300, 9), (300, 391), (3_000, 3_000)] {
    expect place([guess(0, x, y)]) fails :misplaced(0, :off_the_table)
  }

  expect place([guess(0, 180, 210)]) fails :misplaced(0, :on_a_wall)
  expect place([guess(0, 180, 100)]) fails :misplaced(0, :on_another_figure)
  expect place([guess(1, 300, 300), guess(0, 340, 300)]) fails :misplaced(1, :on_another_figure)
  expect place([guess(1, 300, 300), guess(0, 341, 300)]).map(piece => piece.number) == [0, 1]
}

test "each guess is checked in turn: its piece, its place and then its orders" {
  too_far: List<Order> = [:pause(1), :move(point(590, 390))]
  expect place([guess(2, 0, 0, too_far)]) fails :not_in_play(0)
  expect place([guess(1, 0, 0, too_far)]) fails :misplaced(0, :off_the_table)
  expect place([guess(1, 50, 50, too_far), guess(2, 0, 0)]) fails :bad_order(0, BadOrder {
    order: 1,
    fault: :too_far,
  })
}

test "an enemy that isn't guessed is still in play, unless it's out" {
  expect north().has_more_than([]) and north().has_more_than(place([guess(1, 300, 300)]))
  expect not north().has_more_than(place([guess(1, 300, 300), guess(0, 50, 50)]))
}
