// How rows that an earlier release saved are read.
part of state

// The field keeps the name that it was first saved under.
pub Replay is store.Row { edition as "sight" }

pub Seat is store.Row {
  version = 2

  fn upgrade(take old: SeatV1) -> Seat {
    SeatV1 { side, has_joined, squad, enemies_in_sight } = take old
    pieces = squad.pieces.map(piece => piece.upgraded())
    Seat { side, has_joined, squad: Squad { pieces, orders: squad.orders }, enemies_in_sight }
  }
}

data SeatV1 {
  side: Side,
  has_joined: Bool,
  squad: SquadV1 = SquadV1 {},
  enemies_in_sight: List<Enemy> = [],
}

pub SeatV1 is store.Row

data SquadV1 { pieces: List<PieceV1> = [], orders: List<PieceOrders> = [] }

type RouteV1 = List<Stance> where it.size <= steps_per_turn

data PieceV1 {
  side: Side,
  number: Size,
  body: Body,
  route: RouteV1 = [],
  hits: Size = 0,
  aim: Size = 0,
  packing: Size = 0,
}

// Its route doesn't say when it's walking, so that has to be told from the places.
fn PieceV1.upgraded(self) -> Piece {
  PieceV1 { side, number, body, route, hits, aim, packing } = self
  steps = List.filled_by(route.size, index => {
    from = route.get(index - 1) else body.stance
    Step { stance: route[index], is_walking: route[index].at != from.at }
  })

  Piece { side, number, body, route: steps, hits, aim, packing }
}
