// The routes for playing a game that has started.
import error
import json { Json }
import server/http { Request, Response, SignedIn }
import server/private_rows { Private }
import server/verbs { Verbs }
import ./access
import ./refusals { explain }
import ./squad { PieceOrders }
import ./state { database }

pub fn add_routes(edit router: http.Router<Text>) {
  router.write("PUT /games/:id/turns/:turn/orders", give_orders)
}

data Orders is Json { pieces: List<PieceOrders> }

// The path names the turn, so that orders which arrive late can't be taken for the next one's.
fn give_orders(
  caller: SignedIn<Text>,
  request: Request,
  id: Str,
  turn: Int,
  sent: Orders,
) -> Response {
  database.write(request, caller, (state, tx) => {
    var (game, seat) = access.game_and_seat(state, access.writer_for(tx), id)
    if not game.takes_orders(turn, tx.now) {
      fail error.conflict("that turn isn't open for orders", code: "turn_closed")
    }

    seat.squad = seat.squad.with_orders(sent.pieces, game.tabletop) catch refusal {
      fail explain(refusal)
    }

    state.seats.put((tx.user_id, id), Private(tx.user_id, seat))
    http.empty(204)
  })
}
