// The routes for playing a game that has started.
import error
import json { Json }
import server/http { Request, Response, SignedIn }
import server/private_rows { Private }
import server/verbs { Verbs }
import ./access
import ./refusals { explain }
import ./replay { Frame }
import ./squad { PieceOrders }
import ./state { database }
import ./views { opponent_name }

pub fn add_routes(edit router: http.Router<Text>) {
  router.write("PUT /games/:id/turns/:turn/orders", give_orders)
  router.read("GET /games/:id/turns/:turn/replay", show_replay)
}

data Orders is Json { pieces: List<PieceOrders> }

// The path names the turn, so that orders which arrive late can't be taken for the next one's.
fn give_orders(
  caller: SignedIn<Text>,
  request: Request,
  id: Str,
  turn: Int,
  sent: Orders,
) -> Response {
  database.write(request, caller, (state, tx) => {
    var (game, seat) = access.game_and_seat(state, access.writer_for(tx), id)
    if not game.takes_orders(turn, tx.now) {
      fail error.conflict("that turn isn't open for orders", code: "turn_closed")
    }

    seat.squad = seat.squad.with_orders(sent.pieces, game.tabletop) catch refusal {
      fail explain(refusal)
    }

    state.seats.put((tx.user_id, id), Private(tx.user_id, seat))
    http.empty(204)
  })
}

data ReplayView is Json { turn: Int, opponent: Text?, frames: List<Frame> }

fn show_replay(caller: SignedIn<Text>, request: Request, id: Str, turn: Int) -> ReplayView {
  members = database.members()
  database.read(request, state => {
    player = access.player_for(caller)
    (game, seat) = access.game_and_seat(state, player, id)
    frames = access.replay(state, player, id, turn).frames
    ReplayView { turn, opponent: opponent_name(game, seat, members), frames }
  })
}
