// Resigning, deleting a game, and what becomes of lapsed challenges and a deleted account's games.
import error
import server/http { Request, Response, SignedIn }
import server/jobs
import server/members { Members }
import server/saved_state { Tx }
import server/verbs { Verbs }
import ./access
import ./game { Game }
import ./piece { Side }
import ./state { database, State }

pub fn add_routes(edit router: http.Router<Text>) {
  router.write("POST /games/:id/resign", resign)
  router.write("DELETE /games/:id", delete)
  router.background(
    () => jobs.when_due(database, state => state.games.times(it => it.accept_by), remove_lapsed)
  )
  database.background(
    edit router,
    operator => members.clean_up_removed(operator, database, leave_one_game),
  )
}

fn resign(caller: SignedIn<Text>, request: Request, id: Str) -> Response {
  database.write(request, caller, (state, tx) => {
    var (game, seat) = access.game_and_seat(state, access.writer_for(tx), id)

    // A leaver has resigned first, so that game is as good as over.
    if game.phase is not :playing(_) or game.unsaved_forfeit(tx.members) is some(:resignation(_)) {
      fail error.conflict("the game isn't in play", code: "not_playing")
    }

    game.resign(seat.side)
    state.games.put(id, game)
    http.empty(204)
  })
}

fn delete(caller: SignedIn<Text>, request: Request, id: Str) -> Response {
  database.write(request, caller, (state, tx) => {
    (game, _) = access.game_and_seat(state, access.writer_for(tx), id)
    if game.phase is :playing(_) { fail error.conflict("resign first", code: "still_playing") }

    give_up_seat(edit state, tx.user_id, id, game)
    http.empty(204)
  })
}

// It goes as it would if the challenger withdrew it.
fn remove_lapsed(edit state: State, edit tx: Tx, id: Str) {
  game = state.games.get(id) else panic("a challenge that's due exists")
  if not game.has_lapsed(tx.now) { panic("only a challenge that has lapsed is due") }

  give_up_seat(edit state, game.players.south, id, game)
}

// The library calls this as a removed member, until it returns false.
fn leave_one_game(edit state: State, edit tx: Tx, _member_id: Str) -> Bool {
  // A new table won't compile until it's listed here.
  State { figures: _, tabletops: _, games: _, seats: _, replays: _ } = state

  // Nothing bounds the challenges that they were sent, so those come last.
  (_, id) = state.seats.all_with_key(it => it.joined_by, tx.user_id).limit(1).keys().first()
    else state.seats.all().under(tx.user_id).limit(1).keys().first()
    else return false
  _ = resign_for_leaver(edit state, id, tx.members)
  (game, _) = access.game_and_seat(state, access.writer_for(tx), id)
  give_up_seat(edit state, tx.user_id, id, game)
  true
}

// Saves a leaver's resignation. Returns false if the game isn't in play, or has no leaver.
pub fn resign_for_leaver(edit state: State, id: Str, everyone: Members) -> Bool {
  game = state.games.get(id) else panic("a game that's due, or has a seat, exists")
  some(:resignation(leaver)) = game.unsaved_forfeit(everyone) else return false
  var resigned = copy game
  resigned.resign(leaver)
  state.games.put(id, resigned)
  true
}

// A challenge ends for both players. A finished game stays until both have deleted it.
fn give_up_seat(edit state: State, player: Str, id: Str, game: Game) {
  require game.phase is not :playing(_)

  for turn in 1..=game.turns_played { state.replays.remove((player, id, turn)) }
  state.seats.remove((player, id))
  if game.phase is :challenged {
    for side in Side.all { state.seats.remove((game.players.of(side), id)) }
  }

  if not state.has_seats_at(id, game) { state.games.remove(id) }
}
