// Who may see what. Handlers reach a game and its secrets only through these functions.
import error
import server/http
import server/private_rows { Reader }
import server/saved_state { Tx }
import ./game { Game }
import ./state { Replay, Seat, State }

// Who is asking. The field is private, so that handlers can't read a row themselves.
pub check Player { reader: Reader }

pub fn player_for(caller: http.SignedIn<Text>) -> Player {
  claim result.reader.owner == caller.id

  Player { reader: private_rows.read_as(caller.id) }
}

// Use this inside a change.
pub fn writer_for(tx: Tx) -> Player {
  claim result.reader.owner == tx.user_id

  Player { reader: private_rows.read_as(tx.user_id) }
}

pub fn Player.id(self) -> Str { @reader.owner }

// A game that the player has no seat at gets 404, as if it didn't exist.
pub fn game_and_seat(state: State, player: Player, id: Str) -> (Game, Seat) {
  stored = error.found(state.seats.get((player.id(), id)))
  seat = stored.read(player.reader) else panic("a seat is stored under its owner")
  (state.games.get(id) else panic("a seat's game exists"), seat)
}

pub fn replay(state: State, player: Player, id: Str, turn: Int) -> Replay {
  stored = error.found(state.replays.get((player.id(), id, turn)))
  stored.read(player.reader) else panic("a replay is stored under its owner")
}

// Returns the player's replay of each turn that their game has had.
pub fn replays(state: State, player: Player, id: Str, turns: Size) -> List<Replay> {
  claim result.size == turns
  claim every index in 0..turns { state.replay_of(player.id(), id, index + 1) == result[index] }

  List.filled_by(turns, index => {
    stored = state.replays.get((player.id(), id, index + 1)) else panic("a turn has its replays")
    stored.read(player.reader) else panic("a replay is stored under its owner")
  })
}
