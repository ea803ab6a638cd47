// Proves that a reply about a game doesn't depend on anyone else's seat or replay, and so not on
// their placement or their orders. Nothing calls this code.
import error
import server/http { SignedIn }
import server/members { Members }
import server/private_rows { Private }
import server/saved_state { Tx }
import ./access
import ./lobby { Placement }
import ./play
import ./squad { PieceOrders }
import ./state { Replay, Seat, State }
import ./views { GameView }

// A seat and a replay that one player might have had in place of their real ones.
pub data Secret { owner: Text, game: Text, seat: Seat, turn: Int, replay: Replay }

fn with_secret(state: State, secret: Secret) -> State {
  var other = copy state
  other.seats.put((secret.owner, secret.game), Private(secret.owner, secret.seat))
  other.replays.put((secret.owner, secret.game, secret.turn), Private(secret.owner, secret.replay))
  other
}

type Outcome<T> = replied(T) | refused(error.Error)

inline fn outcome<T>(reply: fn() -> T fails error.Error) -> Outcome<T> {
  :replied(reply() catch refusal { return :refused(refusal) })
}

pub fn game_keeps_secret(
  state: State,
  secret: Secret,
  caller: SignedIn<Text>,
  id: Str,
  members: Members,
) -> ProofOnly<Bool> fails nothing {
  claim result

  if secret.owner == caller.id { return proof_only(true) }
  other = with_secret(state, secret)
  first = outcome(() => lobby.game_for(state, caller, id, members))
  second = outcome(() => lobby.game_for(other, caller, id, members))
  proof_only(identical(first, second))
}

// A replay's reply, with its report, is made from what this reads and the turn's number alone.
pub fn replay_keeps_secret(
  state: State,
  secret: Secret,
  caller: SignedIn<Text>,
  id: Str,
  turn: Int,
  members: Members,
) -> ProofOnly<Bool> fails nothing {
  claim result

  if secret.owner == caller.id { return proof_only(true) }
  other = with_secret(state, secret)
  first = outcome(() => play.replay_for(state, access.player_for(caller), id, turn, members))
  second = outcome(() => play.replay_for(other, access.player_for(caller), id, turn, members))
  prove identical(
    state.replays.row((caller.id, id, turn)),
    other.replays.row((caller.id, id, turn)),
  )
  proof_only(identical(first, second))
}

// A rehearsal's reply is made from this knowledge and the request alone.
pub fn rehearsal_keeps_secret(
  state: State,
  secret: Secret,
  caller: SignedIn<Text>,
  id: Str,
  turn: Int,
  now: Moment,
) -> ProofOnly<Bool> fails nothing {
  claim result

  if secret.owner == caller.id { return proof_only(true) }
  other = with_secret(state, secret)
  first = outcome(() => play.knowledge_for(state, access.player_for(caller), id, turn, now))
  second = outcome(() => play.knowledge_for(other, access.player_for(caller), id, turn, now))

  prove if first is :refused(_) { identical(first, second) }
  proof_only(identical(first, second))
}

pub fn joining_keeps_secret(
  state: State,
  secret: Secret,
  tx: Tx,
  id: Str,
  placements: [Placement],
) -> ProofOnly<Bool> fails nothing {
  claim result

  if secret.owner == tx.user_id { return proof_only(true) }
  (first, one) = after_joining(copy state, tx, id, placements)
  (second, other) = after_joining(with_secret(state, secret), tx, id, placements)
  prove (first is :replied(_)) == (second is :replied(_))
  prove look_alike(one, other, tx.user_id, id)
  proof_only(identical(first, second) and look_alike(one, other, tx.user_id, id))
}

inline fn after_joining(
  take state: State,
  tx: Tx,
  id: Str,
  placements: [Placement],
) -> (Outcome<GameView>, State) {
  view = lobby.join_game(edit state, tx, id, placements) catch refusal {
    return (:refused(refusal), state)
  }

  (:replied(view), state)
}

pub fn ordering_keeps_secret(
  state: State,
  secret: Secret,
  tx: Tx,
  id: Str,
  turn: Int,
  given: [PieceOrders],
) -> ProofOnly<Bool> fails nothing {
  claim result

  if secret.owner == tx.user_id { return proof_only(true) }
  (first, one) = after_ordering(copy state, tx, id, turn, given)
  (second, other) = after_ordering(with_secret(state, secret), tx, id, turn, given)
  proof_only(identical(first, second) and look_alike(one, other, tx.user_id, id))
}

inline fn after_ordering(
  take state: State,
  tx: Tx,
  id: Str,
  turn: Int,
  given: [PieceOrders],
) -> (error.Error?, State) {
  play.save_orders(edit state, tx, id, turn, given) catch refusal { return (refusal, state) }
  (none, state)
}

// A write mustn't copy the secret into the game or the player's own seat, to be read later.
spec fn look_alike(state: State, other: State, player: Str, id: Str) -> Bool {
  identical(state.games.row(id), other.games.row(id))
    and identical(state.seats.row((player, id)), other.seats.row((player, id)))
}
