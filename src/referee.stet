// Plays each turn at its deadline. This is the only code that sees both sides' secrets.
import server/http
import server/jobs
import server/private_rows { Private }
import server/saved_state { Tx }
import ./game { Game }
import ./leaving
import ./orders
import ./piece { BySide, Piece, Side, puts_out }
import ./sight { current_edition }
import ./squad { Squad, is_fit, places, share_none }
import ./state { database, Replay, Seat, State }
import ./tabletop { Tabletop }
import ./turn { SideResult }

pub fn add_routes(edit router: http.Router<Text>) {
  router.background(
    () => jobs.when_due(database, state => state.games.times(it => it.deadline), meet_deadline)
  )
}

// A deleted account's games are ended one at a time, so a deadline may come first.
fn meet_deadline(edit state: State, edit tx: Tx, id: Str) {
  if not leaving.resign_for_leaver(edit state, id, tx.members) {
    play_turn(edit state, edit tx, id)
  }
}

// The whole turn is one change, so a crash can't leave it half played, or play it twice.
pub fn play_turn(edit state: State, edit tx: Tx, id: Str) {
  spec before = (old state)
  claim before.games.row(id) is some(due) and any results: BySide<SideResult> {
    is_fair_meeting(
      due.tabletop,
      before.pieces_of(due.players.south, id),
      before.pieces_of(due.players.north, id),
      results,
    )
      and if due.players.south != due.players.north {
        has_saved(state, id, due, :south, results.south)
          and has_saved(state, id, due, :north, results.north)
      }
  }

  claim before.games.row(id) is some(due)
    and if due.players.south != due.players.north {
      every side: Side {
        state.replay_of(due.players.of(side), id, due.turns_played + 1) is some(replay)
          and counts_orders_of(before.pieces_of(due.players.of(side), id), replay)
          and replay.edition == current_edition
      }
    }

  claim if before.is_valid() { state.is_valid() }

  var game = state.games.get(id) else panic("a game that's due exists")
  south = saved_pieces(state, game.players.south, id)
  north = saved_pieces(state, game.players.north, id)
  results = meet(game.tabletop, south, north)
  game.finish_turn(results, tx.now)
  save_result(edit state, id, game, :south, south, results.south)
  save_result(edit state, id, game, :north, north, results.north)

  state.games.put(id, game)
}

fn saved_pieces(state: State, player: Str, id: Str) -> List<Piece> {
  claim state.seat_of(player, id) is not none and result == state.pieces_of(player, id)

  stored = state.seats.get((player, id)) else panic("a game in play has both seats")
  stored.read(private_rows.read_as(player))?.squad.pieces
    else panic("a seat is stored under its owner")
}

fn meet(tabletop: Tabletop, south: [Piece], north: [Piece]) -> BySide<SideResult> {
  claim is_fair_meeting(tabletop, south, north, result)
  claim if can_meet(tabletop, south, north) {
    can_meet(tabletop, result.south.survivors, result.north.survivors)
  }

  results = turn.play(tabletop, south + north)
  prove if can_meet(tabletop, south, north) { turn.are_distinct(south + north) } by {
    squad.distinct_if_apart(south, north)
  }

  proof squad.distinct_if_apart(results.south.survivors, results.north.survivors)
  prove every piece: Piece { orders.is_fair_route([], piece.body, tabletop) } by {
    orders.staying_is_fair(piece.body, tabletop)
  }

  results
}

fn save_result(
  edit state: State,
  id: Str,
  game: Game,
  side: Side,
  start: [Piece],
  side_result: SideResult,
) {
  spec before = (old state)
  spec owner = game.players.of(side)
  claim state.seat_of(owner, id) is some(seat) and is_left_by(side_result, side, seat)
  claim state.replay_of(owner, id, game.turns_played)?.frames == side_result.frames
  claim state.replay_of(owner, id, game.turns_played) is some(replay)
    and counts_orders_of(start, replay)
    and replay.edition == current_edition
  claim identical(state.games, before.games)
    and state.seats.differs_only_at(before.seats, (owner, id))
  claim state.replays.differs_only_at(before.replays, (owner, id, game.turns_played))

  player = game.players.of(side)
  state.seats.put((player, id), Private(player, seat_after(side_result, side)))
  state.replays.insert((player, id, game.turns_played), Private(player, Replay {
    frames: side_result.frames,
    steps_ordered: start.map(piece => piece.route.size),
    edition: current_edition,
  }))
}

fn seat_after(side_result: SideResult, side: Side) -> Seat {
  claim is_left_by(side_result, side, result)

  in_sight = side_result.frames.last()?.enemies else panic("a turn has a step")
  Seat {
    side,
    has_joined: true,
    squad: Squad { pieces: side_result.survivors },
    enemies_in_sight: in_sight.filter(enemy => not puts_out(enemy.hits)),
  }
}

spec fn can_meet(tabletop: Tabletop, south: [Piece], north: [Piece]) -> Bool {
  is_fit(south, :south, tabletop)
    and is_fit(north, :north, tabletop)
    and share_none(places(south), places(north))
}

pub proof fn stored_squads_can_meet(state: State, id: Str, game: Game) {
  require state.is_valid() and state.games.row(id) == game
  claim can_meet(
    game.tabletop,
    state.pieces_of(game.players.south, id),
    state.pieces_of(game.players.north, id),
  )
}

spec fn is_fair_meeting(
  tabletop: Tabletop,
  south: [Piece],
  north: [Piece],
  results: BySide<SideResult>,
) -> Bool {
  opaque

  turn.is_fair_turn(tabletop, south + north, none, results)
    and if can_meet(tabletop, south, north) {
      every piece in south + north { results.of(piece.side).shows_fair_trail(piece, tabletop) }
    }
}

// The player's seat, replay and score are those of their own side's result. `game` is as it was.
spec fn has_saved(state: State, id: Str, game: Game, side: Side, side_result: SideResult) -> Bool {
  player = game.players.of(side)
  later = state.games.row(id) else return false
  seat = state.seat_of(player, id) else return false
  later.turns_played == game.turns_played + 1
    and later.hits_landed.of(side) == game.hits_landed.of(side) + side_result.hits_landed
    and state.replay_of(player, id, later.turns_played)?.frames == side_result.frames
    and is_left_by(side_result, side, seat)
}

spec fn is_left_by(side_result: SideResult, side: Side, seat: Seat) -> Bool {
  last = side_result.frames.last() else return false
  seat.side == side
    and seat.has_joined
    and seat.squad.pieces == side_result.survivors
    and seat.squad.orders.is_empty()
    and seat.enemies_in_sight == last.enemies.filter(enemy => enemy.hits < 3)
}

spec fn counts_orders_of(pieces: [Piece], replay: Replay) -> Bool {
  replay.steps_ordered is some(steps)
    and steps.size == pieces.size
    and every index in 0..steps.size { steps[index] == pieces[index].route.size }
}
