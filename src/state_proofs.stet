// What's true of every stored game, so that each turn starts as `turn.play`'s claims need it to.
part of state

pub spec fn State.seat_of(self, player: Str, id: Str) -> Seat? {
  stored = try @seats.row((player, id))
  try stored.read(private_rows.read_as(player))
}

pub spec fn State.replay_of(self, player: Str, id: Str, turn: Int) -> Replay? {
  stored = try @replays.row((player, id, turn))
  try stored.read(private_rows.read_as(player))
}

pub spec fn State.pieces_of(self, player: Str, id: Str) -> [Piece] {
  seat = @seat_of(player, id) else return []
  seat.squad.pieces
}

pub spec fn State.is_valid(self) -> Bool {
  every id: Text {
    if @games.row(id) is some(game) {
      is_in_order(game, @seat_of(game.players.south, id), @seat_of(game.players.north, id))
    }
  }
}

pub proof fn new_state_is_valid() { claim State {}.is_valid() }

spec fn is_in_order(game: Game, south: Seat?, north: Seat?) -> Bool {
  game.players.south != game.players.north
    and (if south is some(seat) { seat.is_fit_for(:south, game) })
    and (if north is some(seat) { seat.is_fit_for(:north, game) })
    and if south is some(one) and north is some(other) {
      share_none(places(one.squad.pieces), places(other.squad.pieces))
    }
}

pub spec fn Seat.is_fit_for(self, side: Side, game: Game) -> Bool {
  @side == side
    and is_fit(@squad.pieces, side, game.tabletop)
    and if game.phase is :challenged { are_in_half(places(@squad.pieces), side, game.tabletop) }
}

spec fn only_turns_move_figures(before: State, after: State) -> Bool {
  every player: Text, id: Text {
    if before.seat_of(player, id) is some(earlier)
        and earlier.has_joined
        and after.seat_of(player, id) is some(later) {
      later.has_joined
        and (places(later.squad.pieces) == places(earlier.squad.pieces)
          or after.games.row(id)?.turns_played != before.games.row(id)?.turns_played)
    }
  }
}

// A turn's report is worked out from these each time that it's asked for.
spec fn started_games_keep_their_setting(before: State, after: State) -> Bool {
  every id: Text {
    if before.games.row(id) is some(earlier)
        and earlier.phase is not :challenged
        and after.games.row(id) is some(later) {
      later.phase is not :challenged
        and later.tabletop == earlier.tabletop
        and later.figures == earlier.figures
    }
  }
}

// Once a player's account is gone, their game neither starts nor plays a turn. It can only be
// removed, or be resigned by a side whose account is gone.
spec fn leavers_only_lose(before: State, after: State, members: Members) -> Bool {
  every id: Text {
    if before.games.row(id) is some(earlier)
        and after.games.row(id) is some(later)
        and (members.get(earlier.players.south) is none
          or members.get(earlier.players.north) is none) {
      later == earlier or is_lost_by_a_leaver(earlier, later, members)
    }
  }
}

spec fn is_lost_by_a_leaver(earlier: Game, later: Game, members: Members) -> Bool {
  :over(outcome) = later.phase else return false
  winner = outcome.winner else return false
  earlier.phase is :playing(_)
    and later.turns_played == earlier.turns_played
    and outcome.reason is :resignation
    and members.get(earlier.players.of(winner.opponent())) is none
}
