// What a player is sent about a game. It's made from the game and that player's own seat alone.
import format { Flat }
import json { Json }
import server/members { Members }
import ./body { Stance }
import ./figure { Figure }
import ./game { Game, Outcome }
import ./piece { BySide, Side }
import ./replay { Enemy }
import ./squad { PieceOrders }
import ./state { Seat }
import ./tabletop { Tabletop }

pub type Status = challenged | playing | over

pub data Summary {
  id: Text,
  side: Side,
  opponent: Text?,
  status: Status,
  accept_by: Moment?,
  turns_played: Int,
  open_turn: Int?,
  deadline: Moment?,
  hits_landed: BySide<Int>,
  outcome: Outcome?,
}

pub Summary is Json

pub data PieceView { piece: Size, stance: Stance, hits: Size }

pub data GameView {
  summary: Flat<Summary>,
  turn_seconds: Int,
  turn_limit: Int,
  tabletop: Tabletop,
  figures: BySide<List<Figure>>,
  friends: List<PieceView>,
  enemies: List<Enemy>,  // those in sight when the last turn ended
  orders: List<PieceOrders>,
}

pub GameView is Json

// Returns none once they've deleted their account.
pub fn opponent_name(game: Game, seat: Seat, members: Members) -> Text? {
  members.get(game.players.of(seat.side.opponent()))?.name
}

pub fn summary(id: Str, game: Game, seat: Seat, members: Members) -> Summary {
  Summary {
    id,
    side: seat.side,
    opponent: opponent_name(game, seat, members),
    status: match game.phase {
      :challenged => :challenged
      :playing(_) => :playing
      :over(_) => :over
    },
    accept_by: game.accept_by(),
    turns_played: game.turns_played,
    open_turn: game.open_turn(),
    deadline: game.deadline(),
    hits_landed: game.hits_landed,
    outcome: game.outcome(),
  }
}

pub fn game_view(id: Str, game: Game, seat: Seat, members: Members) -> GameView {
  GameView {
    summary: Flat(summary(id, game, seat, members)),
    turn_seconds: game.turn_seconds,
    turn_limit: game.turn_limit,
    tabletop: game.tabletop,
    figures: game.figures,
    friends: seat.squad.pieces.map(piece => PieceView {
      piece: piece.number,
      stance: piece.body.stance,
      hits: piece.hits,
    }),
    enemies: seat.enemies_in_sight,
    orders: seat.squad.orders,
  }
}
