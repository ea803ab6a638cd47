// What a player is sent about a game. It's made from the game and that player's own seat alone.
import format { Flat }
import json { Json }
import server/members { Members }
import ./body { Stance }
import ./figure { Figure }
import ./game { Game }
import ./piece { BySide, Side }
import ./squad { PieceOrders }
import ./state { Seat }
import ./tabletop { Tabletop }

pub type Status = challenged | playing

pub data Summary {
  id: Text,
  side: Side,
  opponent: Text?,  // none once they've deleted their account
  status: Status,
  turns_played: Int,
  open_turn: Int?,
  deadline: Moment?,
}

pub Summary is Json

pub data PieceView { piece: Size, stance: Stance, hits: Size }

pub data GameView {
  summary: Flat<Summary>,
  turn_seconds: Int,
  turn_limit: Int,
  tabletop: Tabletop,
  figures: BySide<List<Figure>>,
  friends: List<PieceView>,
  orders: List<PieceOrders>,
}

pub GameView is Json

pub fn summary(id: Str, game: Game, seat: Seat, members: Members) -> Summary {
  Summary {
    id,
    side: seat.side,
    opponent: members.get(game.players.of(seat.side.opponent()))?.name,
    status: match game.phase {
      :challenged => :challenged
      :playing(_) => :playing
    },
    turns_played: game.turns_played,
    open_turn: game.open_turn(),
    deadline: game.deadline(),
  }
}

pub fn game_view(id: Str, game: Game, seat: Seat, members: Members) -> GameView {
  GameView {
    summary: Flat(summary(id, game, seat, members)),
    turn_seconds: game.turn_seconds,
    turn_limit: game.turn_limit,
    tabletop: game.tabletop,
    figures: game.figures,
    friends: seat.squad.pieces.map(piece => PieceView {
      piece: piece.number,
      stance: piece.body.stance,
      hits: piece.hits,
    }),
    orders: seat.squad.orders,
  }
}
