// Plays each turn at its deadline. This is the only code that sees both sides' secrets.
import server/http
import server/jobs
import server/private_rows { Private }
import server/saved_state { Tx }
import ./piece { Side, puts_out }
import ./squad { Squad }
import ./state { database, Replay, Seat, State }
import ./turn

pub fn add_routes(edit router: http.Router<Text>) {
  router.background(
    () => jobs.when_due(database, state => state.games.times(it => it.deadline), play_turn)
  )
}

// The whole turn is one change, so a crash can't leave it half played, or play it twice.
pub fn play_turn(edit state: State, edit tx: Tx, id: Str) {
  var game = state.games.get(id) else panic("a game that's due exists")
  pieces = Side.all.flat_map(side => {
    player = game.players.of(side)
    stored = state.seats.get((player, id)) else panic("a game in play has both seats")
    stored.read(private_rows.read_as(player))?.squad.pieces
      else panic("a seat is stored under its owner")
  })

  reports = turn.play(game.tabletop, pieces)
  game.finish_turn(reports, tx.now)
  for side in Side.all {
    (player, report) = (game.players.of(side), reports.of(side))
    in_sight = report.frames.last()?.enemies else panic("a turn has a step")
    seat = Seat {
      side,
      has_joined: true,
      squad: Squad { pieces: report.survivors },
      enemies_in_sight: in_sight.filter(enemy => not puts_out(enemy.hits)),
    }

    state.seats.put((player, id), Private(player, seat))
    state.replays.insert((player, id, game.turns_played), Private(player, Replay {
      frames: report.frames,
    }))
  }

  state.games.put(id, game)
}
