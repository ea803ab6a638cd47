// The routes for playing a game that has started.
import error
import format { Flat }
import json { Json }
import server/http { Request, Response, SignedIn }
import server/members { Members }
import server/private_rows { Private }
import server/saved_state { Tx }
import server/store
import server/verbs { Verbs }
import ./access { Player }
import ./game { Game }
import ./guesses { Roster }
import ./piece { Side }
import ./refusals { explain }
import ./rehearsal { Knowledge, Plans, Rehearsal }
import ./replay { Frame }
import ./replay_report { TurnFacts }
import ./report { Entry }
import ./squad { PieceOrders, are_rerouted }
import ./state { database, State }
import ./views { opponent_name }

pub fn add_routes(edit router: http.Router<Text>) {
  router.write("PUT /games/:id/turns/:turn/orders", give_orders)

  // The largest report takes about a second. Only a few reads at once may pass their CPU limit.
  router.with(http.Options { cpu: 10s }, group => {
    group.read("GET /games/:id/turns/:turn/replay", show_replay)
  })

  // A flood of rehearsals mustn't take the slots that orders need.
  router.with(http.Options { priority: :low, cancel_on_disconnect: true }, group => {
    // It saves nothing, but two_worlds tries a `read` so often that the frames overflow it.
    group.write("POST /games/:id/turns/:turn/rehearsal", rehearse)
  })
}

data Orders is Json { pieces: List<PieceOrders> }

// The path names the turn, so that orders which arrive late can't be taken for the next one's.
fn give_orders(
  caller: SignedIn<Text>,
  request: Request,
  id: Str,
  turn: Int,
  sent: Orders,
) -> Response {
  database.write(request, caller, (state, tx) => {
    save_orders(edit state, tx, id, turn, sent.pieces)
    http.empty(204)
  })
}

pub fn save_orders(edit state: State, tx: Tx, id: Str, turn: Int, given: [PieceOrders]) {
  spec before = (old state)
  claim if succeeds {
    are_rerouted(before.pieces_of(tx.user_id, id), given, state.pieces_of(tx.user_id, id))
  }

  claim if succeeds {
    before.games.row(id) is some(open)
      and turn == open.turns_played + 1
      and open.phase is :playing(deadline)
      and tx.now < deadline
  }

  claim if before.is_valid() { state.is_valid() }

  // They change only the sender's own seat, so neither side's orders can undo the other's.
  claim identical(state.games, before.games)
    and state.seats.differs_only_at(before.seats, (tx.user_id, id))

  var (game, seat) = access.game_and_seat(state, access.writer_for(tx), id)
  check_open(game, turn, tx.now)

  spec earlier = seat
  prove before.seat_of(tx.user_id, id) == earlier and before.games.row(id) == game
  seat.squad = seat.squad.with_orders(given, game.tabletop) catch refusal {
    fail explain(refusal, "pieces")
  }

  prove every side: Side {
    if earlier.is_fit_for(side, game) { seat.is_fit_for(side, game) }
  }

  state.seats.put((tx.user_id, id), Private(tx.user_id, seat))
}

fn check_open(game: Game, turn: Int, now: Moment) {
  if not game.takes_orders(turn, now) {
    fail error.conflict("that turn isn't open for orders", code: "turn_closed")
  }
}

pub data ReplayView is Json {
  turn: Int,
  opponent: Text?,
  frames: List<Frame>,
  report: List<Entry>?,
}

// All that a replay's reply is made from.
pub data PlayedTurn { opponent: Text?, frames: List<Frame>, facts: TurnFacts? }

// The largest report takes far longer than its turn. So it's made here, on a helper thread, and not
// in the turn's change, where every other writer would wait for it.
fn show_replay(caller: SignedIn<Text>, request: Request, id: Str, turn: Int) -> ReplayView {
  (player, members) = (access.player_for(caller), database.members())
  PlayedTurn { opponent, frames, facts } =
    database.read(request, state => replay_for(state, player, id, turn, members))
  report = if facts is some(known) {
    some(request.compute(() => known.report(frames)))
  } else {
    none
  }

  ReplayView { turn, opponent, frames, report }
}

pub fn replay_for(
  state: State,
  player: Player,
  id: Str,
  turn: Int,
  members: Members,
) -> PlayedTurn {
  claim if succeeds {
    state.games.row(id) is some(played)
      and state.seat_of(player.id(), id) is some(own)
      and state.replay_of(player.id(), id, turn) is some(saved)
      and result.frames == saved.frames
      and result.facts?.steps_ordered == saved.steps_ordered
      and if result.facts is some(known) {
        known.obstacles == played.tabletop.obstacles
          and known.ours == played.figures.of(own.side)
          and known.theirs == played.figures.of(own.side.opponent())
          and known.edition == saved.edition
      }
  }

  (game, seat) = access.game_and_seat(state, player, id)
  replay = access.replay(state, player, id, turn)
  facts = replay.steps_ordered.map(steps_ordered => TurnFacts {
    obstacles: game.tabletop.obstacles,
    ours: game.figures.of(seat.side),
    theirs: game.figures.of(seat.side.opponent()),
    steps_ordered,
    edition: replay.edition,
  })

  PlayedTurn { opponent: opponent_name(game, seat, members), frames: replay.frames, facts }
}

pub data RehearsalView is Json { turn: Int, rehearsal: Flat<Rehearsal> }

// The turn is played apart from the read, so that it runs on a helper thread and holds nobody up.
// Its ports let it read the store, but not change it.
fn rehearse(
  caller: SignedIn<Text>,
  request: Request,
  id: Str,
  turn: Int,
  plans: Plans,
) -> RehearsalView uses tasks, Clock, saved_state.Store.state, store.DiskReads {
  (player, now) = (access.player_for(caller), Clock.now())
  known = database.read(request, state => knowledge_for(state, player, id, turn, now))
  request.compute(() => rehearsal_for(known, turn, plans))
}

pub fn knowledge_for(state: State, player: Player, id: Str, turn: Int, now: Moment) -> Knowledge {
  claim if succeeds {
    state.games.row(id) is some(open)
      and state.seat_of(player.id(), id) is some(own)
      and result.tabletop == open.tabletop
      and result.squad == own.squad
      and result.roster.side != own.side
      and result.roster.figures == open.figures.of(result.roster.side)
  }

  (game, seat) = access.game_and_seat(state, player, id)
  check_open(game, turn, now)

  // An enemy's hits are in its own secret seat, but the player's replays show every one of them.
  replays = access.replays(state, player, id, game.turns_played)
  snowballs = replays.flat_map(replay => replay.frames.flat_map(frame => frame.thrown))
  side = seat.side.opponent()
  Knowledge {
    tabletop: game.tabletop,
    squad: seat.squad,
    roster: Roster { side, figures: game.figures.of(side), snowballs },
    in_sight: seat.enemies_in_sight,
  }
}

pub fn rehearsal_for(known: Knowledge, turn: Int, plans: Plans) -> RehearsalView {
  rehearsal = known.rehearse(plans) catch bad {
    fail match bad {
      :pieces(refusal) => explain(refusal, "pieces")
      :enemies(refusal) => explain(refusal, "enemies")
    }
  }

  RehearsalView { turn, rehearsal: Flat(rehearsal) }
}
