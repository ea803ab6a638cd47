// The routes for starting games and finding them.
import error
import json { Json }
import server/http { Created, Request, Response, SignedIn }
import server/members { Members }
import server/private_rows { Private }
import server/saved_state { Tx }
import server/store
import server/verbs { Verbs }
import ./access
import ./body { Bearing, Body, Pose, Stance }
import ./figure { Figure }
import ./game { Game, TurnLimit, TurnSeconds, lapse_time }
import ./geometry { Point }
import ./paging { Wanted }
import ./piece { BySide, Side }
import ./refusals { about_field, explain }
import ./squad { Squad, deploy, max_figures }
import ./state { database, Seat, State }
import ./tabletop { Tabletop }
import ./views { GameView, Status, Summary, game_view }

pub fn add_routes(edit router: http.Router<Text>) {
  router.read("GET /games", list)
  router.read("GET /games/:id", show)
  router.write("POST /games", challenge)
  router.write("POST /games/:id/accept", accept)
}

data GamePage is Json { games: List<Summary>, next: Text? }

data Filter { status: Status? }
Filter is http.Query { null_is_none = false }

fn list(caller: SignedIn<Text>, request: Request, wanted: Wanted, filter: Filter) -> GamePage {
  members = database.members()
  database.read(request, state => {
    player = access.player_for(caller)
    page = state.seats.all().under(player.id()).page(wanted.from, wanted.limit, ((_, id), _) => {
      (game, seat) = access.game_and_seat(state, player, id)
      summary = views.summary(id, game, seat, members)
      if filter.status is none or filter.status == summary.status { some(summary) } else { none }
    })

    GamePage { games: page.items, next: page.next }
  })
}

fn show(caller: SignedIn<Text>, id: Str) -> GameView {
  game_for(database.state(), caller, id, database.members())
}

pub fn game_for(state: State, caller: SignedIn<Text>, id: Str, members: Members) -> GameView {
  claim if succeeds {
    state.games.row(id) is some(shared)
      and state.seat_of(caller.id, id) is some(own)
      and identical(result, game_view(id, shared, own, members))
  }

  (game, seat) = access.game_and_seat(state, access.player_for(caller), id)
  game_view(id, game, seat, members)
}

// Without `watch`, a figure faces the other side's edge.
pub data Placement { figure: Text, at: Point, pose: Pose = :standing, watch: Bearing? }
type Placements = List<Placement> where 1 <= it.size <= max_figures

data Challenge is Json {
  opponent: Text,
  tabletop: Text,
  squad: Placements,
  turn_seconds: TurnSeconds = 24 * 60 * 60,
  turn_limit: TurnLimit = 12,
}

fn challenge(caller: SignedIn<Text>, request: Request, new: Challenge) -> Response {
  database.write(request, caller, (state, tx) => {
    opponent = tx.members.by_name(new.opponent)
      else fail about_field("opponent", "isn't a player's name", "unknown_player")
    if opponent.id == tx.user_id {
      fail about_field("opponent", "can't be yourself", "own_opponent")
    }

    tabletop = state.tabletops.get(new.tabletop)
      else fail about_field("tabletop", "isn't in the catalog", "unknown_tabletop")

    seat = Seat {
      side: :south,
      has_joined: true,
      squad: muster(state.figures, :south, new.squad, tabletop),
    }

    game = Game {
      players: BySide { south: tx.user_id, north: opponent.id },
      tabletop,
      figures: BySide { south: figures_of(seat.squad), north: [] },
      turn_seconds: new.turn_seconds,
      turn_limit: new.turn_limit,
      lapses_at: lapse_time(tx.now, new.turn_seconds),
    }

    id = tx.new_id()
    state.games.insert(id, game)
    state.seats.insert((tx.user_id, id), Private(tx.user_id, seat))
    state.seats.insert((opponent.id, id), Private(opponent.id, Seat {
      side: :north,
      has_joined: false,
    }))

    check_limits(state, game.players, tx.now)
    Created(game_view(id, game, seat, tx.members)).respond()
  })
}

const max_games = 100
const max_open_challenges = 3

// The counts include south's new challenge to north, which a refusal undoes. If it's over both
// limits, the first is the reason given.
fn check_limits(state: State, players: BySide<Text>, now: Moment) {
  if state.games_joined(players.south) > max_games {
    fail error.conflict("You have 100 games. Delete one first.")
  }

  if state.open_challenges(players, now) > max_open_challenges {
    fail error.conflict(
      "you have three challenges open to that player",
      code: "too_many_challenges",
    )
  }
}

data Acceptance is Json { squad: Placements }

fn accept(caller: SignedIn<Text>, request: Request, id: Str, sent: Acceptance) -> Response {
  database.write(request, caller, (state, tx) => {
    http.json_of(200, join_game(edit state, tx, id, sent.squad))
  })
}

pub fn join_game(edit state: State, tx: Tx, id: Str, placements: [Placement]) -> GameView {
  claim if succeeds {
    state.games.row(id) is some(shared)
      and state.seat_of(tx.user_id, id) is some(own)
      and identical(result, game_view(id, shared, own, tx.members))
  }

  claim if (old state).is_valid() { state.is_valid() }

  var (game, seat) = access.game_and_seat(state, access.writer_for(tx), id)
  prove state.seat_of(tx.user_id, id) == seat and state.games.row(id) == game

  // A leaver's challenge is as good as gone.
  if game.unsaved_forfeit(tx.members) is some(:withdrawal) { fail error.not_found() }
  if game.has_lapsed(tx.now) {
    fail error.conflict("the challenge has lapsed", code: "lapsed")
  }

  if seat.has_joined {
    fail error.conflict("you're already in this game", code: "already_joined")
  }

  size = game.figures.south.size
  if placements.size != size {
    fail about_field(
      "squad",
      "needs as many figures as the challenger's, which has {size}",
      "uneven_squads",
    )
  }

  seat.has_joined = true
  seat.squad = muster(state.figures, seat.side, placements, game.tabletop)
  game.start(figures_of(seat.squad), tx.now)
  state.games.put(id, game)
  state.seats.put((tx.user_id, id), Private(tx.user_id, seat))
  game_view(id, game, seat, tx.members)
}

fn muster(
  figures: store.Table<Text, Figure>,
  side: Side,
  placements: [Placement],
  tabletop: Tabletop,
) -> Squad {
  claim if succeeds { squad.is_fit(result.pieces, side, tabletop) }
  claim if succeeds {
    squad.are_in_half(squad.places(result.pieces), side, tabletop)
  }

  var bodies = List<Body>()
  for entry, placement in placements {
    figure = figures.get(placement.figure)
      else fail about_field("squad[{entry}].figure", "isn't in the catalog", "unknown_figure")
    watch = placement.watch else side.forward()
    bodies.push(Body { figure, stance: Stance { at: placement.at, pose: placement.pose, watch } })
  }

  deploy(side, bodies, tabletop) catch refusal { fail explain(refusal, "squad") }
}

fn figures_of(squad: Squad) -> List<Figure> { squad.pieces.map(piece => piece.body.figure) }
