// Plays the largest games that the limits allow through the built server, and kills it between the
// orders and the deadline. Then it gives orders while the costliest rehearsal runs, and while the
// costliest replay's report is made.
import exec
import json { Json }
import settings
import tasks
import web
import /src/figure { Cylinder, Figure, Height, Shape, max_cylinders }
import /src/geometry { Point, max_coordinate }
import /src/guesses { Guess }
import /src/orders { Order, steps_per_turn }
import /src/rehearsal { Plans }
import /src/replay { Frame }
import /src/report { Entry }
import /src/squad { PieceOrders, max_figures }
import /src/tabletop { Obstacle, Tabletop, max_obstacles }

const games_at_once = 20
const password = "a long password"

data Login is Json { name: Text, password: Text }
data Session is Json { token: Text }
data Saved is Json { id: Text }
data Placement is Json { figure: Text, at: Point }

data Challenge is Json {
  opponent: Text,
  tabletop: Text,
  squad: List<Placement>,
  turn_seconds: Int,
  turn_limit: Int,
}

data Acceptance is Json { squad: List<Placement> }
data Orders is Json { pieces: List<PieceOrders> }
data Progress is Json { status: Text }
data Replay is Json { frames: List<Frame>, report: List<Entry> }
data Rehearsed is Json { report: List<Entry> }

// Starts the server, and waits until it says that it's ready.
fn start() -> exec.Child {
  program = settings.program("PROGRAM") else panic("PROGRAM isn't set")
  options = exec.Start {
    output: :pipe,
    error: :inherit,
    overrides: exec.any_environment(),
    settings: [
      exec.EnvVar { name: "SCULPTOR_NAME", value: "sue" },
      exec.EnvVar { name: "SCULPTOR_PASSWORD", value: "a long password" },
    ],
  }

  :started(server) = exec.start(program, options) else panic("the server didn't start")
  if Exec.stream(server, :output)?.next() is none { panic("the server didn't start") }
  server
}

fn client_for(name: Str) -> web.Client {
  url = settings.url("URL") else panic("URL isn't set")
  var api = web.Client { site: web.site(url) }
  login = json.encode(Login { name, password })
  session = if name == "sue" {
    api.post_json<Session>("/login", login)
  } else {
    api.post_json<Session>("/join", login)
  }

  api.auth = web.bearer_from_secret(copy session.token, url)
  api
}

fn largest_figure(eye_height: Int = 1_800) -> Figure {
  shape = Shape {
    cylinders: List.filled(max_cylinders, Cylinder { radius: 50, height: 300 }),
    eye_height,
  }

  Figure { name: "Giant", allowance: 600, range: 5_000, standing: shape, crouching: shape }
}

// Every sight line crosses every obstacle. At a height of 1, none of them hides anything.
fn largest_tabletop(height: Height = 1) -> Tabletop {
  obstacles = List.filled_by(max_obstacles, index => Obstacle {
    kind: :wall,
    from: Point { x: 0, y: 1_400 + index },
    to: Point { x: max_coordinate, y: 1_400 + index },
    height,
  })

  Tabletop {
    name: "Furrows",
    width: max_coordinate,
    depth: max_coordinate,
    home_depth: 200,
    obstacles,
  }
}

fn place(piece: Int, y: Int) -> Point { Point { x: 500 + 400 * piece, y } }

fn squad_at(y: Int, figure: Str) -> List<Placement> {
  List.filled_by(max_figures, piece => Placement { figure, at: place(piece, y) })
}

// An order for every step, which together use the whole allowance.
fn marching_orders(from_y: Int, stride: Int) -> List<PieceOrders> {
  List.filled_by(max_figures, piece => PieceOrders {
    piece,
    orders: List.filled_by(
      steps_per_turn,
      step => Order.move(place(piece, from_y + stride * (step + 1))),
    ),
  })
}

fn march(player: web.Client, game: Str, from_y: Int, stride: Int) {
  body = json.encode(Orders { pieces: marching_orders(from_y, stride) })
  _ = player.request("/games/{game}/turns/1/orders", web.Request {
    method: "PUT",
    body: :json(body),
  })
}

fn start_game(
  ann: web.Client,
  bo: web.Client,
  figure: Str,
  tabletop: Str,
  turn_seconds: Int,
) -> Text {
  challenge = Challenge {
    opponent: "bo",
    tabletop,
    squad: squad_at(100, figure),
    turn_seconds,
    turn_limit: 1,
  }

  game = ann.post_json<Saved>("/games", json.encode(challenge)).id
  _ = bo.post_json<Saved>("/games/{game}/accept", json.encode(Acceptance {
    squad: squad_at(2_900, figure),
  }))

  game
}

// Every enemy saw every figure for this many steps, and at most this much of it.
fn check_watchers(report: [Entry], steps: Size, most_exposed: Int) {
  if report.flat_map(entry => entry.seen_by.map(enemy => (enemy.steps, enemy.most_exposed)))
      != List.filled(max_figures * max_figures, (steps, most_exposed)) {
    panic("the report isn't of the turn that was ordered")
  }
}

// Nobody is in range, so every guess sees every figure at all 60 steps.
fn rehearse(ann: web.Client, game: Str) -> List<Entry> {
  enemies = marching_orders(2_900, stride: -10)
    .map(each => Guess { piece: each.piece, at: place(each.piece, 2_900), orders: each.orders })
  body = json.encode(Plans { pieces: marching_orders(100, stride: 10), enemies })
  ann.post_json<Rehearsed>("/games/{game}/turns/1/rehearsal", body).report
}

// Returns the ids of a figure and a tabletop. The figure has low eyes, so the walls hide its
// enemies' feet, and a report has to measure each share anew.
fn stock_costliest(sue: web.Client) -> (Text, Text) {
  peeper = Figure { ..largest_figure(eye_height: 40), range: 1 }
  figure = sue.post_json<Saved>("/figures", json.encode(peeper)).id
  tabletop = sue.post_json<Saved>("/tabletops", json.encode(largest_tabletop(height: 30))).id
  (figure, tabletop)
}

fn start_marching(ann: web.Client, bo: web.Client, figure: Str, tabletop: Str) -> Text {
  game = start_game(ann, bo, figure, tabletop, turn_seconds: 10)
  march(ann, game, 100, stride: 10)
  march(bo, game, 2_900, stride: -10)
  game
}

fn replay_of(player: web.Client, game: Str) -> Replay {
  player.get_json<Replay>("/games/{game}/turns/1/replay")
}

// Scripts run on a build that isn't optimized, so the two-second limit can't be judged here.
fn order_during<E>(bo: web.Client, game: Str, long_request: fn() fails E) {
  (answered, ordered) = tasks.all(
    () => {
      long_request()
      Clock.monotonic()
    },
    () => {
      _ = tasks.sleep(50ms)
      march(bo, game, 2_900, stride: -10)
      Clock.monotonic()
    },
  )

  if ordered > answered { panic("a long request held up the opponent's orders") }
}

fn main() {
  var server = start()
  (sue, ann, bo) = (client_for("sue"), client_for("ann"), client_for("bo"))
  figure = sue.post_json<Saved>("/figures", json.encode(largest_figure())).id
  tabletop = sue.post_json<Saved>("/tabletops", json.encode(largest_tabletop())).id

  (peeper, ridges) = stock_costliest(sue)
  costliest = start_marching(ann, bo, peeper, ridges)
  var games = List<Text>()
  for _ in 0..games_at_once { games.push(start_marching(ann, bo, figure, tabletop)) }

  _ = exec.stop(server, :kill, 0s)
  server = start()
  give_up = Clock.monotonic() + 50s
  for game in games + [costliest] {
    while ann.get_json<Progress>("/games/{game}").status != "over" {
      if Clock.monotonic() > give_up { panic("a turn wasn't played") }
      _ = tasks.sleep(200ms)
    }
  }

  for game in games {
    // Each figure hits its opposite number at steps 8, 31 and 54.
    Replay { frames, report } = replay_of(bo, game)
    check_watchers(report, 54, 100)
    if frames.size != 54
        or frames[53].enemies.map(enemy => (enemy.stance.at.y, enemy.hits))
          != List.filled(max_figures, (640, 3)) {
      panic("the turn wasn't played as it was ordered")
    }
  }

  feeble = sue.post_json<Saved>("/figures", json.encode(Figure { ..largest_figure(), range: 1 })).id
  open = start_game(ann, bo, feeble, tabletop, turn_seconds: 3_600)
  check_watchers(rehearse(ann, open), 60, 100)

  ridged = start_game(ann, bo, peeper, ridges, turn_seconds: 3_600)
  order_during(bo, ridged, () => check_watchers(rehearse(ann, ridged), 60, 99))
  order_during(bo, open, () => check_watchers(replay_of(ann, costliest).report, 60, 99))

  if exec.stop(server, :term, 10s) is not :exited(0) { panic("the server didn't stop cleanly") }
}
