// Steps that the scenes share.
import json { Json }
import server/scenarios { Reply, TestClient, anonymous, as_user }
import ../body { Pose }
import ../figure { Figure }
import ../geometry { Point }
import ../replay { Frame }
import ../report { Entry }
import ../samples { garden, hedge, point, scout, wall }

pub fn sign_up(name: Str) -> TestClient {
  as_user(name).with_login(anonymous().post("/join", "name={name}&password={name}+password", :form))
}

pub fn log_in(name: Str) -> TestClient {
  as_user(name)
    .with_login(anonymous().post("/login", "name={name}&password={name}+password", :form))
}

// A tall wall hides the west half of each side's home from the other's.
pub fn walled_garden() -> Text {
  json.encode(garden([wall(point(0, 200), point(300, 200), 60)]))
}

// The ids of a figure and a tabletop.
pub data Catalog { figure: Text, tabletop: Text }

pub fn stock_catalog() -> Catalog {
  sue = log_in("sue")
  Catalog {
    figure: sue.post("/figures", json.encode(scout())).text_at("id"),
    tabletop: sue.post("/tabletops", walled_garden()).text_at("id"),
  }
}

// A tall hedge hides each home from the other, and a runner can reach either from the other.
pub fn stock_runners() -> Catalog {
  sue = log_in("sue")
  hedged = garden([hedge(point(0, 200), point(600, 200), 60)])
  Catalog {
    figure: sue.post("/figures", json.encode(Figure { ..scout(), allowance: 600 })).text_at("id"),
    tabletop: sue.post("/tabletops", json.encode(hedged)).text_at("id"),
  }
}

pub data Placement is Json { figure: Text, at: Point, pose: Pose?, watch: Int? }

pub fn Catalog.place(self, at: Point, watch: Int? = none, pose: Pose? = none) -> Placement {
  Placement { figure: @figure, at, pose, watch }
}

data Challenge is Json {
  opponent: Text,
  tabletop: Text,
  squad: List<Placement>,
  turn_seconds: Int?,
  turn_limit: Int?,
}

// Returns a challenge's body, without the terms that are none. In the walled garden, the squads
// that this and `acceptance` default to can't see each other.
pub fn Catalog.challenge(
  self,
  opponent: Str,
  take squad: List<Placement>? = none,
  turn_seconds: Int? = 60,
  turn_limit: Int? = 2,
) -> Text {
  json.encode(Challenge {
    opponent,
    tabletop: @tabletop,
    squad: squad else [@place(point(250, 50))],
    turn_seconds,
    turn_limit,
  })
}

data Acceptance is Json { squad: List<Placement> }

pub fn Catalog.acceptance(self, take squad: List<Placement>? = none) -> Text {
  json.encode(Acceptance { squad: squad else [@place(point(250, 350))] })
}

// Ann has the south side and Bo the north, though any two players can take their parts.
pub data Match { ann: TestClient, bo: TestClient, path: Text }

// Ann challenges Bo, and he accepts.
pub fn Catalog.start(
  self,
  ann: TestClient,
  bo: TestClient,
  take south: List<Placement>? = none,
  take north: List<Placement>? = none,
  turn_seconds: Int = 60,
  turn_limit: Int = 12,
) -> Match {
  challenge = ann.post("/games", @challenge(bo.name, south, turn_seconds, turn_limit))
  path = "/games/{challenge.text_at("id")}"
  expect bo.post("{path}/accept", @acceptance(north)).status() == 200
  Match { ann, bo, path }
}

// A game of two turns in the walled garden, with one scout a side.
pub fn start_match(turn_seconds: Int = 60) -> Match {
  stock_catalog().start(sign_up("ann"), sign_up("bo"), turn_seconds: turn_seconds, turn_limit: 2)
}

const example_scout: [u8] = embed "../../examples/scout.json"
const example_garden: [u8] = embed "../../examples/garden.json"

// The scout and the garden in examples/.
pub fn stock_examples() -> Catalog {
  sue = log_in("sue")
  Catalog {
    figure: sue.post("/figures", example_scout.utf8_lossy()).text_at("id"),
    tabletop: sue.post("/tabletops", example_garden.utf8_lossy()).text_at("id"),
  }
}

// The example scout, and a tabletop with no obstacles whose homes all but meet.
pub fn stock_bare_tabletop() -> Catalog {
  bare = `{"name":"Bare","width":600,"depth":600,"home_depth":299,"obstacles":[]}`
  Catalog { ..stock_examples(), tabletop: log_in("sue").post("/tabletops", bare).text_at("id") }
}

// A game of the example scouts and garden, with a minute for each turn.
pub fn start_example(
  ann: TestClient,
  bo: TestClient,
  south: [Point],
  north: [Point],
  face_away: Bool = false,
) -> Match {
  catalog = stock_examples()
  catalog.start(
    ann,
    bo,
    south.map(at => catalog.place(at, if face_away { 180 } else { none })),
    north.map(at => catalog.place(at, if face_away { 0 } else { none })),
  )
}

// Bo resigns some games and keeps their records, which take a while to delete with his account.
// Then he starts one whose first turn, in ten seconds, would put Ann out.
pub fn start_ambush(finished_games: Int) -> Match {
  (catalog, ann, bo) = (stock_examples(), sign_up("ann"), sign_up("bo"))
  south: List<Placement> = [catalog.place(point(20, 80), watch: 180)]
  north: List<Placement> = [catalog.place(point(20, 520))]
  for _ in 0..finished_games {
    expect bo.post("{catalog.start(ann, bo, south, north).path}/resign", "").status() == 204
  }

  game = catalog.start(ann, bo, south, north, turn_seconds: 10)
  expect game.order(bo, 1, `[{"move":{"x":20,"y":460}}]`).status() == 204
  game
}

pub fn start_pairs(face_away: Bool = false) -> Match {
  (south, north) = ([point(100, 20), point(200, 20)], [point(100, 580), point(200, 580)])
  start_example(sign_up("ann"), sign_up("bo"), south, north, face_away)
}

pub fn start_duel() -> Match {
  start_example(sign_up("ann"), sign_up("bo"), [point(180, 80)], [point(180, 520)])
}

// North's piece 1 stands just behind south's piece 0, where neither of south's figures looks.
pub fn start_behind_a_screen() -> Match {
  catalog = stock_bare_tabletop()
  catalog.start(
    sign_up("ann"),
    sign_up("bo"),
    south: [catalog.place(point(300, 280), watch: 180), catalog.place(point(20, 20), watch: 332)],
    north: [catalog.place(point(300, 590), watch: 170), catalog.place(point(300, 311), watch: 0)],
  )
}

// In the walled garden, each of these brings a scout out from behind the wall.
pub const south_steps_out = `[{"move":{"x":350,"y":50}}]`
pub const north_steps_out = `[{"move":{"x":350,"y":350}}]`

// In a duel, this has south crouch behind the wall.
pub const take_cover = `[{"move":{"x":180,"y":185}},{"pose":"crouching"}]`

// Gives the player's one figure these orders, which are a JSON list.
pub fn Match.order(self, player: TestClient, turn: Int, orders: Str) -> Reply {
  player.put("{@path}/turns/{turn}/orders", `{"pieces":[{"piece":0,"orders":` + orders + "}]}")
}

pub fn Match.replay(self, player: TestClient, turn: Int) -> Reply {
  player.get("{@path}/turns/{turn}/replay")
}

pub fn Match.rehearse(self, player: TestClient, turn: Int, plans: Str) -> Reply {
  player.post("{@path}/turns/{turn}/rehearsal", plans)
}

// Plans for a duel, in which the enemy is guessed at (x, y). The orders are JSON lists.
pub fn duel_plans(orders: Str, x: Int, y: Int, their_orders: Str = "[]") -> Text {
  `{"pieces":[{"piece":0,"orders":OURS}],"enemies":[{"piece":0,"at":AT,"orders":THEIRS}]}`
    .replace("AT", "\{\"x\":{x},\"y\":{y}}")
    .replace("OURS", orders)
    .replace("THEIRS", their_orders)
}

// Returns each figure's x and y at the end of a report, its hits, and its steps blocked and undone.
pub fn fates_in(reply: Reply) -> List<List<Int>> {
  fields = ["end.at.x", "end.at.y", "hits", "steps_blocked", "steps_undone"]
  List.filled_by(
    reply.int_at("report.size"),
    index => fields.map(field => reply.int_at("report.{index}.{field}")),
  )
}

// Returns each figure's watchers, as their piece, first step, steps and most exposed.
pub fn watchers_in(reply: Reply) -> List<List<(Int, Int, Int, Int)>> {
  json.decode<Reported>(reply.body).report.map(
    entry => entry.seen_by.map(
      one => (Int(one.piece), one.first_step, Int(one.steps), one.most_exposed)
    )
  )
}

data Reported is Json { report: List<Entry> }
data Frames is Json { frames: List<Frame> }

// Returns the step of each snowball that's `thrown` or `incoming`, and whether it hit.
pub fn throws_in(reply: Reply, list: Str) -> List<(Int, Bool)> {
  json.decode<Frames>(reply.body).frames.flat_map(frame => {
    snowballs = if list == "thrown" { frame.thrown } else { frame.incoming }
    snowballs.map(snowball => (frame.step, snowball.is_hit))
  })
}

// Returns the steps at which the player's first figure sees their opponent's first.
pub fn steps_seeing(reply: Reply) -> List<Int> {
  json.decode<Frames>(reply.body).frames
    .filter(frame => frame.friend(0) is some(friend) and friend.sees.has(0))
    .map(frame => frame.step)
}

pub fn is_refused(reply: Reply, status: Int, code: Str) -> Bool {
  reply.status() == status and reply.text_at("error") == code
}
