// Steps that the scenes in main.tests share.
import json
import server/scenarios { Reply, TestClient, anonymous, as_user }
import ./figure { Figure }
import ./samples { garden, hedge, point, scout, wall }

pub fn sign_up(name: Str) -> TestClient {
  as_user(name).with_login(anonymous().post("/join", "name={name}&password={name}+password", :form))
}

pub fn log_in(name: Str) -> TestClient {
  as_user(name)
    .with_login(anonymous().post("/login", "name={name}&password={name}+password", :form))
}

// A tall wall hides the west half of each side's home from the other's.
pub fn walled_garden() -> Text {
  json.encode(garden([wall(point(0, 200), point(300, 200), 60)]))
}

// The ids of a figure and a tabletop.
pub data Catalog { figure: Text, tabletop: Text }

pub fn stock_catalog() -> Catalog {
  sue = log_in("sue")
  Catalog {
    figure: sue.post("/figures", json.encode(scout())).text_at("id"),
    tabletop: sue.post("/tabletops", walled_garden()).text_at("id"),
  }
}

// A tall hedge hides each home from the other, and a runner can reach either from the other.
pub fn stock_runners() -> Catalog {
  sue = log_in("sue")
  hedged = garden([hedge(point(0, 200), point(600, 200), 60)])
  Catalog {
    figure: sue.post("/figures", json.encode(Figure { ..scout(), allowance: 600 })).text_at("id"),
    tabletop: sue.post("/tabletops", json.encode(hedged)).text_at("id"),
  }
}

fn Catalog.squad(self, x: Int, y: Int) -> Text {
  `"squad":[{"figure":"ID","at":{"x":X,"y":Y}}]`
    .replace("X", "{x}")
    .replace("Y", "{y}")
    .replace("ID", @figure)
}

// A challenge to two turns, with one scout a side.
pub fn Catalog.challenge(self, opponent: Str, x: Int = 250, turn_seconds: Int = 60) -> Text {
  terms = "\"opponent\":\"{opponent}\",\"tabletop\":\"{@tabletop}\",\"turn_seconds\":{turn_seconds},\"turn_limit\":2"
  "\{{terms},{@squad(x, 50)}}"
}

pub fn Catalog.acceptance(self, x: Int = 250) -> Text { "\{{@squad(x, 350)}}" }

// Ann has the south side and Bo the north.
pub data Match { ann: TestClient, bo: TestClient, path: Text }

// Neither scout can see the other.
pub fn Catalog.start(
  self,
  ann: TestClient,
  bo: TestClient,
  bo_name: Str,
  turn_seconds: Int,
) -> Match {
  challenge = ann.post("/games", @challenge(bo_name, turn_seconds: turn_seconds))
  path = "/games/{challenge.text_at("id")}"
  expect bo.post("{path}/accept", @acceptance()).status() == 200
  Match { ann, bo, path }
}

pub fn start_match(turn_seconds: Int = 60) -> Match {
  stock_catalog().start(sign_up("ann"), sign_up("bo"), "bo", turn_seconds)
}

// Gives the player's one figure these orders, which are a JSON list.
pub fn Match.order(self, player: TestClient, turn: Int, orders: Str) -> Reply {
  player.put("{@path}/turns/{turn}/orders", `{"pieces":[{"piece":0,"orders":` + orders + "}]}")
}

pub fn Match.replay(self, player: TestClient, turn: Int) -> Reply {
  player.get("{@path}/turns/{turn}/replay")
}

pub fn is_refused(reply: Reply, status: Int, code: Str) -> Bool {
  reply.status() == status and reply.text_at("error") == code
}
