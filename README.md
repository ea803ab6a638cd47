# Miniature Snowball Skirmish

An HTTP service for snowball fights between sculpted figures. A sculptor enters figures and
tabletops. Two players give secret orders, and at each deadline the service moves everyone together,
settles the throws, and gives each side a replay of what its own figures saw.

## Running it

    stet build
    SCULPTOR_NAME=sue SCULPTOR_PASSWORD='a long password' tmp/main

The first start makes the sculptor's account. `HOST` (127.0.0.1), `PORT` (8080) and `DATA` (data)
say where it listens and keeps its files. In another shell, this plays a turn:

    url=http://127.0.0.1:8080
    field() { python3 -c "import json, sys; print(json.load(sys.stdin)['$1'])"; }
    token() { curl -s $url/$1 --json '{"name":"'$2'","password":"a long password"}' | field token; }
    as() { who=$1 route=$2; shift 2; curl -s -H "Authorization: Bearer $who" $url$route "$@"; }
    sue=$(token login sue) ann=$(token join ann) bo=$(token join bo)

    scout=$(as $sue /figures --json @examples/scout.json | field id)
    garden=$(as $sue /tabletops --json @examples/garden.json | field id)
    game=$(as $ann /games --json '{"opponent":"bo","tabletop":"'$garden'","turn_seconds":10,
      "squad":[{"figure":"'$scout'","at":{"x":180,"y":80}}]}' | field id)
    as $bo /games/$game/accept --json '{"squad":[{"figure":"'$scout'","at":{"x":180,"y":520}}]}'

    as $ann /games/$game/turns/1/orders -X PUT --json '{"pieces":[{"piece":0,"orders":[
      {"move":{"x":180,"y":185}}, {"watch":10}, {"pause":8}, {"pose":"crouching"}]}]}'
    sleep 11
    as $ann /games/$game/turns/1/replay

## The game

Lengths are whole millimetres. x grows to the east and y to the north, and a bearing is in degrees
clockwise from north.

- **Figures.** Each pose is a stack of cylinders, from the ground up, with an eye height. A figure
  has an `allowance`, which is how far it may move in a turn, and a throwing `range`. Its footprint
  is its widest cylinder in either pose.
- **Tabletops.** Walls and hedges are straight and thin, and hide what's behind them up to their
  height. A footprint may never touch a wall, but can push through a hedge.
- **Starting.** The challenger is south and the opponent north. Each secretly places the same number
  of figures within `home_depth` of their own edge.
- **Orders.** A turn has 60 steps. `{"move":{"x":…,"y":…}}` goes in a straight line, at a pace that
  covers the whole allowance in 24 steps, or 48 when crouching. `{"pause":n}` takes n steps, and
  `{"watch":bearing}` and `{"pose":"standing"}` or `"crouching"` take one. Orders that go too far,
  take too long, leave the table or touch a wall are refused. A figure with no orders stays as it is.
- **Sight.** A figure sees 60 degrees to either side of where it watches, at any distance. Moving
  doesn't turn it. Other figures block its view, as walls and hedges do.
- **Throws** are automatic. A figure throws after 4 steps with an enemy in sight and in range, or 8
  on the move, and then spends 15 steps packing a snowball. It hits if the distance is at most its
  range times the share of the target that it can see. So a scout with a range of 400 hits a figure
  that's a quarter exposed from 100 mm.
- **Winning.** Three hits put a figure out. The last side standing wins, or at the turn limit the
  side that landed more hits. Either can be a draw.

NOTES.md has the finer points.

## Routes

| Route | Who | What |
|-|-|-|
| `POST /join`, `/login` | anyone | Takes `name` and `password`, and returns a `token` |
| `POST /logout`, `DELETE /me` | player | Ends the session, or the account |
| `GET /figures`, `/tabletops`, and each with `/:id` | anyone | The catalog |
| `POST /figures`, `/tabletops`, and `DELETE` with `/:id` | sculptor | Adds or withdraws an entry, as in examples/ |
| `POST /games` | player | A challenge: `opponent`, `tabletop` and `squad`, and optionally `turn_seconds` (a day) and `turn_limit` (12) |
| `POST /games/:id/accept` | opponent | Takes a `squad`, and starts the first turn |
| `GET /games`, `/games/:id` | player | Your games, and one as you know it, with its `open_turn` and `deadline` |
| `PUT /games/:id/turns/:turn/orders` | player | Replaces all of your orders for the open turn |
| `GET /games/:id/turns/:turn/replay` | player | Your replay of a turn that has been played |
| `POST /games/:id/resign` | player | Gives the other side the win |
| `DELETE /games/:id` | player | Withdraws or declines a challenge, or deletes your record of a finished game |

A squad is a list of `figure` and `at`, with an optional `pose` and `watch`. From then on a figure is
a `piece`, numbered from 0 in its squad. A replay has a frame for each step, with your `friends` and
whom each `sees`, the `enemies` in sight, and the snowballs `thrown` and `incoming`. A list takes
`limit` and `from`, which is the last page's `next`. An error has a code, a message and often the
`field` at fault. A value that doesn't apply, such as a draw's `winner`, is left out.

The limits are 6 figures a side, 6 cylinders a pose (each 2 to 50 mm in radius and up to 300 tall),
an allowance of 600 mm, a range of 5 m, 64 obstacles on a tabletop of 0.1 to 3 m a side, 30 turns of
10 seconds to 30 days, and 100 games for each player, counting finished ones.

## What's proved, and what's tested

**Proved**
- A throw is only made at an enemy in range, and only if there's a spot on that enemy whose line
  from the thrower's eyes touches no wall, hedge or third figure. The 60-degree field of view is only
  tested, and so is that a figure in plain sight does get seen.
- Orders are refused if their path is longer than the allowance. The route that they give a figure
  never takes it farther than that from where it began, and never takes its center across a wall. At
  each step a figure follows its route or waits. It's only tested that good orders are accepted, that
  the route follows the ordered path, and that the whole footprint stays clear of walls.
- A figure that's ready, and sees an enemy in range, throws even if it's hit at that instant. Every
  hit of an instant is counted.
- A frame of a replay lists an enemy only if it was sighted at that step. A player's saved orders,
  positions and replays can be read only for that player, or to play a turn.
- No route or job can count a turn as played before its deadline, or skip one.

Those are proofs of the parts. The loop that joins them into a turn is only tested.

**Checked at every change to the data:** only the sculptor changes the catalog; only a player changes
their orders, and only before the deadline; a replay or a result is never rewritten.

**Tested:** that the order of submission and the choice of side make no difference; that figures
never touch; aiming, cover and winning; that secret orders and a move behind a wall change nothing
that the opponent is sent; that acknowledged orders survive crashes and disk faults, and their turn
is played once; and the largest games, on the built server.
