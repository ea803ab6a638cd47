# Miniature Snowball Skirmish

This is an HTTP service for snowball fights between sculpted figures, so that collectors can play with
a sculptor's figures between conventions. She enters each figure's shape, and lays out tabletops with
walls and hedges. Two players give secret orders. At each deadline the service moves everyone together,
settles the throws, and gives each side a replay of what its own figures saw. A figure's height and
pose decide what it can see, and what it can hide behind.

## Running it

    stet build
    SCULPTOR_NAME=sue SCULPTOR_PASSWORD='a long password' tmp/main

`HOST` (127.0.0.1), `PORT` (8080) and `DATA` (data) say where it listens and keeps its files.

The first start makes the sculptor's account. To replace her, start with a new `SCULPTOR_NAME`, since a
name only works once. Every other sculptor then becomes an ordinary player, and keeps her login and
games, and the catalog stays as it is. A start with no name, or a player's, changes nobody's rights.

## Playing a game

One player challenges another, and each secretly places a squad. The game starts when the challenge is
accepted. In each turn you send orders for your figures, and you can rehearse them against a guess at
what the enemy will do. After the deadline you read the turn's replay, and the next turn is open.

To play a turn, start the server on new data, and run this in another shell, from this folder. It
needs curl and Python.

    url=http://127.0.0.1:8080
    field() { python3 -c "import json, sys; print(json.load(sys.stdin)['$1'])"; }
    report() { python3 -c "import json, sys; print(json.dumps(json.load(sys.stdin)['report']))"; }
    token() { curl -s $url/$1 --json '{"name":"'$2'","password":"a long password"}' | field token; }
    as() { who=$1 route=$2; shift 2; curl -s -H "Authorization: Bearer $who" $url$route "$@"; }

    # Sue enters a figure and a tabletop, and Ann and Bo sign up.
    sue=$(token login sue) ann=$(token join ann) bo=$(token join bo)
    scout=$(as $sue /figures --json @examples/scout.json | field id)
    garden=$(as $sue /tabletops --json @examples/garden.json | field id)

    # Ann challenges Bo to a game with ten-second turns, and he accepts.
    game=$(as $ann /games --json '{"opponent":"bo","tabletop":"'$garden'","turn_seconds":10,
      "squad":[{"figure":"'$scout'","at":{"x":180,"y":80}}]}' | field id)
    as $bo /games/$game/accept --json '{"squad":[{"figure":"'$scout'","at":{"x":180,"y":520}}]}' |
      field status

    # Ann orders her scout up to a low wall, to look over it for a while and then crouch.
    as $ann /games/$game/turns/1/orders -X PUT --json '{"pieces":[{"piece":0,"orders":[
      {"move":{"x":180,"y":185}}, {"watch":10}, {"pause":8}, {"pose":"crouching"}]}]}'

    # She rehearses that against a guess, and reads the replay once the deadline has passed.
    as $ann /games/$game/turns/1/rehearsal --json '{"enemies":[{"piece":0,"at":{"x":180,"y":311}}]}' |
      report
    sleep 11
    as $ann /games/$game/turns/1/replay | report

It prints three lines:

    playing
    [{"piece": 0, "end": {"at": {"x": 180, "y": 185}, "pose": "crouching", "watch": 10}, "hits": 0, "steps_blocked": 0, "steps_undone": 0, "seen_by": [{"piece": 0, "first_step": 1, "steps": 26, "most_exposed": 48}]}]
    [{"piece": 0, "end": {"at": {"x": 180, "y": 185}, "pose": "crouching", "watch": 10}, "hits": 0, "steps_blocked": 0, "steps_undone": 0, "seen_by": [{"piece": 0, "first_step": 1, "steps": 26, "most_exposed": 31}]}]

The first says that the game has started. The second is the rehearsal's report, and the third is the
real turn's. In both, Ann's scout (`piece` 0) carried out all of its orders, took no hits, and ended up
crouching behind the wall. Bo's scout could see it for the first 26 of the turn's 60 steps, until it
crouched. From where Ann guessed that he'd be, at most 48% of it would have shown. He really stayed
farther back, and saw at most 31%.

## The rules

Lengths are whole millimetres. x grows to the east and y to the north, and a bearing is in degrees
clockwise from north.

- **Figures.** Each pose is a stack of cylinders, from the ground up, with an eye height. A figure
  has an `allowance`, which is how far it may move in a turn, and a throwing `range`. Its footprint
  is its widest cylinder in either pose. Footprints never touch, so a figure waits if its way is blocked.
- **Tabletops.** Walls and hedges are straight and thin, and hide what's behind them up to their
  height. A footprint may never touch a wall, but can push through a hedge. A hedge that a figure's
  center is exactly on, ends included, hides nothing from that figure.
- **Starting.** The challenger is south and the opponent north. Each secretly places the same number
  of figures within `home_depth` of their own edge. A challenge lapses after three turns' length, or
  five minutes if that's longer, and within a minute it's gone. A player may have three open to the
  same opponent, and a fourth is refused as `too_many_challenges`. Sign-up is open, so many accounts can
  still send a player many challenges.
- **Orders.** A turn has 60 steps. `{"move":{"x":…,"y":…}}` goes in a straight line, at a pace that
  covers the whole allowance in 24 steps, or 48 when crouching. `{"pause":n}` takes n steps, and
  `{"watch":bearing}` and `{"pose":"standing"}` or `"crouching"` take one. Orders that go too far,
  take too long, leave the table or touch a wall are refused. A figure with no orders stays as it is.
- **Sight.** A figure sees 60 degrees to either side of where it watches, at any distance. Moving
  doesn't turn it. Other figures block its view, as walls and hedges do. It sees an enemy if it
  has a clear line to that enemy's eyes, or to one of 120 spots on each of its cylinders, which are
  in five evenly spaced rings from the top edge to the bottom edge. So what shows between those can go
  unseen, and then draws no throw: a sliver through a narrow slit, or a band that's under a quarter of a
  cylinder's height. A wide figure can throw through a slit while it's unseen.
- **Throws** are automatic, and there are no dice. A figure throws after 4 steps with an enemy in sight
  and in range, or 8 on the move, and then spends 15 steps packing a snowball. It hits if the distance
  is at most its range times the share of the target that it can see. So a scout with a range of 400
  hits a figure that's a quarter exposed from 100 mm.
- **Cover.** The share is of the figure's outline: its cylinders as seen from the side, standing at its
  center. What's outside the field of view isn't exposed. What sticks out in front of a hedge is, and a
  wall or hedge that's seen end on covers nothing. A figure in the open counts as 100%, and one that's
  seen as at least 1%. Where a wall or hedge cuts across the whole figure, the share is within 3 points
  of the part that shows. It's rougher in two cases:
  - A line that slopes also shows tops and undersides, which the outline leaves out. That matters more
    the steeper the line, and the lower and wider the figure. A scout's share can be 7 points above
    what another scout's eyes take in from 100 mm, and 3 from 300 mm, or twice that if it crouches. A
    flat disc can be tens of points out.
  - Other figures, and the edge of the field of view, are judged by 64 spots on each cylinder, at 8
    heights and in whole millimetres. That can be about 15 points out on a scout, and far more on a
    figure that's only a few millimetres wide or tall. The end of a wall or hedge is judged to a 64th of
    a cylinder's width.
- **Rehearsing.** You can try the open turn against enemies that you guess, as often as you like. It
  goes by every rule of a real turn, saves nothing, and your opponent isn't told. Your figures start as
  they really are. A guess may stand anywhere that its footprint fits, and has its real sculpt and the
  hits that you've landed on it. But it starts with no aim and a snowball in hand, since you can't know
  better. So a real enemy that was aiming or packing as the last turn ended may throw sooner or later
  than its guess does.
- **Winning.** Three hits put a figure out. The last side standing wins, or at the turn limit the
  side that landed more hits. Either can be a draw.

NOTES.md has the finer points.

## Routes

| Route | Who | What |
|-|-|-|
| `POST /join`, `/login` | anyone | Takes `name` and `password`, and returns a `token` |
| `POST /logout`, `DELETE /me` | player | Ends the session, or the account |
| `GET /figures`, `/tabletops`, and each with `/:id` | anyone | The catalog |
| `POST /figures`, `/tabletops`, and `DELETE` with `/:id` | sculptor | Adds or withdraws an entry, as in examples/ |
| `POST /games` | player | A challenge: `opponent`, `tabletop` and `squad`, and optionally `turn_seconds` (a day) and `turn_limit` (12) |
| `POST /games/:id/accept` | opponent | Takes a `squad`, and starts the first turn. From the challenge's `accept_by` on, it's refused as `lapsed` |
| `GET /games`, `/games/:id` | player | Your games, and one as you know it, with its `accept_by`, or its `open_turn` and `deadline`. A `status` of `challenged`, `playing` or `over` lists just those games |
| `PUT /games/:id/turns/:turn/orders` | player | Replaces all of your orders for the open turn |
| `POST /games/:id/turns/:turn/rehearsal` | player | Plays the open turn at once, with optional `pieces` and `enemies`. Returns `turn`, `frames` and `report` |
| `GET /games/:id/turns/:turn/replay` | player | Your replay of a turn that has been played, with its `frames` and `report` |
| `POST /games/:id/resign` | player | Gives the other side the win |
| `DELETE /games/:id` | player | Withdraws or declines a challenge, or deletes your record of a finished game |

A squad is a list of `figure` and `at`, with an optional `pose` and `watch`. From then on a figure is
a `piece`, numbered from 0 in its squad. A replay has a frame for each step, with your `friends` and
whom each `sees`, the `enemies` in sight, and the snowballs `thrown` and `incoming`. A list takes
`limit` and `from`, which is the last page's `next`. An error has a code, a message and often the
`field` at fault. A value that doesn't apply, such as a draw's `winner`, is left out.

In a rehearsal, `pieces` is your orders, and without it your saved ones are used. `enemies` is your
guesses, each with a `piece` and an `at`, and optionally a `pose`, a `watch` and `orders`. Without it,
the enemies in sight stand as they were seen. Any others are left off the tabletop. A guess can be
refused as `not_in_play`, `ordered_twice`, `off_the_table`, `on_a_wall` or `on_another_figure`, or for
its orders. The `frames` are as in a replay, and the `report` has an entry for each of your figures:

- `piece`, and its `end` stance and `hits` in its last frame.
- `steps_blocked`, and `steps_undone`: the steps of its orders, pauses included, that it never took.
- `seen_by`: each guess that sees it, even one that you never see. That has its `piece`, the
  `first_step` and number of `steps`, and `most_exposed`, the greatest share in percent, in range or not.

A replay's `report` has the same form, with an entry for each of your figures that began the turn, and
goes by the orders that were saved at the deadline. But it keeps your opponent's secrets. At each step
an enemy counts, as a watcher or as cover, only if one of your figures sees it. So a figure can be
watched and hit with an empty `seen_by`, and one that stood behind a hidden enemy is reported as if that
enemy weren't there. A watcher can then have a share of 100% though its throws miss. A turn that was
played before replays had reports has no `report`, since its orders are gone. A game that was under way
then has reports from its next turn on.

## Limits

The largest rehearsal takes about a second, and so does the largest replay, whose report is worked out
when it's asked for. They share the machine's cores, so many large ones at once take longer, and a
flood of them gets 503 or 504. Turns are played one at a time, so thousands of large games at once can
make everyone's turns over a minute late.

The limits are 6 figures a side, 6 cylinders a pose (each 2 to 50 mm in radius and up to 300 tall),
an allowance of 600 mm, a range of 5 m, 64 obstacles on a tabletop of 0.1 to 3 m a side, 30 turns of
10 seconds to 30 days, and 100 games for each player, counting finished ones.

## What's proved, and what's only tested

What's proved holds for every input, and what's only tested has held for the inputs that were tried.
The first three rules here are those of SPEC.md.

| Rule | Proved | Only tested |
|-|-|-|
| **A throw needs sight.** | A throw is made only at an enemy in range, and only if the thrower's eyes have a clear line to some spot on it. | The field of view is 60 degrees to either side. |
| **Nobody moves too far, or through a wall.** | A figure follows a path that's within its allowance, and its center never crosses a wall. | Its whole footprint stays clear of walls. |
| **Throws at one instant all count.** | A figure that's ready throws even if it's hit at that instant, and every hit counts. Neither player's orders change the other's. | Whole games come out the same whoever submits first. |
| **Orders and places are secret.** | A replay names only enemies that were seen. Showing a game, accepting and giving orders don't depend on the opponent's secrets, and nor does the data for a replay or a rehearsal. | The handlers add nothing to that, and the other routes give nothing away. |

The proofs take the store's library at its word, and don't rule out a panic. Those about a turn rely
on saved orders keeping to the allowance and the walls, and on no two figures sharing a center. That's
proved from an empty store on, and isn't checked in data that's already there.

### Sight and throws

Proved:
- A line is clear just if it touches no wall, hedge or third figure, apart from a hedge that the
  viewer's center is exactly on. An enemy is seen if its eyes, or any of its spots, are in view and have
  a clear line.
- Each cylinder's outline is measured in 64 upright strips. Walls and hedges cut each at just the height
  that they hide, unless they're seen end on, are inside the cylinder, or are a hedge that the viewer is
  on. The rest of a strip is exposed, unless one spot on it is out of view or behind a third figure.
- That share settles each hit. It's rounded up to a percent, and is at least 1% for an enemy that's seen.
- A figure throws just when its aim is ready and it sees an enemy in range. Every hit counts against its
  target and in the score.

Only tested:
- The field of view, the 120 spots, and the strips and their spots are where they should be. A figure
  between a wall and a tree's crown is seen if its top, its foot or a quarter of its height shows.
- For random sculpts and cover, the share is within 3 points of the outline that shows, and is 100% in
  the open. Nothing behind a figure's center gives it cover.
- A figure chooses the right target, and the right steps of its route count as on the move.

### Movement

Proved:
- A figure's path is straight legs that add up to at most its allowance. At each step it follows that
  path, to within a millimetre in each coordinate, or is shown as blocked. The rounding gains it no
  ground, though the lengths of the rounded steps can add up to more (NOTES.md).
- Orders that are accepted give the named figures routes along the ordered paths. They're refused as too
  far only if they are. Only a turn moves a figure once it's placed.
- No step brings two footprints into contact. A figure is only blocked if its step would touch another,
  where that one stands or on its next step. So two can block each other for the rest of a turn.

Only tested:
- A footprint is as wide as its figure, and figures aren't placed touching.
- Good orders are accepted, and the pace, pauses, poses and directions to watch are right. Random games
  of up to four turns and six a side are judged by a plain rulebook, src/rulebook.tests.

### Secrecy

Proved:
- A player's saved orders, positions and replays can be read only for that player, or to play a turn.
- A frame lists an enemy, or has it in `sees`, just at the steps when it was sighted. An `incoming`
  snowball names its thrower only then, and their order tells nothing more.
- The replies, refusals and data that the table names are the same whatever the opponent's placement,
  orders and replays are (src/privacy.stet). That trusts each handler to pass the real caller, and to make
  its reply from just that data and the request. It says nothing of how long a reply takes.

Only tested:
- On any route, a squad's placement, its orders and a move behind a wall change nothing that the opponent
  is sent.

### Rehearsals and reports

Proved:
- A rehearsal is a turn as above, between the player's own figures and one for each guess, and its frames
  are the player's. It ends early just when a side has nobody left, on the tabletop or off it.
- It saves nothing, since the compiler checks that its handler can't change the store.
- Each guess has the stance and orders that it was given, and no aim or packing. Only one squad fits a
  set of guesses, whatever their order.
- A replay's report is made from the player's own replay and side, and the game's tabletop and sculpts.
  It has an entry for each figure in the first frame, whose `end`, `hits` and `steps_blocked` agree with
  the frames.
- That report names no enemy that the player didn't see. An enemy in `seen_by` is in the frame of its
  `first_step`, and in at least `steps` frames with that figure.

Only tested:
- A guess has its real figure's sculpt and hits. A rehearsal's refusals and report are right, and so are
  the guesses that stand in for a missing `enemies`.
- Right guesses give just the frames of the replay, if no enemy is aiming or packing.
- A replay's report has the right `steps_undone`, and the right watchers, steps and shares in `seen_by`.
  If no enemy is ever hidden, those are the real ones.
- A report goes by the sight that its turn was played with, and reads the same after later turns, a
  restart, a new release or the opponent's leaving. The reports of 500 scenes are pinned for each edition
  of sight.

### Games and stored data

Proved:
- A turn is played on both sides' saved squads. Each player gets their own side's survivors and replay,
  which keeps the length of their orders and the edition of sight.
- Turns are played in order, and none before its deadline. A player's orders are changed only by that
  player before the deadline, or cleared by the turn.
- A replay is never overwritten, and a game's tabletop and sculpts never change once it has started.
- A challenge's `accept_by` never moves, and no game starts at or after it. A new challenge never leaves
  more than three open to that opponent.
- Once a player's account is deleted, no game of theirs starts or plays a turn. One that's in play can
  only end by the resignation of a player whose account is gone.

The rules above on deadlines, orders, overwriting and challenges are also checked at every change to the
data. These are checked in that way, and aren't proved:
- Only a sculptor changes the catalog, and a result is never rewritten.
- A seat belongs to one of its game's players, a game in play keeps both seats, and a player keeps at
  most 100 games.

Only tested:
- Turns and challenges are given the right time, and the check of whether it's up is right. A turn does
  get played when it's due, with the orders that were acknowledged, despite crashes and disk faults.
- The right side wins, and the choice of side makes no difference.
- The right challenges count as open, and the first three are taken.
- Within a minute a lapsed challenge is gone, even after a restart, and a deleted account's games end. A
  game that was accepted in time plays on.
- After any restarts, just the sculptor who was last named changes the catalog, even if a start crashes.
- The largest games, rehearsal and report run on the built server, the last two while orders are saved.
  Their times were only measured by hand.
