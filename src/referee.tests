// Whole games of drawn figures, played through the functions that the server calls.
import random { Rng }
import ./access
import ./body { Stance }
import ./drawn { draw_order, draw_squad, draw_tabletop }
import ./figure { Figure }
import ./guesses { Guess }
import ./orders { Order, plan }
import ./play { knowledge_for, replay_for, save_orders }
import ./rehearsal { Plans }
import ./replay { Frame }
import ./report { Entry }
import ./rulebook { Followed, judge_orders, judge_step }
import ./squad { PieceOrders, max_figures }

const turns = 4

// Each player's id is their side's name.
fn start_game(edit rng: Rng, edit state: State) -> List<Followed> {
  (tabletop, size) = (draw_tabletop(edit rng), 1 + rng.below(max_figures))
  var game = Game {
    players: BySide { south: "south", north: "north" },
    tabletop,
    figures: BySide { south: [], north: [] },
    turn_seconds: 60,
    turn_limit: turns,
    phase: :playing(Moment.epoch() + 60s),
  }

  var figures = List<Followed>()
  for side in Side.all {
    squad = draw_squad(edit rng, side, size, tabletop)
    game.figures.of(side) = squad.pieces.map(piece => piece.body.figure)
    figures.append(squad.pieces.map(piece => Followed {
      side,
      number: piece.number,
      body: piece.body,
    }))

    state.seats.put((side.name, "g"), Private(side.name, Seat { side, has_joined: true, squad }))
  }

  state.games.put("g", game)
  figures
}

// Draws orders, and keeps those that aren't refused.
fn orders_for(edit rng: Rng, edit one: Followed, tabletop: Tabletop) -> PieceOrders {
  var kept = List<Order>()
  one.beats = []
  for _ in 0..rng.below(12) {
    tried = kept + [draw_order(edit rng, one.body, tabletop)]
    _ = plan(one.body, tried, tabletop) catch refused {
      _ = judge_orders(one.body, tried, tabletop, refused.fault)
      continue
    }

    one.beats = judge_orders(one.body, tried, tabletop, none)
    kept = tried
  }

  one.goal = one.beats.last()?.end else one.body.stance
  PieceOrders { piece: one.number, orders: kept }
}

// Begins a turn, and returns each side's orders in the order of its figures.
fn draw_orders(
  edit rng: Rng,
  edit figures: List<Followed>,
  tabletop: Tabletop,
) -> BySide<List<PieceOrders>> {
  var given = BySide { south: List<PieceOrders>(), north: List<PieceOrders>() }
  for edit one in figures {
    one.begin_turn()
    given.of(one.side).push(orders_for(edit rng, edit one, tabletop))
  }

  given
}

// Has `first` and then the other side send their orders, and plays the turn.
fn play_out(
  edit state: State,
  first: Side,
  given: BySide<List<PieceOrders>>,
) -> BySide<List<Frame>> {
  game = state.games.get("g") else panic("it has started")
  (deadline, number) = (game.deadline() else panic("it's in play"), game.turns_played + 1)
  for side in [first, first.opponent()] {
    save_orders(
      edit state,
      saved_state.fake_tx(side.name, deadline - 1ms),
      "g",
      number,
      given.of(side),
    )
  }

  var tx = saved_state.fake_tx("", deadline)
  play_turn(edit state, edit tx, "g")
  BySide { south: frames_of(state, "south", number), north: frames_of(state, "north", number) }
}

fn frames_of(state: State, player: Str, number: Int) -> List<Frame> {
  stored = state.replays.get((player, "g", number)) else panic("the turn has a replay")
  stored.read(private_rows.read_as(player))?.frames else panic("it's the player's own")
}

// Judges every step of a turn. Returns each side's figures that began it, by number, even those
// that it put out.
fn judge_turn(
  edit figures: List<Followed>,
  replays: BySide<List<Frame>>,
  tabletop: Tabletop,
) -> BySide<List<Followed>> {
  expect replays.south.size == replays.north.size
  var out = List<Followed>()
  for step, south in replays.south {
    out.append(judge_step(edit figures, BySide { south, north: replays.north[step] }, tabletop))
  }

  began = (out + figures).sorted_by(one => one.number)
  BySide {
    south: began.filter(one => one.side is :south),
    north: began.filter(one => one.side is :north),
  }
}

test "drawn games go by the rulebook, whoever submits first" (seed: u64) {
  set_time_limit(120s)
  var rng = random.new(seed), state = State {}
  var figures = start_game(edit rng, edit state)
  while state.games.get("g") is some(game) and game.outcome() is none {
    given = draw_orders(edit rng, edit figures, game.tabletop)
    var other_way = copy state
    replays = play_out(edit state, :south, given)
    expect play_out(edit other_way, :north, given) == replays
    expect other_way.games.get("g") == state.games.get("g")

    _ = judge_turn(edit figures, replays, game.tabletop)
    is_knockout = Side.all.any(side => figures.all(one => one.side != side))
    is_over = state.games.get("g")?.outcome() is not none
    expect is_over == (is_knockout or game.turns_played + 1 == turns)
    if not is_knockout {
      expect replays.south.size == 60
      expect figures.all(one => one.goal is none or one.goal == one.body.stance)
    }
  }
}

// A guess has no aim and a snowball in hand, so this gives the side's real figures the same.
fn rest_arms(edit state: State, edit figures: List<Followed>, side: Side) {
  pieces = saved_pieces(state, side.name, "g").map(piece => Piece { ..piece, aim: 0, packing: 0 })
  seat = state.seats.get((side.name, "g"))?.read(private_rows.read_as(side.name))
    else panic("it's the player's own")
  state.seats.put((side.name, "g"), Private(side.name, Seat { ..seat, squad: Squad { pieces } }))
  for edit one in figures {
    if one.side == side { (one.aim, one.packing) = (0, 0) }
  }
}

test "in drawn games, right guesses give the replay's frames and the rulebook's report" (
  seed: u64,
) {
  set_time_limit(120s)
  var rng = random.new(seed), state = State {}
  var figures = start_game(edit rng, edit state)
  while state.games.get("g") is some(game) and game.open_turn() is some(number) {
    side = Side.all[rng.below(2)]
    rest_arms(edit state, edit figures, side.opponent())
    given = draw_orders(edit rng, edit figures, game.tabletop)
    enemies = figures.filter(one => one.side != side)
    var guesses = List.filled_by(enemies.size, index => {
      Stance { at, pose, watch } = enemies[index].body.stance
      wanted = given.of(side.opponent())[index]
      Guess { piece: wanted.piece, at, pose, watch, orders: wanted.orders }
    })

    rng.shuffle(edit guesses)
    player = access.writer_for(saved_state.fake_tx(side.name, Moment.epoch()))
    known = knowledge_for(state, player, "g", number, Moment.epoch())
    rehearsed = known.rehearse(Plans { pieces: given.of(side), enemies: guesses })
    replays = play_out(edit state, side, given)
    expect rehearsed.frames == replays.of(side)

    ours = judge_turn(edit figures, replays, game.tabletop).of(side)
    expect rehearsed.report == ours.map(one => one.entry())
  }
}

// Returns the report of a turn in game "g", as the route makes it.
fn report_of(state: State, side: Side, number: Int) -> List<Entry>? {
  player = access.writer_for(saved_state.fake_tx(side.name, Moment.epoch()))
  played = replay_for(state, player, "g", number, saved_state.fake_tx("", Moment.epoch()).members)
  (try played.facts).report(played.frames)
}

// A snowball whose thrower is named shows that it had its target in sight, and enough of it to hit.
fn expect_throwers_in(report: [Entry], frames: [Frame], enemies: [Figure]) {
  for frame in frames {
    for snowball in frame.incoming {
      by = snowball.by else continue
      entry =
        report.first_where(each => each.piece == snowball.target) else panic("it began the turn")
      watcher = entry.seen_by.first_where(each => each.piece == by) else panic("it saw its target")
      (thrower, target) = (
        frame.enemy(by) else panic("it's named"),
        frame.friend(entry.piece) else panic("it's in play"),
      )
      expect watcher.first_step <= frame.step
      if snowball.is_hit {
        expect 100 * thrower.stance.at.distance(target.stance.at)
          <= enemies[by].range * watcher.most_exposed
      }
    }
  }
}

test "in drawn games, both sides' reports agree with the rulebook, and never change" (seed: u64) {
  set_time_limit(120s)
  var rng = random.new(seed), state = State {}, told = List<(Side, Int, List<Entry>)>()
  var figures = start_game(edit rng, edit state)
  while state.games.get("g") is some(game) and game.open_turn() is some(number) {
    given = draw_orders(edit rng, edit figures, game.tabletop)
    replays = play_out(edit state, :south, given)
    judged = judge_turn(edit figures, replays, game.tabletop)
    for side in Side.all {
      report = report_of(state, side, number) else panic("a new turn has a report")
      ours = judged.of(side)
      expect report == ours.map(one => one.replay_entry())
      expect_throwers_in(report, replays.of(side), game.figures.of(side.opponent()))

      // With no enemy ever hidden, nothing is kept back.
      if replays.of(side).all(
        frame => frame.enemies.size == replays.of(side.opponent())[frame.step - 1].friends.size
      ) {
        expect report == ours.map(one => one.entry())
      }

      told.push((side, number, report))
    }
  }

  for (side, number, report) in told { expect report_of(state, side, number) == report }
}

test "a turn that an earlier release played has no report, and the next has one" {
  var rng = random.new(1), state = State {}
  _ = start_game(edit rng, edit state)
  frames = play_out(edit state, :south, BySide { south: [], north: [] }).south
  state.replays.put(("south", "g", 1), Private("south", Replay { frames }))

  _ = play_out(edit state, :south, BySide { south: [], north: [] })
  expect report_of(state, :south, 1) is none and report_of(state, :south, 2) is not none
}
