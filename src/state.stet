// The stored data, and the rules that every change to it follows.
part state_proofs, state_rules, state_upgrades

import server/members { Members }
import server/private_rows { Private }
import server/saved_state { Tx }
import server/store
import ./body { Body, Stance }
import ./figure { Figure }
import ./game { Game }
import ./orders { Step, steps_per_turn }
import ./piece { BySide, Piece, Side }
import ./replay { Enemy, Frame }
import ./sight { Edition }
import ./squad { PieceOrders, Squad, are_in_half, is_fit, places, share_none }
import ./tabletop { Tabletop }

pub const sculptor_role = 1

// A player's place in a game, with all that they keep secret there. Someone who has been challenged
// has a seat, and joins by accepting.
pub data Seat {
  side: Side,
  has_joined: Bool,
  squad: Squad = Squad {},
  enemies_in_sight: List<Enemy> = [],
}

// `steps_ordered` is the length of each figure's orders, for the friends in the first frame.
// Earlier releases didn't save it, so their turns have no report. `edition` is the rules of sight
// that the turn was played by.
pub data Replay {
  frames: List<Frame>,
  steps_ordered: List<Size>? = none,
  edition: Edition = :first,
}

pub data SeatIndexes { joined_by: store.Index<Text> }

pub SeatIndexes is store.Indexes<(Text, Text), Private<Seat>> {
  fn add_keys(edit self, key: (Text, Text), stored: Private<Seat>) {
    if stored.read_for_index(@joined_by).has_joined { @joined_by.add(key.0) }
  }
}

pub data Lapse {}

// `challenge` is the challenger and the opponent, until the game starts.
pub data GameIndexes {
  deadline: store.Due,
  accept_by: store.Due<Lapse>,
  challenge: store.Index<(Text, Text)>,
}

pub GameIndexes is store.Indexes<Text, Game> {
  fn add_keys(edit self, _id: Text, game: Game) {
    @deadline.add(game.deadline())
    @accept_by.add(game.accept_by())
    if game.phase is :challenged { @challenge.add((game.players.south, game.players.north)) }
  }
}

pub type State {
  pub figures: store.Table<Text, Figure> = store.Table(),
  pub tabletops: store.Table<Text, Tabletop> = store.Table(),
  pub games: store.Table<Text, Game, store.InMemory, GameIndexes> = store.Table(),

  // By player and game.
  pub seats: store.Table<(Text, Text), Private<Seat>, store.InMemory, SeatIndexes> = store.Table(),

  // By player, game and turn. They're most of the data, and are seldom read.
  pub replays: store.Table<(Text, Text, Int), Private<Replay>, store.OnDisk> = store.Table(),
}

pub State is store.Tables

pub fn State.has_seats_at(self, id: Str, game: Game) -> Bool {
  Side.all.any(side => @seats.has((game.players.of(side), id)))
}

// Challenges that they haven't accepted don't count, so nobody else can use up a player's room.
pub fn State.games_joined(self, player: Str) -> Int { @seats.count_by(it => it.joined_by, player) }

// Counts south's to north. One that has lapsed doesn't count, even if it hasn't been removed yet.
pub fn State.open_challenges(self, players: BySide<Text>, now: Moment) -> Int {
  @games
    .all_with_key(it => it.challenge, (players.south, players.north))
    .values()
    .count(game => not game.has_lapsed(now))
}

pub const database = saved_state.Database<State>.new()

pub State is saved_state.Stored {
  keeps_members = true

  fn rules(before: State, after: State, edit tx: Tx) {
    // A new table won't compile until it's listed here.
    State { figures: _, tabletops: _, games: _, seats: _, replays: _ } = after

    tx.guard_rule(
      "only the sculptor changes the catalog",
      only_sculptor_changes_catalog(before, after, tx.role),
    )
    tx.guard_rule(
      "a seat belongs to one of its game's players",
      seats_have_true_owners(before, after),
    )

    kept_seats_in_time = tx.keeps_rule(
      "a seat is changed by its player before the deadline, or by the turn",
      seats_change_in_time(before, after, tx.user_id, tx.now),
    )
    proved require kept_seats_in_time

    kept_starts_in_time = tx.keeps_rule(
      "a challenge's accept_by never moves, and no game starts from then on",
      games_start_in_time(before, after, tx.now),
    )
    proved require kept_starts_in_time

    kept_turns_on_time = tx.keeps_rule(
      "turns are played one at a time, and never before their deadline",
      turns_are_on_time(before, after, tx.now),
    )
    proved require kept_turns_on_time

    kept_replays_stand =
      tx.keeps_rule("a replay is written once, for its own player", replays_stand(before, after))
    proved require kept_replays_stand

    tx.guard_rule(
      "a result is final, and a game is kept while anyone has a seat at it",
      results_stand(before, after),
    )
    tx.guard_rule("a game in play keeps both seats", games_in_play_keep_seats(before, after))

    // Accepting a challenge leaves this refusal to the rule, which is why it has a message.
    tx.guard_rule(
      "a player keeps at most 100 games",
      keeps_few_games(after, tx.user_id),
      message: "You have 100 games. Delete one first.",
    )

    kept_few_challenges = tx.keeps_rule(
      "a player opens at most three challenges to one opponent",
      opens_few_challenges(before, after, tx.now),
    )
    proved require kept_few_challenges

    // These are proved for every route and job, and never run.
    if not tx.skips_proof {
      proved require if before.is_valid() { after.is_valid() }
      proved require only_turns_move_figures(before, after)
      proved require started_games_keep_their_setting(before, after)
      proved require leavers_only_lose(before, after, tx.members)
    }
  }
}
