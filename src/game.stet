// The course of a game, from the challenge to the result. Both players may know all of this.
import server/members { Members }
import ./figure { Figure }
import ./piece { BySide, Side }
import ./tabletop { Tabletop }
import ./turn { SideResult }

pub type TurnSeconds = Int where 10 <= it <= 30 * 24 * 60 * 60
pub type TurnLimit = Int where 1 <= it <= 30

pub type Reason = knockout | turn_limit | resignation

// A draw has no winner.
pub data Outcome { winner: Side?, reason: Reason }

pub type Phase = challenged | playing(deadline: Moment) | over(Outcome)

// The challenger takes the south side. A game keeps its own copies of the tabletop and the figures,
// so the catalog can change under it.
pub data Game {
  players: BySide<Text>,  // member ids
  tabletop: Tabletop,
  figures: BySide<List<Figure>>,
  turn_seconds: TurnSeconds,
  turn_limit: TurnLimit,
  phase: Phase = :challenged,
  lapses_at: Moment? = none,  // unless it's accepted first. Earlier releases saved no such time.
  turns_played: Size = 0,
  hits_landed: BySide<Int> = BySide { south: 0, north: 0 },
}

pub fn Game.has_player(self, id: Str) -> Bool { @players.south == id or @players.north == id }

// A leaver is a player who has deleted their account. That withdraws each of their challenges, sent
// or received, and resigns each of their games in play.
pub type Forfeit = withdrawal | resignation(Side)

// A forfeit holds from the moment that the account goes, but leaving.stet saves them one at a time.
// So whatever could start, play or end a game asks this first, and acts as if it were saved.
pub fn Game.unsaved_forfeit(self, members: Members) -> Forfeit? {
  leaver = try Side.all.first_where(side => members.get(@players.of(side)) is none)
  match @phase {
    :challenged => :withdrawal
    :playing(_) => :resignation(leaver)
    :over(_) => none
  }
}

pub fn lapse_time(made: Moment, turn_seconds: TurnSeconds) -> Moment {
  made + max(3 * Duration.from_seconds(turn_seconds), 5m)
}

pub fn Game.accept_by(self) -> Moment? {
  if @phase is :challenged { @lapses_at } else { none }
}

// That holds even if the challenge hasn't been removed yet, as after a restart.
pub fn Game.has_lapsed(self, now: Moment) -> Bool {
  @accept_by() is some(accept_by) and now >= accept_by
}

pub fn Game.deadline(self) -> Moment? {
  if @phase is :playing(deadline) { deadline } else { none }
}

pub fn Game.outcome(self) -> Outcome? {
  if @phase is :over(outcome) { outcome } else { none }
}

// Turns are numbered from 1.
pub fn Game.open_turn(self) -> Int? {
  if @phase is :playing(_) { @turns_played + 1 } else { none }
}

// The deadline holds even if the turn hasn't been played yet, as after a restart.
pub fn Game.takes_orders(self, turn: Int, now: Moment) -> Bool {
  @open_turn() == turn and not @is_due(now)
}

pub fn Game.is_due(self, now: Moment) -> Bool { @deadline() is some(deadline) and now >= deadline }

pub fn Game.start(edit self, take north_figures: List<Figure>, now: Moment) {
  require @phase is :challenged

  @figures.north = north_figures
  @set_deadline(now)
}

pub fn Game.finish_turn(edit self, results: BySide<SideResult>, now: Moment) {
  require @is_due(now)
  claim @players == old @players and @tabletop == old @tabletop
  claim @turns_played == old @turns_played + 1 and @phase is not :challenged
  claim @hits_landed.south == old @hits_landed.south + results.south.hits_landed
  claim @hits_landed.north == old @hits_landed.north + results.north.hits_landed

  @turns_played += 1
  for side in Side.all { @hits_landed.of(side) += results.of(side).hits_landed }

  (south_left, north_left) = (results.south.survivors.size, results.north.survivors.size)
  if south_left == 0 or north_left == 0 {
    @phase = :over(Outcome { winner: leader(south_left, north_left), reason: :knockout })
  } else if @turns_played == @turn_limit {
    @phase =
      :over(Outcome { winner: leader(@hits_landed.south, @hits_landed.north), reason: :turn_limit })
  } else {
    @set_deadline(now)
  }
}

pub fn Game.resign(edit self, side: Side) {
  require @phase is :playing(_)

  @phase = :over(Outcome { winner: side.opponent(), reason: :resignation })
}

fn leader(south: Int, north: Int) -> Side? {
  if south > north { :south } else if north > south { :north } else { none }
}

// It counts from now and not from the last deadline, so that an outage costs only the open turn.
fn Game.set_deadline(edit self, now: Moment) {
  @phase = :playing(now + Duration.from_seconds(@turn_seconds))
}
