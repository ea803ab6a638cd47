// The course of a game, from the challenge to the result. Both players may know all of this.
import ./figure { Figure }
import ./piece { BySide }
import ./tabletop { Tabletop }

pub type TurnSeconds = Int where 10 <= it <= 30 * 24 * 60 * 60
pub type TurnLimit = Int where 1 <= it <= 30

pub type Phase = challenged | playing(deadline: Moment)

// The challenger takes the south side. A game keeps its own copies of the tabletop and the figures,
// so the catalog can change under it.
pub data Game {
  players: BySide<Text>,  // member ids
  tabletop: Tabletop,
  figures: BySide<List<Figure>>,
  turn_seconds: TurnSeconds,
  turn_limit: TurnLimit,
  phase: Phase = :challenged,
}

pub fn Game.has_player(self, id: Str) -> Bool { @players.south == id or @players.north == id }

pub fn Game.deadline(self) -> Moment? {
  if @phase is :playing(deadline) { deadline } else { none }
}

pub fn Game.start(edit self, take north_figures: List<Figure>, now: Moment) {
  require @phase is :challenged

  @figures.north = north_figures
  @open_turn(now)
}

fn Game.open_turn(edit self, now: Moment) {
  @phase = :playing(now + Duration.from_seconds(@turn_seconds))
}
