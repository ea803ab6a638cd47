// A turn that one player tries out against guessed enemies. It's played by the code that plays a
// real one, and from nothing but what that player knows.
import json { Json }
import ./debrief { Entry, report_on }
import ./guesses { Guess, Roster, as_seen }
import ./piece { BySide, Piece }
import ./replay { Enemy, Frame }
import ./squad { PieceOrders, Refusal, Squad }
import ./tabletop { Tabletop }
import ./turn

// What a player knows as a turn opens. The squad has their saved orders.
pub data Knowledge { tabletop: Tabletop, squad: Squad, roster: Roster, in_sight: List<Enemy> }

pub data Plans is Json { pieces: List<PieceOrders>?, enemies: List<Guess>? }

pub type BadPlans = pieces(Refusal) | enemies(Refusal)

pub data Rehearsal { frames: List<Frame>, report: List<Entry> }

pub fn Knowledge.rehearse(self, plans: Plans) -> Rehearsal {
  friends = @friends(plans) catch refusal { fail BadPlans.pieces(refusal) }
  guesses = plans.enemies else @in_sight.map(as_seen)
  enemies = @roster.place(guesses, friends, @tabletop) catch refusal {
    fail BadPlans.enemies(refusal)
  }

  side = @roster.side.opponent()
  pieces = if side is :south { friends + enemies } else { enemies + friends }
  absent = if @roster.has_more_than(enemies) { some(@roster.side) } else { none }
  BySide { south, north } = turn.play(@tabletop, pieces, absent)
  frames = BySide { south: south.frames, north: north.frames }
  Rehearsal {
    frames: frames.of(side),
    report: report_on(side, pieces, frames, @tabletop.obstacles),
  }
}

fn Knowledge.friends(self, plans: Plans) -> List<Piece> {
  given = plans.pieces else return @squad.pieces
  @squad.with_orders(given, @tabletop).pieces
}
