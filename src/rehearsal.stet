// A turn that one player tries out against guessed enemies. It's played by the code that plays a
// real one, and from nothing but what that player knows.
import json { Json }
import ./guesses { Guess, Roster, as_seen }
import ./piece { BySide, Piece, Side }
import ./rehearsal_report { report_on }
import ./replay { Enemy, Frame }
import ./report { Entry }
import ./squad { PieceOrders, Refusal, Squad, are_rerouted, is_fit }
import ./tabletop { Tabletop }
import ./turn { SideResult }

// What a player knows as a turn opens. The squad has their saved orders.
pub data Knowledge { tabletop: Tabletop, squad: Squad, roster: Roster, in_sight: List<Enemy> }

pub data Plans is Json { pieces: List<PieceOrders>?, enemies: List<Guess>? }

pub type BadPlans = pieces(Refusal) | enemies(Refusal)

pub data Rehearsal { frames: List<Frame>, report: List<Entry> }

pub fn Knowledge.rehearse(self, plans: Plans) -> Rehearsal {
  claim if succeeds {
    any run: Run { @is_fair_rehearsal(plans, run, result.frames) }
  }

  friends = @friends(plans) catch refusal { fail BadPlans.pieces(refusal) }
  guesses = plans.enemies else @in_sight.map(as_seen)
  enemies = @roster.place(guesses, friends, @tabletop) catch refusal {
    fail BadPlans.enemies(refusal)
  }

  spec ours = friends
  spec theirs = enemies
  side = @roster.side.opponent()
  pieces = if side is :south { friends + enemies } else { enemies + friends }
  absent = if @roster.has_more_than(enemies) { some(@roster.side) } else { none }
  results = turn.play(@tabletop, pieces, absent)
  prove @is_fair_rehearsal(
    plans,
    Run { friends: ours, enemies: theirs, results },
    results.of(side).frames,
  )
  frames = BySide { south: results.south.frames, north: results.north.frames }
  Rehearsal {
    frames: frames.of(side),
    report: report_on(side, pieces, frames, @tabletop.obstacles),
  }
}

fn Knowledge.friends(self, plans: Plans) -> List<Piece> {
  given = plans.pieces else return @squad.pieces
  @squad.with_orders(given, @tabletop).pieces
}

spec data Run { friends: List<Piece>, enemies: List<Piece>, results: BySide<SideResult> }

// The frames are the player's own, from a fair turn between their real figures and their guesses.
spec fn Knowledge.is_fair_rehearsal(self, plans: Plans, run: Run, frames: [Frame]) -> Bool {
  Run { friends, enemies, results } = run
  side = @roster.side.opponent()
  start = if side is :south { friends + enemies } else { enemies + friends }
  absent = if @roster.leaves_out_some(enemies) { some(@roster.side) } else { none }
  (if plans.pieces is some(given) {
    are_rerouted(@squad.pieces, given, friends)
  } else {
    friends == @squad.pieces
  })
    and @roster.has_placed(plans.enemies else @in_sight.map(as_seen), enemies, @tabletop)
    and turn.is_fair_turn(@tabletop, start, absent, results)
    and frames == results.of(side).frames
    and if is_fit(@squad.pieces, side, @tabletop) {
      every piece in start { results.of(piece.side).shows_fair_trail(piece, @tabletop) }
    }
}
