// What the pieces that are made from guesses have to be like, and that right guesses give the real
// ones.
part of guesses

// It has its real sculpt, the hits that were landed on it, no aim and a snowball in hand. Its route
// is what real orders would give it.
spec fn Roster.is_guessed_by(self, guess: Guess, piece: Piece, tabletop: Tabletop) -> Bool {
  // A new field won't compile until it's listed here.
  Piece { side, number, body, route, hits, aim, packing } = piece

  watch = guess.watch else if side is :north { 180 } else { 0 }
  side == @side
    and number == guess.piece
    and @figures.get(number) == body.figure
    and body.stance.at == guess.at
    and body.stance.pose == guess.pose
    and body.stance.watch == watch
    and hits == @snowballs.count(snowball => snowball.is_hit and snowball.target == number)
    and hits < 3
    and aim == 0
    and packing == 0
    and plan(body, guess.orders, tabletop) returns planned
    and route == planned
}

spec fn are_in_piece_order(pieces: [Piece]) -> Bool {
  every later in 0..pieces.size {
    every earlier in 0..later { pieces[earlier].number < pieces[later].number }
  }
}

// Nothing here depends on the order of the guesses.
pub spec fn Roster.has_placed(self, guesses: [Guess], pieces: [Piece], tabletop: Tabletop) -> Bool {
  are_in_piece_order(pieces)
    and pieces.size == guesses.size
    and (every guess in guesses {
      any piece in pieces { @is_guessed_by(guess, piece, tabletop) }
    })
    and every piece in pieces {
      any guess in guesses { @is_guessed_by(guess, piece, tabletop) }
    }
}

pub spec fn Roster.leaves_out_some(self, pieces: [Piece]) -> Bool {
  any number in 0..@figures.size {
    @snowballs.count(snowball => snowball.is_hit and snowball.target == number) < 3
      and every piece in pieces { piece.number != number }
  }
}

// So if the guesses describe the real squad, that's just what a rehearsal plays against.
pub proof fn only_one_squad_fits(
  roster: Roster,
  guesses: [Guess],
  placed: [Piece],
  real: [Piece],
  tabletop: Tabletop,
) {
  require roster.has_placed(guesses, placed, tabletop)
    and roster.has_placed(guesses, real, tabletop)
  claim placed == real

  order_is_unique(placed, real)
}

proof fn order_is_unique(one: [Piece], other: [Piece]) {
  require are_in_piece_order(one) and are_in_piece_order(other) and one.size == other.size
  require (every piece in one { other.has(piece) }) and every piece in other { one.has(piece) }
  claim one == other

  if one.size > 0 {
    last = one.size - 1
    order_is_unique(one[..last], other[..last])
  }
}
