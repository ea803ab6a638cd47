// The enemies in a rehearsal, made from a player's guesses and what that player has been shown.
part guesses_proofs

import ./body { Bearing, Body, Pose, Stance }
import ./figure { Figure }
import ./geometry { Point }
import ./orders { Order, is_fair_route, plan }
import ./piece { Piece, Side, puts_out }
import ./replay { Enemy, Snowball }
import ./squad { Refusal, obstruction }
import ./tabletop { Tabletop }
import ./turn

// Without `watch`, it faces the player's edge.
pub data Guess {
  piece: Size,
  at: Point,
  pose: Pose = :standing,
  watch: Bearing? = none,
  orders: List<Order> = [],
}

pub fn as_seen(enemy: Enemy) -> Guess {
  Stance { at, pose, watch } = enemy.stance
  Guess { piece: enemy.piece, at, pose, watch }
}

// What a player knows of the other side's squad: its sculpts, and each snowball thrown at it.
pub data Roster { side: Side, figures: List<Figure>, snowballs: List<Snowball> }

fn Roster.hits_on(self, piece: Size) -> Size {
  @snowballs.count(snowball => snowball.is_hit and snowball.target == piece)
}

fn Roster.is_in_play(self, piece: Size) -> Bool {
  piece < @figures.size and not puts_out(@hits_on(piece))
}

// Returns whether some figure that's in play isn't among these.
pub fn Roster.has_more_than(self, pieces: [Piece]) -> Bool {
  claim result == @leaves_out_some(pieces)

  for number in 0..@figures.size {
    if @is_in_play(number) and pieces.all(piece => piece.number != number) { return true }
  }

  false
}

// Returns a piece for each guess. They're in piece order, as a real squad is, since a frame lists
// enemies in the order that it's given them.
pub fn Roster.place(self, guesses: [Guess], friends: [Piece], tabletop: Tabletop) -> List<Piece> {
  claim if succeeds { @has_placed(guesses, result, tabletop) }
  claim if succeeds and turn.are_distinct(friends) and friends.all(friend => friend.side != @side) {
    turn.are_distinct(friends + result) and turn.are_distinct(result + friends)
  }

  claim if succeeds {
    every piece in result { is_fair_route(piece.route, piece.body, tabletop) }
  }

  var pieces = List<Piece>()
  for entry, guess in guesses {
    invariant pieces.size == entry and turn.are_distinct(pieces)
    invariant every piece in pieces { is_fair_route(piece.route, piece.body, tabletop) }
    invariant every piece in pieces {
      every friend in friends { piece.body.stance.at != friend.body.stance.at }
    }

    invariant every index in 0..entry { @is_guessed_by(guesses[index], pieces[index], tabletop) }
    invariant every later in 0..entry {
      every earlier in 0..later { pieces[earlier].number != pieces[later].number }
    }

    if not @is_in_play(guess.piece) { fail Refusal.not_in_play(entry) }
    if pieces.any(piece => piece.number == guess.piece) { fail Refusal.ordered_twice(entry) }

    stance = Stance { at: guess.at, pose: guess.pose, watch: guess.watch else @side.forward() }
    body = Body { figure: @figures[guess.piece], stance }
    others = friends.map(piece => piece.body) + pieces.map(piece => piece.body)
    if obstruction(body, others, tabletop) is some(why) { fail Refusal.misplaced(entry, why) }

    route = plan(body, guess.orders, tabletop) catch why { fail Refusal.bad_order(entry, why) }
    pieces.push(Piece {
      side: @side,
      number: guess.piece,
      body,
      route,
      hits: @hits_on(guess.piece),
    })
  }

  pieces.sorted_by(piece => piece.number)
}
