// A figure that's in play.
import ./body { Bearing, Body }
import ./orders { Route }

// Each side is named for the edge of the tabletop that it starts at.
pub type Side = south | north

pub table Side.opponent(self) -> Side {
  :south => :north
  :north => :south
}

pub table Side.forward(self) -> Bearing {
  :south => 0
  :north => 180
}

pub data Piece {
  side: Side,
  number: Size,  // its place in its side's squad
  body: Body,
  route: Route = [],  // what's left of this turn's
  hits: Size = 0,     // that it has taken
  aim: Size = 0,      // toward its next throw
  packing: Size = 0,  // steps until it has another snowball
}

pub fn puts_out(hits: Int) -> Bool { hits >= 3 }

// One value for each side.
pub data BySide<T> { south: T, north: T }

pub fn BySide.of(self, side: Side) -> edit T {
  match side {
    :south => @south
    :north => @north
  }
}
