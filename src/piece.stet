// A figure that's in play.
import ./body { Body }
import ./orders { Route }

// Each side is named for the edge of the tabletop that it starts at.
pub type Side = south | north

pub table Side.opponent(self) -> Side {
  :south => :north
  :north => :south
}

pub data Piece {
  side: Side,
  number: Size,  // its place in its side's squad
  body: Body,
  route: Route = [],  // what's left of this turn's
}
