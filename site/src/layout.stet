// Where things go in the drawing of a comb, whose middle is at (0, 0).
import ./comb { Direction, Radius, Spot }

pub data Point { x: F64, y: F64 }

// The distance between neighbors' middles. It leaves a wall of wax between the cells.
const pitch = 100.0
const row_height = pitch * 0.866

// One cell, about its own middle.
pub const hexagon = "0,-50 43.3,-25 43.3,25 0,50 -43.3,25 -43.3,-25"

pub fn center(spot: Spot) -> Point {
  Point { x: pitch * (F64(spot.q) + F64(spot.r) / 2.0), y: row_height * F64(spot.r) }
}

pub fn place(spot: Spot) -> Text {
  at = center(spot)
  "translate({at.x.to_fixed(1)} {at.y.to_fixed(1)})"
}

// The margin has room for the arrow at the end of a line.
pub fn view_box(radius: Radius) -> Text {
  (x, y) = (pitch * F64(radius) + 72.0, row_height * F64(radius) + 70.0)
  "{-x} {-y.round()} {2.0 * x} {2.0 * y.round()}"
}

// How far a line of this many cells reaches from its speaker's middle, to just outside the comb.
pub fn reach(cells: Int) -> F64 { pitch * F64(cells) + 56.0 }
