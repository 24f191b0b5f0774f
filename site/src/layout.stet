// Where things go in the drawing of a comb, whose middle is at (0, 0).
import ./comb { Direction, Radius, Spot }

pub data Point { x: F64, y: F64 }

// The distance between neighbors' middles. It leaves a wall of wax between the cells.
const pitch = 100.0
const row_height = pitch * 0.866

// One cell, about its own middle.
pub const hexagon = "0,-50 43.3,-25 43.3,25 0,50 -43.3,25 -43.3,-25"

pub fn center(spot: Spot) -> Point {
  Point { x: pitch * (F64(spot.q) + F64(spot.r) / 2.0), y: row_height * F64(spot.r) }
}

pub fn place(spot: Spot) -> Text { "translate({center(spot).text()})" }

// The margin has room for the arrow at the end of a line.
pub fn view_box(radius: Radius) -> Text {
  (x, y) = (pitch * F64(radius) + 72.0, row_height * F64(radius) + 70.0)
  "{-x} {-y.round()} {2.0 * x} {2.0 * y.round()}"
}

// How far a line of this many cells reaches from its speaker's middle, to just outside the comb.
pub fn reach(cells: Int) -> F64 { pitch * F64(cells) + 56.0 }

// Where a note is pinned to a cell: its bottom corner, clear of everything that's written in it.
pub fn foot(spot: Spot) -> Point { Point { x: center(spot).x, y: center(spot).y + 49.0 } }

// A curve that bows to its left, so that one there and one back make a loop.
pub fn arc(from: Point, to: Point) -> Text {
  bow = Point {
    x: (from.x + to.x) / 2.0 + (to.y - from.y) * 0.22,
    y: (from.y + to.y) / 2.0 - (to.x - from.x) * 0.22,
  }

  "M{from.text()}Q{bow.text()} {to.text()}"
}

pub fn Point.text(self) -> Text { "{@x.to_fixed(1)} {@y.to_fixed(1)}" }
