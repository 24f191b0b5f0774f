// Where things go in the drawing of a comb, whose middle is at (0, 0).
import ./comb { Direction, Radius, Spot }

pub data Point { x: F64, y: F64 }

// The distance between neighbors' middles. It leaves a wall of wax between the cells.
const pitch = 100.0
const row_height = pitch * 0.866

// One cell, about its own middle.
pub const hexagon = "0,-50 43.3,-25 43.3,25 0,50 -43.3,25 -43.3,-25"

pub fn center(spot: Spot) -> Point {
  Point { x: pitch * (F64(spot.q) + F64(spot.r) / 2.0), y: row_height * F64(spot.r) }
}

pub fn place(spot: Spot) -> Text { "translate({center(spot).text()})" }

// The margin has room for the arrow at the end of a line.
pub fn view_box(radius: Radius) -> Text {
  (x, y) = (pitch * F64(radius) + 72.0, row_height * F64(radius) + 70.0)
  "{-x} {-y.round()} {2.0 * x} {2.0 * y.round()}"
}

// How far a line of this many cells reaches from its speaker's middle, to just outside the comb.
pub fn reach(cells: Int) -> F64 { pitch * F64(cells) + 56.0 }

// Where a note is pinned to a cell: its bottom corner, clear of everything that's written in it.
pub fn foot(spot: Spot) -> Point { Point { x: center(spot).x, y: center(spot).y + 49.0 } }

// The length of one wall, which is also how far its ends are from the middles of its cells.
const wall = pitch / 1.732

// Where three walls meet, just under a cell.
pub fn junction(spot: Spot) -> Point { Point { x: center(spot).x, y: center(spot).y + wall } }

// A way from under one cell to under another. It keeps to the walls, where nothing is written.
pub fn way_along_walls(from: Spot, to: Spot) -> List<Point> {
  var here = from, way: List<Point> = [junction(from)]
  while here != to {
    neighbors = Direction.all.map(direction => here.step(direction, 1))
    next = neighbors.min_by(it => Spot { q: to.q - it.q, r: to.r - it.r }.ring())
      else panic("a spot has neighbors")
    way.push(corner_between(junction(here), junction(next)))
    way.push(junction(next))
    here = next
  }

  way
}

// Two walls join the junctions of neighbors. Between rows, one runs straight down from the upper.
fn corner_between(a: Point, b: Point) -> Point {
  if a.y == b.y { return Point { x: (a.x + b.x) / 2.0, y: a.y - wall / 2.0 } }

  upper = if a.y < b.y { a } else { b }
  Point { x: upper.x, y: upper.y + wall }
}

pub fn Point.text(self) -> Text { "{@x.to_fixed(1)} {@y.to_fixed(1)}" }
