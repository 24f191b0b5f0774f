// The shape of the board: a hexagon of hexagonal cells, and the straight lines through it.

// The number of rings around the middle cell.
pub type Radius = Int where 1 <= it <= 3

// A line can cross the largest comb from edge to edge.
pub const longest_line = 6

// A cell's position in the comb's list of spots, which is in reading order.
pub type Cell = Size

// Axial coordinates, from the middle cell: `q` grows to the east, and `r` to the south-east.
pub data Spot { q: Int, r: Int }

pub table Direction | q: Int | r: Int | label: Str   | degrees: Int {
  east              | 1      | 0      | "east"       | 0
  south_east        | 0      | 1      | "south-east" | 60
  south_west        | -1     | 1      | "south-west" | 120
  west              | -1     | 0      | "west"       | 180
  north_west        | 0      | -1     | "north-west" | 240
  north_east        | 1      | -1     | "north-east" | 300
}

pub fn Spot.step(self, direction: Direction, distance: Int) -> Spot {
  Spot { q: @q + direction.q * distance, r: @r + direction.r * distance }
}

// How many steps this is from the middle.
pub fn Spot.ring(self) -> Int { max(max(@q.abs(), @r.abs()), (@q + @r).abs()) }

pub spec fn is_within(spot: Spot, radius: Radius) -> Bool {
  -radius <= spot.q <= radius
    and -radius <= spot.r <= radius
    and -radius <= spot.q + spot.r <= radius
}

// Whether one who looks this way from `from` sees `to`, however far off it is.
pub spec fn is_ahead(from: Spot, direction: Direction, to: Spot) -> Bool {
  match direction {
    :east => to.r == from.r and to.q > from.q
    :west => to.r == from.r and to.q < from.q
    :south_east => to.q == from.q and to.r > from.r
    :north_west => to.q == from.q and to.r < from.r
    :south_west => to.q + to.r == from.q + from.r and to.r > from.r
    :north_east => to.q + to.r == from.q + from.r and to.r < from.r
  }
}

// Whether these are all of a hexagon's spots, once each.
pub spec fn is_comb(comb: [Spot], radius: Radius) -> Bool {
  (every spot: Spot { comb.has(spot) == is_within(spot, radius) }) and every later in 0..comb.size {
    every earlier in 0..later { comb[earlier] != comb[later] }
  }
}

pub fn spots(radius: Radius) -> List<Spot> {
  claim is_comb(result, radius)

  var found = List<Spot>()
  for r in -radius..=radius {
    for q in -radius..=radius {
      spot = Spot { q, r }
      if spot.ring() <= radius { found.push(spot) }
    }
  }

  found
}

// The cells that one sees by looking from `start` to the edge of the comb, nearest first.
pub fn line(comb: [Spot], start: Cell, direction: Direction) -> List<Cell> {
  require start < comb.size
  claim result.size <= longest_line
  claim every at, cell in result {
    cell < comb.size and comb[cell] == comb[start].step(direction, at + 1)
  }

  claim result.size == longest_line or not comb.has(comb[start].step(direction, result.size + 1))
  claim not result.has(start)
  claim every radius: Radius {
    if is_comb(comb, radius) {
      every cell, spot in comb { result.has(cell) == is_ahead(comb[start], direction, spot) }
    }
  }

  var seen = List<Cell>()
  while seen.size < longest_line {
    next = comb.find(comb[start].step(direction, seen.size + 1)) else break
    seen.push(next)
  }

  seen
}
