// The shape of the board: a hexagon of hexagonal cells, and the straight lines through it.

// The number of rings around the middle cell.
pub type Radius = Int where 1 <= it <= 3

// A line can cross the largest comb from edge to edge.
pub const longest_line = 6

// A cell's position in the comb's list of spots, which is in reading order.
pub type Cell = Size

// Axial coordinates, from the middle cell: `q` grows to the east, and `r` to the south-east.
pub data Spot { q: Int, r: Int }

pub table Direction | q: Int | r: Int | label: Str   | degrees: Int {
  east              | 1      | 0      | "east"       | 0
  south_east        | 0      | 1      | "south-east" | 60
  south_west        | -1     | 1      | "south-west" | 120
  west              | -1     | 0      | "west"       | 180
  north_west        | 0      | -1     | "north-west" | 240
  north_east        | 1      | -1     | "north-east" | 300
}

pub fn Spot.step(self, direction: Direction, distance: Int) -> Spot {
  Spot { q: @q + direction.q * distance, r: @r + direction.r * distance }
}

// How many steps this is from the middle.
pub fn Spot.ring(self) -> Int { max(max(@q.abs(), @r.abs()), (@q + @r).abs()) }

pub fn spots(radius: Radius) -> List<Spot> {
  var found = List<Spot>()
  for r in -radius..=radius {
    for q in -radius..=radius {
      spot = Spot { q, r }
      if spot.ring() <= radius { found.push(spot) }
    }
  }

  found
}

// The cells that one sees by looking from `start` to the edge of the comb, nearest first.
pub fn line(comb: [Spot], start: Cell, direction: Direction) -> List<Cell> {
  require start < comb.size
  claim result.size <= longest_line
  claim every at, cell in result {
    cell < comb.size and comb[cell] == comb[start].step(direction, at + 1)
  }

  claim result.size == longest_line or not comb.has(comb[start].step(direction, result.size + 1))
  claim not result.has(start)

  var seen = List<Cell>()
  while seen.size < longest_line {
    next = comb.find(comb[start].step(direction, seen.size + 1)) else break
    seen.push(next)
  }

  seen
}
