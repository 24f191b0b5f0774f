// The claims know where a line runs, but not how it's drawn or named.
test "an arrow is drawn toward the next cell on its line, and named for that way" {
  direction = Direction.all[each(0..6)]
  next = center(Spot { q: 0, r: 0 }.step(direction, 1))
  angle = F64(direction.degrees) * 3.14159 / 180.0
  expect (next.x - pitch * angle.cos()).abs() < 0.1 and (next.y - pitch * angle.sin()).abs() < 0.1

  row = if next.y < 0.0 { "north-" } else if next.y > 0.0 { "south-" } else { "" }
  expect direction.label == row + if next.x > 0.0 { "east" } else { "west" }
}

// The hexagon's sides are 43.3 from its middle, and a dot of the trail is 4.5 across.
fn is_clear_of(point: Point, spot: Spot) -> Bool {
  (x, y) = ((point.x - center(spot).x).abs(), (point.y - center(spot).y).abs())
  max(x, x * 0.5 + y * 0.866) > 43.3 + 2.25
}

test "a trail joins any two cells, and crosses none" {
  spots = comb.spots(2)
  from = spots[each(0..spots.size)]
  for to in spots {
    way = way_along_walls(from, to)
    expect way.first() == junction(from) and way.last() == junction(to)
    for at in 1..way.size {
      (a, b) = (way[at - 1], way[at])
      for share in [0.0, 0.25, 0.5, 0.75] {
        point = Point { x: a.x + (b.x - a.x) * share, y: a.y + (b.y - a.y) * share }
        expect spots.all(spot => is_clear_of(point, spot))
      }
    }
  }
}
