// The claims know where a line runs, but not how it's drawn or named.
test "an arrow is drawn toward the next cell on its line, and named for that way" {
  direction = Direction.all[each(0..6)]
  next = center(Spot { q: 0, r: 0 }.step(direction, 1))
  angle = F64(direction.degrees) * 3.14159 / 180.0
  expect (next.x - pitch * angle.cos()).abs() < 0.1 and (next.y - pitch * angle.sin()).abs() < 0.1

  row = if next.y < 0.0 { "north-" } else if next.y > 0.0 { "south-" } else { "" }
  expect direction.label == row + if next.x > 0.0 { "east" } else { "west" }
}
