test "every report in a sketch is true" (seed: u32, radius: Radius) {
  var rng = random.new(seed)
  drawn = sketch(edit rng, radius)
  expect drawn.hive.is_solved_by(drawn.answer)
}
