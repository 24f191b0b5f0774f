fn solved(level: Level, numbers: [HiveNumber]) -> Progress {
  var progress = Progress {}
  for number in numbers { progress.keep(HiveId { level, number }, [], true) }
  progress
}

fn onward_titles(progress: Progress, level: Level, number: HiveNumber) -> List<Text> {
  progress.onward(HiveId { level, number }).map(id => id.title())
}

test "the way onward skips what's solved, and comes round to what was missed" {
  expect onward_titles(solved(:worker, [5, 6]), :worker, 5) == ["Worker 7", "Forager 1"]
  expect onward_titles(solved(:queen, [1, 37]), :queen, 37) == ["Queen 2"]
  every_one = hives_of(:queen).map(id => id.number)
  expect onward_titles(solved(:queen, every_one), :queen, 9).is_empty()
}

test "a hive stays solved when it's started over" {
  var progress = solved(:worker, [5])
  progress.keep(HiveId { level: :worker, number: 5 }, [], false)
  expect progress.status(HiveId { level: :worker, number: 5 }) == :solved
  expect progress.status(HiveId { level: :queen, number: 5 }) == :untried
}
