const widest = Digits.between(0, 2)

fn after(edits: [Edit]) -> List<Digit> {
  var mark = Mark { notes: widest }
  for change in edits { mark = mark.edited(change, widest) }
  mark.digits().list()
}

expect after([:enter(1), :enter(2)]) == [2]
expect after([:rule_out_or_in(1)]) == [0, 2]
expect after([:rule_out_or_in(1), :rule_out_or_in(1)]) == [0, 1, 2]

test "a digit that's longer than the line is refused" {
  expect after([:enter(3), :rule_out_or_in(3)]) == [0, 1, 2]
}

test "the last digit can't be ruled out" {
  expect after([:rule_out_or_in(0), :rule_out_or_in(1), :rule_out_or_in(2)]) == [2]
}

test "ruling out the entry takes it back, and ruling out another digit doesn't" {
  expect after([:enter(1), :rule_out_or_in(1)]) == [0, 2]
  expect after([:enter(1), :rule_out_or_in(0)]) == [1]
}

test "erasing takes the entry first, and then the notes" {
  expect after([:rule_out_or_in(0), :enter(1), :erase]) == [1, 2]
  expect after([:rule_out_or_in(0), :enter(1), :erase, :erase]) == [0, 1, 2]
}

test "a cell always has a digit left, and only those that fit its line" (edits: List<Edit>) {
  digits = after(edits)
  expect not digits.is_empty() and digits.all(digit => digit <= 2)
}
