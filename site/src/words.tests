fn set_of(digits: [Digit]) -> Digits {
  var set = Digits.between(1, 0)
  for digit in digits { set = set.plus(digit) }
  set
}

expect names.size == comb.spots(3).size and names.is_sorted() and Set.of(names).size == names.size

expect brief(set_of([2])) == "2"
expect brief(set_of([0, 1, 2, 3])) == "0–3"
expect brief(set_of([0, 2, 3, 5, 6])) == "0, 2–3, 5–6"

expect spoken(set_of([2])) == "2"
expect spoken(set_of([1, 2])) == "1 or 2"
expect spoken(set_of([1, 2, 3])) == "between 1 and 3"
expect spoken(set_of([0, 2, 3])) == "0, 2 or 3"
