expect Digits.between(2, 4).list() == [2, 3, 4]
expect Digits.between(-5, 99).size() == 7
expect Digits.between(3, 2).is_empty()
expect Digits.odd().list() == [1, 3, 5]

test "a set agrees with the list of its digits" (digits: Digits) {
  list = digits.list()
  expect digits.size() == list.size
  expect digits.lowest() == list.first() and digits.highest() == list.last()
  expect digits.single() == if list.size == 1 { list.first() } else { none }
}
