import ./helpers { knowing, small_hive }

// If cell 1 were 2, cells 3 and 5 would both be odd. But 5 would then see no zeros, and so be 0.
test "a supposition that comes back to deny itself is a circle" {
  var limits = knowing([])
  limits[4] = Digits.between(0, 1)
  found = find_circle(small_hive(), limits, 9) else panic("no circle was found")
  expect (found.cell, found.digit) == (1, 2)
  expect found.links.map(link => link.step.speaker) == [1, 5]
  expect found.conclusion(limits).after.list() == [0, 1]
  expect find_circle(small_hive(), limits, 1) is none
}

test "steps that end in no contradiction prove nothing" {
  steps = [Step { speaker: 1, rule: :all_needed }]
  expect follow(small_hive(), knowing([]), 1, 2, steps) is none
}
