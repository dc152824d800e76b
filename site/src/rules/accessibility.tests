test "the number of accessible stalls follows table 208.2 at each of its steps" {
  steps = [
    (0, 0), (25, 1), (50, 2), (75, 3), (100, 4), (150, 5), (200, 6), (300, 7), (400, 8), (550, 11),
    (750, 15), (1000, 20), (1100, 21),
  ]
  for (total, required) in steps {
    expect (stalls_required(total), stalls_required(total + 1)) == (required, required + 1)
  }

  expect (stalls_required(500), stalls_required(501)) == (9, 11)
}

test "one in six is for a van" {
  expect [0, 1, 200, 201].map(total => vans_required(total)) == [0, 1, 1, 2]
}

test "a narrow van stall needs a wide side space" {
  expect is_wide_enough(Dimensions {})
  expect not is_wide_enough(Dimensions { van_width: 8 * foot })
  expect is_wide_enough(Dimensions { van_width: 8 * foot, side_space: 8 * foot })
  expect not is_wide_enough(Dimensions { side_space: 4 * foot })
  expect not is_wide_enough(Dimensions { accessible_width: 7 * foot })
}

test "a van stall or its side space can't be a quarter inch short" {
  expect not is_wide_enough(Dimensions { van_width: 11 * foot - 1 })
  expect not is_wide_enough(Dimensions { van_width: 8 * foot - 1, side_space: 8 * foot })
  expect not is_wide_enough(Dimensions { van_width: 8 * foot, side_space: 8 * foot - 1 })
}
