test "corners go on past Z" {
  expect [0, 25, 26, 27, 702].map(i => corner_name(i)) == ["A", "Z", "AA", "AB", "AAA"]
}
