test "a length is written in feet, inches and quarters" {
  expect show(0) == `0'`
  expect show(18 * foot) == `18'`
  expect show(4 * inch) == `4"`
  expect show(10 * foot + 4 * inch + 3) == `10' 4¾"`
  expect show(foot + 2) == `1' 0½"`
}

test "a length can be typed in the usual ways" {
  typed =
    each("8.5", "8' 6\"", "8'6", "8'-6\"", "8 FT 6 in", "8-6", " 8 6 ", "102\"", "8 1/2", "8’ 6”")
  expect parse(typed) == 8 * foot + 6 * inch
}

test "what isn't a length is refused" {
  expect parse(each("", "wide", "-9", "9 m", "1e3", "nan", "8' 6' 2", "'", "9,5", "9".repeat(30)))
    is none
}

test "what's shown reads back the same" (length: u32) { expect parse(show(length)) == Int(length) }

test "a fraction after a space is part of the number before it" {
  expect parse("8 ½") == 8 * foot + 6 * inch
}
