test "a length is written in feet, inches and quarters" {
  expect show(0) == `0'`
  expect show(18 * foot) == `18'`
  expect show(4 * inch) == `4"`
  expect show(10 * foot + 4 * inch + 3) == `10' 4¾"`
  expect show(foot + 2) == `1' 0½"`
}

test "a length can be typed in the usual ways" {
  typed =
    each("8.5", "8' 6\"", "8'6", "8'-6\"", "8 FT 6 in", "8-6", " 8 6 ", "102\"", "8 1/2", "8’ 6”")
  expect parse(typed) == 8 * foot + 6 * inch
}

test "what isn't a length is refused" {
  expect parse(each("", "wide", "-9", "9 m", "1e3", "nan", "8' 6' 2", "'", "9,5", "9".repeat(30)))
    is none
}

test "what's shown reads back the same" (length: u32) { expect parse(show(length)) == Int(length) }

test "a fraction after a space is part of the number before it" {
  expect parse("8 ½") == 8 * foot + 6 * inch
}

test "a fraction means the same however it's spelled and spaced" (whole: u8) {
  for (quarters, sign, digits) in [(1, "¼", "1/4"), (2, "½", "1/2"), (3, "¾", "3/4")] {
    for fraction in ["{sign}", " {sign}", "  {sign}", " {digits}", "  {digits}"] {
      (number, as_inches) = ("{whole}{fraction}", Int(whole) * inch + quarters)
      expect parse(number) == 12 * as_inches and parse("{number} ft") == 12 * as_inches
      expect parse("{number} in") == as_inches
      for feet in ["8' ", "8'-", "8-", "8 "] { expect parse(feet + number) == 8 * foot + as_inches }
      expect parse("8'{fraction}\"") == 8 * foot + quarters
    }
  }
}

test "a fraction that isn't in quarters, or could be of feet or of inches, is refused" {
  expect ["8 1/20", "8 3/48", "8 3/8", "8½5", "8.5½", "8-½", "8-1/2", "8 .5"].filter_map(parse)
    == []
}
