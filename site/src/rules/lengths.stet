// Every length is a whole number of quarter inches, the finest mark that a crew reads off a tape.

pub const inch = 4
pub const foot = 12 * inch

const fractions: List<Text> = ["", "¼", "½", "¾"]

pub fn in_feet(length: Int) -> F64 { F64(length) / F64(foot) }

pub fn nearest_feet(length: Int) -> Int {
  claim if length >= 0 { (result * foot - length).abs() <= 6 * inch }

  (length + foot / 2) / foot
}

pub fn whole_feet(length: Int) -> Text { "{nearest_feet(length).with_commas()} ft" }

// Writes a length as it's read off a tape, such as 10' 4¾".
pub fn show(length: Int) -> Text {
  require length >= 0

  (feet, inches, quarters) = (length / foot, length % foot / inch, length % inch)
  if length % foot == 0 { return "{feet}'" }
  rest = "{inches}{fractions[quarters]}\""
  if feet == 0 { rest } else { "{feet}' {rest}" }
}

// Reads a length as people type it: 18, 8.5, 8' 6", 8 ft 6 in, 8-6, 8 6 or 102".
pub fn parse(typed: Str) -> Int? {
  text = with_plain_marks(typed)
  (feet, inches) = if text.cut('\'') is (before, some(after)) {
    (before, after.trim().strip_prefix("-") else after)
  } else if text.trim().strip_suffix("\"") is some(only_inches) {
    ("0", only_inches)
  } else {
    (before, after) = text.trim().cut(if text.has('-') { '-' } else { ' ' })
    if after is some(rest) and rest.trim().bytes.first() is some(first) and not first.is_digit() {
      return none  // Nothing says whether this fraction is of a foot or of an inch.
    }

    (before, after else "")
  }

  digits = inches.trim().strip_suffix("\"") else inches
  extra = if inches.is_blank() { 0.0 } else { try parse_number(digits) }
  (((try parse_number(feet)) * 12.0 + extra) * F64(inch)).round().to_int()
}

const spellings: List<(Text, Text)> = [
  ("feet", "'"), ("ft", "'"), ("′", "'"), ("’", "'"),
  ("inches", "\""), ("in", "\""), ("\u{2033}", "\""), ("”", "\""),
  (" ¼", "¼"), (" ½", "½"), (" ¾", "¾"), (" 1/4", "¼"), (" 1/2", "½"), (" 3/4", "¾"),
]

fn with_plain_marks(typed: Str) -> Text {
  var text = typed.lower_ascii().words().list().join(" ")
  for (spelling, mark) in spellings { text = text.replace(spelling, mark) }
  text
}

fn parse_number(text: Str) -> F64? {
  digits = text.trim()
  for (sign, decimals) in [("¼", ".25"), ("½", ".5"), ("¾", ".75")] {
    if digits.strip_suffix(sign) is some(whole) { return parse_number("{whole}{decimals}") }
  }

  if digits.bytes.all(byte => byte is '0'..='9' | '.') { digits.to_float() } else { none }
}
