import ./lengths { foot, inch }
import ./plan { Plan }
import ./sketch { at, block, dead_end, head_to_head, obstacle, turned }
import ./survey { Survey }
import ./tape

// What the sheet says for each row, and then for each area.
fn footages(plan: Plan) -> List<Text> {
  survey = Survey(plan)
  shares = Shares(Markings(plan, survey))
  owners =
    tape.row_sheets(plan, survey).map(it => it.owner) + tape.area_sheets(plan).map(it => it.owner)
  owners.map(owner => shares.describe(owner))
}

fn described(lines: Int, red_lines: Int, hatching: Int) -> Text {
  owner = Owner.area(0)
  var shares = Shares { lines: Map(), red_lines: Map(), hatching: Map() }
  (shares.lines[owner], shares.red_lines[owner], shares.hatching[owner]) =
    (lines, red_lines, hatching)
  shares.describe(owner)
}

test "figures are in order and to the nearest foot, and one that rounds to 0 is left out" {
  (half, less) = (6 * inch, 6 * inch - 1)
  expect described(1234 * foot + less, 2 * foot + half, half)
    == "1,234 ft of lines, 3 ft of red lines, 1 ft of hatching"
  expect described(less, 0, 9 * foot) == "9 ft of hatching"
  expect described(less, less, less) == "none"
}

test "of two rows that are head to head, the first has the line that they share" {
  var plan = head_to_head()
  shift = each(0, 4)
  plan.aisles[1].rows[0].shift = u16(shift * foot)
  expect footages(turned(plan, each(0, 25, 90, 200)))
    == [288, 288, 198 + shift, 288].map(feet => "{feet} ft of lines")
}

test "a line between a gap and another row's stall is that stall's row's" {
  expect footages(Plan { ..head_to_head(), obstacles: [obstacle(:drain, 23, 52)] })[1..3]
    == ["288 ft of lines, 55 ft of hatching", "207 ft of lines"]
}

test "a line between a stall and an area is a fire lane's, or else the row's" {
  (low, high) = (at(81, 0), at(90, 18))
  expect footages(Plan { ..dead_end(), obstacles: [block(:fire_lane, low, high)] })
    == ["243 ft of lines", "288 ft of lines", "54 ft of red lines"]
  expect footages(Plan { ..dead_end(), obstacles: [block(:hatched_area, low, high)] })
    == ["261 ft of lines", "288 ft of lines", "36 ft of lines, 55 ft of hatching"]
}

test "an area that fills a gap has its paint, and a second in its place has none" {
  area = block(:hatched_area, at(18, 0), at(27, 18))
  expect footages(Plan { ..dead_end(), obstacles: [area, area] })
    == ["279 ft of lines", "288 ft of lines", "18 ft of lines, 55 ft of hatching", "none"]
}
