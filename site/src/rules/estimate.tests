import ./answers { totals }
import ./dimensions { Paint }
import ./lengths { foot, in_feet }
import ./plan { Mark, Plan }
import ./sketch { drive_through, head_to_head, lot, turned }

test "ten stalls in a row take eleven side lines" {
  found = totals(drive_through())
  expect found.line_length == 2 * (11 * 18 + 90) * foot

  // That's 576 feet of 4-inch line, or 192 square feet, and the two arrows make it 212.
  expect (found.arrows, "{found.white}", "{found.blue}") == (2, "2.2", "0.0")
}

test "wider lines, more coats and thinner coverage each take more paint" {
  plan = Plan { ..drive_through(), paint: Paint { line_width: 24, coverage: 80, coats: 2 } }
  expect "{totals(plan).white}" == "7.7"  // (576 / 2 + 20) × 2 / 80
}

test "rows that are head to head share a line, even if their stalls don't line up" {
  var plan = head_to_head()
  plan.aisles[1].rows[0].shift = each(0, 192)
  expect totals(plan).line_length
    == (44 * 18 + 3 * 90 + Int(plan.aisles[1].rows[0].shift) / foot) * foot
}

test "shared lines are still shared when the lot is turned" {
  found = totals(turned(head_to_head(), each(0..90)))
  expect in_feet(found.line_length).is_near(44.0 * 18.0 + 3.0 * 90.0, 1.0)
}

test "a side space that two stalls share is outlined and hatched once" {
  var plan = drive_through()
  plan.aisles[0].rows[0].is_on = false
  plan.aisles[0].rows[1].marks[0] = Mark { kind: :accessible, space_on: :driver }
  plan.aisles[0].rows[1].marks[1] = Mark { kind: :van }
  found = totals(plan)

  // The row is 8 + 5 + 11 + 7 × 9 feet long, and each of six bars rises 3 feet in 5.
  expect found.line_length == (11 * 18 + 87 + 5) * foot
  expect in_feet(found.hatch_length).is_near(6.0 * 34.0.sqrt(), 0.1)
  expect (found.symbols, "{found.blue}") == (2, "0.4")
}
