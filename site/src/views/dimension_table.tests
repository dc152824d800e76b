import test_tabs { css }
import ../driver { checks, enter, open_plan, path_of, stall_count }
import ../rules/plan { Mark, Plan }
import ../rules/sketch { at, dead_end, drive_through, lane }

with test_tabs

test "the lot is packed again from the row of the table that its aisle uses" {
  tab = open_plan(drive_through())
  tab.click("Dimensions")
  enter(tab, "60° stall width", "20")
  enter(tab, "90° two-way aisle", "30")
  expect stall_count(tab) == "20"
  enter(tab, "90° stall width", `7' 6"`)
  enter(tab, "90° stall depth", "20")
  expect stall_count(tab) == "0"
  enter(tab, "90° one-way aisle", "20")
  expect stall_count(tab) == "24"
  expect tab.texts(css("#paint-total small")) == ["700 ft of lines"]  // 26 × 20 + 180
  expect tab.value("90° two-way aisle") == "30'"
}

test "a left-out stall keeps its number when the stalls are widened" {
  var plan = dead_end()
  plan.aisles[0].rows[0].marks[4] = Mark { kind: :left_out }
  tab = open_plan(plan)
  tab.click("Dimensions")
  enter(tab, "90° stall width", "10")
  expect stall_count(tab) == "17"
  expect path_of(tab, ".lost[data-verdict=left_out]") == "M40 18L40 0L50 0L50 18Z"
}

test "a size that isn't a length, or is out of range, is refused" {
  tab = open_plan(drive_through())
  tab.click("Dimensions")
  for typed in ["", "wide", "0", "108"] {
    enter(tab, "90° stall width", typed)
    expect tab.value("90° stall width") == "9'" and tab.is_disabled("Undo")
  }

  expect tab.is_visible("90° stall width has to be from 3' to 60'.")
}

test "accessible stalls follow their sizes, with a warning if those are too narrow" {
  var plan = drive_through()
  plan.aisles[0].rows[1].marks[0] = Mark { kind: :van }
  plan.aisles[0].rows[1].marks[1] = Mark { kind: :accessible }
  tab = open_plan(plan)
  tab.click("Dimensions")
  for (field, feet) in [("Car width", "10"), ("Van width", "12"), ("Side space", "4")] {
    enter(tab, field, feet)
  }

  expect path_of(tab, ".stall[data-kind=van]") == "M4 42L4 60L16 60L16 42Z"
  expect path_of(tab, ".stall[data-kind=accessible]") == "M20 42L20 60L30 60L30 42Z"
  expect checks(tab) == ["The accessible sizes are too narrow"]
}

test "a lane takes the width for its own kind of traffic" {
  tab = open_plan(Plan {
    ..drive_through(),
    aisles: [lane(at(0, 10), at(90, 10)), lane(at(0, 40), at(90, 40), flow: :two_way)],
  })

  tab.click("Dimensions")
  enter(tab, "One-way lane", "10")
  enter(tab, "Two-way lane", "30")
  expect path_of(tab, ".aisle:first-of-type") == "M0 5L90 5L90 15L0 15Z"
  expect path_of(tab, ".aisle:last-of-type") == "M0 25L90 25L90 55L0 55Z"
}

test "the gallons follow the paint's settings" {
  tab = open_plan(drive_through())
  tab.click("Dimensions")
  for (field, typed) in [
    ("Line width", "6 in"), ("Sq ft per gallon", "80"), ("Coats", "2"), ("Sq ft per gallon", "0"),
  ] {
    enter(tab, field, typed)
  }

  expect tab.texts(css("#paint-total dd")) == ["7.7 gal 576 ft of lines"]  // (288 + 20) × 2 / 80
}
