import test_tabs { css, open_tab }

import ./driver { checks, losses, open_plan, path_of, stall_count }
import ./rules/plan { Plan }
import ./rules/sketch { drive_through, obstacle }

with test_tabs

test "a first visit draws the example lot" {
  tab = open_tab("/")
  expect tab.texts(css(".corner")) == ["A", "B", "C", "D", "E", "F", "G"]
  expect tab.texts(css(".gate")) == ["Entrance", "Exit"]
  expect (tab.count(css(".aisle")), tab.count(css(".symbol"))) == (6, 5)
}

test "the example's dead end is shown as a trap" {
  tab = open_tab("/")
  expect checks(tab) == ["Aisle 6 is a trap"]
  expect path_of(tab, ".snag[data-passage=trap]") == "M217 80L217 6"
}

test "mending the example's trap gives the figures that README.md shows" {
  tab = open_tab("/")
  tab.click("Select: Aisle 6 is a trap")
  tab.click("Two-way")
  expect (stall_count(tab), checks(tab)) == ("118", ["Ready to paint"])
  tab.click("Crew sheet")
  expect tab.texts(css("tbody td:nth-child(2)"))
    == ["16.6 gal", "0.8 gal", "3,712 ft", "414 ft", "26", "5"]
}

test "the totals and the drawing leave out a stall that's on a drain" {
  tab = open_plan(Plan { ..drive_through(), obstacles: [obstacle(:drain, 4, 9)] })

  // The lines are 21 sides of 18 feet and 19 heads of 9, which with two arrows cover 203 square
  // feet.
  expect tab.texts(css(".totals dd")) == ["19", "0 1 required", "2.1 gal 549 ft of lines"]
  expect tab.texts(css(".row-tag")) == ["1A · 9", "1B · 10"]
  expect tab.count(css(".stall")) == 19
  expect losses(tab) == ["On an obstacle 1"]
  expect path_of(tab, ".lost") == "M0 18L0 0L9 0L9 18Z"
  expect (path_of(tab, ".lines") else "").starts_with("M9 18L9 0M9 0L18 0M18 0L18 18M")
}

test "an empty plan has nothing to count, and says where to begin" {
  tab = open_plan(Plan {})
  expect (stall_count(tab), checks(tab)) == ("0", ["The lot has no edge yet"])
}

test "each tab fits a phone" {
  tab = open_tab("/")
  tab.resize(390, 800)
  tab.click(each("Layout", "Dimensions", "Crew sheet"))
  expect not tab.overflows_horizontally(css("html, .page, .details"))
}

test "work goes on when the browser has no room to save it" {
  tab = open_tab("/")
  tab.set_storage_full(true)
  tab.click("Select: Aisle 6 is a trap")
  tab.click("Two-way")
  expect stall_count(tab) == "118"
  tab.click("Undo")
  expect stall_count(tab) == "106"
}

test "random use doesn't break the page" {
  set_time_limit(120s)
  tab = open_tab("/")
  tab.click("Select: Aisle 6 is a trap")
  tab.run_random_steps(120)
  expect tab.stored_keys(:local) == []  // A crash could undo whatever is saved there.
}
