import test_tabs { BrowserTab, css, open_tab, role }
import ../driver { checks, drag, enter, losses, open_plan, path_of, stall_count, tap }
import ../rules/plan { Aisle, Mark, Plan }
import ../rules/sketch { at, dead_end, drive_through, gate, lot, obstacle }

with test_tabs

test "making the example's trap two-way wins the stalls that its warning promised" {
  tab = open_tab("/")
  expect stall_count(tab) == "106" and tab.has_text(css("#checks"), "That costs 12 stalls.")
  tab.click("Select: Aisle 6 is a trap")
  tab.click("Two-way")
  expect (stall_count(tab), checks(tab)) == ("118", ["Ready to paint"])
}

test "reversing an aisle turns its arrows, and leaves no way in" {
  tab = open_plan(drive_through())
  tap(tab, 45.0, 25.0)
  tab.click("Reverse")
  tab.click("One-way")
  expect losses(tab) == ["No way in 20"]
  expect tab.count(css(`.arrow[transform$="180)"]`)) == 2
}

test "an aisle's angle and rows decide its width and its stalls" {
  tab = open_plan(drive_through())
  tap(tab, 45.0, 25.0)

  // Seven mouths of 12.7 feet fit, but the heads of the last two lean past the end of the lot.
  tab.click("45°")
  expect (stall_count(tab), losses(tab)) == ("10", ["Not wholly inside the lot 4"])
  tab.click("Row 1A")
  expect tab.texts(css(".row-tag")) == ["1B · 5"]
  tab.click("Row 1B")
  expect path_of(tab, ".aisle") == "M0 23L90 23L90 37L0 37Z"
}

test "a van stall counts only where its side space is clear, which may be on either side" {
  tab = open_plan(Plan { ..drive_through(), obstacles: [obstacle(:drain, 32, 9)] })
  tap(tab, 22.0, 5.0)
  tab.click("Van")
  expect checks(tab)[0] == "Stall 1A-3 has no side space"
  expect tab.texts(css("#accessible-count dd")) == ["0 1 required"]
  tab.click("Standard")
  tap(tab, 4.0, 50.0)
  tab.click("Van")
  expect path_of(tab, ".stall[data-kind=van]") == "M5 42L5 60L16 60L16 42Z"
  tab.click("Driver side")
  expect path_of(tab, ".stall[data-kind=van]") == "M0 42L0 60L11 60L11 42Z"
  expect tab.texts(css("#accessible-count dd")) == ["1 1 required"]
  expect checks(tab) == ["Ready to paint"]
}

test "a stall that's left out can be put back" {
  tab = open_plan(drive_through())
  tap(tab, 22.0, 5.0)
  tab.press("backspace")
  expect losses(tab) == ["Left out by you 1"]
  tap(tab, 22.0, 5.0)
  tab.click("Standard")
  expect stall_count(tab) == "20"
}

test "a lot whose exit is made an entrance, or deleted, has no way out" {
  tab = open_plan(drive_through())
  tap(tab, 90.0, 35.0)
  tab.click(role(:button, each("Entrance", "Delete")))
  expect (checks(tab), losses(tab)) == (["There's no exit"], ["No way out 20"])
}

test "an obstacle can be widened and turned, and a size that makes no sense is refused" {
  tab = open_plan(Plan { ..drive_through(), obstacles: [obstacle(:island, 13, 9)] })
  tap(tab, 13.0, 9.0)
  enter(tab, "Width", "12 ft")
  expect (stall_count(tab), tab.value("Width")) == ("17", "12'")
  enter(tab, "Width", "0")
  expect tab.is_visible(`Width has to be from 6" to 4000'.`) and tab.value("Width") == "12'"
  enter(tab, "Turn (°)", "90")
  enter(tab, "Turn (°)", "720")
  expect stall_count(tab) == "19"
}

test "a size that's half typed goes to its own obstacle when another is clicked" {
  tab = open_plan(Plan {
    ..drive_through(),
    obstacles: [obstacle(:pole, 13, 9), obstacle(:pole, 40, 50)],
  })

  tap(tab, 13.0, 9.0)
  tab.type("Width", "4")
  tap(tab, 40.0, 50.0)
  expect tab.value("Width") == "2'"
  tap(tab, 13.0, 9.0)
  expect tab.value("Width") == "4'"
}

test "Best fit says what it gained" {
  var plan = drive_through()
  plan.aisles[0].rows[1].shift = 48
  tab = open_plan(plan)
  tap(tab, 45.0, 25.0)
  tab.click("Best fit")
  expect stall_count(tab) == "20" and tab.is_visible("That gained 1 stall.")
  tab.click("Best fit")
  expect tab.is_visible("No better fit was found.")
}

test "a corner can be placed by a length that was taped on site" {
  tab = open_plan(drive_through())
  tap(tab, 90.0, 0.0)
  enter(tab, "Distance from A", `100' 6"`)
  expect path_of(tab, ".asphalt") == "M0 0L100.5 0L90 60L0 60Z"
}

test "a gate can be narrowed, and dragged away from its aisle" {
  tab = open_plan(drive_through())
  tap(tab, 90.0, 35.0)
  enter(tab, "Width", "10")
  expect path_of(tab, ".gate[data-kind=exit] path") == "M90 25L90 35"
  drag(tab, (90.0, 30.0), (86.0, 50.0))
  expect path_of(tab, ".gate[data-kind=exit] path") == "M90 45L90 55"
  expect checks(tab) == ["Aisle 1 is a trap", "Gate 2 leads nowhere"]
}

fn left_out(tab: BrowserTab) -> Text? { path_of(tab, ".lost[data-verdict=left_out]") }

test "Best fit keeps a left-out stall on its ground" {
  tab = open_plan(dead_end())
  drag(tab, (40.0, 9.0), (39.0, 9.0))
  tap(tab, 40.0, 9.0)
  tab.click("Leave out")
  expect left_out(tab) == "M35 18L35 0L44 0L44 18Z"
  tap(tab, 45.0, 25.0)
  tab.click("Best fit")
  expect (stall_count(tab), left_out(tab)) == ("19", "M36 18L36 0L45 0L45 18Z")
}

// The stall from 76 to 85 feet is left out, and there's a van stall from 117 to 128.
fn lot_with_a_dumpster() -> Plan {
  var aisle = Aisle { from: at(40, 30), to: at(150, 30), flow: :two_way }
  aisle.rows[0].marks[4] = Mark { kind: :left_out }
  aisle.rows[1].marks[8] = Mark { kind: :van }
  Plan { ..lot(150, 60), gates: [gate(150, 30, :both)], aisles: [aisle] }
}

test "marked stalls stay where they are as an aisle's start is dragged, even past them and back" {
  tab = open_plan(lot_with_a_dumpster())
  tap(tab, 100.0, 25.0)
  for (from, to, count) in [(40.0, 4.0, "30"), (4.0, 94.0, "11"), (94.0, 40.0, "22")] {
    drag(tab, (from, 30.0), (to, 30.0))
    expect path_of(tab, ".stall[data-kind=van]") == "M117 42L117 60L128 60L128 42Z"
    expect stall_count(tab) == count
    if to < 76.0 { expect left_out(tab) == "M76 18L76 0L85 0L85 18Z" }
  }
}

test "a mark that has fallen off its row isn't listed as lost, and outlasts a reload" {
  tab = open_plan(lot_with_a_dumpster())
  tap(tab, 100.0, 25.0)
  drag(tab, (40.0, 30.0), (94.0, 30.0))
  expect (stall_count(tab), losses(tab)) == ("11", [])
  tab.reload()
  tap(tab, 100.0, 25.0)
  drag(tab, (94.0, 30.0), (40.0, 30.0))
  expect (stall_count(tab), left_out(tab)) == ("22", "M76 18L76 0L85 0L85 18Z")
  expect path_of(tab, ".stall[data-kind=van]") == "M117 42L117 60L128 60L128 42Z"
}

test "a left-out stall stays by its ground when an earlier one is made a van stall" {
  tab = open_plan(lot_with_a_dumpster())
  tap(tab, 44.0, 9.0)
  tab.click("Van")
  expect (stall_count(tab), left_out(tab)) == ("21", "M74 18L74 0L83 0L83 18Z")
}
