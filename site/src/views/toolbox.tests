import test_tabs { BrowserTab, css }
import ../driver { checks, drag, enter, losses, open_plan, path_of, point, stall_count, tap }
import ../rules/plan { Mark, Plan }
import ../rules/sketch { at, block, dead_end, drive_through, obstacle }

with test_tabs

test "a lot is traced from nothing, and filled by dragging out an aisle" {
  tab = open_plan(Plan {})
  tab.click("Edge")
  for (x, y) in [(0.0, 0.0), (90.0, 1.0), (89.0, 60.0), (0.0, 60.0), (1.0, 0.0)] { tap(tab, x, y) }
  expect path_of(tab, ".asphalt") == "M0 0L90 0L90 60L0 60Z"
  tap(tab, 2.0, 30.0)
  tap(tab, 93.0, 30.0)
  tab.click("Aisle")
  drag(tab, (1.0, 31.0), (89.0, 29.0))
  expect stall_count(tab) == "20"
  tab.click("Pole")
  tap(tab, 9.0, 9.0)
  tab.press("d")
  tap(tab, 40.0, 50.0)
  tab.click("Island")
  drag(tab, (63.0, 0.0), (90.0, 18.0))
  expect (stall_count(tab), losses(tab)) == ("14", ["On an obstacle 6"])
}

test "while tracing, each side shows its length, Undo takes back a corner, and Escape gives up" {
  tab = open_plan(drive_through())
  tab.click("Edge")
  for (x, y) in [(10.0, 10.0), (10.0, 10.0), (40.0, 10.0), (70.0, 20.0)] { tap(tab, x, y) }
  tab.click("Undo")
  point(tab, 10.0, 50.0)
  expect tab.texts(css(".length")) == ["30'", "50'"]
  tab.press("escape")
  expect path_of(tab, ".asphalt") == "M0 0L90 0L90 60L0 60Z"
  expect tab.count(css(".traced")) == 0 and tab.is_disabled("Undo")
}

test "a new edge replaces the old one, even while one of its corners is selected" {
  tab = open_plan(drive_through())
  tap(tab, 0.0, 60.0)
  tab.click("Edge")
  for (x, y) in [(0.0, 0.0), (90.0, 0.0), (90.0, 60.0)] { tap(tab, x, y) }
  tab.click("Close the edge")
  expect path_of(tab, ".asphalt") == "M0 0L90 0L90 60Z"
}

test "a gate needs an edge to go on" {
  tab = open_plan(Plan {})
  tab.click("Gate")
  tap(tab, 50.0, 50.0)
  expect tab.is_visible("Trace the lot's edge first.") and tab.is_disabled("Undo")
}

test "a double click adds one pole or gate, and no aisle" {
  tab = open_plan(drive_through())
  for tool in ["Pole", "Gate", "Aisle"] {
    tab.click(tool)
    tap(tab, 40.0, 57.0)
    tap(tab, 40.0, 57.0)
  }

  expect [".obstacle", ".gate", ".aisle"].map(it => tab.count(css(it))) == [1, 3, 1]
}

// The exit was placed when the edge was this far from where it is now.
fn with_moved_edge(feet: Int) -> Plan {
  var plan = drive_through()
  plan.gates[1].near = at(90 + feet, 30)
  plan
}

test "a click on a gate whose edge has moved doesn't hide it under another" {
  tab = open_plan(with_moved_edge(-15))
  tab.click("Gate")
  tap(tab, 90.0, 30.0)
  expect tab.texts(css(".gate")) == ["Entrance", "Exit"]
}

test "a gate is clicked and dragged where it's drawn, wherever it was first placed" {
  set_time_limit(120s)
  tab = open_plan(with_moved_edge(each(-25, -10, 0, 25)))
  drag(tab, (90.0, 35.0), (90.0, 50.0))
  expect path_of(tab, ".gate[data-kind=exit] path") == "M90 33L90 57"
  tab.click("Undo")
  tab.click("Gate")
  for (y, gates) in [(19.0, 2), (41.0, 2), (44.0, 3)] {
    tap(tab, 90.0, y)
    expect tab.count(css(".gate")) == gates
  }
}

fn half_traced() -> BrowserTab {
  tab = open_plan(Plan {})
  tab.click("Edge")
  for (x, y) in [(0.0, 0.0), (90.0, 0.0), (90.0, 60.0)] { tap(tab, x, y) }
  tab
}

test "an edge that isn't closed yet outlasts a change of tool" {
  tab = half_traced()
  tab.click("Tape")
  tab.click("Edge")
  expect tab.count(css(".traced")) == 3
}

test "only Escape or another plan gives up an edge that isn't closed yet" {
  tab = half_traced()
  for tool in Tool.all { tab.press(tool.shortcut) }
  for key in ["delete", "ctrl+z", "escape"] { tab.press(key) }  // These aren't the Edge tool's now.
  for page in ["Crew sheet", "Layout"] { tab.click(page) }
  tab.reload()
  tab.click("Edge")
  expect tab.texts(css(".length")) == ["90'", "60'"]
  if each(true, false) { tab.press("escape") } else { tab.click("New lot") }
  tab.click("Edge")
  expect tab.count(css(".traced")) == 0
}

test "an area is drawn, moved, stretched, sized, turned, saved, deleted and brought back" {
  (tool, name) = each(("Hatching", "Hatched area 1"), ("Fire lane", "Fire lane 1"))
  tab = open_plan(dead_end())
  tab.click(tool)
  drag(tab, (18.0, 0.0), (9.0, 18.0))
  expect (stall_count(tab), losses(tab)) == ("19", ["In a no-parking area 1"])
  expect tab.texts(css("#inspector h2, .area-tag")) == [name, name]
  tab.click("Select")
  drag(tab, (13.0, 4.0), (22.0, 4.0))
  drag(tab, (27.0, 18.0), (36.0, 10.0))
  expect path_of(tab, ".area") == "M18 0L36 0L36 10L18 10Z"
  enter(tab, "Width", "20")
  enter(tab, "Turn (°)", "90")
  tab.reload()
  expect path_of(tab, ".area") == "M32 -5L32 15L22 15L22 -5Z"
  tap(tab, 24.0, 12.0)
  tab.press("delete")
  expect (stall_count(tab), tab.count(css(".area"))) == ("20", 0)
  tab.click("Undo")
  expect stall_count(tab) == "18"
}

test "each kind of area is numbered in the order that it was drawn" {
  tab = open_plan(dead_end())
  var names = List<Text>()
  for i, key in ["h", "f", "i", "h", "f"] {
    tab.press(key)
    drag(tab, (F64(10 * i), 2.0), (F64(10 * i + 8), 12.0))
    names.append(tab.texts(css("#inspector h2")))
  }

  expect names == ["Hatched area 1", "Fire lane 1", "Island", "Hatched area 2", "Fire lane 2"]
}

test "hatching over a side space costs its stall, until it's undone" {
  var plan = dead_end()
  plan.aisles[0].rows[1].marks[0] = Mark { kind: :van }
  tab = open_plan(plan)
  expect (stall_count(tab), checks(tab)) == ("19", ["Ready to paint"])
  tab.click("Hatching")
  drag(tab, (0.0, 42.0), (4.0, 60.0))
  expect (stall_count(tab), losses(tab)) == ("18", ["No clear side space 1"])
  expect tab.texts(css("#paint-total small")) == ["566 ft of lines"]
  tab.click("Undo")
  expect (stall_count(tab), checks(tab)) == ("19", ["Ready to paint"])
}

test "the check for a blocked fire lane selects the lane" {
  obstacles = [obstacle(:pole, 81, 9), block(:fire_lane, at(72, 0), at(90, 18))]
  tab = open_plan(Plan { ..dead_end(), obstacles })
  expect losses(tab) == ["On an obstacle 2"]
  tab.click("Select: Fire lane 1 is blocked")
  expect tab.texts(css("#inspector h2")) == ["Fire lane 1"]
}
