import test_tabs { css, open_tab }
import ../driver { checks, drag, hold, open_plan, path_of, point, stall_count, tap }
import ../rules/plan { Aisle, Plan }
import ../rules/sketch { at, drive_through, gate, lot, obstacle }

with test_tabs

test "sliding a row costs it a stall, which Undo brings back and Redo takes again" {
  tab = open_plan(drive_through())
  drag(tab, (22.0, 9.0), (25.0, 9.0))
  expect tab.texts(css(".row-tag")) == ["1A · 9", "1B · 10"]
  tab.click("Undo")
  expect stall_count(tab) == "20" and tab.is_disabled("Undo")
  tab.press("ctrl+shift+z")
  tab.reload()
  expect stall_count(tab) == "19"
}

test "pulling an aisle's end back from the exit makes a trap" {
  tab = open_plan(drive_through())
  tap(tab, 45.0, 25.0)
  expect tab.texts(css(".length")) == ["90'"] and tab.is_disabled("Undo")
  drag(tab, (90.0, 30.0), (60.0, 30.0))
  expect (stall_count(tab), checks(tab)[0]) == ("0", "Aisle 1 is a trap")
}

test "the count follows a drag, and Escape puts everything back" {
  tab = open_plan(Plan { ..drive_through(), obstacles: [obstacle(:pole, 13, 9)] })
  hold(tab, 13.0, 9.0)
  point(tab, 18.0, 9.0)
  expect stall_count(tab) == "18"
  tab.press("delete")
  tab.press("escape")
  point(tab, 27.0, 9.0)
  tab.pointer_up()
  expect stall_count(tab) == "19" and tab.is_disabled("Undo")
}

test "a touch that's interrupted, or joined by a second finger, changes nothing" {
  tab = open_plan(drive_through())
  tab.finger_down(css("#board"), 45.0, 25.0)
  tab.finger_move(css("#board"), 45.0, 30.0)
  expect stall_count(tab) == "10"
  if each(true, false) {
    tab.cancel_touch()
  } else {
    tab.finger_down(css("#board"), 70.0, 25.0, finger: 2)
    tab.finger_up()
  }

  expect stall_count(tab) == "20" and tab.is_disabled("Undo")
}

test "another tab's change ends a drag, and can't be undone from here" {
  tab = open_plan(drive_through())
  drag(tab, (22.0, 9.0), (25.0, 9.0))
  hold(tab, 45.0, 25.0)
  point(tab, 45.0, 30.0)
  other = open_tab("/")
  tap(other, 45.0, 25.0)
  other.press("delete")
  tab.pointer_up()
  expect checks(tab) == ["There are no aisles yet"] and tab.is_disabled("Undo")
}

test "corners can be added and deleted, down to three" {
  tab = open_plan(drive_through())
  tap(tab, 0.0, 0.0)
  drag(tab, (45.0, 0.0), (45.0, 5.0))
  expect (tab.count(css(".corner")), stall_count(tab)) == (5, "10")
  tab.press("delete")
  for y in [0.0, 60.0] {
    tap(tab, 0.0, y)
    tab.press("delete")
  }

  expect path_of(tab, ".asphalt") == "M90 0L90 60L0 60Z"
  expect tab.is_visible("A lot needs at least three corners.")
}

test "an arrow key moves what's selected by a foot" {
  tab = open_plan(drive_through())
  tap(tab, 45.0, 25.0)
  tab.press("down")
  expect path_of(tab, ".aisle") == "M0 19L90 19L90 43L0 43Z"
}

test "after a zoom and a pan, a click still finds its stall, and the view can be fitted again" {
  tab = open_plan(drive_through())
  fitted = tab.attribute(css("#board"), "viewBox")
  tab.click("Zoom out")
  drag(tab, (45.0, -8.0), (60.0, -4.0))
  tap(tab, 22.0, 50.0)
  expect path_of(tab, ".selected") == "M18 42L18 60L27 60L27 42Z"
  expect tab.attribute(css("#board"), "viewBox") != fitted
  tab.click("Show the whole lot")
  expect tab.attribute(css("#board"), "viewBox") == fitted
}

test "a lot of a thousand stalls can be dragged about" {
  var plan = lot(450, 600)
  for y in 30..600 by 60 {
    plan.gates.push(gate(0, y, :both))
    plan.aisles.push(Aisle { from: at(0, y), to: at(450, y), flow: :two_way })
  }

  tab = open_plan(plan)
  expect tab.texts(css("#paint-total small")) == ["23,310 ft of lines"]  // 1,020 × 18 + 11 × 450
  hold(tab, 200.0, 30.0)
  for step in 1..=20 { point(tab, 200.0, 30.0 - F64(step)) }
  tab.press("escape")
  expect stall_count(tab) == "1,000"
}

test "a second arrow key slides a row further, and leaves its aisle where it is" {
  tab = open_plan(drive_through())
  tap(tab, 22.0, 9.0)
  tab.press("right")
  tab.press("right")
  expect path_of(tab, ".aisle") == "M0 18L90 18L90 42L0 42Z"
}

test "whatever is nudged away and back is as it was, and still selected" {
  tab = open_plan(Plan { ..drive_through(), obstacles: [obstacle(:pole, 76, 50)] })
  drawn = [".asphalt", ".gate[data-kind=exit] path", ".aisle", ".lines", ".selected"]
  for (x, y) in [(40.0, 9.0), (45.0, 25.0), (76.0, 50.0), (90.0, 35.0), (0.0, 0.0)] {
    tap(tab, x, y)
    before = (drawn.map(it => path_of(tab, it)), tab.texts(css("#inspector h2")))
    for key in ["left", "left", "up", "right", "down", "right"] { tab.press(key) }
    expect (drawn.map(it => path_of(tab, it)), tab.texts(css("#inspector h2"))) == before
  }
}
