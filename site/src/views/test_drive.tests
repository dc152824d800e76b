import test_tabs { css, wait }
import ../driver { open_plan, path_of, tap }
import ../rules/plan { Plan }
import ../rules/sketch { drive_through, gate }

with test_tabs

test "a car drives to the selected stall, and on to the exit" {
  tab = open_plan(drive_through())
  tap(tab, 22.0, 5.0)
  expect path_of(tab, ".way-in") == "M0 30L22.5 30L22.5 18L22.5 9"
  expect path_of(tab, ".way-out") == "M22.5 30L90 30"
  wait(3s)
  expect tab.attribute(css(".car"), "transform") == "translate(90 30) rotate(0)"
}

test "in a trap, the car is stuck in its stall" {
  tab = open_plan(Plan { ..drive_through(), gates: [gate(0, 30, :entrance)] })
  tap(tab, 22.0, 5.0)
  wait(2s)
  expect tab.attribute(css(".car"), "transform") == "translate(22.5 9) rotate(-90)"
}
