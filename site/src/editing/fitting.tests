import ../rules/plan { Mark }
import ../rules/sketch { at, drive_through, lot, obstacle }

// The row has five feet to spare, and a pole stands on the line between two of its stalls.
fn pole_on_a_line() -> Plan {
  var plan = Plan {
    ..drive_through(),
    corners: lot(95, 60).corners,
    obstacles: [obstacle(:pole, 27, 9)],
  }

  plan.aisles[0].to = at(95, 30)
  plan
}

test "a row slides until a pole costs one stall and not two" {
  fitted = best_fit(pole_on_a_line(), 0)
  expect (Survey(pole_on_a_line()).counted.size, Survey(fitted).counted.size) == (18, 19)
  expect best_fit(fitted, 0) == fitted
}

test "a van stall isn't given up for two standard ones" {
  var plan = pole_on_a_line()
  plan.obstacles.extend([obstacle(:pole, 9, 9), obstacle(:pole, 45, 9), obstacle(:drain, 89, 9)])
  plan.obstacles.push(obstacle(:drain, 71, 9))  // So the van can't go either way.
  plan.aisles[0].rows[0].marks[8] = Mark { kind: :van }
  expect Survey(plan).van_count() == 1
  expect best_fit(plan, 0) == plan
}

test "a van stall isn't traded for an accessible car stall" {
  var plan = pole_on_a_line()
  plan.obstacles = [obstacle(:drain, 0, 9), obstacle(:pole, 31, 9), obstacle(:drain, 93, 9)]
  plan.aisles[0].rows[0].marks[0] = Mark { kind: :accessible }
  plan.aisles[0].rows[0].marks[8] = Mark { kind: :van }
  expect (Survey(plan).accessible_count(), Survey(plan).van_count()) == (1, 1)
  expect best_fit(plan, 0) == plan
}
