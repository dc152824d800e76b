import ../rules/sketch { at, drive_through, lot }

fn aim(x: F64, y: F64, reach: F64 = 3.0) -> Aim {
  Aim { place: Vec { x, y } * F64(foot), reach: reach * F64(foot) }
}

test "a place goes to the nearest foot, or the nearest inch when zoomed in" {
  expect aim(10.26, 19.6).on_grid() == at(10, 20)
  expect aim(10.26, 0.0, reach: 0.5).on_grid().x == 10 * foot + 3 * inch
}

test "a corner lines up with its neighbors" {
  expect aim(89.0, 61.0).in_line_with([at(90, 0), at(0, 60)]) == at(90, 60)
  expect aim(85.0, 61.0).in_line_with([at(90, 0), at(0, 60)]) == at(85, 60)
}

test "an aisle begins at the middle of a gate, or on a center line" {
  expect aim(1.0, 32.0).aisle_start(Plan { ..drive_through(), aisles: [] }) == at(0, 30)
  expect aim(40.2, 32.0).aisle_start(drive_through()) == at(40, 30)
  expect aim(40.2, 36.0).aisle_start(drive_through()) == at(40, 36)
}

test "an aisle that's nearly square is squared up, and stops at the edge" {
  expect aim(88.0, 22.0).aisle_end(lot(90, 60), at(0, 20).vec()) == at(90, 20)
  expect aim(70.3, 22.0).aisle_end(lot(90, 60), at(0, 20).vec()) == at(70, 20)
  expect aim(70.3, 40.0).aisle_end(lot(90, 60), at(0, 20).vec()) == at(70, 40)
}

test "an aisle runs parallel to a slanted edge" {
  slanted = Plan { corners: [at(0, 0), at(80, 60), at(20, 140)] }
  expect aim(39.5, 60.7).aisle_end(slanted, at(0, 30).vec()) == at(40, 60)
}

test "a row can be flush with either edge that it's parallel to" {
  moves = flush_moves(Aisle { from: at(0, 32), to: at(90, 32) }, lot(90, 65))
  expect moves.has(F64(-2 * foot)) and moves.has(F64(3 * foot))
}
