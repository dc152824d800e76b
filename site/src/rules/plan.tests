import ./sketch { at, gate, lot }

fn opening(x: Int, y: Int, plan: Plan) -> (Point, Point)? {
  ruler = try gate(x, y, :both).opening(plan.outline())
  (ruler.start.point(), ruler.at(ruler.length).point())
}

test "a gate keeps its width by a corner, unless its edge is too short" {
  expect opening(45, 3, lot(90, 20)) == (at(33, 0), at(57, 0))
  expect opening(2, 0, lot(90, 20)) == (at(0, 0), at(24, 0))
  expect opening(88, 0, lot(90, 20)) == (at(66, 0), at(90, 0))
  expect opening(90, 5, lot(90, 20)) == (at(90, 0), at(90, 20))
  expect opening(0, 0, Plan {}) is none
}

test "a gate is on the nearest edge, and not on a far one that points at it" {
  ell = Plan { corners: [at(0, 0), at(40, 0), at(40, 30), at(90, 30), at(90, 90), at(0, 90)] }
  expect opening(40, 89, ell) == (at(52, 90), at(28, 90))
}
