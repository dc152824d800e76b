import ./lengths { foot }
import ./plan { Plan, Spot }
import ./sketch { at, block, lot, turned }
import ./vectors { Point }

// Where each stroke begins and ends, in feet along the line, once the whole plan has been turned.
fn painted(level: Plan, from: Spot, to: Spot, degrees: Int = 0) -> List<(F64, F64)> {
  (plan, ends) = (turned(level, degrees), turned(Plan { corners: [from, to] }, degrees).corners)
  line = Ruler.between(ends[0], ends[1])
  strokes(line, plan.outline(), plan.obstacles.map(it => it.shape())).map(it => {
    start = line.along(it.start)
    ((start / F64(foot)).round(), ((start + it.length) / F64(foot)).round())
  })
}

test "a line stops at the edge, at a notch in it and at each block, at any heading" {
  plan = Plan {
    corners: [at(0, 0), at(50, 0), at(55, 20), at(60, 0), at(90, 0), at(90, 60), at(0, 60)],
    obstacles: [block(:island, at(20, 0), at(30, 18)), block(:pole, at(25, 7), at(34, 9))],
  }

  expect painted(plan, at(-10, 8), at(100, 8), degrees: each(0..360))
    == [(10.0, 30.0), (44.0, 62.0), (68.0, 100.0)]
}

test "a line may run half an inch over the edge or into a wall, and no further" {
  plan = Plan { ..lot(90, 60), obstacles: [block(:building, at(20, 40), at(40, 50))] }
  over = each(0..=inch)
  is_along = over <= inch / 2
  along_edge = painted(plan, Point { x: 0, y: -over }, Point { x: 100 * foot, y: -over })
  expect along_edge == if is_along { [(0.0, 90.0)] } else { [] }
  y = 40 * foot + over
  expect painted(plan, Point { x: 0, y }, Point { x: 90 * foot, y })
    == if is_along { [(0.0, 90.0)] } else { [(0.0, 20.0), (40.0, 90.0)] }
}

test "at any heading, a line runs between an island and the edge, but not through an L-shaped shop" {
  obstacles = [
    block(:island, at(20, 0), at(34, 18)),
    block(:building, at(50, 20), at(80, 30)),
    block(:building, at(50, 30), at(60, 50)),
  ]
  (plan, degrees) = (Plan { ..lot(90, 60), obstacles }, each(0..360))
  expect painted(plan, at(18, 0), at(36, 0), degrees: degrees) == [(0.0, 18.0)]
  expect painted(plan, at(0, 30), at(90, 30), degrees: degrees) == [(0.0, 50.0), (60.0, 90.0)]
}

test "a line that drifts over the edge is painted until it's half an inch out" {
  expect painted(lot(90, 60), at(0, 0), Point { x: 80 * foot, y: -2 * inch }) == [(0.0, 20.0)]
}

test "a slanted line that ends at a block's walls leaves no stubs, and no lot has no paint" {
  plan = Plan { ..lot(90, 60), obstacles: [block(:island, at(20, 10), at(30, 50))] }
  expect painted(plan, at(20, 20), at(30, 30)) == []
  expect painted(Plan {}, at(20, 20), at(30, 30)) == []
}
