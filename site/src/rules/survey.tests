import ./dimensions { Angle }
import ./plan { Aisle, Flow, Mark }
import ./sketch { at, drive_through, gate, lane, lot, obstacle, turned }

// The stalls that don't count, as in "1B3 outside" for the third in the first aisle's row B.
fn losses(plan: Plan) -> List<Text> {
  Survey(plan).stalls.filter(it => it.verdict != :counted).map(it => {
    id = it.stall.id
    "{id.aisle + 1}{id.side.letter}{id.slot + 1} {it.verdict.name}"
  })
}

test "stalls that fill a lot exactly all count, and a quarter inch less loses some" {
  var plan = drive_through()
  expect Survey(plan).counted.size == 20
  plan.corners[1].x -= 1
  plan.corners[2].x -= 1
  expect losses(plan) == ["1A10 outside", "1B10 outside"]
}

test "a drain costs the stall that it's in, and a pole on a line costs two" {
  var plan = drive_through()
  plan.obstacles = [obstacle(:drain, 4, 9), obstacle(:pole, 27, 50), obstacle(:pole, 46, 9)]
  expect losses(plan) == ["1A1 obstructed", "1A6 obstructed", "1B3 obstructed", "1B4 obstructed"]
}

test "a pole in the aisle blocks the stalls on both sides, but a drain doesn't" {
  var plan = drive_through()
  plan.obstacles = [obstacle(:pole, 4, 21), obstacle(:drain, 13, 21)]
  expect losses(plan) == ["1A1 blocked", "1B1 blocked"]
}

test "nothing counts without both an entrance and an exit" {
  var plan = drive_through()
  plan.gates = [gate(0, 30, :entrance)]
  expect Survey(plan).stalls.all(it => it.verdict == :no_way_out)
  plan.gates = [gate(90, 30, :exit)]
  expect Survey(plan).stalls.all(it => it.verdict == :no_way_in)
  expect Survey(drive_through(flow: :backward)).counted.is_empty()
  expect Survey(Plan { ..drive_through(), corners: [] }).counted.is_empty()
}

test "a lane through a row takes the stalls in its way" {
  var plan = drive_through()
  plan.aisles.push(lane(at(45, 30), at(45, 0)))
  expect losses(plan) == ["1A5 in_aisle", "1A6 in_aisle"]
}

test "of two rows that overlap, the first keeps its stalls, unless one is left out" {
  var plan = Plan {
    ..lot(18, 119),
    gates: [gate(0, 30, :both), gate(0, 89, :both)],
    aisles: [30, 89].map(y => Aisle { from: at(0, y), to: at(18, y), flow: :two_way }),
  }

  expect losses(plan) == ["2A1 overlapping", "2A2 overlapping"]
  plan.aisles[0].rows[1].marks[0] = Mark { kind: :left_out }
  expect losses(plan) == ["1B1 left_out", "2A2 overlapping"]
}

test "an accessible stall needs its side space clear, and inside the lot" {
  var plan = drive_through()
  plan.aisles[0].rows[1].marks[0] = Mark { kind: :van }
  expect losses(plan).is_empty()
  plan.obstacles = [obstacle(:drain, 2, 50)]
  plan.aisles[0].rows[0].marks[9] = Mark { kind: :accessible }
  expect losses(plan) == ["1A10 no_side_space", "1B1 no_side_space"]
}

test "turning a lot doesn't change which stalls count" (angle: Angle, flow: Flow, degrees: u8) {
  var plan = drive_through(angle: angle, flow: flow)
  plan.corners = [at(-1, -3), at(91, -3), at(91, 63), at(-1, 63)]
  expect losses(turned(plan, degrees)) == losses(plan)
}

test "a stall has no room to back out if its aisle hangs over the edge" {
  plan = Plan { ..drive_through(), corners: lot(90, 41).corners }
  expect losses(plan)[0] == "1A1 blocked" and Survey(plan).counted.is_empty()
  expect Survey(Plan { ..plan, corners: lot(90, 42).corners }).counted.size == 10
}

test "no stall stands between a gate and the aisle that it serves" {
  var plan = Plan {
    ..lot(90, 60),
    gates: [gate(0, 9, :both), gate(0, 30, :both)],
    aisles: [Aisle { from: at(0, 30), to: at(9, 30), flow: :two_way }],
  }

  expect losses(plan).is_empty()
  plan.aisles.push(lane(at(10, 9), at(90, 9), flow: :two_way))
  expect losses(plan) == ["1A1 in_aisle"]
}
