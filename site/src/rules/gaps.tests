import ./dimensions { Angle }
import ./lengths { foot, inch }
import ./plan { Aisle, Flow, Mark }
import ./sketch { at, dead_end, gate, lane, lot, roomy, turned }

// As in "1A 18 27", for a gap from 18 to 27 feet along the first aisle's row A.
fn hatched(plan: Plan) -> List<Text> {
  hatched_gaps(plan, Survey(plan))
    .map(it => "{it.aisle + 1}{it.side.letter} {it.start / foot} {it.end / foot}")
}

fn leaving_out(take plan: Plan, slots: [Int], side: Side = :left) -> Plan {
  for slot in slots {
    plan.aisles[0].rows[Int(side)].marks[slot] = Mark { kind: :left_out }
  }

  plan
}

test "a gap runs from one stall that counts to the next in its row, and never past a row's end" {
  expect hatched(dead_end()) == []
  plan =
    leaving_out(leaving_out(dead_end(), [0, 2, 3, 6, 8, 9]), [0, 1, 2, 3, 4, 5, 6, 7], side: :right)
  expect hatched(plan) == ["1A 18 36", "1A 54 63"]
}

test "a gap lies beyond its neighbors' side spaces, and one that they share is no gap" {
  var plan = dead_end()
  plan.aisles[0].rows[0].marks[0] = Mark { kind: :accessible }
  plan.aisles[0].rows[0].marks[1] = Mark { kind: :accessible, space_on: :driver }
  expect hatched(plan) == []
  plan.aisles[0].rows[0].marks[2] = Mark { kind: :accessible, space_on: :driver }
  expect hatched(leaving_out(plan, [1])) == ["1A 13 22"]
}

test "a gap stays bare once an aisle is more than half an inch into it" {
  var plan = leaving_out(dead_end(), [4])
  plan.aisles.push(lane(at(40, -20), at(40, 0)))
  plan.dimensions.one_way_lane = 8 * foot
  into = each(0..=inch)
  plan.aisles[1].to.y += into
  expect hatched(plan) == if into <= inch / 2 { ["1A 36 45"] } else { [] }
}

test "a gap stays bare if a car has to cross it to get from a gate to its aisle" {
  // A notch in the edge brings a gate within reach of the aisle, across the gap.
  var plan = leaving_out(dead_end(), [4])
  plan.corners = [
    at(0, 15), at(36, 15), at(36, 17), at(45, 17), at(45, 15), at(90, 15), at(90, 60), at(0, 60),
  ]
  plan.dimensions.by_angle[0].depth = 3 * foot
  expect hatched(plan) == ["1A 36 45"]
  plan.gates.push(gate(40, 17, :both))
  expect Survey(plan).counted.size == 19 and hatched(plan) == []
}

// The second aisle's row A has its heads at 60 feet, on a gap in the first's row B.
fn gap_at_a_rows_head() -> Plan {
  plan = Plan {
    ..lot(90, 120),
    gates: [gate(0, 30, :both), gate(0, 90, :both)],
    aisles: [30, 90].map(y => Aisle { from: at(0, y), to: at(90, y), flow: :two_way }),
  }

  leaving_out(plan, [3, 4, 5], side: :right)
}

test "a gap stays bare once another row's stall is more than half an inch into it" {
  var plan = gap_at_a_rows_head()
  into = each(0..=inch)
  (plan.aisles[1].from, plan.aisles[1].to) = (at(36, 90), at(45, 90))
  (plan.aisles[1].from.y, plan.aisles[1].to.y) = (90 * foot - into, 90 * foot - into)
  plan.aisles.push(lane(at(0, 90), at(36, 90), flow: :two_way))
  expect hatched(plan) == if into <= inch / 2 { ["1B 27 54"] } else { [] }
}

test "a gap stays bare if only another row's side space is in it" {
  // This aisle comes up from the bottom, and its last stall ends 2 feet short of the gap.
  var plan = gap_at_a_rows_head()
  plan.gates[1] = gate(19, 120, :both)
  plan.aisles[1] = Aisle { from: at(19, 120), to: at(19, 62), flow: :two_way }
  plan.aisles[1].rows[1].shift = u16(2 * foot)
  expect hatched(plan) == ["1B 27 54"]
  plan.aisles[1].rows[1].marks[5] = Mark { kind: :van, space_on: :driver }
  expect Survey(plan).van_count() == 1 and hatched(plan) == []
}

test "a gap is hatched at any angle and heading" {
  plan = leaving_out(roomy(Angle.all[each(0..4)], Flow.all[each(0..3)]), [2])
  for degrees in 0..360 { expect hatched(turned(plan, degrees)).size == 1 }
}

test "at any heading, a row may touch a gap's head" {
  expect hatched(turned(gap_at_a_rows_head(), each(0..360))) == ["1B 27 54"]
}
