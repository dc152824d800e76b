import ./lengths { in_feet }
import ./paint { Estimate, Markings }
import ./plan { Mark, Obstacle, ObstacleKind }
import ./sketch { at, block, dead_end, obstacle, turned }
import ./survey { Survey }

fn estimate(plan: Plan) -> Estimate { Estimate(Markings(plan, Survey(plan)), plan.paint) }

fn lot_with(obstacles: [Obstacle]) -> Plan { Plan { ..dead_end(), obstacles } }

// The lengths are in feet. Those of lines are right to within 1, and hatching to within 3.
fn expect_totals(plan: Plan, stalls: Int, white: Int, hatching: Int = 0, red: Int = 0) {
  found = estimate(plan)
  expect Survey(plan).counted.size == stalls
  expect in_feet(found.line_length).is_near(F64(white), 1.0)
  expect in_feet(found.red_length).is_near(F64(red), 1.0)
  expect in_feet(found.hatch_length).is_near(F64(hatching), 3.0)
}

test "a hatched area shares a line with the next stall, and a second in its place adds nothing" {
  area = block(:hatched_area, at(0, 0), at(9, 18))
  expect_totals(lot_with([area]), 19, 585, hatching: 55)
  expect estimate(lot_with([area, area])) == estimate(lot_with([area]))
}

test "an area's bars are 3 feet apart at 45° to its sides, with one through its middle" {
  area = Obstacle { ..block(:hatched_area, at(30, 20), at(60, 32)), turn: each(0, 25, 90, -140) }
  found = ZonePaint(lot_with([area])).bars
  along = vectors.heading(F64(area.turn))
  expect found.all(it => it.forward.dot(along).abs().is_near(0.5.sqrt(), 0.001))
  expect found.map(it => vectors.rounded(it.across(area.center.vec()))).sorted()
    == List.filled_by(9, i => (i - 4) * 3 * foot)
}

test "a fire lane is a red outline, at any heading" {
  plan = turned(lot_with([block(:fire_lane, at(0, 18), at(90, 42))]), each(0..360))
  expect_totals(plan, 20, 576, red: 228)
  expect ("{estimate(plan).white}", "{estimate(plan).red}") == ("2.4", "0.8")
}

test "a line that a fire lane shares with a stall is red, and a lane stops at the lot's edge" {
  degrees = each(0..360)
  expect_totals(
    turned(lot_with([block(:fire_lane, at(72, 0), at(90, 18))]), degrees),
    18,
    504,
    red: 72,
  )
  expect_totals(
    turned(lot_with([block(:fire_lane, at(72, -10), at(100, 18))]), degrees),
    18,
    504,
    red: 36,
  )
}

test "an area over a side space costs its stall, and the side space's paint" {
  var plan = lot_with([block(:hatched_area, at(0, 42), at(4, 60))])
  plan.aisles[0].rows[1].marks[0] = Mark { kind: :van }
  expect_totals(plan, 18, 566, hatching: 24)
}

test "an area's paint stops at what's solid, but not at a drain" {
  (kind, red) = each((ObstacleKind.pole, 228), (ObstacleKind.drain, 232))
  plan = lot_with([block(:fire_lane, at(0, 22), at(90, 48)), obstacle(kind, 4, 48, size: 4)])
  expect estimate(plan).red_length == red * foot
}

test "a later fire lane stops at an earlier one" {
  across = block(:fire_lane, at(40, 20), at(50, 40))
  along = block(:fire_lane, at(10, 26), at(80, 34))
  expect estimate(lot_with([across, along])).red_length == (60 + 156 - 20) * foot
  expect estimate(lot_with([along, across])).red_length == (156 + 60 - 16) * foot
}

test "a bar that lies along a red line is red" {
  // The middle bar runs from (39, 24) to (51, 36), along the side of a lane that's turned 45°.
  area = block(:hatched_area, at(39, 24), at(51, 36))
  var lane = Obstacle { ..block(:fire_lane, at(35, 29), at(55, 31)), turn: 45 }
  (lane.center.x, lane.center.y) = (lane.center.x + 34, lane.center.y - 34)
  plan = lot_with([area, lane])
  expect ZonePaint(plan).bars.size == 5
  expect in_feet(estimate(lot_with([area])).hatch_length - estimate(plan).hatch_length)
    .is_near(12.0 * 2.0.sqrt(), 0.2)
}
