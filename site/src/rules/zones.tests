import ./answers { totals }
import ./dimensions { Angle }
import ./example
import ./lengths { in_feet }
import ./owners { lines_in }
import ./plan { Flow, Mark, Obstacle, ObstacleKind }
import ./sketch { at, block, dead_end, lane, obstacle, roomy, turned }

fn paint_of(plan: Plan) -> ZonePaint { ZonePaint(plan, Survey(plan)) }

fn lot_with(obstacles: [Obstacle]) -> Plan { Plan { ..dead_end(), obstacles } }

// The lengths are in feet. Those of lines are right to within 1, and hatching to within 3.
fn expect_totals(plan: Plan, stalls: Int, white: Int, hatching: Int = 0, red: Int = 0) {
  found = totals(plan)
  expect Survey(plan).counted.size == stalls
  expect in_feet(found.line_length).is_near(F64(white), 1.0)
  expect in_feet(found.red_length).is_near(F64(red), 1.0)
  expect in_feet(found.hatch_length).is_near(F64(hatching), 3.0)
}

test "a hatched area shares a line with the next stall, and a second in its place adds nothing" {
  area = block(:hatched_area, at(0, 0), at(9, 18))
  expect_totals(lot_with([area]), 19, 585, hatching: 55)
  expect totals(lot_with([area, area])) == totals(lot_with([area]))
}

test "an area's bars are 3 feet apart at 45° to its sides, with one through its middle" {
  area = Obstacle { ..block(:hatched_area, at(30, 20), at(60, 32)), turn: each(0, 25, 90, -140) }
  found = lines_in(paint_of(Plan { ..lot_with([area]), aisles: [] }).bars)
  along = vectors.heading(F64(area.turn))
  expect found.all(it => it.forward.dot(along).abs().is_near(0.5.sqrt(), 0.001))
  expect found.map(it => vectors.rounded(it.across(area.center.vec()))).sorted()
    == List.filled_by(9, i => (i - 4) * 3 * foot)
}

test "a fire lane is a red outline, at any heading" {
  plan = turned(lot_with([block(:fire_lane, at(0, 18), at(90, 42))]), each(0..360))
  expect_totals(plan, 20, 576, red: 228)
  expect ("{totals(plan).white}", "{totals(plan).red}") == ("2.4", "0.8")
}

test "a line that a fire lane shares with a stall is red, and a lane stops at the lot's edge" {
  degrees = each(0..360)
  expect_totals(
    turned(lot_with([block(:fire_lane, at(72, 0), at(90, 18))]), degrees),
    18,
    504,
    red: 72,
  )
  expect_totals(
    turned(lot_with([block(:fire_lane, at(72, -10), at(100, 18))]), degrees),
    18,
    504,
    red: 36,
  )
}

test "an area over a side space costs its stall, and the side space's paint" {
  var plan = lot_with([block(:hatched_area, at(0, 42), at(4, 60))])
  plan.aisles[0].rows[1].marks[0] = Mark { kind: :van }
  expect_totals(plan, 18, 566, hatching: 24)
}

test "an area's paint stops at what's solid, but not at a drain" {
  (kind, red) = each((ObstacleKind.pole, 228), (ObstacleKind.drain, 232))
  plan = lot_with([block(:fire_lane, at(0, 22), at(90, 48)), obstacle(kind, 4, 48, size: 4)])
  expect totals(plan).red_length == red * foot
}

test "a later fire lane stops at an earlier one" {
  across = block(:fire_lane, at(40, 20), at(50, 40))
  along = block(:fire_lane, at(10, 26), at(80, 34))
  expect totals(lot_with([across, along])).red_length == (60 + 156 - 20) * foot
  expect totals(lot_with([along, across])).red_length == (156 + 60 - 16) * foot
}

test "a bar that lies along a red line is red" {
  // The middle bar runs from (39, 24) to (51, 36), along the side of a lane that's turned 45°.
  area = block(:hatched_area, at(39, 24), at(51, 36))
  var lane = Obstacle { ..block(:fire_lane, at(35, 29), at(55, 31)), turn: 45 }
  (lane.center.x, lane.center.y) = (lane.center.x + 34, lane.center.y - 34)
  plan = lot_with([area, lane])
  expect paint_of(plan).bars.size == 5
  expect in_feet(totals(lot_with([area])).hatch_length - totals(plan).hatch_length)
    .is_near(12.0 * 2.0.sqrt(), 0.2)
}

// It's 3 feet across, in the middle of this slot of row 1A.
fn drain_in(slot: Int) -> Obstacle { block(:drain, at(9 * slot + 3, 7), at(9 * slot + 6, 10)) }

test "a gap is outlined and hatched, up to an island, but a row's end isn't" {
  expect "{totals(lot_with([drain_in(2)])).white}" == "2.6"
  island = block(:island, at(20, 0), at(34, 18))
  for degrees in 0..360 {
    expect_totals(turned(lot_with([drain_in(2)]), degrees), 19, 585, hatching: 55)
    expect_totals(turned(lot_with([drain_in(0)]), degrees), 19, 549)
    expect_totals(turned(lot_with([island]), degrees), 18, 576, hatching: 25)
  }
}

test "a gap that a lane runs through gets no paint" {
  var plan = dead_end()
  plan.aisles.push(lane(at(45, 30), at(45, 0), flow: :two_way))
  expect_totals(plan, 16, 486)
  expect totals(plan).hatch_length == 0
}

test "a gap's paint stops at a walkway, whose paint stops at a fire lane, at any heading" {
  walkway = block(:hatched_area, at(37, 0), at(43, 60))
  fire_lane = block(:fire_lane, at(0, 18), at(90, 42))
  for degrees in 0..360 {
    plan = turned(lot_with([walkway]), degrees)
    expect_totals(plan, 18, 702, hatching: 158)
    expect "{totals(plan).white}" == "3.3"
    for both in [[walkway, fire_lane], [fire_lane, walkway]] {
      expect_totals(turned(lot_with(both), degrees), 18, 648, hatching: 109, red: 228)
    }
  }
}

test "a gap's bars are at 45° to its aisle, and lean against its stalls" {
  (angle, flow) = (Angle.all[each(1..4)], Flow.all[each(0..3)])
  var level = roomy(angle, flow)
  level.aisles[0].rows[each(0, 1)].marks[2] = Mark { kind: :left_out }
  plan = turned(level, each(0, 25, 200))
  (aisle, found) = (plan.aisles[0].ruler().forward, lines_in(paint_of(plan).bars))
  lost = Survey(plan).stalls.filter(it => it.verdict == :left_out)[0].stall.bay.shape
  side = Ruler.between(lost.corners[0], lost.corners[1]).forward
  expect found.count(it => it.distance_to(lost.center()) < 1.0) == 1
  for bar in found {
    (along, across) = (bar.forward.dot(aisle), bar.forward.dot(aisle.turned_right()))
    expect along.abs().is_near(across.abs(), 0.001)
    expect along * across * side.dot(aisle) * side.dot(aisle.turned_right()) < 0.0
  }
}

test "the example's five gaps are hatched" {
  plan = example.market()
  expect hatched_gaps(plan, Survey(plan)).size == 5
  expect_totals(plan, 106, 3371, hatching: 414)
  expect ("{totals(plan).white}", "{totals(plan).blue}") == ("15.3", "0.8")
}

test "a gap's paint is its row's, and an area's is its own" {
  walkway = block(:hatched_area, at(50, 22), at(56, 38))
  found = paint_of(lot_with([drain_in(2), walkway, block(:fire_lane, at(0, 20), at(30, 40))]))
  owners = [found.red, found.white, found.bars].map(all => Set.of(all.map(it => it.owner)).keys())
  hatched: List<Owner> = [:area(1), :row(0, :left)]
  expect owners == [[:area(2)], hatched, hatched]
}
