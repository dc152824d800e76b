import ../answers { flowing_headings, legs, titles }
import ../lengths { foot, inch }
import ../plan { Gate, ObstacleKind, Plan }
import ../sketch {
  at, block, corners_of, drive_through, gate, lane, lane_and_gate, lot, obstacle, sound_plan,
  turned,
}
import ../survey { Survey }
import ./roads { Roads }

// Which aisles a gate serves.

test "a gate serves an aisle that passes right beside it" {
  plan = Plan {
    ..lot(90, 60),
    gates: [gate(45, 0, :both)],
    aisles: [lane(at(5, 12), at(85, 12), flow: :two_way)],
  }

  expect legs(plan) == ["0@0 flowing", "0@40 flowing"]
}

test "a gate reaches 2 feet past half an aisle's width, and no further" {
  (half_width, is_alongside) = (each(5, 11, 20), each(false, true))
  var plan = lane_and_gate(half_width + 2, 2 * half_width, 24)
  if is_alongside {
    plan.aisles = [lane(at(10, half_width + 2), at(190, half_width + 2), flow: :two_way)]
  }

  (plan.corners[0].y, plan.corners[1].y) = (inch, inch)
  expect flowing_headings(plan) == 360
  (plan.corners[0].y, plan.corners[1].y) = (-inch, -inch)
  expect flowing_headings(plan) == 0
}

test "a narrow gate serves an aisle whose center line crosses the edge just beside it" {
  (top, side) = (each(-30, 0), each(-1, 1))
  var plan = lane_and_gate(top, 24, 10)
  plan.gates[0].near.x = 100 * foot + side * each(6 * foot, 14 * foot - inch)
  expect flowing_headings(plan) == 360
  plan.gates[0].near.x = 100 * foot + side * (14 * foot + inch)
  expect flowing_headings(plan) == 0
}

test "an aisle gets in anywhere through a wide gate, but not 2 inches beside it" {
  (top, side) = (each(-30, 0), each(-1, 1))
  var plan = lane_and_gate(top, 22, 40)
  plan.gates[0].near.x = 100 * foot + side * (20 * foot - inch)
  expect flowing_headings(plan) == 360
  plan.gates[0].near.x = 100 * foot + side * (20 * foot + 2 * inch)
  expect flowing_headings(plan) == 0
}

test "an aisle that ends near the side of a wide gate has to reach the edge" {
  var plan = lane_and_gate(0, 22, 40)
  plan.gates[0].near.x += 18 * foot
  plan.aisles[0].from.y = 2 * inch
  expect flowing_headings(plan) == 0
}

test "an aisle may begin in the street, but only gets in through a gate" {
  var plan = drive_through()
  plan.aisles[0].from = at(-30, 30)
  expect legs(plan) == ["0@0 outside", "0@30 flowing"]
  plan.gates[0].near = at(45, 0)
  expect legs(plan) == ["0@0 outside", "0@30 unreached"]
}

test "a gap of over a foot between a gate and its aisle is kept for cars" {
  plan = Plan { ..drive_through(), aisles: [lane(at(2, 30), at(90, 30))] }
  expect Roads(plan).aprons.map(apron => corners_of(apron))
    == [[(0.0, 26.5), (2.0, 26.5), (2.0, 33.5), (0.0, 33.5)]]
}

// A gate's width, and the ground outside it.

fn gate_checks(plan: Plan) -> List<Text> { titles(plan).filter(it => it.starts_with("Gate")) }

type GateWidth = Int where 6 <= it <= 30
type Nearby = Int where -8 <= it <= 8
type StandOff = Int where 0 <= it <= 8

// The aisle meets the left side at 30 feet down. The gate's middle is `gate_shift` feet from there,
// and a 3-foot obstacle stands `stand_off` feet outside.
test "cars use a gate just when it's 7 feet wide, and clear outside where they cross" (
  width: GateWidth,
  gate_shift: Nearby,
  kind: ObstacleKind,
  stand_off: StandOff,
  obstacle_shift: Nearby,
  is_exit: Bool,
  is_reversed: Bool,
  degrees: u16,
) {
  var level = Plan { ..sound_plan(), corners: [at(0, -1), at(91, -1), at(91, 61), at(0, 61)] }
  if is_reversed { level.corners.reverse() }
  if is_exit {
    level.aisles[0].flow = :backward
    (level.gates[0].kind, level.gates[1].kind) = (:exit, :entrance)
  }

  (level.gates[0].near, level.gates[0].width) = (at(0, 30 + gate_shift), width * foot)
  level.obstacles = [obstacle(kind, -stand_off, 30 + obstacle_shift, size: 3)]
  level.obstacles[0].center.x -= 18 * inch
  plan = turned(level, degrees)

  is_out_of_the_way = kind is :drain | :fire_lane | :hatched_area or stand_off >= 7
  is_middle_clear = is_out_of_the_way or (obstacle_shift - gate_shift).abs() >= 5
  is_aisle_clear =
    2 * gate_shift.abs() <= width and (is_out_of_the_way or obstacle_shift.abs() >= 5)
  if width < 7 {
    expect (gate_checks(plan), Survey(plan).counted.size) == (["Gate 1 is too narrow"], 0)
  } else if not is_middle_clear and not is_aisle_clear {
    expect (gate_checks(plan), Survey(plan).counted.size) == (["Gate 1 is blocked"], 0)
  } else if is_aisle_clear or stand_off >= 4 {
    expect titles(plan) == []
  } else {
    // A car has to get from the middle to the aisle along the edge, where it may not fit.
    expect gate_checks(plan).all(it => it == "Gate 1 leads nowhere")
  }
}

test "at any heading, a wall may touch the ground outside a gate, but not stand an inch onto it" {
  // It's beyond that ground, or on either side of it.
  (x, y, push_x, push_y) = [(-12, 30, 1, 0), (-5, 22, 0, 1), (-5, 38, 0, -1)][each(0..3)]
  var touching = Plan { ..sound_plan(), obstacles: [obstacle(:building, x, y, size: 10)] }
  touching.obstacles[0].depth = 9 * foot
  var inside = copy touching
  inside.obstacles[0].center.x += push_x * inch
  inside.obstacles[0].center.y += push_y * inch
  for degrees in 0..360 {
    expect gate_checks(turned(touching, degrees)) == []
    expect gate_checks(turned(inside, degrees)) == ["Gate 1 is blocked"]
  }
}

test "a gate at a corner that was clicked twice is judged square to the edge" {
  var plan = Plan { ..sound_plan(), obstacles: [obstacle(:building, -26, 30, size: 40)] }
  plan.corners = [at(0, 30), at(0, 30)] + plan.corners
  expect gate_checks(plan) == ["Gate 1 is blocked"]
}

test "at any heading, cars get in from an alley that's just 7 feet wide" {
  var plan = drive_through()
  plan.aisles[0].from = at(each(0, -30), 30)
  plan.obstacles = [
    block(:building, at(-10, 0), at(0, 26)), block(:building, at(-10, 33), at(0, 59)),
  ]
  for edit it in plan.obstacles { it.center.y += 6 * inch }
  expect flowing_headings(plan) == 360
}

test "a building that's outside the lot leaves a gate open if the aisle's own way out is clear" {
  plan = Plan {
    ..lot(90, 60),
    gates: [gate(0, 18, :both)],
    obstacles: [block(:building, at(-20, 0), at(0, 26))],
    aisles: [lane(at(0, 30), at(90, 30), flow: :two_way)],
  }

  expect flowing_headings(plan) == 360
}
