import ./answers { titles, totals }
import ./dimensions { Angle, Dimensions }
import ./lengths { foot, inch }
import ./plan { Aisle, Flow, Gate, GateKind, Mark, ObstacleKind }
import ./sketch {
  at, block, boxed_in_van, dead_end, drive_through, gate, lane, lot, obstacle, roomy, turned,
}
import ./vectors { Point }

// The stalls that don't count, as in "1B3 outside" for the third in the first aisle's row B.
fn losses(plan: Plan) -> List<Text> {
  Survey(plan).stalls.filter(it => it.verdict != :counted).map(it => {
    id = it.stall.id
    "{id.aisle + 1}{id.side.letter}{id.slot + 1} {it.verdict.name}"
  })
}

// The lot's edge.

test "stalls that fill a lot exactly all count, until it's over half an inch too short" {
  var plan = drive_through()
  short = each(0..=inch)
  plan.corners[1].x -= short
  plan.corners[2].x -= short
  expect Survey(plan).stalls.size == 20
  expect losses(plan) == if short <= inch / 2 { [] } else { ["1A10 outside", "1B10 outside"] }
}

test "a lot that holds exactly 20 stalls has them all, and their lines, at every heading" {
  plan = turned(dead_end(), each(0..360))
  expect Survey(plan).counted.size == 20
  expect (totals(plan).line_length - 576 * foot).abs() <= foot
}

test "turning a lot doesn't change which stalls count" (angle: Angle, flow: Flow, degrees: u8) {
  var plan = drive_through(angle: angle, flow: flow)
  plan.corners = [at(-1, -3), at(91, -3), at(91, 63), at(-1, 63)]
  expect losses(turned(plan, degrees)) == losses(plan)
}

// One row, whose first stall has its side space at the aisle's start. The lot fits them exactly.
fn flush_row(angle: Angle, flow: Flow) -> Plan {
  var plan = drive_through(angle: angle, flow: flow)
  plan.gates = [gate(0, 30, :both), gate(90, 30, :both)]
  plan.aisles[0].rows[0].is_on = false
  plan.aisles[0].rows[1].marks[0] = Mark { kind: :van }
  head = packing.pack(plan)[0].bay.shape.bounds.high.y
  plan.corners = [at(0, 0), at(90, 0), Point { x: 90 * foot, y: head }, Point { x: 0, y: head }]
  plan
}

test "at any heading, the edge or a wall may touch a row's head, but not be an inch inside it" {
  touching = flush_row(Angle.all[each(0..4)], each(Flow.forward, Flow.two_way))
  var tight = copy touching, walled = copy touching
  for edit corner in tight.corners[2..] { corner.y -= inch }
  walled.obstacles = [block(:building, touching.corners[3], at(90, 70))]
  var crowded = copy walled
  crowded.obstacles[0].center.y -= inch
  expect losses(touching).all(it => not it.starts_with("1B1 "))
  for degrees in 0..360 {
    for plan in [touching, walled] { expect losses(turned(plan, degrees)) == losses(touching) }
    for plan in [tight, crowded] { expect Survey(turned(plan, degrees)).counted.is_empty() }
  }
}

// Obstacles and areas.

test "a drain costs the stall that it's in, and a pole on a line costs two" {
  var plan = drive_through()
  plan.obstacles = [obstacle(:drain, 4, 9), obstacle(:pole, 27, 50), obstacle(:pole, 46, 9)]
  expect losses(plan) == ["1A1 obstructed", "1A6 obstructed", "1B3 obstructed", "1B4 obstructed"]
}

test "an area costs the stalls that it's more than half an inch into" {
  kind = each(ObstacleKind.fire_lane, ObstacleKind.hatched_area)
  var plan = Plan { ..dead_end(), obstacles: [block(kind, at(0, 0), at(9, 18))] }
  moved = each(0..=inch)
  plan.obstacles[0].center.x += moved
  expect losses(plan)
    == if moved <= inch / 2 { ["1A1 no_parking"] } else { ["1A1 no_parking", "1A2 no_parking"] }
}

test "at any heading, a walkway across an aisle costs just the stalls that it covers" {
  plan = Plan { ..dead_end(), obstacles: [block(:hatched_area, at(37, 0), at(43, 60))] }
  expect losses(turned(plan, each(0..360))) == ["1A5 no_parking", "1B5 no_parking"]
}

test "at any heading, a fire lane over an aisle and its gate costs nothing" {
  plan = Plan { ..dead_end(), obstacles: [block(:fire_lane, at(-20, 18), at(90, 42))] }
  expect losses(turned(plan, each(0..360))) == []
}

test "an area is blamed after an obstacle, and before a side space or a blocked front" {
  var plan = Plan {
    ..dead_end(),
    obstacles: [
      block(:fire_lane, at(72, 0), at(90, 18)), obstacle(:pole, 76, 9), obstacle(:pole, 85, 21),
    ],
  }

  plan.aisles[0].rows[0].marks[9] = Mark { kind: :accessible }
  plan.aisles[0].rows[1].is_on = false
  expect losses(plan) == ["1A9 obstructed", "1A10 no_parking"]
}

// Aisles, and the ground that's kept for reaching them.

test "a lane through a row takes the stalls in its way" {
  var plan = drive_through()
  plan.aisles.push(lane(at(45, 30), at(45, 0)))
  expect losses(plan) == ["1A5 in_aisle", "1A6 in_aisle"]
}

test "no stall stands between a gate and the aisle that it serves" {
  var plan = Plan {
    ..lot(90, 60),
    gates: [gate(0, 9, :both), gate(0, 30, :both)],
    aisles: [Aisle { from: at(0, 30), to: at(9, 30), flow: :two_way }],
  }

  expect losses(plan).is_empty()
  plan.aisles.push(lane(at(10, 9), at(90, 9), flow: :two_way))
  expect losses(plan) == ["1A1 in_aisle"]
}

test "the way from a gate to its aisle is kept clear for a car's whole width" {
  // The first row's heads are at 60 feet, and a lane begins 9 feet in from the second gate.
  var plan = Plan { ..lot(90, 90), gates: [gate(90, 30, :both), gate(0, 63, :both)] }
  plan.aisles = [
    Aisle { from: at(0, 30), to: at(90, 30), flow: :two_way },
    lane(at(9, 63), at(27, 63), flow: :two_way),
  ]
  for (inches, is_in_the_way) in [(5, true), (7, false)] {
    y = 63 * foot + inches * inch
    (plan.gates[1].near.y, plan.aisles[1].from.y, plan.aisles[1].to.y) = (y, y, y)
    expect losses(plan).has("1B1 in_aisle") == is_in_the_way
  }
}

// Side spaces.

test "an accessible stall needs its side space clear, and inside the lot" {
  var plan = drive_through()
  plan.aisles[0].rows[1].marks[0] = Mark { kind: :van }
  expect losses(plan).is_empty()
  plan.obstacles = [obstacle(:drain, 2, 50)]
  plan.aisles[0].rows[0].marks[9] = Mark { kind: :accessible }
  expect losses(plan) == ["1A10 no_side_space", "1B1 no_side_space"]
}

test "a side space can't be on a lane" {
  var plan = drive_through()
  plan.aisles[0].rows[0].marks[0] = Mark { kind: :accessible }
  plan.aisles.push(lane(at(20, 30), at(20, 0)))
  expect losses(plan) == ["1A2 in_aisle", "1A3 in_aisle"]
  plan.aisles[1] = lane(at(19, 30), at(19, 0))
  expect losses(plan) == ["1A1 no_side_space", "1A2 in_aisle", "1A3 in_aisle"]
}

test "a stall has no side space if only that is in an area" {
  var plan = Plan { ..dead_end(), obstacles: [block(:hatched_area, at(0, 42), at(4, 60))] }
  plan.aisles[0].rows[1].marks[0] = Mark { kind: :van }
  expect losses(plan) == ["1B1 no_side_space"]
}

test "at any heading, the edge or an island may touch a side space, but not be an inch inside it" {
  touching = Plan { ..flush_row(:straight, :two_way), obstacles: [obstacle(:island, -1, 50)] }
  var tight = Plan { ..touching, obstacles: [] }, crowded = copy touching
  (tight.corners[0].x, tight.corners[3].x) = (inch, inch)
  crowded.obstacles[0].center.x += inch
  for degrees in 0..360 {
    expect losses(turned(touching, degrees)) == []
    for plan in [tight, crowded] {
      expect losses(turned(plan, degrees)) == ["1B1 no_side_space"]
    }
  }
}

// Room to back out.

test "a pole in the aisle blocks the stalls on both sides, but a drain doesn't" {
  var plan = drive_through()
  plan.obstacles = [obstacle(:pole, 4, 21), obstacle(:drain, 13, 21)]
  expect losses(plan) == ["1A1 blocked", "1B1 blocked"]
}

test "a stall has no room to back out if its aisle hangs over the edge" {
  plan = Plan { ..drive_through(), corners: lot(90, 41).corners }
  expect losses(plan)[0] == "1A1 blocked" and Survey(plan).counted.is_empty()
  expect Survey(Plan { ..plan, corners: lot(90, 42).corners }).counted.size == 10
}

test "a long island across the end of an aisle spares the stalls that it's nowhere near" {
  // It reaches the aisle's near side at 74½ feet, which is in front of the ninth stalls.
  var island = block(:island, at(28, 29), at(148, 31))
  island.turn = 45
  var plan = Plan { ..dead_end(), obstacles: [island] }
  plan.aisles[0].rows[0].is_on = false
  expect losses(plan) == ["1B9 blocked", "1B10 blocked"]
}

test "at any heading, an island blocks the stalls that it faces, and not their neighbors" {
  var plan = Plan {
    ..roomy(:straight, :two_way),
    obstacles: [block(:island, at(27, 38), at(45, 60))],
  }

  expect losses(plan) == ["1A4 blocked", "1A5 blocked", "1B4 obstructed", "1B5 obstructed"]
  plan.aisles[0].rows[1].is_on = false
  expect losses(turned(plan, each(0..360))) == ["1A4 blocked", "1A5 blocked"]
}

fn half_width(angle: Angle, flow: Flow) -> Int {
  sizes = Dimensions {}.at(angle)
  (if flow == :two_way { sizes.two_way } else { sizes.one_way }) / 2
}

test "at any heading, a wall may touch an aisle's far side, but not stand an inch inside it" {
  (angle, flow) = (Angle.all[each(0..4)], Flow.all[each(0..3)])
  var touching = roomy(angle, flow)
  touching.aisles[0].rows[1].is_on = false
  touching.obstacles = [block(:building, at(0, 30), at(90, 48))]
  touching.obstacles[0].center.y += half_width(angle, flow)
  var inside = copy touching
  inside.obstacles[0].center.y -= inch
  for degrees in 0..360 {
    expect losses(turned(touching, degrees)) == []
    expect Survey(turned(inside, degrees)).stalls.all(it => it.verdict == :blocked)
  }
}

type Along = Int where 0 <= it <= 90
type Across = Int where 14 <= it <= 46
type Heading = Int where 0 <= it < 360

test "an obstacle blocks a stall just when it's solid, and on the aisle across from its mouth" (
  angle: Angle,
  flow: Flow,
  kind: ObstacleKind,
  x: Along,
  y: Across,
  degrees: Heading,
) {
  plan = turned(Plan { ..roomy(angle, flow), obstacles: [obstacle(kind, x, y)] }, degrees)
  into_aisle = half_width(angle, flow) - ((y - 30).abs() - 1) * foot
  for it in Survey(plan).stalls {
    into_mouth = min((x + 1) * foot - it.stall.bay.start, it.stall.bay.end - (x - 1) * foot)
    if kind is :drain | :fire_lane | :hatched_area or into_aisle <= 0 or into_mouth <= 0 {
      expect it.verdict != :blocked
    } else if into_mouth > inch {
      is_on_it = not it.stall.bay.core.misses(plan.obstacles[0].shape())
      expect it.verdict == if is_on_it { :obstructed } else { :blocked }
    }
  }
}

// A way in and a way out.

test "nothing counts without both an entrance and an exit" {
  var plan = drive_through()
  plan.gates = [gate(0, 30, :entrance)]
  expect Survey(plan).stalls.all(it => it.verdict == :no_way_out)
  plan.gates = [gate(90, 30, :exit)]
  expect Survey(plan).stalls.all(it => it.verdict == :no_way_in)
  expect Survey(drive_through(flow: :backward)).counted.is_empty()
  expect Survey(Plan { ..drive_through(), corners: [] }).counted.is_empty()
}

test "a van stall that's pushed past its aisle's end has no way in" {
  var plan = Plan { ..dead_end(), corners: lot(120, 60).corners }
  plan.aisles[0].rows[1].marks[9] = Mark { kind: :van }
  expect losses(plan) == ["1B10 no_way_in"]
}

test "a stall on a closed stretch is blocked, even if the pole is off its narrow aisle" {
  var plan = Plan { ..dead_end(), obstacles: [obstacle(:pole, 85, 33)] }
  plan.dimensions.by_angle[0].two_way = 4 * foot
  expect losses(plan) == ["1A10 blocked", "1B10 obstructed"]
}

// The stalls of row A run from 0 to 9 feet, 9 to 18 and so on. A lane meets their one-way aisle
// from the other side, this far along it, and leads to the lot's only gate of its kind.
fn with_side_gate(kind: GateKind, flow: Flow, along: Int) -> Plan {
  (junction, street) = (Point { x: along, y: 30 * foot }, Point { x: along, y: 60 * foot })
  (first, last) = if flow == :forward { (0, 90) } else { (90, 0) }
  var plan = drive_through(flow: flow)
  plan.aisles[0].rows[1].is_on = false
  plan.aisles.push(lane(junction, street, flow: :two_way))
  plan.gates = [
    Gate { near: street, kind },
    if kind == :exit { gate(first, 30, :entrance) } else { gate(last, 30, :exit) },
  ]
  plan
}

test "a stall connects just when the middle of its mouth is between the way in and the way out" {
  (kind, flow) = (each(GateKind.entrance, GateKind.exit), each(Flow.forward, Flow.backward))
  along = 36 * foot + each(0..108) * inch + 1
  stalls = Survey(with_side_gate(kind, flow, along)).stalls
  expect stalls.size == 10
  for slot, it in stalls {
    is_past_lane = (slot * 9 * foot + 54 * inch > along) == (flow == :forward)
    expect it.verdict == match kind {
      :entrance if not is_past_lane => :no_way_in
      :exit if is_past_lane => :no_way_out
      else => :counted
    }
  }
}

// Other rows.

test "of two rows that overlap, the first keeps its stalls, unless one is left out" {
  var plan = Plan {
    ..lot(18, 119),
    gates: [gate(0, 30, :both), gate(0, 89, :both)],
    aisles: [30, 89].map(y => Aisle { from: at(0, y), to: at(18, y), flow: :two_way }),
  }

  expect losses(plan) == ["2A1 overlapping", "2A2 overlapping"]
  plan.aisles[0].rows[1].marks[0] = Mark { kind: :left_out }
  expect losses(plan) == ["1B1 left_out", "2A2 overlapping"]
}

// Each aisle has one stall between the two, and those overlap by a foot, head to head.
fn tight_pair() -> Plan {
  var plan = Plan {
    ..lot(18, 119),
    gates: [gate(0, 30, :both), gate(0, 89, :both)],
    aisles: [30, 89].map(y => Aisle { from: at(0, y), to: at(17, y), flow: :two_way }),
  }

  (plan.aisles[0].rows[0].is_on, plan.aisles[1].rows[1].is_on) = (false, false)
  plan
}

test "a stall and another row's side space never both count, whichever was drawn first" {
  var plan = tight_pair()
  plan.dimensions.side_space = 9 * foot
  if each(true, false) {
    plan.aisles[0].rows[1].marks[0] = Mark { kind: :accessible }
  } else {
    plan.aisles[1].rows[0].marks[0] = Mark { kind: :accessible, space_on: :driver }
  }

  expect losses(plan) == ["2A1 overlapping"]
}

test "a stall with no way in takes no ground, and isn't blamed on the arrows if it has none" {
  expect losses(Plan { ..tight_pair(), gates: [gate(0, 89, :both)] }) == ["1B1 no_way_in"]
  expect losses(Plan { ..tight_pair(), gates: [gate(0, 30, :both)] }) == ["2A1 overlapping"]
}

test "of a van stall and a row across its mouth, the aisle that was drawn first keeps its stalls" {
  var plan = turned(boxed_in_van(), each(0..360))
  expect losses(plan) == ["2A7 overlapping", "2A8 overlapping", "2A9 overlapping"]
  expect Survey(plan).counted.size == 16 and titles(plan).is_empty()
  plan.aisles.reverse()
  expect losses(plan) == ["2A10 overlapping"] and Survey(plan).counted.size == 18
  expect titles(plan)[0] == "Stall 2A-10 is accessible, but doesn't count"
}

test "at any heading, a stall may touch another's room to back out, but not be an inch inside it" {
  // The van's mouth ends at 97 feet, and row 2A's heads are 30 feet from their aisle.
  var touching = boxed_in_van()
  touching.gates[1].near.x += 5 * foot
  (touching.aisles[1].from.x, touching.aisles[1].to.x) = (127 * foot, 127 * foot)
  var half = copy touching, inside = copy touching
  (half.aisles[1].from.x, half.aisles[1].to.x) = (127 * foot - 2, 127 * foot - 2)
  (inside.aisles[1].from.x, inside.aisles[1].to.x) = (127 * foot - inch, 127 * foot - inch)
  expect losses(half) == []
  for degrees in 0..360 {
    expect losses(turned(touching, degrees)) == []
    expect losses(turned(inside, degrees)).size == 3
  }
}
