import ./dimensions { Dimensions, Paint }
import ./estimate { Estimate }
import ./lengths { foot, inch }
import ./markings { Markings }
import ./plan { Aisle, Flow, Gate, GateKind, Mark, ObstacleKind, Spot, Turn, spot_near }
import ./sketch { at, block, dead_end, drive_through, driveway, gate, lane, lot, obstacle, turned }
import ./vectors { Point }
import ./tape

fn titles(plan: Plan) -> List<Text> { check(plan, Survey(plan)).map(it => it.title) }

fn sound_plan() -> Plan {
  var plan = Plan { ..drive_through(), corners: [at(0, -1), at(90, -1), at(90, 61), at(0, 61)] }
  plan.aisles[0].rows[1].marks[1] = Mark { kind: :van }
  plan
}

test "a sound plan has no findings, at any heading" {
  expect titles(turned(sound_plan(), each(0..90))).is_empty()
}

test "an unfinished plan is told just its next step" {
  expect titles(Plan {}) == ["The lot has no edge yet"]
  expect titles(Plan { corners: sound_plan().corners[..2] }) == ["The lot has no edge yet"]
  expect titles(Plan { corners: sound_plan().corners[..3] }) == ["There's no entrance"]
  expect titles(Plan { ..sound_plan(), gates: [] }) == ["There's no entrance"]
  expect titles(Plan { ..sound_plan(), gates: [gate(0, 30, :entrance)] }) == ["There's no exit"]
  expect titles(Plan { ..sound_plan(), aisles: [] }) == ["There are no aisles yet"]
}

test "the checks come in a fixed order" {
  var plan = dead_end()
  plan.gates.extend([Gate { near: at(45, 0), width: 6 * foot }, gate(45, 60, :both)])
  plan.aisles.push(lane(at(60, 30), at(30, 30)))
  plan.aisles[0].rows[1].marks[0] = Mark { kind: :van }
  plan.obstacles = [
    block(:fire_lane, at(72, 0), at(90, 18)),
    obstacle(:pole, 81, 9),
    obstacle(:drain, 2, 50, size: 3),
  ]
  expect Survey(plan).counted.size == 16
  expect titles(plan) == [
    "Gate 2 is too narrow", "Aisles 1 and 2 run against each other", "Fire lane 1 is blocked",
    "Gate 3 leads nowhere", "Stall 1B-1 has no side space", "Too few accessible stalls",
    "Too few van stalls",
  ]
}

test "a plan with no stalls is told so, unless there's something else to mend" {
  var plan = Plan { ..sound_plan(), aisles: [lane(at(0, 30), at(90, 30))] }
  expect titles(plan) == ["No stalls count yet"]
  plan.gates.push(gate(45, 0, :exit))
  expect titles(plan) == ["Gate 3 leads nowhere"]
}

test "an aisle that stops short of the exit is a trap" {
  var plan = drive_through()
  plan.aisles[0].to = at(45, 30)
  expect titles(plan) == ["Aisle 1 is a trap", "Gate 2 leads nowhere"]
  expect check(plan, Survey(plan))[0].advice.ends_with("That costs 10 stalls.")
}

test "each of two traps is charged with its own stalls" {
  plan = Plan {
    ..lot(90, 120),
    gates: [gate(0, 30, :both), gate(0, 90, :both)],
    aisles: [Aisle { from: at(0, 30), to: at(45, 30) }, Aisle { from: at(0, 90), to: at(18, 90) }],
  }

  expect check(plan, Survey(plan)).map(it => "{it.advice.cut_text("That costs ").1 else ""}")
    == ["10 stalls.", "4 stalls."]
}

test "a blockage is named before what follows from it" {
  plan = Plan { ..drive_through(), obstacles: [obstacle(:pole, 45, 30)] }
  expect titles(plan) == [
    "Part of aisle 1 is blocked",
    "Part of aisle 1 is a trap",
    "Part of aisle 1 can't be reached",
  ]
}

test "an accessible stall with no side space doesn't meet the quota" {
  plan = Plan { ..sound_plan(), obstacles: [obstacle(:pole, 11, 50)] }
  expect titles(plan)
    == ["Stall 1B-2 has no side space", "Too few accessible stalls", "Too few van stalls"]
}

test "only an angled van stall has to unload on the passenger side" {
  var plan = sound_plan()
  plan.aisles[0].rows[1].marks[1].space_on = :driver
  expect titles(plan).is_empty()
  plan.aisles[0].angle = :sixty
  expect titles(plan) == ["Stall 1B-2 unloads on the wrong side"]
  plan.aisles[0].rows[1].marks[1].kind = :accessible
  expect titles(plan) == ["Too few van stalls"]
}

test "a narrow side space and a tangled edge are reported" {
  var plan = sound_plan()
  plan.dimensions.side_space = 4 * foot
  expect titles(plan) == ["The accessible sizes are too narrow"]
  plan.corners.swap(0, 1)
  expect titles(plan)[0] == "The edge crosses itself"
}

// The proofs cover only calls that return, and a file can hold any plan.
test "any plan at all can be surveyed, checked, priced and measured" (
  corners: [Spot; 4],
  gates: [Gate; 2],
  obstacles: [Obstacle; 2],
  aisles: [Aisle; 2],
  dimensions: Dimensions,
  paint: Paint,
) {
  plan = Plan { corners, gates, obstacles, aisles, dimensions, paint }
  found = Survey(plan)
  expect not (check(plan, found).is_empty() and found.counted.is_empty())
  markings = Markings(plan, found)
  (estimate, outlines) = (Estimate(markings, paint), markings.zones.red + markings.zones.white)
  expect (estimate.line_length + estimate.red_length == 0)
    == (found.counted.is_empty() and outlines.is_empty())
  if found.counted.is_empty() and not obstacles.any(it => it.kind.is_area) {
    expect outlines.is_empty()
  }

  expect tape.row_sheets(plan, found).sum(row => row.stalls) == found.counted.size
  expect tape.area_sheets(plan).size
    == if corners.all(it => it == corners[0]) { 0 } else { obstacles.count(it => it.kind.is_area) }
}

fn first_cost(plan: Plan) -> Text {
  check(plan, Survey(plan))[0].advice.cut_text("That costs ").1 else ""
}

test "a blockage isn't charged with the stalls that another pole blocks" {
  plan = Plan { ..dead_end(), obstacles: [obstacle(:pole, 85, 30), obstacle(:pole, 4, 21)] }
  expect (titles(plan)[0], first_cost(plan)) == ("Part of aisle 1 is blocked", "2 stalls.")
}

test "clearing a blockage wins the stalls that its check promised, whatever else is lost" {
  var cleared = Plan { ..dead_end(), gates: [gate(0, 30, :both), gate(90, 30, :both)] }
  cleared.obstacles = [obstacle(:pole, each(4, 9, 14), each(9, 21, 39))]
  if each(false, true) {
    cleared.corners = cleared.corners[..3] + [at(9, 60), at(0, 40)]
  }

  var plan = copy cleared
  plan.obstacles.push(obstacle(:island, each(50..=59), 30, size: each(2, 12)))
  gain = Survey(cleared).counted.size - Survey(plan).counted.size
  expect first_cost(plan) == "{gain} stalls."
}

test "an entrance whose only lane is out in the street leads nowhere" {
  var plan = sound_plan()
  plan.gates.push(gate(45, -1, :entrance))
  plan.aisles.push(lane(at(45, -30), at(45, -1)))
  expect titles(plan) == ["Gate 3 leads nowhere"]
}

test "a gate leads somewhere just when a lane goes from it into the lot, at any heading" {
  (kind, end) = (GateKind.all[each(0..3)], each(-5, -1, 10, 30))
  var plan = sound_plan()
  plan.gates.push(gate(45, -1, kind))
  plan.aisles.push(lane(at(45, -30), at(45, end), flow: :two_way))
  if each(false, true) { plan.aisles.push(lane(at(45, -1), at(60, -30))) }
  for degrees in 0..360 by 7 {
    expect titles(turned(plan, degrees)).has("Gate 3 leads nowhere") == (end < 0)
  }
}

fn gate_checks(plan: Plan) -> List<Text> { titles(plan).filter(it => it.starts_with("Gate")) }

type GateWidth = Int where 6 <= it <= 30
type Nearby = Int where -8 <= it <= 8
type StandOff = Int where 0 <= it <= 8

// The aisle meets the left side at 30 feet down. The gate's middle is `gate_shift` feet from there,
// and a 3-foot obstacle stands `stand_off` feet outside.
test "cars use a gate just when it's 7 feet wide, and clear outside where they cross" (
  width: GateWidth,
  gate_shift: Nearby,
  kind: ObstacleKind,
  stand_off: StandOff,
  obstacle_shift: Nearby,
  is_exit: Bool,
  is_reversed: Bool,
  degrees: u16,
) {
  var level = Plan { ..sound_plan(), corners: [at(0, -1), at(91, -1), at(91, 61), at(0, 61)] }
  if is_reversed { level.corners.reverse() }
  if is_exit {
    level.aisles[0].flow = :backward
    (level.gates[0].kind, level.gates[1].kind) = (:exit, :entrance)
  }

  (level.gates[0].near, level.gates[0].width) = (at(0, 30 + gate_shift), width * foot)
  level.obstacles = [obstacle(kind, -stand_off, 30 + obstacle_shift, size: 3)]
  level.obstacles[0].center.x -= 18 * inch
  plan = turned(level, degrees)

  is_out_of_the_way = kind is :drain | :fire_lane | :hatched_area or stand_off >= 7
  is_middle_clear = is_out_of_the_way or (obstacle_shift - gate_shift).abs() >= 5
  is_aisle_clear =
    2 * gate_shift.abs() <= width and (is_out_of_the_way or obstacle_shift.abs() >= 5)
  if width < 7 {
    expect (gate_checks(plan), Survey(plan).counted.size) == (["Gate 1 is too narrow"], 0)
  } else if not is_middle_clear and not is_aisle_clear {
    expect (gate_checks(plan), Survey(plan).counted.size) == (["Gate 1 is blocked"], 0)
  } else if is_aisle_clear or stand_off >= 4 {
    expect titles(plan) == []
  } else {
    // A car has to get from the middle to the aisle along the edge, where it may not fit.
    expect gate_checks(plan).all(it => it == "Gate 1 leads nowhere")
  }
}

test "at any heading, a wall may touch the ground outside a gate, but not stand an inch onto it" {
  // It's beyond that ground, or on either side of it.
  (x, y, push_x, push_y) = [(-12, 30, 1, 0), (-5, 22, 0, 1), (-5, 38, 0, -1)][each(0..3)]
  var touching = Plan { ..sound_plan(), obstacles: [obstacle(:building, x, y, size: 10)] }
  touching.obstacles[0].depth = 9 * foot
  var inside = copy touching
  inside.obstacles[0].center.x += push_x * inch
  inside.obstacles[0].center.y += push_y * inch
  for degrees in 0..360 {
    expect gate_checks(turned(touching, degrees)) == []
    expect gate_checks(turned(inside, degrees)) == ["Gate 1 is blocked"]
  }
}

test "a gate at a corner that was clicked twice is judged square to the edge" {
  var plan = Plan { ..sound_plan(), obstacles: [obstacle(:building, -26, 30, size: 40)] }
  plan.corners = [at(0, 30), at(0, 30)] + plan.corners
  expect gate_checks(plan) == ["Gate 1 is blocked"]
}

test "only something solid blocks a fire lane, and nothing blocks a hatched area" {
  kind = ObstacleKind.all[each(0..6)]
  var plan = sound_plan()
  plan.obstacles = [obstacle(kind, 81, 9), block(:fire_lane, at(72, 0), at(90, 18))]
  expect titles(plan)
    == if kind is :pole | :island | :building { ["Fire lane 1 is blocked"] } else { [] }
  plan.obstacles[1].kind = :hatched_area
  expect titles(plan) == []
}

test "at any heading, a wall may touch a fire lane, but not stand an inch inside it" {
  (low, high, push_x, push_y) = each((at(72, -9), at(90, 0), 0, 1), (at(63, 0), at(72, 9), 1, 0))
  var touching = sound_plan()
  touching.obstacles = [block(:building, low, high), block(:fire_lane, at(72, 0), at(90, 18))]
  var half = copy touching, inside = copy touching
  half.obstacles[0].center.x += push_x * inch / 2
  half.obstacles[0].center.y += push_y * inch / 2
  inside.obstacles[0].center.x += push_x * inch
  inside.obstacles[0].center.y += push_y * inch
  expect titles(half) == []
  for degrees in 0..360 {
    expect titles(turned(touching, degrees)) == []
    expect titles(turned(inside, degrees)) == ["Fire lane 1 is blocked"]
  }
}

test "a blocked fire lane comes right after the aisles' checks, and points to the lane" {
  var plan = drive_through()
  plan.gates.push(gate(45, 0, :both))
  plan.obstacles = [
    block(:fire_lane, at(0, 0), at(9, 9)),
    obstacle(:pole, 85, 30),
    block(:fire_lane, at(72, 18), at(90, 42)),
  ]
  found = check(plan, Survey(plan))
  expect found.map(it => it.title) == [
    "Part of aisle 1 is blocked", "Part of aisle 1 is a trap", "Part of aisle 1 can't be reached",
    "Fire lane 2 is blocked", "Gate 3 leads nowhere",
  ]
  expect found[3].piece == Piece.obstacle(2) and found[3].advice.contains("Try moving")
}

test "no stall counts beyond a gap of under 7 feet between a building and the edge" {
  degrees = each(0..360)
  for gap in [4 * foot, 7 * foot - inch] {
    plan = turned(driveway(0, gap), degrees)
    expect Survey(plan).counted.is_empty() and titles(plan).has("Part of aisle 1 is blocked")
  }

  wide = turned(driveway(0, 7 * foot), degrees)
  expect (Survey(wide).counted.size, titles(wide)) == (13, [])
}

test "a pole whose corner is a quarter inch into a car's track is said to block the aisle" {
  var pole = Obstacle { ..obstacle(:pole, 45, 34), turn: 45 }
  pole.center.y += 43
  plan = Plan { ..drive_through(), obstacles: [pole] }
  expect Survey(plan).counted.is_empty()
  expect titles(plan).has("Part of aisle 1 is blocked")
}

type Poke = Int where -inch <= it <= 2 * inch
type Inches = Int where 0 <= it <= 90 * 12

// The obstacle's nearest corner is `along` the lane, and `poke` into its middle 7 feet. Another
// lane may join just there.
test "a check says that an aisle is blocked just when something solid stops its traffic" (
  pokes: [(Inches, Poke, Turn, Bool); 8],
  degrees: u16,
) {
  for (along, poke, turn, has_junction) in pokes {
    var level = Plan { ..drive_through(), aisles: [lane(at(0, 30), at(90, 30))] }
    var pole = Obstacle { ..obstacle(:pole, 0, 0), turn }
    corner = pole.shape().corners.min_by(it => it.y) else panic("a shape has corners")
    pole.center = Point { x: along * inch - corner.x, y: 33 * foot + 6 * inch - poke - corner.y }

    level.obstacles = [pole]
    if has_junction {
      junction = Point { x: along * inch, y: 30 * foot }
      level.aisles.push(lane(junction, Point { ..junction, y: 10 * foot }, flow: :two_way))
    }

    found = titles(turned(level, degrees))
    is_stopped = found.any(it => it.ends_with("1 is a trap") or it.ends_with("1 can't be reached"))
    is_named = found.any(
      it => it is "Part of aisle 1 is blocked" | "Gate 1 is blocked" | "Gate 2 is blocked"
    )
    if is_stopped { expect is_named }
    if poke <= -inch { expect not is_named and not is_stopped }

    // One whose corner is right at a gate may be wholly outside the lot.
    if poke >= inch and 1 < along < 90 * 12 - 1 { expect is_named }
  }
}

test "at any heading, an aisle may end against a wall, but not an inch inside it" {
  var touching = Plan { ..sound_plan(), gates: [gate(0, 30, :both)] }
  touching.aisles[0].flow = :two_way
  touching.obstacles = [block(:building, at(90, -1), at(100, 61))]
  touching.corners = lot(each(90, 120), 61).corners
  var inside = copy touching
  inside.obstacles[0].center.x -= inch
  for degrees in 0..360 {
    expect titles(turned(touching, degrees)) == []
    expect titles(turned(inside, degrees)) == ["Part of aisle 1 is blocked"]
  }
}

test "a pole that just touches an aisle out in the street gives no check" {
  var plan = Plan { ..sound_plan(), obstacles: [Obstacle { ..obstacle(:pole, -20, 34), turn: 45 }] }
  plan.obstacles[0].center.y += 43
  plan.aisles[0].from = at(-36, 30)
  plan.aisles[0].rows[1].marks[6] = Mark { kind: :van }
  plan.aisles[0].rows[1].set_mark(1, Mark {})
  expect titles(turned(plan, each(0..360))) == []
}

test "a pole that only rounding puts in the way of a junction at an aisle's end is named too" {
  var level = Plan { ..drive_through(), obstacles: [obstacle(:pole, 91, 34)] }
  level.obstacles[0].center.y += 5 * inch + 2
  level.aisles = [lane(at(0, 30), at(90, 30)), lane(at(90, 30), at(90, 10), flow: :two_way)]
  expect titles(turned(level, 312))[..2]
    == ["Part of aisle 1 is blocked", "Part of aisle 1 is a trap"]
}

test "a pole that grazes the inch between an aisle and its gate is named" {
  // The right side slants, so the gate's middle is square across from the inch that's past the
  // edge.
  var plan = Plan { ..drive_through(), aisles: [lane(at(0, 30), at(90, 30))] }
  plan.aisles[0].to.x += inch
  plan.corners[1].x += 5 * inch
  plan.corners[2].x -= 5 * inch
  plan.gates[1] = Gate { near: at(90, 24), kind: :exit, width: 8 * foot }
  plan.obstacles = [obstacle(:pole, 91, 34)]
  expect titles(plan)[..2] == ["Part of aisle 1 is blocked", "Part of aisle 1 is a trap"]
}

test "a one-way aisle that runs 2 inches past its exit isn't called a trap" {
  var plan = sound_plan()
  plan.aisles[0].to.x += 2 * inch
  traffic = Survey(plan).traffic
  expect traffic.roads.legs.map(it => traffic.passage(it)) == [:flowing, :trap]
  expect titles(plan) == []
}

test "a one-way trap isn't mended by dragging a second aisle back over it" {
  there = Aisle { from: at(0, 26), to: at(150, 26), angle: :forty_five }
  var plan = Plan {
    ..lot(150, 52),
    gates: [gate(0, 26, :both)],
    aisles: [there, Aisle { ..there, from: there.to, to: there.from }],
  }

  plan.aisles[0].rows[1].marks[1] = Mark { kind: :van }
  expect Survey(plan).counted.size == 19
  expect titles(plan) == ["Aisles 1 and 2 run against each other"]
}

test "a two-way aisle may go on as a one-way one" {
  var plan = drive_through()
  plan.aisles = [
    Aisle { from: at(0, 30), to: at(45, 30), flow: :two_way },
    Aisle { from: at(45, 30), to: at(90, 30) },
  ]
  expect titles(plan) == ["Too few accessible stalls", "Too few van stalls"]
}

// For how many inches one aisle's center line is square across from another's, and nearer than
// this.
fn inches_beside(aisle: Aisle, other: Aisle, inches: Int) -> Int {
  ruler = other.ruler()
  places = List.filled_by(aisle.length() / inch, i => aisle.ruler().at(F64(i * inch + 2)))
  places.count(
    it => 0.0 <= ruler.along(it) <= ruler.length and ruler.across(it).abs() < F64(inches * inch)
  )
}

type Offset = Int where -120 <= it <= 120
type Skew = Int where -20 <= it <= 20
type LaneFeet = Int where 6 <= it <= 60

// The second lane begins some feet along the first and some inches across it, and may be drawn from
// either end.
test "a check is given just where cars would meet others head on, against their arrows" (
  seconds: [(LaneFeet, Offset, Skew, LaneFeet, Bool); 4],
  flows: (Flow, Flow),
  is_swapped: Bool,
  degrees: u16,
) {
  for (along, across, skew, length, is_reversed) in seconds {
    start = Point { x: along * foot, y: 30 * foot + across * inch }
    end = spot_near(start.vec() + vectors.heading(F64(skew)) * F64(length * foot))
    first = lane(at(10, 30), at(60, 30), flow: flows.0)
    second = if is_reversed {
      lane(end, start, flow: flows.1)
    } else {
      lane(start, end, flow: flows.1)
    }

    plan = Plan { ..dead_end(), aisles: if is_swapped { [second, first] } else { [first, second] } }
    aisles = turned(plan, degrees).aisles
    cosine = aisles[0].ruler().forward.dot(aisles[1].ruler().forward).abs()
    has_check = titles(turned(plan, degrees)).has("Aisles 1 and 2 run against each other")

    is_opposed = match flows {
      (:two_way, :two_way) => false
      (:two_way, _) | (_, :two_way) => true
      else => (flows.0 == flows.1) == is_reversed
    }

    beside =
      [83, 84].map(it => max(inches_beside(first, second, it), inches_beside(second, first, it)))
    if not is_opposed or skew.abs() > 15 or beside[1] < 144 {
      expect not has_check
    } else if beside[0] > 145 and cosine >= vectors.heading(15.04).x {
      // Rounding can add to a skew of 15°, and half an inch in 50 feet is a twentieth of a degree.
      expect has_check
    }
  }
}

test "opposed lanes are let off at 7 feet apart, or for 12 feet, with half an inch to spare" {
  // The second lane ends `overlap` along the first, and is `apart` from it.
  (overlap, apart, has_check) = each(
    (30 * foot, 7 * foot - 2, false),
    (30 * foot, 7 * foot - 3, true),
    (12 * foot + 2, 0, false),
    (12 * foot + 3, 0, true),
  )
  var plan = Plan { ..dead_end(), aisles: [lane(at(0, 30), at(45, 30))] }
  y = 30 * foot + apart
  plan.aisles.push(lane(Point { x: 90 * foot, y }, Point { x: 45 * foot - overlap, y }))
  expect titles(plan).has("Aisles 1 and 2 run against each other") == has_check
}

test "at any heading, an island outside may touch a car's track at the very end of a gate" {
  var plan = Plan { ..sound_plan(), obstacles: [obstacle(:island, 0, 25, size: 3)] }
  plan.corners = [at(0, -1), at(91, -1), at(91, 61), at(0, 61)]
  plan.obstacles[0].center.x -= 18 * inch
  plan.gates[0] = Gate { near: at(0, 34), kind: :entrance, width: 8 * foot }
  expect titles(turned(plan, each(0..360))) == []
}
