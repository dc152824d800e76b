import ./answers { titles }
import ./dimensions { Dimensions, Paint }
import ./estimate { Estimate }
import ./lengths { foot, inch }
import ./markings { Markings }
import ./plan { Aisle, Flow, Gate, GateKind, Mark, ObstacleKind, Spot, spot_near }
import ./sketch {
  angled_trap, at, block, dead_end, drive_through, gate, lane, lot, obstacle, sound_plan, turned,
}
import ./tape
import ./vectors { Point }

// The plan as a whole.

test "a sound plan has no findings, at any heading" {
  expect titles(turned(sound_plan(), each(0..90))).is_empty()
}

test "an unfinished plan is told just its next step" {
  expect titles(Plan {}) == ["The lot has no edge yet"]
  expect titles(Plan { corners: sound_plan().corners[..2] }) == ["The lot has no edge yet"]
  expect titles(Plan { corners: sound_plan().corners[..3] }) == ["There's no entrance"]
  expect titles(Plan { ..sound_plan(), gates: [] }) == ["There's no entrance"]
  expect titles(Plan { ..sound_plan(), gates: [gate(0, 30, :entrance)] }) == ["There's no exit"]
  expect titles(Plan { ..sound_plan(), aisles: [] }) == ["There are no aisles yet"]
}

test "a plan with no stalls is told so, unless there's something else to mend" {
  var plan = Plan { ..sound_plan(), aisles: [lane(at(0, 30), at(90, 30))] }
  expect titles(plan) == ["No stalls count yet"]
  plan.gates.push(gate(45, 0, :exit))
  expect titles(plan) == ["Gate 3 leads nowhere"]
}

test "the checks come in a fixed order" {
  var plan = dead_end()
  plan.gates.extend([Gate { near: at(45, 0), width: 6 * foot }, gate(45, 60, :both)])
  plan.aisles.push(lane(at(60, 30), at(30, 30)))
  plan.aisles[0].rows[1].marks[0] = Mark { kind: :van }
  plan.obstacles = [
    block(:fire_lane, at(72, 0), at(90, 18)),
    obstacle(:pole, 81, 9),
    obstacle(:drain, 2, 50, size: 3),
  ]
  expect Survey(plan).counted.size == 16
  expect titles(plan) == [
    "Gate 2 is too narrow", "Aisles 1 and 2 run against each other", "Fire lane 1 is blocked",
    "Gate 3 leads nowhere", "Stall 1B-1 has no side space", "Too few accessible stalls",
    "Too few van stalls",
  ]
}

test "a narrow side space and a tangled edge are reported" {
  var plan = sound_plan()
  plan.dimensions.side_space = 4 * foot
  expect titles(plan) == ["The accessible sizes are too narrow"]
  plan.corners.swap(0, 1)
  expect titles(plan)[0] == "The edge crosses itself"
}

// The proofs cover only calls that return, and a file can hold any plan.
test "any plan at all can be surveyed, checked, priced and measured" (
  corners: [Spot; 4],
  gates: [Gate; 2],
  obstacles: [Obstacle; 2],
  aisles: [Aisle; 2],
  dimensions: Dimensions,
  paint: Paint,
) {
  plan = Plan { corners, gates, obstacles, aisles, dimensions, paint }
  found = Survey(plan)
  expect not (check(plan, found).is_empty() and found.counted.is_empty())
  markings = Markings(plan, found)
  (estimate, outlines) = (Estimate(markings, paint), markings.zones.red + markings.zones.white)
  expect (estimate.line_length + estimate.red_length == 0)
    == (found.counted.is_empty() and outlines.is_empty())
  if found.counted.is_empty() and not obstacles.any(it => it.kind.is_area) {
    expect outlines.is_empty()
  }

  expect tape.row_sheets(plan, found).sum(row => row.stalls) == found.counted.size
  expect tape.area_sheets(plan).size
    == if corners.all(it => it == corners[0]) { 0 } else { obstacles.count(it => it.kind.is_area) }
}

// Traps and blockages, and what they cost.

fn first_cost(plan: Plan) -> Text {
  check(plan, Survey(plan))[0].advice.cut_text("That costs ").1 else ""
}

test "an aisle that stops short of the exit is a trap" {
  var plan = drive_through()
  plan.aisles[0].to = at(45, 30)
  expect titles(plan) == ["Aisle 1 is a trap", "Gate 2 leads nowhere"]
  expect check(plan, Survey(plan))[0].advice.ends_with("That costs 10 stalls.")
}

test "each of two traps is charged with its own stalls" {
  plan = Plan {
    ..lot(90, 120),
    gates: [gate(0, 30, :both), gate(0, 90, :both)],
    aisles: [Aisle { from: at(0, 30), to: at(45, 30) }, Aisle { from: at(0, 90), to: at(18, 90) }],
  }

  expect check(plan, Survey(plan)).map(it => "{it.advice.cut_text("That costs ").1 else ""}")
    == ["10 stalls.", "4 stalls."]
}

test "a blockage is named before what follows from it" {
  plan = Plan { ..drive_through(), obstacles: [obstacle(:pole, 45, 30)] }
  expect titles(plan) == [
    "Part of aisle 1 is blocked",
    "Part of aisle 1 is a trap",
    "Part of aisle 1 can't be reached",
  ]
}

test "a blockage isn't charged with the stalls that another pole blocks" {
  plan = Plan { ..dead_end(), obstacles: [obstacle(:pole, 85, 30), obstacle(:pole, 4, 21)] }
  expect (titles(plan)[0], first_cost(plan)) == ("Part of aisle 1 is blocked", "2 stalls.")
}

test "clearing a blockage wins the stalls that its check promised, whatever else is lost" {
  var cleared = Plan { ..dead_end(), gates: [gate(0, 30, :both), gate(90, 30, :both)] }
  cleared.obstacles = [obstacle(:pole, each(4, 9, 14), each(9, 21, 39))]
  if each(false, true) {
    cleared.corners = cleared.corners[..3] + [at(9, 60), at(0, 40)]
  }

  var plan = copy cleared
  plan.obstacles.push(obstacle(:island, each(50..=59), 30, size: each(2, 12)))
  gain = Survey(cleared).counted.size - Survey(plan).counted.size
  expect first_cost(plan) == "{gain} stalls."
}

// Aisles that run against each other.

test "a one-way trap isn't mended by dragging a second aisle back over it" {
  var plan = angled_trap()
  plan.aisles.push(Aisle { from: at(150, 26), to: at(0, 26), angle: :forty_five })
  expect Survey(plan).counted.size == 19
  expect titles(plan) == ["Aisles 1 and 2 run against each other"]
}

test "a two-way aisle may go on as a one-way one" {
  var plan = drive_through()
  plan.aisles = [
    Aisle { from: at(0, 30), to: at(45, 30), flow: :two_way },
    Aisle { from: at(45, 30), to: at(90, 30) },
  ]
  expect titles(plan) == ["Too few accessible stalls", "Too few van stalls"]
}

test "opposed lanes are let off at 7 feet apart, or for 12 feet, with half an inch to spare" {
  // The second lane ends `overlap` along the first, and is `apart` from it.
  (overlap, apart, has_check) = each(
    (30 * foot, 7 * foot - 2, false),
    (30 * foot, 7 * foot - 3, true),
    (12 * foot + 2, 0, false),
    (12 * foot + 3, 0, true),
  )
  var plan = Plan { ..dead_end(), aisles: [lane(at(0, 30), at(45, 30))] }
  y = 30 * foot + apart
  plan.aisles.push(lane(Point { x: 90 * foot, y }, Point { x: 45 * foot - overlap, y }))
  expect titles(plan).has("Aisles 1 and 2 run against each other") == has_check
}

// For how many inches one aisle's center line is square across from another's, and nearer than
// this.
fn inches_beside(aisle: Aisle, other: Aisle, inches: Int) -> Int {
  ruler = other.ruler()
  places = List.filled_by(aisle.length() / inch, i => aisle.ruler().at(F64(i * inch + 2)))
  places.count(
    it => 0.0 <= ruler.along(it) <= ruler.length and ruler.across(it).abs() < F64(inches * inch)
  )
}

type Offset = Int where -120 <= it <= 120
type Skew = Int where -20 <= it <= 20
type LaneFeet = Int where 6 <= it <= 60

// The second lane begins some feet along the first and some inches across it, and may be drawn from
// either end.
test "a check is given just where cars would meet others head on, against their arrows" (
  seconds: [(LaneFeet, Offset, Skew, LaneFeet, Bool); 4],
  flows: (Flow, Flow),
  is_swapped: Bool,
  degrees: u16,
) {
  for (along, across, skew, length, is_reversed) in seconds {
    start = Point { x: along * foot, y: 30 * foot + across * inch }
    end = spot_near(start.vec() + vectors.heading(F64(skew)) * F64(length * foot))
    first = lane(at(10, 30), at(60, 30), flow: flows.0)
    second = if is_reversed {
      lane(end, start, flow: flows.1)
    } else {
      lane(start, end, flow: flows.1)
    }

    plan = Plan { ..dead_end(), aisles: if is_swapped { [second, first] } else { [first, second] } }
    aisles = turned(plan, degrees).aisles
    cosine = aisles[0].ruler().forward.dot(aisles[1].ruler().forward).abs()
    has_check = titles(turned(plan, degrees)).has("Aisles 1 and 2 run against each other")

    is_opposed = match flows {
      (:two_way, :two_way) => false
      (:two_way, _) | (_, :two_way) => true
      else => (flows.0 == flows.1) == is_reversed
    }

    beside =
      [83, 84].map(it => max(inches_beside(first, second, it), inches_beside(second, first, it)))
    if not is_opposed or skew.abs() > 15 or beside[1] < 144 {
      expect not has_check
    } else if beside[0] > 145 and cosine >= vectors.heading(15.04).x {
      // Rounding can add to a skew of 15°, and half an inch in 50 feet is a twentieth of a degree.
      expect has_check
    }
  }
}

// Fire lanes.

test "only something solid blocks a fire lane, and nothing blocks a hatched area" {
  kind = ObstacleKind.all[each(0..6)]
  var plan = sound_plan()
  plan.obstacles = [obstacle(kind, 81, 9), block(:fire_lane, at(72, 0), at(90, 18))]
  expect titles(plan)
    == if kind is :pole | :island | :building { ["Fire lane 1 is blocked"] } else { [] }
  plan.obstacles[1].kind = :hatched_area
  expect titles(plan) == []
}

test "at any heading, a wall may touch a fire lane, but not stand an inch inside it" {
  (low, high, push_x, push_y) = each((at(72, -9), at(90, 0), 0, 1), (at(63, 0), at(72, 9), 1, 0))
  var touching = sound_plan()
  touching.obstacles = [block(:building, low, high), block(:fire_lane, at(72, 0), at(90, 18))]
  var half = copy touching, inside = copy touching
  half.obstacles[0].center.x += push_x * inch / 2
  half.obstacles[0].center.y += push_y * inch / 2
  inside.obstacles[0].center.x += push_x * inch
  inside.obstacles[0].center.y += push_y * inch
  expect titles(half) == []
  for degrees in 0..360 {
    expect titles(turned(touching, degrees)) == []
    expect titles(turned(inside, degrees)) == ["Fire lane 1 is blocked"]
  }
}

test "a blocked fire lane comes right after the aisles' checks, and points to the lane" {
  var plan = drive_through()
  plan.gates.push(gate(45, 0, :both))
  plan.obstacles = [
    block(:fire_lane, at(0, 0), at(9, 9)),
    obstacle(:pole, 85, 30),
    block(:fire_lane, at(72, 18), at(90, 42)),
  ]
  found = check(plan, Survey(plan))
  expect found.map(it => it.title) == [
    "Part of aisle 1 is blocked", "Part of aisle 1 is a trap", "Part of aisle 1 can't be reached",
    "Fire lane 2 is blocked", "Gate 3 leads nowhere",
  ]
  expect found[3].piece == Piece.obstacle(2) and found[3].advice.contains("Try moving")
}

// Gates that lead nowhere. Those that no car can pass are in roads/gates.tests.

test "an entrance whose only lane is out in the street leads nowhere" {
  var plan = sound_plan()
  plan.gates.push(gate(45, -1, :entrance))
  plan.aisles.push(lane(at(45, -30), at(45, -1)))
  expect titles(plan) == ["Gate 3 leads nowhere"]
}

test "a gate leads somewhere just when a lane goes from it into the lot, at any heading" {
  (kind, end) = (GateKind.all[each(0..3)], each(-5, -1, 10, 30))
  var plan = sound_plan()
  plan.gates.push(gate(45, -1, kind))
  plan.aisles.push(lane(at(45, -30), at(45, end), flow: :two_way))
  if each(false, true) { plan.aisles.push(lane(at(45, -1), at(60, -30))) }
  for degrees in 0..360 by 7 {
    expect titles(turned(plan, degrees)).has("Gate 3 leads nowhere") == (end < 0)
  }
}

// Accessible stalls.

test "an accessible stall with no side space doesn't meet the quota" {
  plan = Plan { ..sound_plan(), obstacles: [obstacle(:pole, 11, 50)] }
  expect titles(plan)
    == ["Stall 1B-2 has no side space", "Too few accessible stalls", "Too few van stalls"]
}

test "only an angled van stall has to unload on the passenger side" {
  var plan = sound_plan()
  plan.aisles[0].rows[1].marks[1].space_on = :driver
  expect titles(plan).is_empty()
  plan.aisles[0].angle = :sixty
  expect titles(plan) == ["Stall 1B-2 unloads on the wrong side"]
  plan.aisles[0].rows[1].marks[1].kind = :accessible
  expect titles(plan) == ["Too few van stalls"]
}
