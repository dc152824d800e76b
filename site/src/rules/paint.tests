import ./dimensions { Angle }
import ./lengths { in_feet, inch }
import ./plan { Aisle, Flow, Mark, ObstacleKind, spot_near }
import ./sketch { at, block, drive_through, driveway, gate, lane, lot, obstacle, roomy, turned }

fn estimate(plan: Plan) -> Estimate { Estimate(Markings(plan, Survey(plan)), plan.paint) }

// Four rows of ten, of which the middle two are head to head.
fn two_aisles() -> Plan {
  Plan {
    ..lot(100, 122),
    gates: [gate(0, 31, :both), gate(0, 91, :both)],
    aisles: [31, 91].map(y => Aisle { from: at(1, y), to: at(96, y), flow: :two_way }),
  }
}

test "ten stalls in a row take eleven side lines" {
  found = estimate(drive_through())
  expect found.line_length == 2 * (11 * 18 + 90) * foot

  // That's 576 feet of 4-inch line, or 192 square feet, and the two arrows make it 212.
  expect (found.arrows, "{found.white}", "{found.blue}") == (2, "2.2", "0.0")
}

test "rows that are head to head share a line, even if their stalls don't line up" {
  var plan = two_aisles()
  plan.aisles[1].rows[0].shift = each(0, 192)
  expect estimate(plan).line_length
    == (44 * 18 + 3 * 90 + Int(plan.aisles[1].rows[0].shift) / foot) * foot
}

test "shared lines are still shared when the lot is turned" {
  found = estimate(turned(two_aisles(), each(0..90)))
  expect in_feet(found.line_length).is_near(44.0 * 18.0 + 3.0 * 90.0, 1.0)
}

test "a stall that doesn't count isn't painted" {
  plan = Plan { ..drive_through(), obstacles: [obstacle(:pole, 9, 9)] }
  expect estimate(plan).line_length == (576 - 2 * 18 - 2 * 9) * foot
}

test "a side space that two stalls share is outlined and hatched once" {
  var plan = drive_through()
  plan.aisles[0].rows[0].is_on = false
  plan.aisles[0].rows[1].marks[0] = Mark { kind: :accessible, space_on: :driver }
  plan.aisles[0].rows[1].marks[1] = Mark { kind: :van }
  found = estimate(plan)

  // The row is 8 + 5 + 11 + 7 × 9 feet long, and each of six bars rises 3 feet in 5.
  expect found.line_length == (11 * 18 + 87 + 5) * foot
  expect in_feet(found.hatch_length).is_near(6.0 * 34.0.sqrt(), 0.1)
  expect (found.symbols, "{found.blue}") == (2, "0.4")
}

test "wider lines, more coats and thinner coverage each take more paint" {
  plan = Plan { ..drive_through(), paint: Paint { line_width: 24, coverage: 80, coats: 2 } }
  expect "{estimate(plan).white}" == "7.7"  // (576 / 2 + 20) × 2 / 80
}

test "arrows point with the traffic, and aren't painted in the street" {
  var plan = drive_through(flow: :backward)
  plan.aisles[0].from = at(-90, 30)
  found = Markings(plan, Survey(plan)).arrows

  // Another would be at the gate, half in the street.
  expect found.map(arrow => (arrow.at.point(), arrow.facing.x)) == [(at(60, 30), -1.0)]
}

test "two-way arrows keep to the right" {
  plan = drive_through(flow: :two_way)
  pair = Markings(plan, Survey(plan)).arrows[..2].map(it => (it.at.y / F64(foot), it.facing.x))
  expect pair == [(36.0, 1.0), (24.0, -1.0)]
}

test "a row of any stalls has one side line more than it has bays, at any angle and heading" (
  angle: Angle,
  flow: Flow,
  degrees: u16,
  marks: [Mark; 4],
) {
  var plan = roomy(angle, flow)
  plan.aisles[0].rows[0].is_on = false
  for slot, mark in marks {
    if mark.kind.is_accessible { plan.aisles[0].rows[1].marks[slot] = mark }
  }

  // On this side of the aisle, a driver's side space comes after the stall.
  stalls = Survey(plan).counted
  var spaces = Set<Int>(), widths = 0
  for slot, stall in stalls {
    if stall.mark.kind.is_accessible {
      spaces.add(slot + if stall.mark.space_on == :driver { 1 } else { 0 })
    }

    widths += match stall.mark.kind {
      :accessible => 8
      :van => 11
      else => 9
    }
  }

  sides = (stalls.size + spaces.size + 1) * plan.dimensions.at(angle).depth
  heads_and_mouths = (widths + 2 * 5 * spaces.size) * foot
  expected = F64(sides + heads_and_mouths) / vectors.heading(F64(angle.degrees)).y
  expect stalls.size >= 4
  expect F64(estimate(turned(plan, degrees)).line_length).is_near(expected, F64(6 * inch))
}

test "an arrow is painted once at a junction, and not at all under an island" {
  var plan = Plan { ..lot(60, 60), aisles: [lane(at(0, 30), at(60, 30))] }
  expect estimate(Plan { ..plan, obstacles: [obstacle(:island, 30, 30)] }).arrows == 0
  plan.aisles.push(lane(at(30, 30), at(30, 60)))
  expect estimate(plan).arrows == 2
}

test "a side space takes the same hatching whichever way it leans" {
  var plan = roomy(:forty_five, each(Flow.forward, Flow.backward))
  plan.aisles[0].rows[each(0, 1)].marks[2] = Mark { kind: :van }

  // Each of nine bars rises 3 feet, and 5 more since the lines are staggered, in 5 feet across.
  expect in_feet(estimate(plan).hatch_length).is_near(9.0 * 89.0.sqrt(), 0.3)
}

test "a stall's lines and its side space's hatching are its row's" {
  var plan = two_aisles()
  plan.aisles[1].rows[0].marks[0] = Mark { kind: :van }
  found = Markings(plan, Survey(plan))
  expect found.lines.count(it => it.owner == :row(0, :right)) == 10 * 3
  expect found.lines.count(it => it.owner == :row(1, :left)) == 9 * 3 + 4
  expect found.hatching.map(it => it.owner) == List.filled(6, Owner.row(1, :left))
}

test "no arrows are painted on a driveway whose one side is a building" {
  plan = turned(driveway(12, 16 * foot), each(0..360))
  found = Markings(plan, Survey(plan)).arrows
  expect (Survey(plan).counted.size, found.size) == (13, 6)
  expect found.all(it => plan.aisles[0].ruler().along(it.at) > F64(60 * foot))
}

test "an aisle that's drawn twice has its arrows once" {
  var plan = drive_through()
  plan.aisles.push(plan.aisles[0])
  expect (Survey(plan).counted.size, estimate(plan).arrows) == (20, 2)
}

type Nudge = Int where -10 <= it <= 10
type Skew = Int where -20 <= it <= 20

// Whether a point of one arrow is on the other, if both are this much larger all round.
fn is_on(a: Pose, b: Pose, margin: Int) -> Bool {
  (length, width) = (F64(4 * foot + margin), F64(18 * inch + margin))
  [(a, b), (b, a)].any(((one, other)) => {
    (own, others) = (Ruler(one.at, one.at + one.facing), Ruler(other.at, other.at + other.facing))
    steps = List.filled_by(97, i => F64(i - 48) / 48.0)
    rim = steps.flat_map(it => [-1.0, 1.0].flat_map(end => [(it, end), (end, it)]))
    rim
      .map(((x, y)) => own.at(x * length, across: y * width))
      .any(it => others.along(it).abs() <= length and others.across(it).abs() <= width)
  })
}

fn pairs_within(degrees: F64, own: [Pose], others: [Pose]) -> List<(Pose, Pose)> {
  least = vectors.heading(degrees).x
  own.flat_map(a => others.filter(b => a.facing.dot(b.facing) >= least).map(b => (a, b)))
}

// The lanes all lie near the middle of a large lot, and each has one arrow or one pair.
test "of lanes that overlap, each has all its arrows or none, and loses them only to a like one" (
  lanes: [(Nudge, Nudge, Skew, Flow); 4],
  degrees: u16,
) {
  var plan = turned(lot(200, 200), degrees)
  var painted = List<Pose>()
  for (x, y, skew, flow) in lanes {
    (middle, half) = (at(100 + x, 100 + y).vec(), vectors.heading(F64(skew)) * F64(25 * foot))
    level = Plan { aisles: [lane(spot_near(middle - half), spot_near(middle + half), flow: flow)] }
    alone = Plan { ..plan, aisles: turned(level, degrees).aisles }
    own = Markings(alone, Survey(alone)).arrows
    expect own.size == if flow == :two_way { 2 } else { 1 }

    // Half an inch at the end of a 50-foot lane is a twentieth of a degree.
    (surely_like, maybe_like) =
      (pairs_within(15.04, own, painted), pairs_within(15.06, own, painted))
    plan.aisles.extend(alone.aisles)
    found = Markings(plan, Survey(plan)).arrows
    expect found == painted or found == painted + own
    if surely_like.any(((a, b)) => is_on(a, b, -inch)) { expect found == painted }
    if not maybe_like.any(((a, b)) => is_on(a, b, inch)) { expect found == painted + own }
    painted = copy found
  }
}

test "at any heading, a pair of arrows may touch the edge or a wall, but not be an inch over" {
  // The arrows on the lane's right reach to 37 feet down.
  var touching = Plan { ..lot(90, 60), aisles: [lane(at(0, 30), at(90, 30), flow: :two_way)] }
  touching.obstacles = [block(each(:building, :island, :pole), at(60, 37), at(70, 47))]
  var inside = copy touching, half = copy touching
  half.obstacles[0].center.y -= inch / 2
  inside.obstacles[0].center.y -= inch
  var flush = Plan { ..touching, corners: lot(90, 37).corners, obstacles: [] }
  var over = copy flush
  for edit corner in over.corners[2..] { corner.y -= inch }
  expect estimate(half).arrows == 4
  for degrees in 0..360 {
    counts = [touching, inside, flush, over].map(plan => estimate(turned(plan, degrees)).arrows)
    expect counts == [4, 2, 4, 0]
  }
}

test "an arrow is still painted on a drain or in an area" {
  kind = each(ObstacleKind.drain, ObstacleKind.fire_lane, ObstacleKind.hatched_area)
  expect estimate(Plan { ..drive_through(), obstacles: [obstacle(kind, 22, 30)] }).arrows == 2
}
