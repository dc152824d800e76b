import ../answers { flowing_headings, legs, titles }
import ../lengths { foot, inch }
import ../plan { Gate, Obstacle, ObstacleKind, Plan, Turn }
import ../sketch { at, block, drive_through, driveway, gate, lane, lane_and_gate, obstacle, turned }
import ../survey { Survey }
import ../vectors { Point, Vec }

test "no stall counts beyond a pinch of under 7 feet between a building and the edge" {
  degrees = each(0..360)
  for width in [4 * foot, 7 * foot - inch] {
    plan = turned(driveway(0, width), degrees)
    expect Survey(plan).counted.is_empty() and titles(plan).has("Part of aisle 1 is blocked")
  }

  wide = turned(driveway(0, 7 * foot), degrees)
  expect (Survey(wide).counted.size, titles(wide)) == (13, [])
}

test "a lane is closed for the whole of a pinch, which may be half an inch short" {
  expect legs(driveway(each(0, 2), 6 * foot))[..3]
    == ["0@0 flowing", "0@20 blocked", "0@60 unreached"]
  var plan = driveway(0, 7 * foot - inch / 2)
  expect legs(plan)[0..2] == ["0@0 flowing", "1@0 flowing"]
  plan.corners[0].y += 1
  plan.corners[1].y += 1
  expect legs(plan)[1] == "0@20 blocked"
}

test "a gate's opening isn't edge, but its ends are" {
  // A lane runs along the opening, with an island 4 feet in.
  var plan = lane_and_gate(0, 22, 40)
  plan.aisles = [lane(at(82, 0), at(118, 0), flow: :two_way)]
  plan.obstacles = [block(:island, at(90, 4), at(110, 8))]
  expect flowing_headings(plan) == 360

  // A lane comes in between the opening's end, at 120 feet, and an island that's in the opening.
  plan.aisles = [lane(at(118, each(-30, 0)), at(118, 50), flow: :two_way)]
  plan.obstacles = [block(:island, at(90, each(-20, 0)), at(113, 8))]
  expect flowing_headings(plan) == 360
  plan.obstacles[0].center.x += inch
  expect flowing_headings(plan) == 0
}

test "the way from a gate to its aisle is closed by a pinch too" {
  var plan = lane_and_gate(0, 24, 8)
  plan.aisles = [lane(at(113, 0), at(113, 90), flow: :two_way)]
  plan.obstacles = [block(:pole, at(106, 7), at(108, 9))]
  expect flowing_headings(plan) == 360
  plan.obstacles[0].center.y -= inch
  expect flowing_headings(plan) == 0
}

test "something solid near the edge doesn't close a lane that isn't between the two" {
  var plan = lane_and_gate(0, 22, 24)
  plan.aisles.push(lane(at(100, 8), at(200, 8), flow: :two_way))
  plan.aisles.push(lane(at(100, 0), at(130, 0), flow: :two_way))
  plan.corners.insert(2, at(200, 7))
  plan.obstacles = [
    block(:pole, at(150, 2), at(152, 4)),         // One lane passes it on the far side,
    block(:building, at(180, 12), at(200, 40)),   // and ends in the nook beside this.
    block(:building, at(115, -20), at(125, -4)),  // The other has this outside the lot,
    block(:island, at(134, 0), at(140, 4)),       // and stops short of this.
  ]
  expect flowing_headings(plan) == 360
}

test "a pinch beside a curve is as wide as its narrowest place, however finely that's traced" {
  (bulge, step) = (each(-1, 1), each(3, 12, 48))
  var plan = Plan { ..drive_through(), corners: [at(90, 60), at(0, 60), at(0, 27)] }
  for inches in -48..=48 by step {
    sag = bulge * inches.pow(2) / 200
    plan.corners.push(Point { x: 45 * foot + inches * inch, y: 27 * foot + sag })
  }

  plan.corners.push(at(90, 27))
  for edit it in plan.gates { it.near.y += 12 * foot }
  plan.obstacles = [block(:pole, at(44, 34), at(46, 36))]
  plan.obstacles[0].center.y += 2 * inch
  expect flowing_headings(plan) == 360
  plan.obstacles[0].center.y -= 3 * inch
  expect flowing_headings(plan) == 0
}

type Clearance = Int where 0 <= it <= 45
type ShortFeet = Int where 0 <= it <= 12
type Stagger = Int where -10 <= it <= 10

// A lane crosses the lot at 30 feet down. A part of the edge comes down to `above` inches from it,
// and an obstacle stands `below` inches short of the lane's middle 7 feet, on the other side.
data Squeeze {
  above: Clearance,
  half_tip: ShortFeet,  // The edge comes to a point if this is 0.
  flare: ShortFeet,
  has_gate: Bool,  // It's 8 feet wide, in the middle of the tip.
  below: Clearance,
  stagger: Stagger,
  size: (ShortFeet, ShortFeet),
  turn: Turn,
  kind: ObstacleKind,
  lane_break: (Stagger, Clearance)?,  // The lane stops here, and goes on some inches further.
}

fn Squeeze.is_gated(self) -> Bool { @has_gate and @half_tip >= 4 }

fn Squeeze.plan(self) -> Plan {
  var plan = drive_through()
  (tip, base) = (30 * foot - @above * inch, @half_tip + 3 * @flare + 5)
  plan.corners = [
    at(-10, 0),
    at(45 - base, 0),
    Point { x: (45 - @half_tip) * foot, y: tip },
    Point { x: (45 + @half_tip) * foot, y: tip },
    at(45 + base, 0),
    at(100, 0),
    at(100, 60),
    at(-10, 60),
  ]
  if @is_gated() {
    plan.gates.push(Gate { near: Point { x: 45 * foot, y: tip }, kind: :exit, width: 8 * foot })
  }

  plan.aisles = [lane(at(-10, 30), at(100, 30))]
  if @lane_break is some((feet, inches)) {
    plan.aisles[0].to = at(45 + feet, 30)
    plan.aisles.push(lane(at(45 + feet, 30), at(100, 30)))
    plan.aisles[1].from.x += inches * inch
  }

  var it = Obstacle { ..obstacle(@kind, 45 + @stagger, 30), turn: @turn }
  (it.width, it.depth) = (@size.0 * foot + 6 * inch, @size.1 * foot + 6 * inch)
  it.center.y += 30 * foot + (43 + @below) * inch - it.shape().bounds.low.y
  Plan { ..plan, obstacles: [it] }
}

// In inches. It's measured from every inch or so of the edge, but for the gate's opening.
fn Squeeze.width(self) -> F64 {
  plan = @plan()
  (it, axis) = (plan.obstacles[0], vectors.heading(F64(@turn)))
  var least = 1e6
  for edge in plan.outline()[1..4] {
    steps = max(edge.from.distance_to(edge.to) / inch, 1)
    for i in 0..=steps {
      place = edge.from.vec() + (edge.to.vec() - edge.from.vec()) * F64(i) / F64(steps)
      if @is_gated() and (place.x - F64(45 * foot)).abs() < F64(4 * foot) { continue }
      step = place - it.center.vec()
      away = Vec {
        x: max(step.dot(axis).abs() - F64(it.width) / 2.0, 0.0),
        y: max(step.dot(axis.turned_right()).abs() - F64(it.depth) / 2.0, 0.0),
      }

      least = min(least, away.length() / F64(inch))
    }
  }

  least
}

fn reaches_the_end(plan: Plan) -> Bool { (legs(plan).last() else "").ends_with("flowing") }

test "a car gets between the edge and something solid just when they're 7 feet apart" (
  squeezes: [Squeeze; 8],
  is_reversed: Bool,
  degrees: u16,
) {
  for squeeze in squeezes {
    var plan = squeeze.plan()
    if is_reversed { plan.corners.reverse() }
    is_through = reaches_the_end(turned(plan, degrees))
    if squeeze.width() >= 84.0 or squeeze.kind is :drain | :fire_lane | :hatched_area {
      // A way across that's along the edge, and goes past its corner, is closed in any case.
      grazes = squeeze.above == 0 and squeeze.lane_break is not none
      expect is_through
        == (not grazes or reaches_the_end(turned(Plan { ..plan, obstacles: [] }, degrees)))
    } else if squeeze.width() <= 83.0 {
      expect not is_through
    }
  }
}
