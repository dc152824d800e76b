import ./lengths { foot, inch }
import ./plan { Aisle, Gate, Obstacle, ObstacleKind, Spot, Turn }
import ./shapes
import ./vectors { Point, Ruler, Vec }
import ./sketch {
  at, block, corners_of, drive_through, driveway, gate, lane, lot, obstacle, turned,
}

// Each leg of over a foot, as its aisle's index, where it begins and its passage.
fn legs(plan: Plan) -> List<Text> {
  traffic = Traffic(plan)
  long = traffic.roads.legs.filter(leg => leg.to.along - leg.from.along > foot)
  long.map(leg => "{leg.from.aisle}@{leg.from.along / foot} {traffic.passage(leg).name}")
}

// Traffic goes up the left side, across the top and down the right side.
fn horseshoe() -> Plan {
  Plan {
    ..lot(200, 100),
    gates: [gate(20, 100, :entrance), gate(180, 100, :exit)],
    aisles: [
      lane(at(20, 100), at(20, 20)), lane(at(20, 20), at(180, 20)), lane(at(180, 20), at(180, 100)),
    ],
  }
}

test "traffic flows round a horseshoe, at any heading" {
  traffic = Traffic(turned(horseshoe(), each(0..360)))
  expect traffic.roads.legs.all(leg => traffic.passage(leg) == :flowing)
}

test "one reversed arrow traps what's before it, and cuts off what's after" {
  var plan = horseshoe()
  plan.aisles[1].flow = :backward
  expect legs(plan) == ["0@0 trap", "1@0 unreached", "2@0 unreached"]
}

test "a one-way dead end is a trap, but a two-way one isn't" {
  var plan = horseshoe()
  plan.aisles.push(lane(at(100, 20), at(100, 80)))
  expect legs(plan) == ["0@0 flowing", "1@0 flowing", "1@80 flowing", "2@0 flowing", "3@0 trap"]
  plan.aisles[3].flow = :two_way
  expect legs(plan)[4] == "3@0 flowing"
}

test "aisles join where they cross, or end on the other's pavement, but not short of it" {
  var plan = horseshoe()
  plan.aisles.push(lane(at(2, 60), at(173, 60)))
  expect legs(plan)[5..] == ["3@0 unreached", "3@18 flowing"]
  plan.aisles[3].to = at(172, 60)
  expect legs(plan).last() == "3@18 trap"
}

test "nobody enters by an exit, or leaves by an entrance" {
  var plan = drive_through(flow: :two_way)
  plan.gates[1].kind = :entrance
  expect legs(plan) == ["0@0 trap"]
  (plan.gates[0].kind, plan.gates[1].kind) = (:exit, :exit)
  expect legs(plan) == ["0@0 unreached"]
  plan.gates = [gate(0, 30, :both)]
  expect legs(plan) == ["0@0 flowing"]
}

test "a pole in the way closes an aisle, but a drain or a pole off to the side doesn't" {
  var plan = drive_through()
  plan.obstacles = [obstacle(:drain, 20, 30), obstacle(:pole, 30, 36)]
  expect legs(plan) == ["0@0 flowing"]
  plan.obstacles.push(obstacle(:pole, 45, 32))
  expect legs(plan) == ["0@0 trap", "0@44 blocked", "0@46 unreached"]
}

test "an aisle may begin in the street, but only gets in through a gate" {
  var plan = drive_through()
  plan.aisles[0].from = at(-30, 30)
  expect legs(plan) == ["0@0 outside", "0@30 flowing"]
  plan.gates[0].near = at(45, 0)
  expect legs(plan) == ["0@0 outside", "0@30 unreached"]
}

test "no route cuts across a neighbor's land" {
  var plan = horseshoe()
  plan.corners = [at(0, 0), at(90, 0), at(90, 40), at(110, 40), at(110, 0)] + plan.corners[1..]
  expect legs(plan) == ["0@0 trap", "1@0 trap", "1@70 outside", "1@90 unreached", "2@0 unreached"]
}

test "a wall between two ends keeps them from joining" {
  var plan = drive_through()
  plan.aisles = [lane(at(0, 30), at(42, 30)), lane(at(48, 30), at(90, 30))]
  expect legs(plan) == ["0@0 flowing", "1@0 flowing"]
  plan.obstacles.push(obstacle(:island, 45, 30))
  expect legs(plan) == ["0@0 trap", "1@0 unreached"]
}

test "a gate serves an aisle that passes right beside it" {
  plan = Plan {
    ..lot(90, 60),
    gates: [gate(45, 0, :both)],
    aisles: [lane(at(5, 12), at(85, 12), flow: :two_way)],
  }

  expect legs(plan) == ["0@0 flowing", "0@40 flowing"]
}

// At how many of the 360 headings a car can get into every part of the lot's aisles, and out again.
fn flowing_headings(plan: Plan) -> Int {
  List.filled_by(360, degrees => Traffic(turned(plan, degrees))).count(traffic => {
    inside = traffic.roads.legs.filter(leg => leg.surface != :outside and not leg.is_sliver())
    not inside.is_empty() and inside.all(leg => traffic.passage(leg) == :flowing)
  })
}

test "something solid closes the way just when it's within 3½ feet of the center line" {
  var plan = drive_through()
  (x, aisles) = [
    (45, [lane(at(0, 30), at(30, 30)), lane(at(30, 30), at(90, 30))]),  // It's beside an aisle,
    (45, [lane(at(0, 30), at(42, 30)), lane(at(48, 30), at(90, 30))]),  // or a gap between two,
    (3, [lane(at(6, 30), at(30, 30)), lane(at(30, 30), at(90, 30))]),   // or a gap at a gate.
  ][each(0..3)]
  (kind, side) = (ObstacleKind.all[each(0..6)], each(-1, 1))
  (plan.aisles, plan.obstacles) = (aisles, [obstacle(kind, x, 30)])

  // The obstacle reaches a foot from its own middle.
  plan.obstacles[0].center.y = 30 * foot + side * (12 + 43) * inch
  expect flowing_headings(plan) == 360
  plan.obstacles[0].center.y = 30 * foot + side * (12 + 41) * inch
  expect flowing_headings(plan) == if kind is :drain | :fire_lane | :hatched_area { 360 } else { 0 }
}

// A two-way lane runs down the middle of the lot from `top`, and a gate is on the edge above it.
fn lane_and_gate(top: Int, lane_width: Int, gate_width: Int) -> Plan {
  var plan = lot(200, 100)
  plan.gates = [Gate { near: at(100, 0), width: gate_width * foot }]
  plan.aisles = [lane(at(100, top), at(100, 90), flow: :two_way)]
  plan.dimensions.two_way_lane = lane_width * foot
  plan
}

test "a gate reaches 2 feet past half an aisle's width, and no further" {
  (half_width, is_alongside) = (each(5, 11, 20), each(false, true))
  var plan = lane_and_gate(half_width + 2, 2 * half_width, 24)
  if is_alongside {
    plan.aisles = [lane(at(10, half_width + 2), at(190, half_width + 2), flow: :two_way)]
  }

  (plan.corners[0].y, plan.corners[1].y) = (inch, inch)
  expect flowing_headings(plan) == 360
  (plan.corners[0].y, plan.corners[1].y) = (-inch, -inch)
  expect flowing_headings(plan) == 0
}

test "an aisle gets in anywhere through a wide gate, but not 2 inches beside it" {
  (top, side) = (each(-30, 0), each(-1, 1))
  var plan = lane_and_gate(top, 22, 40)
  plan.gates[0].near.x = 100 * foot + side * (20 * foot - inch)
  expect flowing_headings(plan) == 360
  plan.gates[0].near.x = 100 * foot + side * (20 * foot + 2 * inch)
  expect flowing_headings(plan) == 0
}

test "an aisle that ends near the side of a wide gate has to reach the edge" {
  var plan = lane_and_gate(0, 22, 40)
  plan.gates[0].near.x += 18 * foot
  plan.aisles[0].from.y = 2 * inch
  expect flowing_headings(plan) == 0
}

test "an aisle joins another if it ends an inch onto its pavement, but not an inch short" {
  var plan = lane_and_gate(0, 22, 24)
  plan.aisles.push(Aisle { from: at(111, 50), to: at(190, 50), flow: :two_way })
  plan.aisles[1].from.x = 111 * foot - inch
  expect flowing_headings(plan) == 360
  plan.aisles[1].from.x = 111 * foot + inch
  expect flowing_headings(plan) == 0
}

test "a narrow gate serves an aisle whose center line crosses the edge just beside it" {
  (top, side) = (each(-30, 0), each(-1, 1))
  var plan = lane_and_gate(top, 24, 10)
  plan.gates[0].near.x = 100 * foot + side * each(6 * foot, 14 * foot - inch)
  expect flowing_headings(plan) == 360
  plan.gates[0].near.x = 100 * foot + side * (14 * foot + inch)
  expect flowing_headings(plan) == 0
}

test "a center line may run along the edge, but not 2 inches outside it" {
  var plan = lane_and_gate(0, 22, 24)
  plan.aisles = [lane(at(100, 0), at(190, 0), flow: :two_way)]
  expect flowing_headings(plan) == 360
  (plan.aisles[0].from.y, plan.aisles[0].to.y) = (-2 * inch, -2 * inch)
  for degrees in 0..360 { expect legs(turned(plan, degrees)) == ["0@0 outside"] }
}

test "two aisles don't join across a thin notch in the edge" {
  var plan = drive_through()
  plan.aisles = [lane(at(0, 30), at(42, 30)), lane(at(48, 30), at(90, 30))]
  plan.corners = [at(0, 0), at(43, 0), at(43, 50), at(44, 50), at(44, 0)] + plan.corners[1..]
  expect legs(plan) == ["0@0 trap", "1@0 unreached"]
}

test "a gap of over a foot between a gate and its aisle is kept for cars" {
  plan = Plan { ..drive_through(), aisles: [lane(at(2, 30), at(90, 30))] }
  expect Roads(plan).aprons.map(apron => corners_of(apron))
    == [[(0.0, 26.5), (2.0, 26.5), (2.0, 33.5), (0.0, 33.5)]]
}

test "nobody drives along the edge across the mouth of a notch, at any heading" {
  var plan = lane_and_gate(0, 24, 7)
  plan.corners = [at(0, 0), at(104, 0), at(105, 40), at(107, 0)] + plan.corners[1..]
  plan.aisles = [lane(at(114, 0), at(114, 90), flow: :two_way)]
  plan.gates[0].near.x += inch
  expect flowing_headings(plan) == 0

  plan.aisles = [lane(at(100, 0), at(190, 0), flow: :two_way)]
  for degrees in 0..360 {
    traffic = Traffic(turned(plan, degrees))
    for (feet, passage) in [(1, Passage.flowing), (5, :outside), (50, :unreached)] {
      leg = traffic.roads.legs.first_where(it => it.to.along > feet * foot)
      expect leg.map(it => traffic.passage(it)) == passage
    }
  }
}

test "a line of bollards closes a lane, however it slants" {
  stagger = each(0..=16)
  var plan = drive_through()
  for i in 0..=20 {
    var bollard = obstacle(:pole, 45, 3 * i)
    (bollard.width, bollard.depth) = (6 * inch, 6 * inch)
    bollard.center.x += i * stagger
    plan.obstacles.push(bollard)
  }

  expect legs(plan).first() == "0@0 trap"
}

type Feet = Int where 1 <= it <= 60

test "an aisle is closed just where something of any size and slant is in its middle 7 feet" (
  y: Feet,
  width: Feet,
  depth: Feet,
  turn: Turn,
  degrees: u16,
) {
  var island = obstacle(:island, 45, y)
  (island.width, island.depth, island.turn) = (2 * width * foot, 6 * depth * inch, turn)
  plan = turned(Plan { ..drive_through(), obstacles: [island] }, degrees)
  (ruler, shape, found) = (plan.aisles[0].ruler(), plan.obstacles[0].shape(), Roads(plan).legs)
  for along in foot..90 * foot by foot {
    leg = found.first_where(it => along < it.to.along) else panic("the aisle has a gap")
    slice = Ruler(ruler.at(F64(along - inch)), ruler.at(F64(along + inch)))
    if shape.misses(shapes.strip(slice, 7 * foot + 3 * inch)) { expect leg.surface == :open }
    if not shape.misses(shapes.strip(slice, 7 * foot - 3 * inch)) {
      near = found.filter(it => it.from.along - 2 * inch <= along <= it.to.along + 2 * inch)
      expect near.any(it => it.surface == :blocked)
    }
  }
}

type Inches = Int where 0 <= it <= 80

// Whether a car gets from one end to the other, along a lane at 30 feet down.
fn gets_through(corners: [Spot], is_reversed: Bool, degrees: Int) -> Bool {
  var plan = Plan { ..drive_through(), corners }
  if is_reversed { plan.corners.reverse() }
  legs(turned(plan, degrees)).first() == "0@0 flowing"
}

test "a car gets between two parts of the edge just when they're 7 feet apart" (
  above: Inches,
  below: Inches,
  stagger: Inches,
  is_reversed: Bool,
  degrees: u16,
) {
  // One wall comes down from the top, and another comes up from the bottom, opposite or further on.
  (top, bottom) = (30 * foot - above * inch, 30 * foot + below * inch)
  left = 44 * foot + stagger * inch
  corners: List<Spot> = [
    at(0, 0),
    at(35, 0),
    Point { x: 35 * foot, y: top },
    Point { x: 45 * foot, y: top },
    at(45, 0),
    at(90, 0),
    at(90, 60),
    at(70, 60),
    Point { x: 70 * foot, y: bottom },
    Point { x: left, y: bottom },
    Point { x: left, y: 60 * foot },
    at(0, 60),
  ]

  gap = F64(max(stagger - 12, 0).pow(2) + (above + below).pow(2)).sqrt()
  if gap >= 84.0 { expect gets_through(corners, is_reversed, degrees) }
  if gap <= 83.0 { expect not gets_through(corners, is_reversed, degrees) }
}

test "no notch in the edge is so thin that a car gets across it" {
  right = 45 * foot + each(0..=16)
  notch: List<Spot> = [
    at(0, 0),
    at(45, 0),
    at(45, 45),
    Point { x: right, y: 45 * foot },
    Point { x: right, y: 0 },
  ]
  for degrees in 0..90 {
    expect not gets_through(notch + lot(90, 60).corners[1..], false, degrees)
  }
}

test "a curve in the edge isn't a neck, however finely it's traced" {
  (bulge, step) = (each(-1, 1), each(2, 4, 12))
  var corners: List<Spot> = [at(90, 60), at(90, 0)]
  for y in 0..=60 by step {
    corners.push(Point { x: bulge * (y - 30).pow(2) / 2, y: y * foot })
  }

  expect flowing_headings(Plan { ..drive_through(), corners }) == 360
}

test "an island that just grazes a car's track doesn't close the aisle before it" {
  var island = obstacle(:island, 45, 21)
  (island.width, island.depth) = (42 * foot, 11 * foot)
  plan = turned(Plan { ..drive_through(), obstacles: [island] }, each(0..360))
  expect legs(plan).first() != "0@0 blocked"
}

test "at any heading, cars get in from an alley that's just 7 feet wide" {
  var plan = drive_through()
  plan.aisles[0].from = at(each(0, -30), 30)
  plan.obstacles = [
    block(:building, at(-10, 0), at(0, 26)), block(:building, at(-10, 33), at(0, 59)),
  ]
  for edit it in plan.obstacles { it.center.y += 6 * inch }
  expect flowing_headings(plan) == 360
}

type Clearance = Int where 0 <= it <= 45
type ShortFeet = Int where 0 <= it <= 12
type Stagger = Int where -10 <= it <= 10

// A lane crosses the lot at 30 feet down. A part of the edge comes down to `above` inches from it,
// and an obstacle stands `below` inches short of the lane's middle 7 feet, on the other side.
data Squeeze {
  above: Clearance,
  half_tip: ShortFeet,  // The edge comes to a point if this is 0.
  flare: ShortFeet,
  has_gate: Bool,  // It's 8 feet wide, in the middle of the tip.
  below: Clearance,
  stagger: Stagger,
  size: (ShortFeet, ShortFeet),
  turn: Turn,
  kind: ObstacleKind,
  lane_break: (Stagger, Clearance)?,  // The lane stops here, and goes on some inches further.
}

fn Squeeze.is_gated(self) -> Bool { @has_gate and @half_tip >= 4 }

fn Squeeze.plan(self) -> Plan {
  var plan = drive_through()
  (tip, base) = (30 * foot - @above * inch, @half_tip + 3 * @flare + 5)
  plan.corners = [
    at(-10, 0),
    at(45 - base, 0),
    Point { x: (45 - @half_tip) * foot, y: tip },
    Point { x: (45 + @half_tip) * foot, y: tip },
    at(45 + base, 0),
    at(100, 0),
    at(100, 60),
    at(-10, 60),
  ]
  if @is_gated() {
    plan.gates.push(Gate { near: Point { x: 45 * foot, y: tip }, kind: :exit, width: 8 * foot })
  }

  plan.aisles = [lane(at(-10, 30), at(100, 30))]
  if @lane_break is some((feet, inches)) {
    plan.aisles[0].to = at(45 + feet, 30)
    plan.aisles.push(lane(at(45 + feet, 30), at(100, 30)))
    plan.aisles[1].from.x += inches * inch
  }

  var it = Obstacle { ..obstacle(@kind, 45 + @stagger, 30), turn: @turn }
  (it.width, it.depth) = (@size.0 * foot + 6 * inch, @size.1 * foot + 6 * inch)
  it.center.y += 30 * foot + (43 + @below) * inch - it.shape().bounds.low.y
  Plan { ..plan, obstacles: [it] }
}

// In inches. It's measured from every inch or so of the edge, but for the gate's opening.
fn Squeeze.gap(self) -> F64 {
  plan = @plan()
  (it, axis) = (plan.obstacles[0], vectors.heading(F64(@turn)))
  var least = 1e6
  for edge in plan.outline()[1..4] {
    steps = max(edge.from.distance_to(edge.to) / inch, 1)
    for i in 0..=steps {
      place = edge.from.vec() + (edge.to.vec() - edge.from.vec()) * F64(i) / F64(steps)
      if @is_gated() and (place.x - F64(45 * foot)).abs() < F64(4 * foot) { continue }
      step = place - it.center.vec()
      away = Vec {
        x: max(step.dot(axis).abs() - F64(it.width) / 2.0, 0.0),
        y: max(step.dot(axis.turned_right()).abs() - F64(it.depth) / 2.0, 0.0),
      }

      least = min(least, away.length() / F64(inch))
    }
  }

  least
}

fn reaches_the_end(plan: Plan) -> Bool { (legs(plan).last() else "").ends_with("flowing") }

test "a car gets between the edge and something solid just when they're 7 feet apart" (
  squeezes: [Squeeze; 8],
  is_reversed: Bool,
  degrees: u16,
) {
  for squeeze in squeezes {
    var plan = squeeze.plan()
    if is_reversed { plan.corners.reverse() }
    is_through = reaches_the_end(turned(plan, degrees))
    if squeeze.gap() >= 84.0 or squeeze.kind is :drain | :fire_lane | :hatched_area {
      // A way across that's along the edge, and goes past its corner, is closed in any case.
      grazes = squeeze.above == 0 and squeeze.lane_break is not none
      expect is_through
        == (not grazes or reaches_the_end(turned(Plan { ..plan, obstacles: [] }, degrees)))
    } else if squeeze.gap() <= 83.0 {
      expect not is_through
    }
  }
}

test "a lane is closed for the whole of a tight gap, and a gap may be half an inch short" {
  expect legs(driveway(each(0, 2), 6 * foot))[..3]
    == ["0@0 flowing", "0@20 blocked", "0@60 unreached"]
  var plan = driveway(0, 7 * foot - inch / 2)
  expect legs(plan)[0..2] == ["0@0 flowing", "1@0 flowing"]
  plan.corners[0].y += 1
  plan.corners[1].y += 1
  expect legs(plan)[1] == "0@20 blocked"
}

test "a gate's opening isn't edge, but its ends are" {
  // A lane runs along the opening, with an island 4 feet in.
  var plan = lane_and_gate(0, 22, 40)
  plan.aisles = [lane(at(82, 0), at(118, 0), flow: :two_way)]
  plan.obstacles = [block(:island, at(90, 4), at(110, 8))]
  expect flowing_headings(plan) == 360

  // A lane comes in between the opening's end, at 120 feet, and an island that's in the opening.
  plan.aisles = [lane(at(118, each(-30, 0)), at(118, 50), flow: :two_way)]
  plan.obstacles = [block(:island, at(90, each(-20, 0)), at(113, 8))]
  expect flowing_headings(plan) == 360
  plan.obstacles[0].center.x += inch
  expect flowing_headings(plan) == 0
}

test "the way from a gate to its aisle is closed by a tight gap too" {
  var plan = lane_and_gate(0, 24, 8)
  plan.aisles = [lane(at(113, 0), at(113, 90), flow: :two_way)]
  plan.obstacles = [block(:pole, at(106, 7), at(108, 9))]
  expect flowing_headings(plan) == 360
  plan.obstacles[0].center.y -= inch
  expect flowing_headings(plan) == 0
}

test "something solid near the edge doesn't close a lane that isn't between the two" {
  var plan = lane_and_gate(0, 22, 24)
  plan.aisles.push(lane(at(100, 8), at(200, 8), flow: :two_way))
  plan.aisles.push(lane(at(100, 0), at(130, 0), flow: :two_way))
  plan.corners.insert(2, at(200, 7))
  plan.obstacles = [
    block(:pole, at(150, 2), at(152, 4)),         // One lane passes it on the far side,
    block(:building, at(180, 12), at(200, 40)),   // and ends in the nook beside this.
    block(:building, at(115, -20), at(125, -4)),  // The other has this outside the lot,
    block(:island, at(134, 0), at(140, 4)),       // and stops short of this.
  ]
  expect flowing_headings(plan) == 360
}

test "a building that's outside the lot leaves a gate open if the aisle's own way out is clear" {
  plan = Plan {
    ..lot(90, 60),
    gates: [gate(0, 18, :both)],
    obstacles: [block(:building, at(-20, 0), at(0, 26))],
    aisles: [lane(at(0, 30), at(90, 30), flow: :two_way)],
  }

  expect flowing_headings(plan) == 360
}

test "a gap beside a curve is as wide as its narrowest place, however finely that's traced" {
  (bulge, step) = (each(-1, 1), each(3, 12, 48))
  var plan = Plan { ..drive_through(), corners: [at(90, 60), at(0, 60), at(0, 27)] }
  for inches in -48..=48 by step {
    sag = bulge * inches.pow(2) / 200
    plan.corners.push(Point { x: 45 * foot + inches * inch, y: 27 * foot + sag })
  }

  plan.corners.push(at(90, 27))
  for edit it in plan.gates { it.near.y += 12 * foot }
  plan.obstacles = [block(:pole, at(44, 34), at(46, 36))]
  plan.obstacles[0].center.y += 2 * inch
  expect flowing_headings(plan) == 360
  plan.obstacles[0].center.y -= 3 * inch
  expect flowing_headings(plan) == 0
}
