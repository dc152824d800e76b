// Helpers for drawing a plan in a test. They all take feet.
import ./dimensions { Angle, Dimensions }
import ./lengths { foot, in_feet, inch }
import ./plan { Aisle, Flow, Gate, GateKind, Mark, Obstacle, ObstacleKind, Plan, Row, Spot }
import ./shapes { Quad }
import ./vectors { Point }

pub fn at(x: Int, y: Int) -> Spot { Point { x: x * foot, y: y * foot } }

pub fn lot(width: Int, depth: Int) -> Plan {
  Plan { corners: [at(0, 0), at(width, 0), at(width, depth), at(0, depth)] }
}

pub fn gate(x: Int, y: Int, kind: GateKind) -> Gate { Gate { near: at(x, y), kind } }

pub fn obstacle(kind: ObstacleKind, x: Int, y: Int, size: Int = 2) -> Obstacle {
  Obstacle { kind, center: at(x, y), width: size * foot, depth: size * foot }
}

pub fn block(kind: ObstacleKind, low: Spot, high: Spot) -> Obstacle {
  center = plan.spot_near((low.vec() + high.vec()) / 2.0)
  Obstacle { kind, center, width: high.x - low.x, depth: high.y - low.y }
}

// A 2-foot pole that's turned 45°, so that its top corner is 17 inches from its middle. That corner
// is a quarter inch into the track of a car whose center line is 30 feet down.
pub fn grazing_pole(x: Int) -> Obstacle {
  corner_y = 33 * foot + 6 * inch - inch / 4
  Obstacle {
    ..obstacle(:pole, x, 0),
    center: Point { x: x * foot, y: corner_y + 17 * inch },
    turn: 45,
  }
}

pub fn lane(from: Spot, to: Spot, flow: Flow = :forward) -> Aisle {
  Aisle { from, to, flow, rows: [Row { is_on: false }, Row { is_on: false }] }
}

// A lot of 90 by 60 feet, with one aisle from an entrance on the left to an exit on the right.
// Twenty straight stalls fill it exactly.
pub fn drive_through(angle: Angle = :straight, flow: Flow = :forward) -> Plan {
  Plan {
    ..lot(90, 60),
    gates: [gate(0, 30, :entrance), gate(90, 30, :exit)],
    aisles: [Aisle { from: at(0, 30), to: at(90, 30), angle, flow }],
  }
}

// The same lot, with a two-way aisle and just one gate, on the left.
pub fn dead_end() -> Plan {
  Plan { ..drive_through(flow: :two_way), gates: [gate(0, 30, :both)] }
}

// The drive-through lot with a foot to spare above and below, and a van stall, so that it has no
// checks.
pub fn sound_plan() -> Plan {
  var plan = Plan { ..drive_through(), corners: [at(0, -1), at(90, -1), at(90, 61), at(0, 61)] }
  plan.aisles[0].rows[1].marks[1] = Mark { kind: :van }
  plan
}

// Every stall counts here, at any angle and any heading.
pub fn roomy(angle: Angle, flow: Flow) -> Plan {
  Plan {
    corners: [at(-40, -9), at(130, -9), at(130, 69), at(-40, 69)],
    gates: [gate(-40, 30, :both), gate(130, 30, :both)],
    aisles: [
      Aisle { from: at(0, 30), to: at(90, 30), angle, flow },
      lane(at(-40, 30), at(0, 30), flow: :two_way),
      lane(at(90, 30), at(130, 30), flow: :two_way),
    ],
    dimensions: Dimensions { two_way_lane: 10 * foot },
  }
}

// Four rows of ten, of which the middle two are head to head.
pub fn head_to_head() -> Plan {
  Plan {
    ..lot(100, 122),
    gates: [gate(0, 31, :both), gate(0, 91, :both)],
    aisles: [31, 91].map(y => Aisle { from: at(1, y), to: at(96, y), flow: :two_way }),
  }
}

// Traffic goes up the left side, across the top and down the right side.
pub fn horseshoe() -> Plan {
  Plan {
    ..lot(200, 100),
    gates: [gate(20, 100, :entrance), gate(180, 100, :exit)],
    aisles: [
      lane(at(20, 100), at(20, 20)), lane(at(20, 20), at(180, 20)), lane(at(180, 20), at(180, 100)),
    ],
  }
}

// A two-way lane runs down the middle of the lot from `top`, and a gate is on the edge above it.
pub fn lane_and_gate(top: Int, lane_width: Int, gate_width: Int) -> Plan {
  var plan = lot(200, 100)
  plan.gates = [Gate { near: at(100, 0), width: gate_width * foot }]
  plan.aisles = [lane(at(100, top), at(100, 90), flow: :two_way)]
  plan.dimensions.two_way_lane = lane_width * foot
  plan
}

// The only way to the stalls is a lane, `lane_y` feet down, between the top edge and a building.
// `width` is how far apart those are, and isn't in feet.
pub fn driveway(lane_y: Int, width: Int) -> Plan {
  var plan = Plan {
    ..lot(150, 60),
    gates: [gate(0, 12, :both)],
    obstacles: [block(:building, Point { x: 20 * foot, y: width }, at(60, 60))],
    aisles: [
      lane(at(0, lane_y), at(72, lane_y), flow: :two_way),
      lane(at(72, lane_y), at(72, 30), flow: :two_way),
      Aisle { from: at(72, 30), to: at(150, 30), flow: :two_way },
    ],
  }

  plan.aisles[2].rows[1].marks[3] = Mark { kind: :van }
  plan
}

// A one-way 45° aisle runs from the only gate to the far side. It has a van stall.
pub fn angled_trap() -> Plan {
  var trap = Aisle { from: at(0, 26), to: at(150, 26), angle: :forty_five }
  trap.rows[1].marks[1] = Mark { kind: :van }
  Plan { ..lot(150, 52), gates: [gate(0, 26, :both)], aisles: [trap] }
}

// A van stall is pushed past the end of aisle 1, where the heads of row 2A are across its mouth.
pub fn boxed_in_van() -> Plan {
  var first = Row {}
  first.marks[9] = Mark { kind: :van, space_on: :driver }
  (second, no_row) = (Row { shift: u16(foot) }, Row { is_on: false })
  Plan {
    ..lot(160, 100),
    gates: [gate(0, 30, :both), gate(122, 100, :both)],
    aisles: [
      Aisle { from: at(0, 30), to: at(92, 30), flow: :two_way, rows: [first, no_row] },
      Aisle { from: at(122, 100), to: at(122, 18), flow: :two_way, rows: [second, no_row] },
    ],
  }
}

// The same plan, turned about the origin.
pub fn turned(take plan: Plan, degrees: Int) -> Plan {
  for edit corner in plan.corners { corner = turned_spot(corner, degrees) }
  for edit it in plan.gates { it.near = turned_spot(it.near, degrees) }
  for edit it in plan.obstacles {
    it.center = turned_spot(it.center, degrees)
    it.turn = (it.turn + degrees + 180).floor_mod(360) - 180
  }

  for edit it in plan.aisles {
    (it.from, it.to) = (turned_spot(it.from, degrees), turned_spot(it.to, degrees))
  }

  plan
}

fn turned_spot(spot: Spot, degrees: Int) -> Spot {
  forward = vectors.heading(F64(degrees))
  plan.spot_near(forward * F64(spot.x) + forward.turned_right() * F64(spot.y))
}

pub fn corners_of(shape: Quad) -> List<(F64, F64)> {
  shape.corners.map(corner => (in_feet(corner.x).round_to(1), in_feet(corner.y).round_to(1)))
}
