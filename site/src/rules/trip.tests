import ./dimensions { Angle }
import ./lengths { inch }
import ./plan { Aisle, Flow, GateKind, Obstacle, ObstacleKind, Spot, Turn }
import ./shapes
import ./sketch { at, drive_through, gate, obstacle, turned }
import ./survey { Survey }

fn trip_to_first_stall(plan: Plan) -> Trip? { trip_to(packing.pack(plan)[0], plan, Traffic(plan)) }

test "a car leaves a two-way dead end by the way it came, after backing out of its stall" {
  plan = Plan { ..drive_through(flow: :two_way), gates: [gate(90, 30, :both)] }
  trip = trip_to_first_stall(plan) else panic("there's a way in")
  expect trip.length() == 2.0 * (85.5 + 21.0) * F64(foot)
  expect trip.car_at(F64(112 * foot)).facing.y == -1.0
  expect trip.car_at(trip.length()).at.point() == at(90, 30)
}

test "there's no trip to a stall with no way in" {
  expect trip_to_first_stall(drive_through(flow: :backward)) is none
}

// Places are 15 feet apart, so that aisles often meet each other, the gates and the obstacles.
type GridStep = Int where 0 <= it <= 8
type GridPlace = (GridStep, GridStep)

data AnyLot {
  aisles: [(GridPlace, GridPlace, Flow, Angle); 4],
  gates: [(GridPlace, GateKind); 2],
  obstacles: [(GridPlace, ObstacleKind, Turn); 2],
  degrees: u16,
}

fn spot(place: GridPlace) -> Spot { at(15 * place.0, 15 * place.1) }

// The lot has a notch in its top, and a driveway on its left that the rest may join.
fn AnyLot.plan(self) -> Plan {
  var plan = Plan {
    corners: [at(0, 0), at(50, 0), at(55, 40), at(70, 0), at(120, 0), at(120, 120), at(0, 120)],
    gates: [gate(0, 60, :both)],
    aisles: [Aisle { from: at(0, 60), to: at(60, 60) }],
  }

  for (from, to, flow, angle) in @aisles {
    plan.aisles.push(Aisle { from: spot(from), to: spot(to), flow, angle })
  }

  for ((x, y), kind) in @gates { plan.gates.push(gate(15 * x, 15 * y, kind)) }
  for ((x, y), kind, turn) in @obstacles {
    plan.obstacles.push(Obstacle { ..obstacle(kind, 15 * x, 15 * y, size: 6), turn })
  }

  turned(plan, @degrees)
}

// The widest aisle is 24 feet, so a gate reaches 14.
fn is_at_a_gate(place: Vec, kind: GateKind, plan: Plan) -> Bool {
  gates = plan.gates.filter(it => it.kind == kind or it.kind == :both)
  openings = gates.filter_map(it => it.opening(plan.outline()))
  openings.any(it => (it.middle() - place).length() <= F64(14 * foot + inch))
}

fn is_drivable(place: Vec, plan: Plan) -> Bool {
  outline = plan.outline()
  is_on_the_edge = outline.any(edge => edge.ruler().distance_to(place) <= F64(2 * inch))
  (is_on_the_edge or shapes.encloses(outline, place.point()))
    and plan.obstacles.all(
      it => it.kind is :drain | :fire_lane | :hatched_area or not it.shape().has(place.point())
    )
}

test "in any lot, a car gets from a gate to each stall that counts and out again, hitting nothing" (
  lot: AnyLot,
) {
  plan = lot.plan()
  found = Survey(plan)
  for stall in found.counted {
    trip = trip_to(stall, plan, found.traffic) else panic("the stall has no way in")
    expect is_at_a_gate(trip.way_in[0], :entrance, plan)
    expect trip.way_out.last() is some(end) and is_at_a_gate(end, :exit, plan)
    for feet in 0..vectors.rounded(trip.length()) / foot by 2 {
      expect is_drivable(trip.car_at(F64(feet * foot)).at, plan)
    }
  }
}
