// Joins the gates to the aisles that they serve.
import ../clearance { car_width }
import ../lengths { foot, inch }
import ../plan { Gate, GateKind, Plan }
import ../routes { Stop }
import ../shapes { Quad }
import ../vectors { Ruler }
import ./ground { Ground, has_room_outside }
import ./stops { ends_and_edge_crossings, stop_near }

// An aisle's pavement may stop this far short of a gate, and still serve it.
const gate_reach = F64(2 * foot)

// Why no car can pass a gate, or else the stops that it joins.
pub type Gateway = too_narrow | blocked | open(List<Stop>)

// `gateways` has one for each gate, and `ways_across` run from gates to aisles.
internal data Gates {
  gateways: List<Gateway> = [],
  entrances: List<Stop> = [],
  exits: List<Stop> = [],
  ways_across: List<Ruler> = [],
}

internal fn Gates.new(plan: Plan, ground: Ground) -> Gates {
  proved require ground.outline == plan.outline()
  claim every stop in result.entrances { has_gate(stop, :entrance, plan, ground.solids) }
  claim every stop in result.exits { has_gate(stop, :exit, plan, ground.solids) }

  var gates = Gates {}
  for gate in plan.gates {
    invariant every stop in gates.entrances { has_gate(stop, :entrance, plan, ground.solids) }
    invariant every stop in gates.exits { has_gate(stop, :exit, plan, ground.solids) }

    opening = gate.opening(ground.outline) else break

    // The opening is cut short on a short side, so it's the typed width that has to fit a car.
    if gate.width < car_width {
      gates.gateways.push(:too_narrow)
      continue
    }

    stops = join_gate(opening, plan, ground, edit gates.ways_across)
    proof served_stops_pass_through(stops, gate, opening, plan, ground.solids)
    prove every stop in stops {
      if gate.kind.lets_in { has_gate(stop, :entrance, plan, ground.solids) }
    }

    prove every stop in stops {
      if gate.kind.lets_out { has_gate(stop, :exit, plan, ground.solids) }
    }

    if gate.kind.lets_in { gates.entrances.extend(stops) }
    if gate.kind.lets_out { gates.exits.extend(stops) }
    is_clear = not stops.is_empty() or ground.is_clear_outside(opening, opening.middle())
    gates.gateways.push(if is_clear { :open(stops) } else { :blocked })
  }

  gates
}

// A gate joins each aisle that runs through it, ends at it or passes right beside its middle, if
// the ground is clear outside that place.
fn join_gate(
  opening: Ruler,
  plan: Plan,
  ground: Ground,
  edit ways_across: List<Ruler>,
) -> List<Stop> {
  proved require ground.outline == plan.outline()
  claim every stop in result { is_served(stop, opening, plan, ground.solids) }

  is_middle_clear = ground.is_clear_outside(opening, opening.middle())
  var stops = List<Stop>()
  for index, aisle in plan.aisles {
    invariant every stop in stops { is_served(stop, opening, plan, ground.solids) }

    for place in ends_and_edge_crossings(aisle, ground.outline) {
      invariant every stop in stops { is_served(stop, opening, plan, ground.solids) }

      if opening.distance_to(place) <= F64(inch) and ground.is_clear_outside(opening, place) {
        stops.push(stop_near(aisle, index, place))
      }
    }

    reach = F64(aisle.width(plan.dimensions)) / 2.0 + gate_reach
    if is_middle_clear and ground.way_across(opening.middle(), aisle.ruler(), reach) is some(way) {
      stops.push(stop_near(aisle, index, opening.middle()))
      ways_across.push(way)
    }
  }

  stops
}

internal spec fn has_gate(stop: Stop, kind: GateKind, plan: Plan, solids: [Quad]) -> Bool {
  opaque

  any gate in plan.gates {
    (gate.kind == kind or gate.kind == :both) and passes_through(stop, gate, plan, solids)
  }
}

spec fn passes_through(stop: Stop, gate: Gate, plan: Plan, solids: [Quad]) -> Bool {
  opaque

  gate.width >= 7 * foot
    and gate.opening(plan.outline()) is some(opening)
    and is_served(stop, opening, plan, solids)
}

// In the loop over the gates, the prover is slow to find this for itself.
proof fn served_stops_pass_through(
  stops: [Stop],
  gate: Gate,
  opening: Ruler,
  plan: Plan,
  solids: [Quad],
) {
  require gate.width >= 7 * foot and identical(gate.opening(plan.outline()), some(opening))
  require every stop in stops { is_served(stop, opening, plan, solids) }
  claim every stop in stops { passes_through(stop, gate, plan, solids) }
}

// Either the stop's aisle ends or crosses the edge there, within an inch of the gate's opening, or
// it passes the gate's middle there, with no more than 2 feet between that and its pavement. Either
// way, the ground is clear outside the place where a car crosses the edge.
spec fn is_served(stop: Stop, opening: Ruler, plan: Plan, solids: [Quad]) -> Bool {
  opaque

  aisle = plan.aisles.get(stop.aisle) else return false
  runs_through = any place in ends_and_edge_crossings(aisle, plan.outline()) {
    opening.distance_to(place) <= F64(inch)
      and stop == stop_near(aisle, stop.aisle, place)
      and has_room_outside(opening, place, plan.outline(), solids)
  }

  gap = Ruler(opening.middle(), aisle.ruler().nearest(opening.middle())).length
  is_too_far = gap > F64(aisle.width(plan.dimensions)) / 2.0 + F64(2 * foot)
  passes_by = not is_too_far and stop == stop_near(aisle, stop.aisle, opening.middle())
  runs_through
    or (passes_by and has_room_outside(opening, opening.middle(), plan.outline(), solids))
}
