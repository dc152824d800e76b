// Decides which legs are worth a warning if traffic doesn't flow down them. Only a sliver can be
// let off, and each clause here gives a plan that needs it.
import ../plan { Plan }
import ../routes { Stop }
import ./legs { Leg }
import ./roads { Roads }
import ./stops { ends_and_edge_crossings, stop_near }

pub fn is_worth_a_warning(leg: Leg, network: Roads, plan: Plan) -> Bool {
  if not leg.is_sliver() { return true }

  // A one-way aisle that runs 2 inches past its exit isn't a trap.
  if leg.surface != :blocked { return false }

  // A pole's corner that's a quarter inch into a car's track closes only a sliver, and is named.
  if not is_at_an_end(leg, network, plan) { return true }

  // An aisle may end against a wall, so one at an end is named only for what it cuts off.
  parts_two_roads(leg, network)
    or parts_road_from_gate(leg.from, leg.to, network)
    or parts_road_from_gate(leg.to, leg.from, network)
}

// Both of its stops are where the way along the aisle begins or ends.
fn is_at_an_end(sliver: Leg, network: Roads, plan: Plan) -> Bool {
  (index, aisle) = (sliver.from.aisle, plan.aisles[sliver.from.aisle])

  // The aisle ends against a wall that's built along the edge.
  own = ends_and_edge_crossings(aisle, plan.outline()).map(it => stop_near(aisle, index, it))

  // It grazes a pole out in the street, where a sliver is too short to be found outside.
  street = network.legs.filter(it => it.surface == :outside).flat_map(it => [it.from, it.to])

  // It grazes an island just outside a gate, whose stop is a hair from the aisle's end.
  gates = network.entrances + network.exits

  ends = own + street + gates
  ends.has(sliver.from) and ends.has(sliver.to)
}

// A pole grazes an aisle's last inch, which leads to another aisle.
fn parts_two_roads(sliver: Leg, network: Roads) -> Bool {
  has_road_at(sliver.from, network) and has_road_at(sliver.to, network)
}

// A pole grazes an aisle's last inch, which leads to a gate. One gate can join two stops that are
// a hair apart, so nothing is cut off if the road has a gate on its own side too.
fn parts_road_from_gate(road: Stop, gate: Stop, network: Roads) -> Bool {
  has_road_at(road, network) and has_gate_at(gate, network) and not has_gate_at(road, network)
}

fn has_road_at(stop: Stop, network: Roads) -> Bool {
  network.links.any(it => it.from == stop or it.to == stop)
}

fn has_gate_at(stop: Stop, network: Roads) -> Bool {
  network.entrances.has(stop) or network.exits.has(stop)
}
