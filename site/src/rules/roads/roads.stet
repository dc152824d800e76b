// Turns the drawn aisles and gates into a network that a car can be routed through.
import ../clearance { car_width }
import ../lengths { foot }
import ../plan { Plan }
import ../routes { Link, Stop }
import ../shapes { Quad }
import ../vectors { Ruler }
import ./gates { Gates, Gateway, has_gate }
import ./ground { Ground }
import ./junctions { Junctions }
import ./legs { Leg, allows, is_true_to_the_plan, legs_of, links_along }

// `gateways` has one for each gate. `aprons` is the ground that a car crosses between a gate and an
// aisle, or between two aisles.
pub data Roads {
  legs: List<Leg>,
  links: List<Link>,
  entrances: List<Stop>,
  exits: List<Stop>,
  gateways: List<Gateway>,
  aprons: List<Quad>,
}

pub fn Roads.new(plan: Plan) -> Roads {
  claim every leg in result.legs { is_true_to_the_plan(leg, plan, Ground(plan).solids) }

  // Along an aisle, a car may go just where the arrows point and the way is open.
  claim every link in result.links {
    if link.from.aisle == link.to.aisle {
      any leg in result.legs { allows(leg, link) }
    }
  }

  claim every leg in result.legs {
    every link: Link {
      if allows(leg, link) { result.links.has(link) }
    }
  }

  // Nobody comes in by an exit, goes out by an entrance, or does either where there's no gate that
  // a car can pass.
  claim every stop in result.entrances { has_gate(stop, :entrance, plan, Ground(plan).solids) }
  claim every stop in result.exits { has_gate(stop, :exit, plan, Ground(plan).solids) }

  ground = Ground(plan)
  (gates, junctions) = (Gates(plan, ground), Junctions(plan, ground))
  joins = junctions.links.map(link => link.from) + gates.entrances + gates.exits
  legs = legs_of(plan, ground, joins)
  roads = Roads {
    links: junctions.links + links_along(legs),
    legs,
    entrances: gates.entrances,
    exits: gates.exits,
    gateways: gates.gateways,
    aprons: aprons_of(gates.ways_across + junctions.ways_across),
  }

  proof gates_hold_on_equal_ground(roads, plan, ground.solids, Ground(plan).solids)
  roads
}

// The prover doesn't see for itself that two equal lists give the same answer here.
proof fn gates_hold_on_equal_ground(roads: Roads, plan: Plan, solids: [Quad], same: [Quad]) {
  require identical(solids, same)
  require every stop in roads.entrances { has_gate(stop, :entrance, plan, solids) }
  require every stop in roads.exits { has_gate(stop, :exit, plan, solids) }
  claim every stop in roads.entrances { has_gate(stop, :entrance, plan, same) }
  claim every stop in roads.exits { has_gate(stop, :exit, plan, same) }
}

// A way across of over a foot is kept clear for a car's whole width.
fn aprons_of(ways_across: [Ruler]) -> List<Quad> {
  ways_across.filter(way => way.length > F64(foot)).map(way => shapes.strip(way, car_width))
}
