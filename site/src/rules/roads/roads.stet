// Turns the drawn aisles and gates into a network that a car can be routed through.
import ../clearance { car_width }
import ../lengths { foot }
import ./gates { Gates, Gateway, has_gate }
import ./ground { Ground, Surface, fits_a_car, hair }
import ../plan { Aisle, Flow, Plan }
import ../routes { Link, Stop }
import ../shapes { Quad }
import ../vectors { Ruler }
import ./junctions { Junctions }
import ./stops { ends_and_edge_crossings, stop_near }

// The stretch of an aisle between two stops that are next to each other.
pub data Leg { from: Stop, to: Stop, flow: Flow, surface: Surface }

// The ends by which a car comes into a leg, and goes out of it. Either would do for a two-way leg.
pub fn Leg.entry(self) -> Stop {
  // A way in and a way out only make a trip if the arrows lead from the one to the other.
  claim if @surface == :open { allows(self, Link { from: result, to: @outlet() }) }

  if @flow == :backward { @to } else { @from }
}

pub fn Leg.outlet(self) -> Stop {
  if @flow == :backward { @from } else { @to }
}

// Rounding leaves legs of a hair's length beside a junction.
pub fn Leg.is_sliver(self) -> Bool { @to.along - @from.along <= hair }

// `gateways` has one for each gate. `aprons` is the ground that a car crosses between a gate and an
// aisle, or between two aisles.
pub data Roads {
  legs: List<Leg>,
  links: List<Link>,
  entrances: List<Stop>,
  exits: List<Stop>,
  gateways: List<Gateway>,
  aprons: List<Quad>,
}

pub fn Roads.new(plan: Plan) -> Roads {
  claim every leg in result.legs { is_true_to_the_plan(leg, plan, Ground(plan).solids) }

  // Along an aisle, a car may go just where the arrows point and the way is open.
  claim every link in result.links {
    if link.from.aisle == link.to.aisle {
      any leg in result.legs { allows(leg, link) }
    }
  }

  claim every leg in result.legs {
    every link: Link {
      if allows(leg, link) { result.links.has(link) }
    }
  }

  // Nobody comes in by an exit, goes out by an entrance, or does either where there's no gate that
  // a car can pass.
  claim every stop in result.entrances { has_gate(stop, :entrance, plan, Ground(plan).solids) }
  claim every stop in result.exits { has_gate(stop, :exit, plan, Ground(plan).solids) }

  ground = Ground(plan)
  (gates, junctions) = (Gates(plan, ground), Junctions(plan, ground))
  joins = junctions.links.map(link => link.from) + gates.entrances + gates.exits
  legs = legs_of(plan, ground, joins)
  roads = Roads {
    links: junctions.links + links_along(legs),
    legs,
    entrances: gates.entrances,
    exits: gates.exits,
    gateways: gates.gateways,
    aprons: aprons_of(gates.ways_across + junctions.ways_across),
  }

  proof gates_hold_on_equal_ground(roads, plan, ground.solids, Ground(plan).solids)
  roads
}

// The prover doesn't see for itself that two equal lists give the same answer here.
proof fn gates_hold_on_equal_ground(roads: Roads, plan: Plan, solids: [Quad], same: [Quad]) {
  require identical(solids, same)
  require every stop in roads.entrances { has_gate(stop, :entrance, plan, solids) }
  require every stop in roads.exits { has_gate(stop, :exit, plan, solids) }
  claim every stop in roads.entrances { has_gate(stop, :entrance, plan, same) }
  claim every stop in roads.exits { has_gate(stop, :exit, plan, same) }
}

// A way across of over a foot is kept clear for a car's whole width.
fn aprons_of(ways_across: [Ruler]) -> List<Quad> {
  ways_across.filter(way => way.length > F64(foot)).map(way => shapes.strip(way, car_width))
}

// The leg is part of one aisle, has that aisle's arrows, and is only open if a car fits down it.
spec fn is_true_to_the_plan(leg: Leg, plan: Plan, solids: [Quad]) -> Bool {
  opaque

  aisle = plan.aisles.get(leg.from.aisle) else return false
  path = Ruler(aisle.ruler().at(F64(leg.from.along)), aisle.ruler().at(F64(leg.to.along)))
  leg.to.aisle == leg.from.aisle
    and leg.from.along <= leg.to.along
    and leg.flow == aisle.flow
    and if leg.surface == :open { fits_a_car(path, solids) }
}

// A sliver isn't worth a warning unless it's blocked. Nor is it then, if it cuts nothing off and is
// only where the aisle touches a wall at its end or at a gate, or is leaving the lot.
pub fn Roads.is_worth_a_warning(self, leg: Leg, plan: Plan) -> Bool {
  if not leg.is_sliver() { return true }
  if leg.surface != :blocked { return false }
  if @would_be_cut_off(leg.from, leg.to) or @would_be_cut_off(leg.to, leg.from) { return true }
  (index, aisle) = (leg.from.aisle, plan.aisles[leg.from.aisle])
  ends = ends_and_edge_crossings(aisle, plan.outline()).map(it => stop_near(aisle, index, it))
    + @legs.filter(it => it.surface == :outside).flat_map(it => [it.from, it.to])
    + @entrances
    + @exits
  not (ends.has(leg.from) and ends.has(leg.to))
}

// Whether a road at one stop needs the other, for a road or a gate that's there.
fn Roads.would_be_cut_off(self, here: Stop, there: Stop) -> Bool {
  @has_road_at(here) and (@has_road_at(there) or (@has_gate_at(there) and not @has_gate_at(here)))
}

fn Roads.has_road_at(self, stop: Stop) -> Bool {
  @links.any(it => it.from == stop or it.to == stop)
}

fn Roads.has_gate_at(self, stop: Stop) -> Bool { @entrances.has(stop) or @exits.has(stop) }

fn legs_of(plan: Plan, ground: Ground, junctions: [Stop]) -> List<Leg> {
  claim every leg in result { is_true_to_the_plan(leg, plan, ground.solids) }

  var legs = List<Leg>()
  for index, aisle in plan.aisles {
    invariant every leg in legs { is_true_to_the_plan(leg, plan, ground.solids) }

    (ruler, stops) = (aisle.ruler(), stops_along(aisle, index, ground, junctions))
    for i in 1..stops.size {
      (from, to) = (stops[i - 1], stops[i])
      path = Ruler(ruler.at(F64(from.along)), ruler.at(F64(to.along)))
      legs.push(Leg { from, to, flow: aisle.flow, surface: ground.surface(path) })
    }
  }

  legs
}

// An aisle is also cut at the lot's edge and round what blocks it, so only that stretch is closed.
fn stops_along(aisle: Aisle, index: Size, ground: Ground, junctions: [Stop]) -> List<Stop> {
  claim every stop in result { stop.aisle == index }
  claim every i in 1..result.size { result[i - 1].along <= result[i].along }

  places = ground.cuts(aisle)
  stops = places.map(it => stop_near(aisle, index, it)) + junctions.filter(it => it.aisle == index)
  Set.of(stops).keys().sorted_by(stop => stop.along)
}

spec fn allows(leg: Leg, link: Link) -> Bool {
  is_forward = link.from == leg.from and link.to == leg.to
  is_backward = link.from == leg.to and link.to == leg.from
  leg.surface == :open and match leg.flow {
    :forward => is_forward
    :backward => is_backward
    :two_way => is_forward or is_backward
  }
}

fn links_along(legs: [Leg]) -> List<Link> {
  // Nobody is sent against an arrow, or down a stretch that's closed.
  claim every link in result {
    any leg in legs { allows(leg, link) }
  }

  claim every leg in legs {
    every link: Link {
      if allows(leg, link) { result.has(link) }
    }
  }

  var links = List<Link>()
  for leg in legs {
    if leg.surface != :open { continue }
    if leg.flow != :backward { links.push(Link { from: leg.from, to: leg.to }) }
    if leg.flow != :forward { links.push(Link { from: leg.to, to: leg.from }) }
  }

  links
}
