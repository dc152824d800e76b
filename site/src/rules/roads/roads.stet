// Turns the drawn aisles and gates into a network that a car can be routed through.
import ../clearance { car_width }
import ../lengths { foot, inch }
import ./ground { Ground, Surface, fits_a_car, hair, has_room_outside }
import ../plan { Aisle, Flow, Gate, GateKind, Plan }
import ../routes { Link, Stop }
import ../shapes { Quad }
import ../vectors { Ruler, Vec }
import ./stops { ends_and_edge_crossings, stop_near }

// An aisle's pavement may stop this far short of a gate, and still serve it.
const gate_slack = F64(2 * foot)

// The stretch of an aisle between two stops that are next to each other.
pub data Leg { from: Stop, to: Stop, flow: Flow, surface: Surface }

// The ends by which a car comes into a leg, and goes out of it. Either would do for a two-way leg.
pub fn Leg.entry(self) -> Stop {
  // A way in and a way out only make a trip if the arrows lead from the one to the other.
  claim if @surface == :open { allows(self, Link { from: result, to: @outlet() }) }

  if @flow == :backward { @to } else { @from }
}

pub fn Leg.outlet(self) -> Stop {
  if @flow == :backward { @from } else { @to }
}

// Rounding leaves legs of a hair's length beside a junction.
pub fn Leg.is_sliver(self) -> Bool { @to.along - @from.along <= hair }

// Why no car can pass a gate, or else the stops that it joins.
pub type Gateway = too_narrow | blocked | open(List<Stop>)

fn Gateway.stops(self) -> List<Stop> {
  if self is :open(stops) { stops } else { [] }
}

// `gateways` has one for each gate. `aprons` is the ground that a car crosses between a gate and an
// aisle, or between two aisles.
pub data Roads {
  legs: List<Leg>,
  links: List<Link>,
  entrances: List<Stop>,
  exits: List<Stop>,
  gateways: List<Gateway>,
  aprons: List<Quad>,
}

pub fn Roads.new(plan: Plan) -> Roads {
  claim every leg in result.legs { is_true_to_the_plan(leg, plan, Ground(plan).solids) }

  // Along an aisle, a car may go just where the arrows point and the way is open.
  claim every link in result.links {
    if link.from.aisle == link.to.aisle {
      any leg in result.legs { allows(leg, link) }
    }
  }

  claim every leg in result.legs {
    every link: Link {
      if allows(leg, link) { result.links.has(link) }
    }
  }

  // Nobody comes in by an exit, goes out by an entrance, or does either where there's no gate that
  // a car can pass.
  claim every stop in result.entrances { has_gate(stop, :entrance, plan, Ground(plan).solids) }
  claim every stop in result.exits { has_gate(stop, :exit, plan, Ground(plan).solids) }

  ground = Ground(plan)
  var roads = Roads { legs: [], links: [], entrances: [], exits: [], gateways: [], aprons: [] }
  roads.join_gates(plan, ground)
  roads.join_aisles(plan, ground)
  junctions = roads.links.map(link => link.from) + roads.gateways.flat_map(it => it.stops())
  roads.legs = legs_of(plan, ground, junctions)
  roads.links.append(links_along(roads.legs))
  proof gates_hold_on_equal_ground(roads, plan, ground.solids, Ground(plan).solids)
  roads
}

// The prover doesn't see for itself that two equal lists give the same answer here.
proof fn gates_hold_on_equal_ground(roads: Roads, plan: Plan, solids: [Quad], same: [Quad]) {
  require identical(solids, same)
  require every stop in roads.entrances { has_gate(stop, :entrance, plan, solids) }
  require every stop in roads.exits { has_gate(stop, :exit, plan, solids) }
  claim every stop in roads.entrances { has_gate(stop, :entrance, plan, same) }
  claim every stop in roads.exits { has_gate(stop, :exit, plan, same) }
}

// The leg is part of one aisle, has that aisle's arrows, and is only open if a car fits down it.
spec fn is_true_to_the_plan(leg: Leg, plan: Plan, solids: [Quad]) -> Bool {
  opaque

  aisle = plan.aisles.get(leg.from.aisle) else return false
  path = Ruler(aisle.ruler().at(F64(leg.from.along)), aisle.ruler().at(F64(leg.to.along)))
  leg.to.aisle == leg.from.aisle
    and leg.from.along <= leg.to.along
    and leg.flow == aisle.flow
    and if leg.surface == :open { fits_a_car(path, solids) }
}

spec fn has_gate(stop: Stop, kind: GateKind, plan: Plan, solids: [Quad]) -> Bool {
  opaque

  any gate in plan.gates {
    (gate.kind == kind or gate.kind == :both) and passes_through(stop, gate, plan, solids)
  }
}

spec fn passes_through(stop: Stop, gate: Gate, plan: Plan, solids: [Quad]) -> Bool {
  opaque

  gate.width >= 7 * foot
    and gate.opening(plan.outline()) is some(opening)
    and is_served(stop, opening, plan, solids)
}

// Either the stop's aisle ends or crosses the edge there, within an inch of the gate's opening, or
// it passes the gate's middle there, with no more than 2 feet between that and its pavement. Either
// way, the ground is clear outside the place where a car crosses the edge.
spec fn is_served(stop: Stop, opening: Ruler, plan: Plan, solids: [Quad]) -> Bool {
  opaque

  aisle = plan.aisles.get(stop.aisle) else return false
  runs_through = any place in ends_and_edge_crossings(aisle, plan.outline()) {
    opening.distance_to(place) <= F64(inch)
      and stop == stop_near(aisle, stop.aisle, place)
      and has_room_outside(opening, place, plan.outline(), solids)
  }

  gap = Ruler(opening.middle(), aisle.ruler().nearest(opening.middle())).length
  is_too_far = gap > F64(aisle.width(plan.dimensions)) / 2.0 + F64(2 * foot)
  passes_by = not is_too_far and stop == stop_near(aisle, stop.aisle, opening.middle())
  runs_through
    or (passes_by and has_room_outside(opening, opening.middle(), plan.outline(), solids))
}

// A sliver isn't worth a warning unless it's blocked. Nor is it then, if it cuts nothing off and is
// only where the aisle touches a wall at its end or at a gate, or is leaving the lot.
pub fn Roads.is_worth_a_warning(self, leg: Leg, plan: Plan) -> Bool {
  if not leg.is_sliver() { return true }
  if leg.surface != :blocked { return false }
  if @would_be_cut_off(leg.from, leg.to) or @would_be_cut_off(leg.to, leg.from) { return true }
  (index, aisle) = (leg.from.aisle, plan.aisles[leg.from.aisle])
  ends = ends_and_edge_crossings(aisle, plan.outline()).map(it => stop_near(aisle, index, it))
    + @legs.filter(it => it.surface == :outside).flat_map(it => [it.from, it.to])
    + @entrances
    + @exits
  not (ends.has(leg.from) and ends.has(leg.to))
}

// Whether a road at one stop needs the other, for a road or a gate that's there.
fn Roads.would_be_cut_off(self, here: Stop, there: Stop) -> Bool {
  @has_road_at(here) and (@has_road_at(there) or (@has_gate_at(there) and not @has_gate_at(here)))
}

fn Roads.has_road_at(self, stop: Stop) -> Bool {
  @links.any(it => it.from == stop or it.to == stop)
}

fn Roads.has_gate_at(self, stop: Stop) -> Bool { @entrances.has(stop) or @exits.has(stop) }

// Returns whether a car can cross from `place` to the aisle, and if so keeps that ground for it.
fn Roads.lay_apron(edit self, ground: Ground, place: Vec, aisle: Aisle, reach: F64) -> Bool {
  claim identical(self, Roads { ..old self, aprons: @aprons })

  path = Ruler(place, aisle.ruler().nearest(place))
  if path.length > reach { return false }
  if path.length > F64(hair) and ground.surface(path) != :open { return false }
  if path.length > F64(foot) { @aprons.push(shapes.strip(path, car_width)) }
  true
}

fn Roads.join_gates(edit self, plan: Plan, ground: Ground) {
  proved require ground.outline == plan.outline()
  claim every stop in @entrances {
    (old @entrances).has(stop) or has_gate(stop, :entrance, plan, ground.solids)
  }

  claim every stop in @exits {
    (old @exits).has(stop) or has_gate(stop, :exit, plan, ground.solids)
  }

  claim @legs == old @legs and @links == old @links

  for gate in plan.gates {
    opening = gate.opening(ground.outline) else return

    // The opening is cut short on a short side, so it's the typed width that has to fit a car.
    if gate.width < car_width {
      @gateways.push(:too_narrow)
      continue
    }

    stops = @join_gate(opening, plan, ground)
    prove identical(gate.opening(plan.outline()), some(opening))
    prove every stop in stops { passes_through(stop, gate, plan, ground.solids) }
    prove every stop in stops {
      if gate.kind.lets_in { has_gate(stop, :entrance, plan, ground.solids) }
    }

    prove every stop in stops {
      if gate.kind.lets_out { has_gate(stop, :exit, plan, ground.solids) }
    }

    if gate.kind.lets_in { @entrances.extend(stops) }
    if gate.kind.lets_out { @exits.extend(stops) }
    is_clear = not stops.is_empty() or ground.is_clear_outside(opening, opening.middle())
    @gateways.push(if is_clear { :open(stops) } else { :blocked })
  }
}

// A gate joins each aisle that runs through it, ends at it or passes right beside its middle, if
// the ground is clear outside that place.
fn Roads.join_gate(edit self, opening: Ruler, plan: Plan, ground: Ground) -> List<Stop> {
  proved require ground.outline == plan.outline()
  claim every stop in result { is_served(stop, opening, plan, ground.solids) }
  claim identical(self, Roads { ..old self, aprons: @aprons })

  is_middle_clear = ground.is_clear_outside(opening, opening.middle())
  var stops = List<Stop>()
  for index, aisle in plan.aisles {
    invariant every stop in stops { is_served(stop, opening, plan, ground.solids) }

    for place in ends_and_edge_crossings(aisle, ground.outline) {
      invariant every stop in stops { is_served(stop, opening, plan, ground.solids) }

      if opening.distance_to(place) <= F64(inch) and ground.is_clear_outside(opening, place) {
        stops.push(stop_near(aisle, index, place))
      }
    }

    reach = F64(aisle.width(plan.dimensions)) / 2.0 + gate_slack
    if is_middle_clear and @lay_apron(ground, opening.middle(), aisle, reach) {
      stops.push(stop_near(aisle, index, opening.middle()))
    }
  }

  stops
}

fn Roads.join_aisles(edit self, plan: Plan, ground: Ground) {
  claim identical(self, Roads { ..old self, links: @links, aprons: @aprons })
  claim every link in @links { (old @links).has(link) or link.from.aisle != link.to.aisle }

  for first in 0..plan.aisles.size {
    for second in 0..plan.aisles.size {
      if first != second { @join_pair(plan, ground, first, second) }
    }
  }
}

// Two aisles join where their center lines cross, and where one ends on the other's pavement.
fn Roads.join_pair(edit self, plan: Plan, ground: Ground, first: Size, second: Size) {
  require first != second
  claim identical(self, Roads { ..old self, links: @links, aprons: @aprons })
  claim every link in @links { (old @links).has(link) or link.from.aisle != link.to.aisle }

  (aisle, other) = (plan.aisles[first], plan.aisles[second])
  var places = List<Vec>()
  if aisle.ruler().crossing(other.ruler()) is some(place) { places.push(place) }
  for end in [aisle.from.vec(), aisle.to.vec()] {
    if @lay_apron(ground, end, other, F64(other.width(plan.dimensions)) / 2.0) { places.push(end) }
  }

  for place in places {
    (here, there) = (stop_near(aisle, first, place), stop_near(other, second, place))
    @links.extend([Link { from: here, to: there }, Link { from: there, to: here }])
  }
}

fn legs_of(plan: Plan, ground: Ground, junctions: [Stop]) -> List<Leg> {
  claim every leg in result { is_true_to_the_plan(leg, plan, ground.solids) }

  var legs = List<Leg>()
  for index, aisle in plan.aisles {
    invariant every leg in legs { is_true_to_the_plan(leg, plan, ground.solids) }

    (ruler, stops) = (aisle.ruler(), stops_along(aisle, index, ground, junctions))
    for i in 1..stops.size {
      (from, to) = (stops[i - 1], stops[i])
      path = Ruler(ruler.at(F64(from.along)), ruler.at(F64(to.along)))
      legs.push(Leg { from, to, flow: aisle.flow, surface: ground.surface(path) })
    }
  }

  legs
}

// An aisle is also cut at the lot's edge and round what blocks it, so only that stretch is closed.
fn stops_along(aisle: Aisle, index: Size, ground: Ground, junctions: [Stop]) -> List<Stop> {
  claim every stop in result { stop.aisle == index }
  claim every i in 1..result.size { result[i - 1].along <= result[i].along }

  places = ground.cuts(aisle)
  stops = places.map(it => stop_near(aisle, index, it)) + junctions.filter(it => it.aisle == index)
  Set.of(stops).keys().sorted_by(stop => stop.along)
}

spec fn allows(leg: Leg, link: Link) -> Bool {
  is_forward = link.from == leg.from and link.to == leg.to
  is_backward = link.from == leg.to and link.to == leg.from
  leg.surface == :open and match leg.flow {
    :forward => is_forward
    :backward => is_backward
    :two_way => is_forward or is_backward
  }
}

fn links_along(legs: [Leg]) -> List<Link> {
  // Nobody is sent against an arrow, or down a stretch that's closed.
  claim every link in result {
    any leg in legs { allows(leg, link) }
  }

  claim every leg in legs {
    every link: Link {
      if allows(leg, link) { result.has(link) }
    }
  }

  var links = List<Link>()
  for leg in legs {
    if leg.surface != :open { continue }
    if leg.flow != :backward { links.push(Link { from: leg.from, to: leg.to }) }
    if leg.flow != :forward { links.push(Link { from: leg.to, to: leg.from }) }
  }

  links
}
