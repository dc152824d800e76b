// Turns the drawn aisles and gates into a network that a car can be routed through.
import ./clearance { car_width }
import ./leeway { touch }
import ./lengths { foot, inch }
import ./narrows { Narrows }
import ./pinches { pinches_of }
import ./plan { Aisle, Flow, Gate, GateKind, Plan, outward }
import ./routes { Link, Stop }
import ./shapes { Quad, Segment, can_be_fenced_apart }
import ./vectors { Ruler, Vec, rounded }

// A center line is taken to be this wide, so that it has a shape.
const line_width = inch

// An aisle's pavement may stop this far short of a gate, and still serve it.
const gate_slack = F64(2 * foot)

// A path this short may be there only because of rounding.
const hair = 2 * inch

pub type Surface = open | blocked | outside

// The stretch of an aisle between two stops that are next to each other.
pub data Leg { from: Stop, to: Stop, flow: Flow, surface: Surface }

// The ends by which a car comes into a leg, and goes out of it. Either would do for a two-way leg.
pub fn Leg.entry(self) -> Stop {
  // A way in and a way out only make a trip if the arrows lead from the one to the other.
  claim if @surface == :open { allows(self, Link { from: result, to: @outlet() }) }

  if @flow == :backward { @to } else { @from }
}

pub fn Leg.outlet(self) -> Stop {
  if @flow == :backward { @from } else { @to }
}

// Rounding leaves legs of a hair's length beside a junction.
pub fn Leg.is_sliver(self) -> Bool { @to.along - @from.along <= hair }

// Why no car can pass a gate, or else the stops that it joins.
pub type Gateway = too_narrow | blocked | open(List<Stop>)

fn Gateway.stops(self) -> List<Stop> {
  if self is :open(stops) { stops } else { [] }
}

// `gateways` has one for each gate. `aprons` is the ground that a car crosses between a gate and an
// aisle, or between two aisles.
pub data Roads {
  legs: List<Leg>,
  links: List<Link>,
  entrances: List<Stop>,
  exits: List<Stop>,
  gateways: List<Gateway>,
  aprons: List<Quad>,
}

pub data Ground {
  outline: List<Segment>,
  solids: List<Quad>,
  narrows: Narrows,
  pinches: List<Quad>,
}

pub fn Ground.new(plan: Plan) -> Ground {
  claim every obstacle in plan.obstacles {
    if obstacle.kind is :pole | :island | :building { result.solids.has(obstacle.shape()) }
  }

  solids = plan.solids()
  Ground {
    outline: plan.outline(),
    solids,
    narrows: Narrows(plan.outline()),
    pinches: pinches_of(plan, solids),
  }
}

// A path often ends right on the lot's edge, so up to an inch at each end is let off. What's judged
// is always at least an inch long.
fn Ground.surface(self, path: Ruler) -> Surface {
  claim if result == :open { fits_a_car(path, @solids) }

  inner = path.trimmed(min(F64(inch), (path.length - F64(inch)) / 2.0))
  is_inside = path.length <= F64(hair)
    or shapes.holds(@outline, inner)
    or @outline.any(edge => runs_along(path, edge))
  if not is_inside { return :outside }
  if not @narrows.met_by(path).is_empty() { return :blocked }
  center_line = shapes.strip(inner, line_width)
  if not @pinches.all(pinch => pinch.misses(center_line)) { return :blocked }
  track = shapes.strip(inner, car_width)
  if @solids.all(solid => solid.misses(track)) { :open } else { :blocked }
}

// Whether a car has room just outside this place in a gate. As in an aisle, what's no more than
// half an inch onto that ground only touches it.
fn Ground.is_clear_outside(self, opening: Ruler, place: Vec) -> Bool {
  claim if result { has_room_outside(opening, place, @outline, @solids) }

  (sill, out) = (opening.at(opening.along(place)), outward(opening, @outline))
  way = Ruler(sill + out * F64(touch), sill + out * F64(car_width - touch))
  square = shapes.strip(way, car_width - 2 * touch)
  @solids.all(solid => solid.misses(square))
}

// Rounding could put such a path on either side of the edge, so it's always taken to be inside.
fn runs_along(path: Ruler, edge: Segment) -> Bool {
  [path.start, path.at(path.length)].all(end => edge.ruler().distance_to(end) <= F64(inch))
}

pub fn Roads.new(plan: Plan) -> Roads {
  claim every leg in result.legs { is_true_to_the_plan(leg, plan, Ground(plan).solids) }

  // Along an aisle, a car may go just where the arrows point and the way is open.
  claim every link in result.links {
    if link.from.aisle == link.to.aisle {
      any leg in result.legs { allows(leg, link) }
    }
  }

  claim every leg in result.legs {
    every link: Link {
      if allows(leg, link) { result.links.has(link) }
    }
  }

  // Nobody comes in by an exit, goes out by an entrance, or does either where there's no gate that
  // a car can pass.
  claim every stop in result.entrances { has_gate(stop, :entrance, plan, Ground(plan).solids) }
  claim every stop in result.exits { has_gate(stop, :exit, plan, Ground(plan).solids) }

  ground = Ground(plan)
  var roads = Roads { legs: [], links: [], entrances: [], exits: [], gateways: [], aprons: [] }
  roads.join_gates(plan, ground)
  roads.join_aisles(plan, ground)
  junctions = roads.links.map(link => link.from) + roads.gateways.flat_map(it => it.stops())
  roads.legs = legs_of(plan, ground, junctions)
  roads.links.append(links_along(roads.legs))
  proof gates_hold_on_equal_ground(roads, plan, ground.solids, Ground(plan).solids)
  roads
}

// The prover doesn't see for itself that two equal lists give the same answer here.
proof fn gates_hold_on_equal_ground(roads: Roads, plan: Plan, solids: [Quad], same: [Quad]) {
  require identical(solids, same)
  require every stop in roads.entrances { has_gate(stop, :entrance, plan, solids) }
  require every stop in roads.exits { has_gate(stop, :exit, plan, solids) }
  claim every stop in roads.entrances { has_gate(stop, :entrance, plan, same) }
  claim every stop in roads.exits { has_gate(stop, :exit, plan, same) }
}

// The leg is part of one aisle, has that aisle's arrows, and is only open if a car fits down it.
spec fn is_true_to_the_plan(leg: Leg, plan: Plan, solids: [Quad]) -> Bool {
  opaque

  aisle = plan.aisles.get(leg.from.aisle) else return false
  path = Ruler(aisle.ruler().at(F64(leg.from.along)), aisle.ruler().at(F64(leg.to.along)))
  leg.to.aisle == leg.from.aisle
    and leg.from.along <= leg.to.along
    and leg.flow == aisle.flow
    and if leg.surface == :open { fits_a_car(path, solids) }
}

// Nothing solid is in the middle 7 feet of the path, but for up to an inch at each end. No path is
// too short to be judged, or a run of short ones could lead through anything.
spec fn fits_a_car(path: Ruler, solids: [Quad]) -> Bool {
  opaque

  margin = min(F64(inch), (path.length - F64(inch)) / 2.0)
  inner = Ruler(path.at(margin), path.at(path.length - margin))
  any track: Quad {
    track.is_strip(inner, 7 * foot)
      and every solid in solids { can_be_fenced_apart(solid.corners, track.corners) }
  }
}

spec fn has_gate(stop: Stop, kind: GateKind, plan: Plan, solids: [Quad]) -> Bool {
  opaque

  any gate in plan.gates {
    (gate.kind == kind or gate.kind == :both) and passes_through(stop, gate, plan, solids)
  }
}

spec fn passes_through(stop: Stop, gate: Gate, plan: Plan, solids: [Quad]) -> Bool {
  opaque

  gate.width >= 7 * foot
    and gate.opening(plan.outline()) is some(opening)
    and is_served(stop, opening, plan, solids)
}

// Either the stop's aisle ends or crosses the edge there, within an inch of the gate's opening, or
// it passes the gate's middle there, with no more than 2 feet between that and its pavement. Either
// way, the ground is clear outside the place where a car crosses the edge.
spec fn is_served(stop: Stop, opening: Ruler, plan: Plan, solids: [Quad]) -> Bool {
  opaque

  aisle = plan.aisles.get(stop.aisle) else return false
  runs_through = any place in ends_and_edge_crossings(aisle, plan.outline()) {
    opening.distance_to(place) <= F64(inch)
      and stop == stop_near(aisle, stop.aisle, place)
      and has_room_outside(opening, place, plan.outline(), solids)
  }

  gap = Ruler(opening.middle(), aisle.ruler().nearest(opening.middle())).length
  is_too_far = gap > F64(aisle.width(plan.dimensions)) / 2.0 + F64(2 * foot)
  passes_by = not is_too_far and stop == stop_near(aisle, stop.aisle, opening.middle())
  runs_through
    or (passes_by and has_room_outside(opening, opening.middle(), plan.outline(), solids))
}

// Nothing solid is on the 7-foot square outside this place, but for its outer half inch.
spec fn has_room_outside(opening: Ruler, place: Vec, outline: [Segment], solids: [Quad]) -> Bool {
  opaque

  (sill, out) = (opening.at(opening.along(place)), outward(opening, outline))
  way = Ruler(sill + out * F64(inch / 2), sill + out * F64(7 * foot - inch / 2))
  any square: Quad {
    square.is_strip(way, 7 * foot - inch)
      and every solid in solids { can_be_fenced_apart(solid.corners, square.corners) }
  }
}

pub fn place_of(plan: Plan, stop: Stop) -> Vec {
  plan.aisles[stop.aisle].ruler().at(F64(stop.along))
}

// A sliver isn't worth a warning unless it's blocked. Nor is it then, if it cuts nothing off and is
// only where the aisle touches a wall at its end or at a gate, or is leaving the lot.
pub fn Roads.is_worth_a_warning(self, leg: Leg, plan: Plan) -> Bool {
  if not leg.is_sliver() { return true }
  if leg.surface != :blocked { return false }
  if @would_be_cut_off(leg.from, leg.to) or @would_be_cut_off(leg.to, leg.from) { return true }
  (index, aisle) = (leg.from.aisle, plan.aisles[leg.from.aisle])
  ends = ends_and_edge_crossings(aisle, plan.outline()).map(it => stop_near(aisle, index, it))
    + @legs.filter(it => it.surface == :outside).flat_map(it => [it.from, it.to])
    + @entrances
    + @exits
  not (ends.has(leg.from) and ends.has(leg.to))
}

// Whether a road at one stop needs the other, for a road or a gate that's there.
fn Roads.would_be_cut_off(self, here: Stop, there: Stop) -> Bool {
  @has_road_at(here) and (@has_road_at(there) or (@has_gate_at(there) and not @has_gate_at(here)))
}

fn Roads.has_road_at(self, stop: Stop) -> Bool {
  @links.any(it => it.from == stop or it.to == stop)
}

fn Roads.has_gate_at(self, stop: Stop) -> Bool { @entrances.has(stop) or @exits.has(stop) }

fn stop_near(aisle: Aisle, index: Size, place: Vec) -> Stop {
  ruler = aisle.ruler()
  Stop { aisle: index, along: rounded(ruler.along(place).clamp(0.0, ruler.length)) }
}

fn ends_and_edge_crossings(aisle: Aisle, outline: [Segment]) -> List<Vec> {
  crossings = outline.filter_map(edge => aisle.ruler().crossing(edge.ruler()))
  crossings + [aisle.from.vec(), aisle.to.vec()]
}

// Returns whether a car can cross from `place` to the aisle, and if so keeps that ground for it.
fn Roads.lay_apron(edit self, ground: Ground, place: Vec, aisle: Aisle, reach: F64) -> Bool {
  claim identical(self, Roads { ..old self, aprons: @aprons })

  path = Ruler(place, aisle.ruler().nearest(place))
  if path.length > reach { return false }
  if path.length > F64(hair) and ground.surface(path) != :open { return false }
  if path.length > F64(foot) { @aprons.push(shapes.strip(path, car_width)) }
  true
}

fn Roads.join_gates(edit self, plan: Plan, ground: Ground) {
  proved require ground.outline == plan.outline()
  claim every stop in @entrances {
    (old @entrances).has(stop) or has_gate(stop, :entrance, plan, ground.solids)
  }

  claim every stop in @exits {
    (old @exits).has(stop) or has_gate(stop, :exit, plan, ground.solids)
  }

  claim @legs == old @legs and @links == old @links

  for gate in plan.gates {
    opening = gate.opening(ground.outline) else return

    // The opening is cut short on a short side, so it's the typed width that has to fit a car.
    if gate.width < car_width {
      @gateways.push(:too_narrow)
      continue
    }

    stops = @join_gate(opening, plan, ground)
    prove identical(gate.opening(plan.outline()), some(opening))
    prove every stop in stops { passes_through(stop, gate, plan, ground.solids) }
    prove every stop in stops {
      if gate.kind.lets_in { has_gate(stop, :entrance, plan, ground.solids) }
    }

    prove every stop in stops {
      if gate.kind.lets_out { has_gate(stop, :exit, plan, ground.solids) }
    }

    if gate.kind.lets_in { @entrances.extend(stops) }
    if gate.kind.lets_out { @exits.extend(stops) }
    is_clear = not stops.is_empty() or ground.is_clear_outside(opening, opening.middle())
    @gateways.push(if is_clear { :open(stops) } else { :blocked })
  }
}

// A gate joins each aisle that runs through it, ends at it or passes right beside its middle, if
// the ground is clear outside that place.
fn Roads.join_gate(edit self, opening: Ruler, plan: Plan, ground: Ground) -> List<Stop> {
  proved require ground.outline == plan.outline()
  claim every stop in result { is_served(stop, opening, plan, ground.solids) }
  claim identical(self, Roads { ..old self, aprons: @aprons })

  is_middle_clear = ground.is_clear_outside(opening, opening.middle())
  var stops = List<Stop>()
  for index, aisle in plan.aisles {
    invariant every stop in stops { is_served(stop, opening, plan, ground.solids) }

    for place in ends_and_edge_crossings(aisle, ground.outline) {
      invariant every stop in stops { is_served(stop, opening, plan, ground.solids) }

      if opening.distance_to(place) <= F64(inch) and ground.is_clear_outside(opening, place) {
        stops.push(stop_near(aisle, index, place))
      }
    }

    reach = F64(aisle.width(plan.dimensions)) / 2.0 + gate_slack
    if is_middle_clear and @lay_apron(ground, opening.middle(), aisle, reach) {
      stops.push(stop_near(aisle, index, opening.middle()))
    }
  }

  stops
}

fn Roads.join_aisles(edit self, plan: Plan, ground: Ground) {
  claim identical(self, Roads { ..old self, links: @links, aprons: @aprons })
  claim every link in @links { (old @links).has(link) or link.from.aisle != link.to.aisle }

  for first in 0..plan.aisles.size {
    for second in 0..plan.aisles.size {
      if first != second { @join_pair(plan, ground, first, second) }
    }
  }
}

// Two aisles join where their center lines cross, and where one ends on the other's pavement.
fn Roads.join_pair(edit self, plan: Plan, ground: Ground, first: Size, second: Size) {
  require first != second
  claim identical(self, Roads { ..old self, links: @links, aprons: @aprons })
  claim every link in @links { (old @links).has(link) or link.from.aisle != link.to.aisle }

  (aisle, other) = (plan.aisles[first], plan.aisles[second])
  var places = List<Vec>()
  if aisle.ruler().crossing(other.ruler()) is some(place) { places.push(place) }
  for end in [aisle.from.vec(), aisle.to.vec()] {
    if @lay_apron(ground, end, other, F64(other.width(plan.dimensions)) / 2.0) { places.push(end) }
  }

  for place in places {
    (here, there) = (stop_near(aisle, first, place), stop_near(other, second, place))
    @links.extend([Link { from: here, to: there }, Link { from: there, to: here }])
  }
}

fn legs_of(plan: Plan, ground: Ground, junctions: [Stop]) -> List<Leg> {
  claim every leg in result { is_true_to_the_plan(leg, plan, ground.solids) }

  var legs = List<Leg>()
  for index, aisle in plan.aisles {
    invariant every leg in legs { is_true_to_the_plan(leg, plan, ground.solids) }

    (ruler, stops) = (aisle.ruler(), stops_along(aisle, index, ground, junctions))
    for i in 1..stops.size {
      (from, to) = (stops[i - 1], stops[i])
      path = Ruler(ruler.at(F64(from.along)), ruler.at(F64(to.along)))
      legs.push(Leg { from, to, flow: aisle.flow, surface: ground.surface(path) })
    }
  }

  legs
}

// An aisle is also cut at the lot's edge and round what blocks it, so only that stretch is closed.
fn stops_along(aisle: Aisle, index: Size, ground: Ground, junctions: [Stop]) -> List<Stop> {
  claim every stop in result { stop.aisle == index }
  claim every i in 1..result.size { result[i - 1].along <= result[i].along }

  ruler = aisle.ruler()
  var places = ends_and_edge_crossings(aisle, ground.outline)
  var blockages = ground.solids.flat_map(solid => ends_of_blockage(solid, ruler, car_width))
    + ground.pinches.flat_map(pinch => ends_of_blockage(pinch, ruler, line_width))

  // A solid that stops at the edge mustn't shut a gate by the hair that rounding puts in the lot.
  blockages.retain(it => places.all(end => (it - end).dot(ruler.forward).abs() > F64(touch)))
  places.append(blockages)
  corners = ground.outline.map(edge => edge.from.vec())
  places.append(corners.filter(corner => ruler.distance_to(corner) <= F64(inch)))
  for place in ground.narrows.met_by(ruler) {
    places.extend([-3, 3].map(inches => place + ruler.forward * F64(inches * inch)))
  }

  stops = places.map(it => stop_near(aisle, index, it)) + junctions.filter(it => it.aisle == index)
  Set.of(stops).keys().sorted_by(stop => stop.along)
}

// Where a shape comes into a track down the path, and where it leaves. The track is taken a little
// wide, so that rounding can't leave any of the shape in the stretches on either side.
fn ends_of_blockage(shape: Quad, path: Ruler, track_width: Size) -> List<Vec> {
  width = track_width + inch
  if shape.misses(shapes.strip(path, width)) { return [] }
  half = F64(width) / 2.0
  var places = shape.corners.map(it => it.vec()).filter(it => path.across(it).abs() <= half)
  for across in [-half, half] {
    side = path.moved_right(across)
    places.append(shapes.edges(shape.corners).filter_map(edge => side.crossing(edge.ruler())))
  }

  places.sort_by(it => path.along(it))
  if places.size <= 2 { places } else { [places[0], places[places.size - 1]] }
}

spec fn allows(leg: Leg, link: Link) -> Bool {
  is_forward = link.from == leg.from and link.to == leg.to
  is_backward = link.from == leg.to and link.to == leg.from
  leg.surface == :open and match leg.flow {
    :forward => is_forward
    :backward => is_backward
    :two_way => is_forward or is_backward
  }
}

fn links_along(legs: [Leg]) -> List<Link> {
  // Nobody is sent against an arrow, or down a stretch that's closed.
  claim every link in result {
    any leg in legs { allows(leg, link) }
  }

  claim every leg in legs {
    every link: Link {
      if allows(leg, link) { result.has(link) }
    }
  }

  var links = List<Link>()
  for leg in legs {
    if leg.surface != :open { continue }
    if leg.flow != :backward { links.push(Link { from: leg.from, to: leg.to }) }
    if leg.flow != :forward { links.push(Link { from: leg.to, to: leg.from }) }
  }

  links
}
