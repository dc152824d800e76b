// Cuts the aisles into legs, and links the ends of those that a car can drive down.
import ../plan { Aisle, Flow, Plan }
import ../routes { Link, Stop }
import ../shapes { Quad }
import ../vectors { Ruler }
import ./ground { Ground, Surface, fits_a_car, hair }
import ./stops { stop_near }

// The stretch of an aisle between two stops that are next to each other.
pub data Leg { from: Stop, to: Stop, flow: Flow, surface: Surface }

// The ends by which a car comes into a leg, and goes out of it. Either would do for a two-way leg.
pub fn Leg.entry(self) -> Stop {
  // A way in and a way out only make a trip if the arrows lead from the one to the other.
  claim if @surface == :open { allows(self, Link { from: result, to: @outlet() }) }

  if @flow == :backward { @to } else { @from }
}

pub fn Leg.outlet(self) -> Stop {
  if @flow == :backward { @from } else { @to }
}

// Rounding leaves such legs beside a junction or a gate. slivers.stet says which get a check.
pub fn Leg.is_sliver(self) -> Bool { @to.along - @from.along <= hair }

// `joins` has the stops where a gate or another aisle joins one.
internal fn legs_of(plan: Plan, ground: Ground, joins: [Stop]) -> List<Leg> {
  claim every leg in result { is_true_to_the_plan(leg, plan, ground.solids) }

  var legs = List<Leg>()
  for index, aisle in plan.aisles {
    invariant every leg in legs { is_true_to_the_plan(leg, plan, ground.solids) }

    (ruler, stops) = (aisle.ruler(), stops_along(aisle, index, ground, joins))
    for i in 1..stops.size {
      (from, to) = (stops[i - 1], stops[i])
      path = Ruler(ruler.at(F64(from.along)), ruler.at(F64(to.along)))
      legs.push(Leg { from, to, flow: aisle.flow, surface: ground.surface(path) })
    }
  }

  legs
}

// The leg is part of one aisle, has that aisle's arrows, and is only open if a car fits down it.
internal spec fn is_true_to_the_plan(leg: Leg, plan: Plan, solids: [Quad]) -> Bool {
  opaque

  aisle = plan.aisles.get(leg.from.aisle) else return false
  path = Ruler(aisle.ruler().at(F64(leg.from.along)), aisle.ruler().at(F64(leg.to.along)))
  leg.to.aisle == leg.from.aisle
    and leg.from.along <= leg.to.along
    and leg.flow == aisle.flow
    and if leg.surface == :open { fits_a_car(path, solids) }
}

// An aisle is also cut at the lot's edge and round each barrier, so only that stretch is closed.
fn stops_along(aisle: Aisle, index: Size, ground: Ground, joins: [Stop]) -> List<Stop> {
  claim every stop in result { stop.aisle == index }
  claim every i in 1..result.size { result[i - 1].along <= result[i].along }

  cuts = ground.cuts(aisle).map(it => stop_near(aisle, index, it))
  stops = cuts + joins.filter(it => it.aisle == index)
  Set.of(stops).keys().sorted_by(stop => stop.along)
}

internal fn links_along(legs: [Leg]) -> List<Link> {
  // Nobody is sent against an arrow, or down a stretch that's closed.
  claim every link in result {
    any leg in legs { allows(leg, link) }
  }

  claim every leg in legs {
    every link: Link {
      if allows(leg, link) { result.has(link) }
    }
  }

  var links = List<Link>()
  for leg in legs {
    if leg.surface != :open { continue }
    if leg.flow != :backward { links.push(Link { from: leg.from, to: leg.to }) }
    if leg.flow != :forward { links.push(Link { from: leg.to, to: leg.from }) }
  }

  links
}

internal spec fn allows(leg: Leg, link: Link) -> Bool {
  is_forward = link.from == leg.from and link.to == leg.to
  is_backward = link.from == leg.to and link.to == leg.from
  leg.surface == :open and match leg.flow {
    :forward => is_forward
    :backward => is_backward
    :two_way => is_forward or is_backward
  }
}
