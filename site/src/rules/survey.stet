// Decides which of the packed stalls count.
import ./packing { Bay, Stall, StallId, has_its_side_space, has_its_widths }
import ./plan { Plan }
import ./roads/legs { Leg }
import ./roads/roads { Roads }
import ./shapes { Bounds, Quad, Segment, can_be_fenced_apart }
import ./traffic { Traffic, can_be_entered, can_be_left }

pub table Verdict | label: Str {
  counted         | "Counts"
  left_out        | "Left out by you"
  in_aisle        | "In another aisle's way"
  outside         | "Not wholly inside the lot"
  obstructed      | "On an obstacle"
  no_parking      | "In a no-parking area"
  no_side_space   | "No clear side space"
  blocked         | "Blocked in front"
  no_way_in       | "No way in"
  no_way_out      | "No way out"
  overlapping     | "Overlaps another row"
}

// A row simply stops where another aisle crosses it, so nobody thinks of those stalls as lost.
pub fn Verdict.is_loss(self) -> Bool { self is not (:counted | :in_aisle) }

pub data Judged { stall: Stall, verdict: Verdict }

// `stalls` has all that were packed, and `counted` has those that count. Every total, and all that
// the crew is told to paint, comes from `counted`.
pub type Survey {
  pub readonly traffic: Traffic,
  pub readonly stalls: List<Judged>,
  pub readonly counted: List<Stall>,
}
  claim @counted == @stalls.filter(it => it.verdict == :counted).map(it => it.stall)
  // No ground is counted twice, and nobody parks on a side space.
  claim every later in 0..@counted.size {
    every earlier in 0..later { share_no_ground(@counted[earlier], @counted[later]) }
  }
  // Nobody parks where another car has to back out, even past the end of its aisle.
  claim every later in 0..@counted.size {
    every earlier in 0..later { can_both_back_out(@counted[earlier], @counted[later]) }
  }

pub fn Survey.new(plan: Plan) -> Survey {
  claim every stall in result.counted { is_on_free_ground(stall.bay, plan) }
  claim every stall in result.counted { connects(stall, Roads(plan)) }
  claim every stall in result.counted { has_its_side_space(stall) and has_its_widths(stall, plan) }
  claim every stall in result.counted {
    if stall.mark.kind.is_accessible {
      stall.side_space is some(space) and is_on_free_ground(space, plan)
    }
  }

  // A parked car never stands in an aisle, and nor does someone who's getting out of it.
  claim every stall in result.counted { is_off_the_aisles(stall.bay, plan) }
  claim every stall in result.counted {
    if stall.side_space is some(space) { is_off_the_aisles(space, plan) }
  }

  // And the car has room to back out.
  claim every stall in result.counted { can_be_driven_on(stall.backing_room, plan) }

  // A stall that she left out is never painted.
  claim every stall in result.counted { stall.mark.kind != :left_out }

  // The checks are made from these, so no trap or lost stall is hidden from them.
  claim identical(result.traffic.roads, Roads(plan))
  claim result.stalls.map(it => it.stall) == packing.pack(plan)

  site = Site(plan)
  site.survey(packing.pack(plan))
}

pub fn Survey.find(self, id: StallId) -> Judged? { @stalls.first_where(it => it.stall.id == id) }

pub fn Survey.accessible_count(self) -> Int { @counted.count(it => it.mark.kind.is_accessible) }

pub fn Survey.van_count(self) -> Int { @counted.count(it => it.mark.kind == :van) }

// All but its outer half inch is inside the lot, and misses every obstacle, areas included.
spec fn is_on_free_ground(bay: Bay, plan: Plan) -> Bool {
  opaque

  bay.core.lies_inside(plan.outline()) and every obstacle in plan.obstacles {
    can_be_fenced_apart(bay.core.corners, obstacle.shape().corners)
  }
}

spec fn is_off_the_aisles(bay: Bay, plan: Plan) -> Bool {
  opaque

  every aisle in plan.aisles {
    can_be_fenced_apart(bay.core.corners, aisle.pavement(plan.dimensions).corners)
  }
}

pub spec fn can_be_driven_on(shape: Quad, plan: Plan) -> Bool {
  opaque

  shape.lies_inside(plan.outline()) and every obstacle in plan.obstacles {
    if obstacle.kind is :pole | :island | :building {
      can_be_fenced_apart(shape.corners, obstacle.shape().corners)
    }
  }
}

spec fn connects(stall: Stall, network: Roads) -> Bool {
  opaque

  any leg in network.legs {
    passes(leg, stall) and can_be_entered(network, leg) and can_be_left(network, leg)
  }
}

// The leg is part of the stall's own aisle, and the middle of the stall's mouth is beside it.
spec fn passes(leg: Leg, stall: Stall) -> Bool {
  leg.from.aisle == stall.id.aisle
    and 2 * leg.from.along <= stall.bay.start + stall.bay.end < 2 * leg.to.along
}

pub fn leg_in_front(stall: Stall, network: Roads) -> Leg? {
  claim if result is some(leg) { network.legs.has(leg) and passes(leg, stall) }
  claim if result is none {
    every leg in network.legs { not passes(leg, stall) }
  }

  middle = (stall.bay.start + stall.bay.end).floor_div(2)
  network.legs.first_where(
    leg => leg.from.aisle == stall.id.aisle and leg.from.along <= middle < leg.to.along
  )
}

spec fn share_no_ground(a: Stall, b: Stall) -> Bool {
  opaque

  are_apart(a.bay, b.bay)
    and (if b.side_space is some(space) { are_apart(a.bay, space) })
    and (if a.side_space is some(space) { are_apart(b.bay, space) })
}

spec fn can_both_back_out(a: Stall, b: Stall) -> Bool {
  opaque

  can_be_fenced_apart(a.bay.shape.corners, b.backing_room.corners)
    and can_be_fenced_apart(b.bay.shape.corners, a.backing_room.corners)
}

spec fn are_apart(a: Bay, b: Bay) -> Bool { can_be_fenced_apart(a.core.corners, b.core.corners) }

fn keep_apart(a: Stall, b: Stall) -> Bool {
  claim if result { share_no_ground(a, b) and can_both_back_out(a, b) }

  a.bay.core.misses(b.bay.core) and leaves_room_for(a, b) and leaves_room_for(b, a)
}

// The room to back out already lacks its outer half inch, so the whole stall has to miss it.
fn leaves_room_for(stall: Stall, neighbor: Stall) -> Bool {
  stall.bay.shape.misses(neighbor.backing_room)
    and if neighbor.side_space is some(space) { stall.bay.core.misses(space.core) } else { true }
}

// A box round all the ground that a stall uses, which settles most pairs of stalls at one look.
fn reach_of(stall: Stall) -> Bounds {
  own = stall.bay.shape.bounds.joined(stall.bay.core.bounds).joined(stall.backing_room.bounds)
  if stall.side_space is some(space) { own.joined(space.core.bounds) } else { own }
}

fn fits_among(stall: Stall, rivals: [Stall], reaches: [Bounds]) -> Bool {
  proved require reaches == rivals.map(it => reach_of(it))
  claim result == every rival in rivals { keep_apart(rival, stall) }

  reach = reach_of(stall)
  for i, other in reaches {
    if not other.is_clear_of(reach) and not keep_apart(rivals[i], stall) { return false }
  }

  true
}

// All that a stall is judged against, worked out once.
data Site {
  outline: List<Segment>,
  solids: List<Quad>,
  obstacles: List<Quad>,
  areas: List<Quad>,
  pavements: List<Quad>,
  traffic: Traffic,
}

fn Site.new(plan: Plan) -> Site {
  claim every bay: Bay {
    if result.has_room_for(bay) {
      is_on_free_ground(bay, plan) and is_off_the_aisles(bay, plan)
    }
  }

  claim every shape: Quad {
    if result.is_drivable(shape) { can_be_driven_on(shape, plan) }
  }

  flows = Traffic(plan)
  Site {
    outline: plan.outline(),
    solids: plan.solids(),
    obstacles: plan.obstacles.filter(it => not it.kind.is_area).map(it => it.shape()),
    areas: plan.obstacles.filter(it => it.kind.is_area).map(it => it.shape()),
    pavements: plan.aisles.map(aisle => aisle.pavement(plan.dimensions)) + flows.roads.aprons,
    traffic: flows,
  }
}

spec fn Site.suits(self, stall: Stall) -> Bool {
  stall.mark.kind != :left_out
    and @has_room_for(stall.bay)
    and @is_drivable(stall.backing_room)
    and connects(stall, @traffic.roads)
    and if stall.mark.kind.is_accessible {
      stall.side_space is some(space) and @has_room_for(space)
    }
}

spec fn Site.has_room_for(self, bay: Bay) -> Bool {
  opaque

  bay.core.lies_inside(@outline)
    and (every it in @obstacles { can_be_fenced_apart(bay.core.corners, it.corners) })
    and (every it in @areas { can_be_fenced_apart(bay.core.corners, it.corners) })
    and (every it in @pavements { can_be_fenced_apart(bay.core.corners, it.corners) })
}

spec fn Site.is_drivable(self, shape: Quad) -> Bool {
  opaque

  shape.lies_inside(@outline)
    and every it in @solids { can_be_fenced_apart(shape.corners, it.corners) }
}

// Where two rows overlap, or one is in the other's way out, the one that was drawn first keeps its
// stall.
fn Site.survey(self, packed: [Stall]) -> Survey {
  claim result.stalls.map(it => it.stall) == packed
  claim identical(result.traffic, @traffic)
  claim every stall in result.counted { @verdict_alone(stall) == :counted }
  claim every stall in result.counted { @suits(stall) }

  // A sound stall is only ever lost to one that counts.
  claim every it in result.stalls {
    if @verdict_alone(it.stall) == :counted and it.verdict != :counted {
      any rival in result.counted { not keep_apart(rival, it.stall) }
    }
  }

  var stalls = List<Judged>(), counted = List<Stall>(), reaches = List<Bounds>()
  for stall in packed {
    var verdict = @verdict_alone(stall)

    // The arrows aren't blamed for a stall that would be lost anyway.
    has_free_ground = verdict is :counted | :no_way_in | :no_way_out
    if has_free_ground and not fits_among(stall, counted, reaches) { verdict = :overlapping }

    if verdict == :counted {
      counted.push(stall)
      reaches.push(reach_of(stall))
    }

    stalls.push(Judged { stall, verdict })
  }

  Survey { traffic: @traffic, stalls, counted }
}

// The verdict that a stall would get if there were no others.
fn Site.verdict_alone(self, stall: Stall) -> Verdict {
  claim if result == :counted { @suits(stall) }

  if stall.mark.kind == :left_out { return :left_out }
  if @fault_of(stall.bay) is some(fault) { return fault }
  if stall.mark.kind.is_accessible {
    space = stall.side_space else return :no_side_space
    if @fault_of(space) is not none { return :no_side_space }
  }

  if not stall.backing_room.lies_inside(@outline) { return :blocked }
  if not @solids.all(solid => stall.backing_room.misses(solid)) { return :blocked }
  match @traffic.passage(leg_in_front(stall, @traffic.roads) else return :no_way_in) {
    :flowing => :counted
    :trap => :no_way_out
    :unreached => :no_way_in
    :blocked | :outside => :blocked
  }
}

fn Site.fault_of(self, bay: Bay) -> Verdict? {
  claim if result is none { @has_room_for(bay) }

  // No bay is lost for its outer half inch, which rounding alone can put over a line.
  claim if result == :outside { not bay.core.lies_inside(@outline) }
  claim if result == :obstructed {
    any it in @obstacles { not bay.core.misses(it) }
  }

  claim if result == :no_parking {
    any it in @areas { not bay.core.misses(it) }
  }

  if not @pavements.all(pavement => bay.core.misses(pavement)) { return :in_aisle }
  if not bay.core.lies_inside(@outline) { return :outside }
  if not @obstacles.all(obstacle => bay.core.misses(obstacle)) { return :obstructed }
  if not @areas.all(area => bay.core.misses(area)) { return :no_parking }
  none
}
