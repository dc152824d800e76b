// What's wrong with a plan, and what to do about it, in the manager's words.
import ./accessibility
import ./areas { areas_of }
import ./clearance { car_width }
import ./dimensions { Dimensions }
import ./leeway { slack }
import ./lengths { foot, inch }
import ./packing { Stall }
import ./pieces { Piece, stall_name }
import ./plan { Aisle, Obstacle, Plan }
import ./roads/legs { Leg }
import ./roads/roads { Roads }
import ./roads/slivers { is_worth_a_warning }
import ./routes { Stop }
import ./shapes { can_be_fenced_apart }
import ./survey { Survey, Verdict }
import ./traffic { Passage }

// Aisles that run against each other for no longer than this are only meeting.
const longest_meeting = 12 * foot

pub data Finding { key title: Text, advice: Text, piece: Piece? = none }

// A plan is ready to paint just when it has no findings.
pub fn check(plan: Plan, survey: Survey) -> List<Finding> {
  claim if result.is_empty() { not survey.counted.is_empty() }
  claim if result.is_empty() {
    every index in 0..plan.aisles.size { is_free_of_trouble(index, survey) }
  }

  claim if result.is_empty() {
    all_accessible_stalls_count(survey) and meets_the_quota(survey)
  }

  claim if result.is_empty() { has_room_for_a_wheelchair(plan.dimensions) }
  claim if result.is_empty() { has_clear_fire_lanes(plan) }

  if missing_part(plan) is some(finding) { return [finding] }
  var found = List<Finding>()
  if shapes.crosses_itself(plan.outline()) {
    found.push(Finding { title: "The edge crosses itself", advice: "Drag its corners apart." })
  }

  found.append(check_ways_through_gates(survey))
  for index in 0..plan.aisles.size { found.append(check_aisle(index, plan, survey)) }
  found += check_opposed_aisles(plan)
    + check_fire_lanes(plan)
    + check_ways_from_gates(survey)
    + check_side_spaces(plan, survey)
    + check_quota(plan, survey)

  // Any other finding says more about what to mend.
  if found.is_empty() and survey.counted.is_empty() {
    found.push(Finding {
      title: "No stalls count yet",
      advice: "Try moving an aisle clear of the edge and any obstacles, or turning on its rows.",
    })
  }

  found
}

// No stretch of over 2 inches of this aisle is a trap, blocked or out of reach.
spec fn is_free_of_trouble(aisle: Int, survey: Survey) -> Bool {
  opaque

  every leg in survey.traffic.roads.legs {
    if leg.from.aisle == aisle and leg.to.along - leg.from.along > 2 * inch {
      survey.traffic.passage(leg) is :flowing | :outside
    }
  }
}

spec fn all_accessible_stalls_count(survey: Survey) -> Bool {
  every it in survey.stalls {
    if it.stall.mark.kind is :accessible | :van { it.verdict == :counted }
  }
}

spec fn meets_the_quota(survey: Survey) -> Bool {
  (stalls, total) = (survey.counted, survey.counted.size)
  stalls.count(it => it.mark.kind is :accessible | :van) >= accessibility.stalls_required(total)
    and stalls.count(it => it.mark.kind == :van) >= accessibility.vans_required(total)
}

spec fn has_room_for_a_wheelchair(sizes: Dimensions) -> Bool {
  min(sizes.accessible_width, sizes.van_width) >= 8 * foot
    and sizes.side_space >= 5 * foot
    and sizes.van_width + sizes.side_space >= 16 * foot
}

spec fn has_clear_fire_lanes(plan: Plan) -> Bool {
  opaque

  every lane in plan.obstacles {
    if lane.kind == :fire_lane { has_nothing_solid_in(lane, plan) }
  }
}

spec fn has_nothing_solid_in(lane: Obstacle, plan: Plan) -> Bool {
  opaque

  every it in plan.obstacles {
    if it.kind is :pole | :island | :building {
      can_be_fenced_apart(lane.core().corners, it.shape().corners)
    }
  }
}

// Until the plan has all of these, anything else that's said would be noise.
fn missing_part(plan: Plan) -> Finding? {
  (title, advice) = if plan.corners.size < 3 {
    ("The lot has no edge yet", "Choose Edge, and click each corner in turn.")
  } else if not plan.gates.any(gate => gate.kind.lets_in) {
    ("There's no entrance", "Choose Gate, and click the edge where cars come in.")
  } else if not plan.gates.any(gate => gate.kind.lets_out) {
    ("There's no exit", "Add a gate, or set one to In and out.")
  } else if plan.aisles.is_empty() {
    ("There are no aisles yet", "Choose Aisle, and drag from a gate into the lot.")
  } else {
    return none
  }

  Finding { title, advice }
}

table Trouble | passage: Passage | verdict: Verdict | title: Str         | advice: Str {
  blocked     | :blocked         | :blocked         | "is blocked"       | "An obstacle or the edge leaves no room for a car."
  trap        | :trap            | :no_way_out      | "is a trap"        | "No arrows lead out. Try making it two-way."
  unreached   | :unreached       | :no_way_in       | "can't be reached" | "No arrows lead there from an entrance."
}

fn check_aisle(index: Size, plan: Plan, survey: Survey) -> List<Finding> {
  claim if result.is_empty() { is_free_of_trouble(index, survey) }

  network = survey.traffic.roads
  legs =
    network.legs.filter(leg => leg.from.aisle == index and is_worth_a_warning(leg, network, plan))
  Trouble.all.filter_map(trouble => {
    affected = legs.filter(leg => survey.traffic.passage(leg) == trouble.passage)
    if affected.is_empty() { return none }
    subject = if affected.size < legs.size { "Part of aisle" } else { "Aisle" }
    lost = survey.stalls.count(
      it => it.verdict == trouble.verdict and affected.any(leg => opens_onto(it.stall, leg))
    )
    cost = if lost > 0 { " That costs {lost.with_noun("stall")}." } else { "" }
    Finding {
      title: "{subject} {index + 1} {trouble.title}",
      advice: "{trouble.advice}{cost}",
      piece: :aisle(index),
    }
  })
}

fn opens_onto(stall: Stall, leg: Leg) -> Bool {
  leg.from.aisle == stall.id.aisle
    and leg.from.along < stall.bay.end
    and stall.bay.start < leg.to.along
}

fn check_opposed_aisles(plan: Plan) -> List<Finding> {
  var found = List<Finding>()
  for first, aisle in plan.aisles {
    for second in first + 1..plan.aisles.size {
      if not run_against_each_other(aisle, plan.aisles[second]) { continue }
      found.push(Finding {
        title: "Aisles {first + 1} and {second + 1} run against each other",
        advice: "Cars would meet head on. Try moving one, or using one two-way aisle for both.",
        piece: :aisle(second),
      })
    }
  }

  found
}

fn run_against_each_other(a: Aisle, b: Aisle) -> Bool {
  is_opposed = match (a.flow, b.flow) {
    (:two_way, :two_way) => false
    (:two_way, _) | (_, :two_way) => true
    else => (a.flow == b.flow) == (a.ruler().forward.dot(b.ruler().forward) < 0.0)
  }

  is_opposed
    and a.is_nearly_parallel_to(b)
    and max(length_beside(a, b), length_beside(b, a)) > F64(longest_meeting + slack)
}

// How much of an aisle's center line is beside the other's, with no room for a car between them.
fn length_beside(aisle: Aisle, other: Aisle) -> F64 {
  (line, reach) = (other.ruler(), F64(car_width - slack))
  (enters, leaves) =
    aisle.ruler().span_in(line.middle(), line.forward, line.length, 2.0 * reach) else return 0.0
  leaves - enters
}

fn check_fire_lanes(plan: Plan) -> List<Finding> {
  claim if result.is_empty() { has_clear_fire_lanes(plan) }

  areas_of(plan).filter_map(area => {
    if area.block.kind != :fire_lane or is_clear(area.block, plan) { return none }
    Finding {
      title: "{area.name} is blocked",
      advice: "A pole, an island or a building is in it. Try moving the lane, or what's in the way.",
      piece: :obstacle(area.index),
    }
  })
}

fn is_clear(lane: Obstacle, plan: Plan) -> Bool {
  claim if result { has_nothing_solid_in(lane, plan) }

  core = lane.core()
  plan.obstacles.all(it => not it.kind.is_solid or core.misses(it.shape()))
}

fn check_ways_through_gates(survey: Survey) -> List<Finding> {
  var found = List<Finding>()
  for index, gateway in survey.traffic.roads.gateways {
    (trouble, advice) = match gateway {
      :too_narrow => ("is too narrow", "No car fits through. Try making it at least 7' wide.")
      :blocked => (
        "is blocked",
        "Cars need 7' of clear ground outside it. Try moving it, or what's in the way.",
      )
      :open(_) => continue
    }

    found.push(Finding { title: "Gate {index + 1} {trouble}", advice, piece: :gate(index) })
  }

  found
}

fn check_ways_from_gates(survey: Survey) -> List<Finding> {
  var found = List<Finding>()
  for index, gateway in survey.traffic.roads.gateways {
    :open(stops) = gateway else continue
    if leads_into_the_lot(stops, survey.traffic.roads) { continue }
    advice = "Drag an aisle from it into the lot."
    found.push(Finding { title: "Gate {index + 1} leads nowhere", advice, piece: :gate(index) })
  }

  found
}

// An aisle that only meets a gate from the street doesn't do. The arrows have checks of their own.
fn leads_into_the_lot(gate_stops: [Stop], network: Roads) -> Bool {
  onward = routes.ways_in(network.links, gate_stops)
  back = routes.ways_out(network.links, gate_stops)
  network.legs.any(leg => {
    is_joined = [leg.from, leg.to].any(end => onward.has(end) or back.has(end))
    is_joined and leg.surface != :outside and not leg.is_sliver()
  })
}

fn check_side_spaces(plan: Plan, survey: Survey) -> List<Finding> {
  claim if result.is_empty() { all_accessible_stalls_count(survey) }

  survey.stalls.filter_map(it => {
    (id, mark) = (it.stall.id, it.stall.mark)
    if not mark.kind.is_accessible { return none }
    is_angled = plan.aisles[id.aisle].angle != :straight
    (trouble, advice) = if it.verdict == :no_side_space {
      ("has no side space", "It must be clear and inside the lot. Try the other side.")
    } else if it.verdict != :counted {
      ("is accessible, but doesn't count", "{it.verdict.label}.")
    } else if mark.kind == :van and is_angled and mark.space_on == :driver {
      ("unloads on the wrong side", "An angled van stall needs its space on the passenger side.")
    } else {
      return none
    }

    Finding { title: "Stall {stall_name(id)} {trouble}", advice, piece: :stall(id) }
  })
}

fn check_quota(plan: Plan, survey: Survey) -> List<Finding> {
  claim if result.is_empty() { meets_the_quota(survey) }
  claim if result.is_empty() { has_room_for_a_wheelchair(plan.dimensions) }

  total = survey.counted.size
  var found = List<Finding>()
  for (noun, have, need) in [
    ("accessible stall", survey.accessible_count(), accessibility.stalls_required(total)),
    ("van stall", survey.van_count(), accessibility.vans_required(total)),
  ] {
    advice = "A lot of {total} needs {need}, and has {have}. Click a stall to change it."
    if have < need { found.push(Finding { title: "Too few {noun}s", advice }) }
  }

  if not accessibility.is_wide_enough(plan.dimensions) {
    found.push(Finding {
      title: "The accessible sizes are too narrow",
      advice: "The ADA asks for 8' stalls and 5' of side space, with 3' more of either for a van.",
    })
  }

  found
}
