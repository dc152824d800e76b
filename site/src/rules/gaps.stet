// Finds the ground in mid-row that drivers would take for a stall, if it weren't hatched.
import ./packing { Band, Stall }
import ./plan { Plan, Side }
import ./shapes { Quad, can_be_fenced_apart }
import ./survey { Survey }
import ./vectors { Coordinate }

// The ground between two stalls that count in one row, beyond their side spaces. Its other fields
// are as a bay's are.
pub data Gap {
  aisle: Size,
  side: Side,
  start: Coordinate,
  end: Coordinate,
  shape: Quad,
  core: Quad,
}

// They're in the order of their rows.
pub fn hatched_gaps(plan: Plan, survey: Survey) -> List<Gap> {
  claim every gap in result { is_unused(gap, plan, survey) }

  pavements = plan.aisles.map(it => it.pavement(plan.dimensions)) + survey.traffic.roads.aprons
  var found = List<Gap>()
  for i in 1..survey.counted.size {
    gap = gap_between(survey.counted[i - 1], survey.counted[i], plan) else continue
    if pavements.all(it => gap.core.misses(it)) and survey.counted.all(it => gap.spares(it)) {
      found.push(gap)
    }
  }

  found
}

// Nobody parks on it, gets out onto it or drives across it, but for half an inch.
spec fn is_unused(gap: Gap, plan: Plan, survey: Survey) -> Bool {
  (every stall in survey.counted {
    can_be_fenced_apart(gap.shape.corners, stall.bay.core.corners)
      and if stall.side_space is some(space) {
        can_be_fenced_apart(gap.shape.corners, space.core.corners)
      }
  })
    and (every aisle in plan.aisles {
      can_be_fenced_apart(gap.core.corners, aisle.pavement(plan.dimensions).corners)
    })
    and every apron in survey.traffic.roads.aprons {
      can_be_fenced_apart(gap.core.corners, apron.corners)
    }
}

fn Gap.spares(self, stall: Stall) -> Bool {
  @shape.misses(stall.bay.core)
    and if stall.side_space is some(space) { @shape.misses(space.core) } else { true }
}

// It takes its corners from its neighbors, so that it has the very same side lines.
fn gap_between(first: Stall, second: Stall, plan: Plan) -> Gap? {
  (aisle, side) = (first.id.aisle, first.id.side)
  if (second.id.aisle, second.id.side) != (aisle, side) { return none }
  before = if first.side_space is some(space) and space.end > first.bay.end {
    space
  } else {
    first.bay
  }

  after = if second.side_space is some(space) and space.start < second.bay.start {
    space
  } else {
    second.bay
  }

  if before.end >= after.start { return none }
  (left, right) = (before.shape.corners, after.shape.corners)
  Gap {
    aisle,
    side,
    start: before.end,
    end: after.start,
    shape: Quad(left[3].vec(), left[2].vec(), right[1].vec(), right[0].vec()),
    core: Band(plan.aisles[aisle], side, plan.dimensions).core(F64(before.end), F64(after.start)),
  }
}
