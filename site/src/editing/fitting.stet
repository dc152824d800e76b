// Slides an aisle's rows to where the lot holds the most stalls.
import ../rules/lengths { inch }
import ../rules/packing
import ../rules/plan { Plan, Side }
import ../rules/survey { Survey }
import ../rules/vectors { rounded }
import ./marks

const step = 6 * inch

// A row only moves for a gain, and never at the cost of an accessible stall.
pub fn best_fit(take plan: Plan, index: Size) -> Plan {
  pitch = rounded(packing.frontage(plan.aisles[index], :standard, plan.dimensions))
  var best = Survey(plan)
  for side in Side.all {
    if not plan.aisles[index].row(side).is_on { continue }
    before = copy plan.aisles[index]
    for shift in 0..pitch by step {
      var trial = copy plan, slid = copy before
      slid.rows[Int(side)].shift = u16(shift)
      trial.aisles[index] = marks.kept_in_place(slid, before, plan.dimensions)
      found = Survey(trial)
      if is_better(found, best) { (plan, best) = (trial, found) }
    }
  }

  plan
}

fn is_better(trial: Survey, best: Survey) -> Bool {
  trial.counted.size > best.counted.size
    and trial.accessible_count() >= best.accessible_count()
    and trial.van_count() >= best.van_count()
}
