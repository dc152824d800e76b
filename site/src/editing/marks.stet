// Changes the marks on a row's stalls.
import ../rules/packing { StallId }
import ../rules/plan { Mark, Plan }

pub fn with_mark(take plan: Plan, id: StallId, mark: Mark) -> Plan {
  plan.aisles[id.aisle].rows[Int(id.side)].set_mark(id.slot, mark)
  plan
}
