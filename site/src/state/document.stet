// The plan that's open, and all that's worked out from it.
import storage
import ../rules/example
import ../rules/findings { check }
import ../rules/paint { Estimate, Markings }
import ../rules/survey { Survey }
import ../rules/tape

live store = storage.slot("plan", example.market())

pub live plan = @store.value
pub live survey = Survey(@plan)
pub live markings = Markings(@plan, @survey)
pub live estimate = Estimate(@markings, @plan.paint)
pub live rows = tape.row_sheets(@plan, @survey)
pub live findings = check(@plan, @survey)
