// The plan that's open, and all that's worked out from it.
import ../rules/example
import ../rules/paint { Markings }
import ../rules/survey { Survey }
import ../rules/tape

pub live plan = example.market()
pub live survey = Survey(@plan)
pub live markings = Markings(@plan, @survey)
pub live rows = tape.row_sheets(@plan, @survey)
