// Helpers for asking what comes of a plan in a test.
import ./estimate { Estimate }
import ./markings { Markings }
import ./plan { Plan }
import ./survey { Survey }

pub fn totals(plan: Plan) -> Estimate { Estimate(Markings(plan, Survey(plan)), plan.paint) }
