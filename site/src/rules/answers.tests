// Helpers for asking what comes of a plan in a test.
import ./estimate { Estimate }
import ./findings
import ./lengths { foot }
import ./markings { Markings }
import ./plan { Plan }
import ./sketch { turned }
import ./survey { Survey }
import ./traffic { Traffic }

pub fn totals(plan: Plan) -> Estimate { Estimate(Markings(plan, Survey(plan)), plan.paint) }

pub fn titles(plan: Plan) -> List<Text> { findings.check(plan, Survey(plan)).map(it => it.title) }

// Each leg of over a foot, as its aisle's index, where it begins and its passage.
pub fn legs(plan: Plan) -> List<Text> {
  traffic = Traffic(plan)
  long = traffic.roads.legs.filter(leg => leg.to.along - leg.from.along > foot)
  long.map(leg => "{leg.from.aisle}@{leg.from.along / foot} {traffic.passage(leg).name}")
}

// At how many of the 360 headings a car can get into every part of the lot's aisles, and out again.
pub fn flowing_headings(plan: Plan) -> Int {
  List.filled_by(360, degrees => Traffic(turned(plan, degrees))).count(traffic => {
    inside = traffic.roads.legs.filter(leg => leg.surface != :outside and not leg.is_sliver())
    not inside.is_empty() and inside.all(leg => traffic.passage(leg) == :flowing)
  })
}
