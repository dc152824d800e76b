// Joins the aisles to each other.
import ../plan { Plan }
import ../routes { Link }
import ../vectors { Ruler, Vec }
import ./ground { Ground }
import ./stops { stop_near }

// `ways_across` run from the end of one aisle to another.
internal data Junctions { links: List<Link> = [], ways_across: List<Ruler> = [] }

internal fn Junctions.new(plan: Plan, ground: Ground) -> Junctions {
  claim every link in result.links { link.from.aisle != link.to.aisle }

  var junctions = Junctions {}
  for first in 0..plan.aisles.size {
    for second in 0..plan.aisles.size {
      if first != second { junctions.join_pair(plan, ground, first, second) }
    }
  }

  junctions
}

// Two aisles join where their center lines cross, and where one ends on the other's pavement.
fn Junctions.join_pair(edit self, plan: Plan, ground: Ground, first: Size, second: Size) {
  require first != second
  claim every link in @links { (old @links).has(link) or link.from.aisle != link.to.aisle }

  (aisle, other) = (plan.aisles[first], plan.aisles[second])
  (center_line, reach) = (other.ruler(), F64(other.width(plan.dimensions)) / 2.0)
  var places = List<Vec>()
  if aisle.ruler().crossing(center_line) is some(place) { places.push(place) }
  for end in [aisle.from.vec(), aisle.to.vec()] {
    @ways_across.push(ground.way_across(end, center_line, reach) else continue)
    places.push(end)
  }

  for place in places {
    (here, there) = (stop_near(aisle, first, place), stop_near(other, second, place))
    @links.extend([Link { from: here, to: there }, Link { from: there, to: here }])
  }
}
