// Turns places on an aisle into stops, and back.
import ../plan { Aisle, Plan }
import ../routes { Stop }
import ../shapes { Segment }
import ../vectors { Vec, rounded }

pub fn place_of(plan: Plan, stop: Stop) -> Vec {
  plan.aisles[stop.aisle].ruler().at(F64(stop.along))
}

internal fn stop_near(aisle: Aisle, index: Size, place: Vec) -> Stop {
  ruler = aisle.ruler()
  Stop { aisle: index, along: rounded(ruler.along(place).clamp(0.0, ruler.length)) }
}

internal fn ends_and_edge_crossings(aisle: Aisle, outline: [Segment]) -> List<Vec> {
  ruler = aisle.ruler()
  crossings = outline.filter_map(edge => ruler.crossing(edge.ruler()))
  crossings + [aisle.from.vec(), aisle.to.vec()]
}
