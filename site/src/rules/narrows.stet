// Finds where the lot's own shape stops a car, even on a path that's never outside the lot.
import ./clearance { widest_neck }
import ./lengths { inch }
import ./shapes { Segment }
import ./vectors { Point, Ruler, Vec }

// A notch in the edge that's no wider than this is taken to be a fence.
const fence_width = F64(3 * inch)

// A neck is a line across the lot, from edge to edge, that's shorter than a car is wide.
pub type Narrows { edges: List<Ruler>, necks: List<Ruler> }

// Wherever two parts of the edge come closest, one of them has a corner that points inward.
pub fn Narrows.new(outline: [Segment]) -> Narrows {
  sides = outline.filter(edge => edge.from != edge.to)
  edges = sides.map(side => side.ruler())
  inward = sides.sum(side => side.side_of(Point { x: 0, y: 0 })).sign()
  var necks = List<Ruler>()
  for before, side in sides {
    after = (before + 1) % sides.size
    if side.side_of(sides[after].to).sign() == inward { continue }
    for i, edge in edges {
      gap = Ruler(side.to.vec(), edge.nearest(side.to.vec()))
      if i == before or i == after or gap.length > widest_neck { continue }
      if gap.length <= F64(3 * inch) or shapes.holds(outline, gap.trimmed(F64(inch))) {
        necks.push(gap)
      }
    }
  }

  Narrows { edges, necks }
}

// The places where a path meets a neck or a fence, or comes within an inch of one.
pub fn Narrows.met_by(self, path: Ruler) -> List<Vec> {
  reach = path.trimmed(-F64(inch))
  var places = @necks.filter_map(neck => reach.crossing(neck))
  for neck in @necks {
    ends = [neck.start, neck.at(neck.length)]
    places.append(ends.filter(end => path.distance_to(end) <= F64(inch)))
  }

  for edge in @edges {
    if reach.crossing(edge) is some(place) and @doubles_back(edge, place) { places.push(place) }
  }

  places
}

fn Narrows.doubles_back(self, edge: Ruler, place: Vec) -> Bool {
  @edges.any(it => it.forward.dot(edge.forward) < -0.99 and it.distance_to(place) <= fence_width)
}
