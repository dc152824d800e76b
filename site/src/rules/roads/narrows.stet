// Finds the necks and fences, where the lot's own shape stops a car that never leaves it.
import ../clearance { widest_neck }
import ../lengths { inch }
import ../shapes { Segment }
import ../vectors { Point, Ruler, Vec }

// A notch in the edge that's no wider than this is taken to be a fence.
const fence_width = F64(3 * inch)

// A path meets a neck or a fence if it comes this near, so that none slips in between two legs.
const meeting_reach = F64(inch)

// An aisle is cut this far to each side of a neck or a fence. That's well past `meeting_reach`,
// so the legs on either side stay open, and the closed one between is too long to be a sliver.
const cut_margin = F64(3 * inch)

// A neck is a line across the lot, from edge to edge, that's shorter than a car is wide.
internal type Narrows { edges: List<Ruler>, necks: List<Ruler> }

// Wherever two parts of the edge come closest, one of them has a corner that points inward.
internal fn Narrows.new(outline: [Segment]) -> Narrows {
  sides = outline.filter(edge => edge.from != edge.to)
  edges = sides.map(side => side.ruler())
  inward = sides.sum(side => side.side_of(Point { x: 0, y: 0 })).sign()
  var necks = List<Ruler>()
  for before, side in sides {
    after = (before + 1) % sides.size
    if side.side_of(sides[after].to).sign() == inward { continue }
    for i, edge in edges {
      line = Ruler(side.to.vec(), edge.nearest(side.to.vec()))
      if i == before or i == after or line.length > widest_neck { continue }
      if line.length <= fence_width or shapes.holds(outline, line.trimmed(F64(inch))) {
        necks.push(line)
      }
    }
  }

  Narrows { edges, necks }
}

internal fn Narrows.closes(self, path: Ruler) -> Bool { not @met_by(path).is_empty() }

internal fn Narrows.cuts(self, path: Ruler) -> List<Vec> {
  step = path.forward * cut_margin
  @met_by(path).flat_map(place => [place - step, place + step])
}

// The places where a path meets a neck or a fence.
fn Narrows.met_by(self, path: Ruler) -> List<Vec> {
  reach = path.trimmed(-meeting_reach)
  var places = @necks.filter_map(neck => reach.crossing(neck))
  for neck in @necks {
    ends = [neck.start, neck.at(neck.length)]
    places.append(ends.filter(end => path.distance_to(end) <= meeting_reach))
  }

  for edge in @edges {
    if reach.crossing(edge) is some(place) and @doubles_back(edge, place) { places.push(place) }
  }

  places
}

fn Narrows.doubles_back(self, edge: Ruler, place: Vec) -> Bool {
  @edges.any(it => it.forward.dot(edge.forward) < -0.99 and it.distance_to(place) <= fence_width)
}
