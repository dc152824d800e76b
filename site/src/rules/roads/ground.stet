// Judges whether a car can drive along a path, or stand outside a gate.
import ../clearance { car_width }
import ../leeway { touch }
import ../lengths { foot, inch }
import ../plan { Aisle, Plan, outward }
import ../shapes { Quad, Segment, can_be_fenced_apart }
import ../vectors { Ruler, Vec }
import ./barriers { Barrier, Track, barriers_of }
import ./stops { ends_and_edge_crossings }

// A path this short may be there only because of rounding.
internal const hair = 2 * inch

pub type Surface = open | blocked | outside

internal type Ground {
  internal readonly outline: List<Segment>,
  internal readonly solids: List<Quad>,
  barriers: List<Barrier>,
}
  claim every solid in @solids { @barriers.has(:solid(solid)) }

internal fn Ground.new(plan: Plan) -> Ground {
  claim every obstacle in plan.obstacles {
    if obstacle.kind is :pole | :island | :building { result.solids.has(obstacle.shape()) }
  }

  solids = plan.solids()
  Ground { outline: plan.outline(), solids, barriers: barriers_of(plan, solids) }
}

// The places along an aisle where its surface may change.
internal fn Ground.cuts(self, aisle: Aisle) -> List<Vec> {
  (path, ends) = (aisle.ruler(), ends_and_edge_crossings(aisle, @outline))

  // An aisle that runs along the edge leaves the lot at a corner, without crossing anything.
  corners = @outline.map(edge => edge.from.vec()).filter(it => path.distance_to(it) <= F64(inch))
  @barriers.flat_map(it => it.cuts(path, ends)) + ends + corners
}

// A path often ends right on the lot's edge, so up to an inch at each end is let off. What's judged
// is always at least an inch long.
internal fn Ground.surface(self, path: Ruler) -> Surface {
  claim if result == :open { fits_a_car(path, @solids) }

  inner = path.trimmed(min(F64(inch), (path.length - F64(inch)) / 2.0))
  is_inside = path.length <= F64(hair)
    or shapes.holds(@outline, inner)
    or @outline.any(edge => runs_along(path, edge))
  if not is_inside { return :outside }
  track = Track(path, inner)
  if @barriers.any(it => it.closes(track)) { :blocked } else { :open }
}

// Nothing solid is in the middle 7 feet of the path, but for up to an inch at each end. No path is
// too short to be judged, or a run of short ones could lead through anything.
internal spec fn fits_a_car(path: Ruler, solids: [Quad]) -> Bool {
  opaque

  margin = min(F64(inch), (path.length - F64(inch)) / 2.0)
  inner = Ruler(path.at(margin), path.at(path.length - margin))
  any track: Quad {
    track.is_strip(inner, 7 * foot)
      and every solid in solids { can_be_fenced_apart(solid.corners, track.corners) }
  }
}

// Rounding could put such a path on either side of the edge, so it's always taken to be inside.
fn runs_along(path: Ruler, edge: Segment) -> Bool {
  [path.start, path.at(path.length)].all(end => edge.ruler().distance_to(end) <= F64(inch))
}

// The shortest way from a place to an aisle's center line, if that's within reach and open.
internal fn Ground.way_across(self, place: Vec, center_line: Ruler, reach: F64) -> Ruler? {
  path = Ruler(place, center_line.nearest(place))
  if path.length > reach { return none }
  if path.length > F64(hair) and @surface(path) != :open { return none }
  path
}

// Whether a car has room just outside this place in a gate. As in an aisle, what's no more than
// half an inch onto that ground only touches it.
internal fn Ground.is_clear_outside(self, opening: Ruler, place: Vec) -> Bool {
  claim if result { has_room_outside(opening, place, @outline, @solids) }

  (sill, out) = (opening.at(opening.along(place)), outward(opening, @outline))
  way = Ruler(sill + out * F64(touch), sill + out * F64(car_width - touch))
  square = shapes.strip(way, car_width - 2 * touch)
  @solids.all(solid => solid.misses(square))
}

// Nothing solid is on the 7-foot square outside this place, but for its outer half inch.
internal spec fn has_room_outside(
  opening: Ruler,
  place: Vec,
  outline: [Segment],
  solids: [Quad],
) -> Bool {
  opaque

  (sill, out) = (opening.at(opening.along(place)), outward(opening, outline))
  way = Ruler(sill + out * F64(inch / 2), sill + out * F64(7 * foot - inch / 2))
  any square: Quad {
    square.is_strip(way, 7 * foot - inch)
      and every solid in solids { can_be_fenced_apart(solid.corners, square.corners) }
  }
}
