// The places in a lot where no car fits. Each kind says which paths it closes, and where an aisle
// is to be cut so that only that stretch is closed.
import ../clearance { car_width }
import ../leeway { touch }
import ../lengths { inch }
import ../plan { Plan }
import ../shapes { Quad }
import ../vectors { Ruler, Vec }
import ./narrows { Narrows }
import ./pinches { pinches_of }

// A center line is taken to be this wide, so that it has a shape.
const center_line_width = inch

// A solid has to miss a car's whole width. A pinch is ground that's already too narrow, so it only
// has to miss the center line. Necks and fences are lines, with no ground of their own.
internal type Barrier = solid(Quad) | pinch(Quad) | narrows(Narrows)

internal fn barriers_of(plan: Plan, solids: [Quad]) -> List<Barrier> {
  claim every solid in solids { result.has(:solid(solid)) }

  var barriers: List<Barrier> = [:narrows(Narrows(plan.outline()))]
  for pinch in pinches_of(plan, solids) { barriers.push(:pinch(pinch)) }
  for solid in solids { barriers.push(:solid(solid)) }
  barriers
}

// A path, with the ground that a car takes on the part of it that's judged.
internal data Track { path: Ruler, center_line: Quad, full_width: Quad }

internal fn Track.new(path: Ruler, judged: Ruler) -> Track {
  Track {
    path,
    center_line: shapes.strip(judged, center_line_width),
    full_width: shapes.strip(judged, car_width),
  }
}

internal fn Barrier.closes(self, track: Track) -> Bool {
  match self {
    :solid(shape) => not shape.misses(track.full_width)
    :pinch(shape) => not shape.misses(track.center_line)
    :narrows(it) => it.closes(track.path)
  }
}

// `ends` has the places where the path ends or crosses the edge, and so is cut anyway.
internal fn Barrier.cuts(self, path: Ruler, ends: [Vec]) -> List<Vec> {
  match self {
    :solid(shape) => cuts_round(shape, path, car_width, ends)
    :pinch(shape) => cuts_round(shape, path, center_line_width, ends)
    :narrows(it) => it.cuts(path)
  }
}

// Where a shape comes into a track down the path, and where it leaves. The track is taken a little
// wide, so that rounding can't leave any of the shape in the stretches on either side.
fn cuts_round(shape: Quad, path: Ruler, track_width: Size, ends: [Vec]) -> List<Vec> {
  width = track_width + inch
  if shape.misses(shapes.strip(path, width)) { return [] }
  half = F64(width) / 2.0
  var places = shape.corners.map(it => it.vec()).filter(it => path.across(it).abs() <= half)
  for across in [-half, half] {
    side = path.moved_right(across)
    places.append(shapes.edges(shape.corners).filter_map(edge => side.crossing(edge.ruler())))
  }

  places.sort_by(it => path.along(it))
  if places.size > 2 { places = [places[0], places[places.size - 1]] }
  places.filter(it => not touches_an_end(it, path, ends))
}

// Rounding can put a hair of a wall in the lot, where it should stop at the edge beside a gate. A
// cut there would make that hair a closed leg, and shut the gate.
fn touches_an_end(place: Vec, path: Ruler, ends: [Vec]) -> Bool {
  ends.any(end => (place - end).dot(path.forward).abs() <= F64(touch))
}
