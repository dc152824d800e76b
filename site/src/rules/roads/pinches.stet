// Finds the pinches, which are the ground between the lot's edge and something solid, where it's
// too narrow for a car.
import ../clearance { pinch_limit }
import ../clipping
import ../lengths { inch }
import ../plan { Plan }
import ../shapes { Quad, Segment }
import ../vectors { Ruler }

// Like a pole, a pinch is too thick to slip in where one path ends and the next begins.
const least_thickness = 6 * inch

// It reaches this far past the edge, to take in a center line that runs along that.
const overhang = F64(2 * inch)

internal fn pinches_of(plan: Plan, solids: [Quad]) -> List<Quad> {
  outline = plan.outline()
  walls = walls_of(plan)
  solids.flat_map(solid => {
    radius = (solid.corners[0].vec() - solid.center()).length() + F64(inch)
    near = walls.filter(wall => wall.distance_to(solid.center()) < radius + pinch_limit)
    if near.is_empty() { return [] }
    faces = faces_of(solid, outline)
    near.flat_map(wall => {
      line = shortest_between(wall, faces) else return []
      if line.length >= pinch_limit { return [] }
      alongside = [wall, wall.reversed()].filter_map(it => right_of(it, faces, outline))
      if alongside.is_empty() and is_narrowest(line, near) and is_in_the_lot(line, outline) {
        [shapes.strip(line.trimmed(-overhang), least_thickness)]
      } else {
        alongside
      }
    })
  })
}

// The edge, but for the gates' openings.
fn walls_of(plan: Plan) -> List<Ruler> {
  outline = plan.outline()
  openings = plan.gates.filter_map(gate => gate.opening(outline))
  walls = outline.flat_map(edge => {
    side = edge.ruler()
    own = openings.filter(
      it => side.distance_to(it.middle()) < 0.01 and side.forward.dot(it.forward) > 0.99
    )
    clipping.rest_of(side, own)
  })

  walls.filter(wall => wall.length > 0.5)
}

// The parts of a solid's sides that are in the lot. One that's built up to it from outside has
// none.
fn faces_of(solid: Quad, outline: [Segment]) -> List<Ruler> {
  shapes.edges(solid.corners)
    .flat_map(side => clipping.strokes(side.ruler(), outline, []))
    .filter(face => outline.all(edge => edge.ruler().distance_to(face.middle()) > F64(inch)))
}

// The shortest line from the wall to any of the faces.
fn shortest_between(wall: Ruler, faces: [Ruler]) -> Ruler? {
  lines = faces.flat_map(face => {
    face.ends().map(end => Ruler(wall.nearest(end), end))
      + wall.ends().map(end => Ruler(end, face.nearest(end)))
  })

  lines.min_by(line => line.length)
}

// A line from a corner that the edge comes nearer beside only cuts across a nook.
fn is_narrowest(line: Ruler, walls: [Ruler]) -> Bool {
  meeting = walls.filter(wall => wall.distance_to(line.start) <= 1.0)
  meeting.all(wall => wall.distance_to(line.at(line.length)) > line.length - 0.01)
}

// The ground square across from a wall, on its right, for as long as a face is too near it.
fn right_of(wall: Ruler, faces: [Ruler], outline: [Segment]) -> Quad? {
  center = wall.at(wall.length / 2.0, across: pinch_limit / 2.0)
  places = faces.flat_map(face => {
    (enters, leaves) = face.span_in(center, wall.forward, wall.length, pinch_limit) else return []
    [face.at(enters), face.at(leaves)]
  })

  (first, last) = (try places.min_by(it => wall.along(it)), try places.max_by(it => wall.along(it)))
  (start, end, middle) = (wall.along(first), wall.along(last), (first + last) / 2.0)
  if end - start < F64(least_thickness) { return none }
  if not is_in_the_lot(Ruler(wall.nearest(middle), middle), outline) { return none }
  Quad(wall.at(start, across: -overhang), first, last, wall.at(end, across: -overhang))
}

fn is_in_the_lot(line: Ruler, outline: [Segment]) -> Bool {
  clipping.strokes(line, outline, []).any(part => part.length > line.length - 1.0)
}
