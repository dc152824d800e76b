// Exact tests of whether shapes overlap. Shapes that only touch don't count as overlapping.
import ./leeway { touch }
import ./vectors { Coordinate, Point, Pose, Ruler, Vec }

pub data Segment { from: Point, to: Point }

pub fn Segment.ruler(self) -> Ruler { Ruler(@from.vec(), @to.vec()) }

pub fn Segment.reversed(self) -> Segment { Segment { from: @to, to: @from } }

// This is positive to the right of the segment's line, negative to its left, and zero on it.
pub fn Segment.side_of(self, point: Point) -> Int {
  (@to.x - @from.x) * (point.y - @from.y) - (@to.y - @from.y) * (point.x - @from.x)
}

pub data Bounds { low: Point, high: Point }

pub fn Bounds.around(points: [Point]) -> Bounds {
  require not points.is_empty()
  claim every point in points { result.has(point) }

  var low = points[0], high = points[0]
  for point in points {
    low = Point { x: min(low.x, point.x), y: min(low.y, point.y) }
    high = Point { x: max(high.x, point.x), y: max(high.y, point.y) }
  }

  Bounds { low, high }
}

pub fn Bounds.has(self, point: Point) -> Bool {
  @low.x <= point.x <= @high.x and @low.y <= point.y <= @high.y
}

pub fn Bounds.is_clear_of(self, other: Bounds, gap: u8 = 0) -> Bool {
  @high.x + gap <= other.low.x
    or other.high.x + gap <= @low.x
    or @high.y + gap <= other.low.y
    or other.high.y + gap <= @low.y
}

pub fn Bounds.joined(self, other: Bounds) -> Bounds {
  Bounds {
    low: Point { x: min(@low.x, other.low.x), y: min(@low.y, other.low.y) },
    high: Point { x: max(@high.x, other.high.x), y: max(@high.y, other.high.y) },
  }
}

// A convex shape whose four corners are in order, either way round.
pub type Quad { pub readonly corners: [Point; 4], pub readonly bounds: Bounds }
  claim every corner in @corners { @bounds.has(corner) }

pub fn Quad.new(a: Vec, b: Vec, c: Vec, d: Vec) -> Quad {
  claim result.corners[0].is_rounded_from(a) and result.corners[1].is_rounded_from(b)
  claim result.corners[2].is_rounded_from(c) and result.corners[3].is_rounded_from(d)

  corners = [a.point(), b.point(), c.point(), d.point()]
  Quad { corners, bounds: Bounds.around(corners) }
}

// The rectangle that has this ruler down its middle.
pub fn strip(ruler: Ruler, width: Size) -> Quad {
  claim result.is_strip(ruler, width)

  (half, end) = (F64(width) / 2.0, ruler.length)
  Quad(
    ruler.at(0.0, across: -half),
    ruler.at(end, across: -half),
    ruler.at(end, across: half),
    ruler.at(0.0, across: half),
  )
}

pub spec fn Quad.is_strip(self, ruler: Ruler, width: Size) -> Bool {
  opaque

  half = F64(width) / 2.0
  @corners[0].is_rounded_from(ruler.at(0.0, across: -half))
    and @corners[1].is_rounded_from(ruler.at(ruler.length, across: -half))
    and @corners[2].is_rounded_from(ruler.at(ruler.length, across: half))
    and @corners[3].is_rounded_from(ruler.at(0.0, across: half))
}

// The rectangle round a center. Its length is the way that it faces.
pub fn rectangle(center: Pose, length: Size, width: Size) -> Quad {
  half = center.facing * (F64(length) / 2.0)
  strip(Ruler(center.at - half, center.at + half), width)
}

// All of that rectangle but its outer half inch.
pub fn rectangle_core(center: Pose, length: Size, width: Size) -> Quad {
  rectangle(center, length - 2 * touch, width - 2 * touch)
}

pub fn Quad.center(self) -> Vec { (@corners[0].vec() + @corners[2].vec()) / 2.0 }

pub spec fn can_be_fenced_apart(a: [Point], b: [Point]) -> Bool {
  any line: Segment { separates(line, a, b) or separates(line, b, a) }
}

// Every claim that two shapes miss rests on this, so it shares nothing with the code.
spec fn separates(line: Segment, right: [Point], left: [Point]) -> Bool {
  (run, rise) = (line.to.x - line.from.x, line.to.y - line.from.y)
  (run != 0 or rise != 0)
    and (every it in right { run * (it.y - line.from.y) >= rise * (it.x - line.from.x) })
    and (every it in left { run * (it.y - line.from.y) <= rise * (it.x - line.from.x) })
}

// A fence is a straight line with all of one shape on its right, and all of the other on its left.
fn is_fence(line: Segment, right: [Point], left: [Point]) -> Bool {
  claim result == separates(line, right, left)

  line.from != line.to
    and left.all(point => line.side_of(point) <= 0)
    and right.all(point => line.side_of(point) >= 0)
}

// If two convex shapes are apart, there's always a fence along one of their own sides.
fn has_fence_on_a_side(a: [Point], b: [Point]) -> Bool {
  claim if result { can_be_fenced_apart(a, b) }

  for i, corner in a {
    side = Segment { from: corner, to: a[(i + 1) % a.size] }
    if is_fence(side, a, b) or is_fence(side, b, a) { return true }
  }

  false
}

fn are_apart(a: [Point], b: [Point]) -> Bool {
  has_fence_on_a_side(a, b) or has_fence_on_a_side(b, a)
}

pub fn Quad.misses(self, other: Quad) -> Bool {
  claim if result { can_be_fenced_apart(@corners, other.corners) }

  proof clear_bounds_make_a_fence(self, other)
  @bounds.is_clear_of(other.bounds) or are_apart(@corners, other.corners)
}

// The fence is a level or an upright line through a corner of the first shape's bounds.
proof fn clear_bounds_make_a_fence(a: Quad, b: Quad) {
  claim if a.bounds.is_clear_of(b.bounds) { can_be_fenced_apart(a.corners, b.corners) }

  (low, high) = (a.bounds.low, a.bounds.high)
  prove if high.x <= b.bounds.low.x { separates(upright(high.x), a.corners, b.corners) }
  prove if b.bounds.high.x <= low.x { separates(upright(low.x), b.corners, a.corners) }
  prove if high.y <= b.bounds.low.y { separates(level(high.y), b.corners, a.corners) }
  prove if b.bounds.high.y <= low.y { separates(level(low.y), a.corners, b.corners) }
}

spec fn upright(x: Coordinate) -> Segment {
  Segment { from: Point { x, y: 0 }, to: Point { x, y: 1 } }
}

spec fn level(y: Coordinate) -> Segment {
  Segment { from: Point { x: 0, y }, to: Point { x: 1, y } }
}

// Testing the corners wouldn't do, since a notch in the outline can poke in between two of them.
pub fn Quad.lies_inside(self, outline: [Segment]) -> Bool {
  claim if result { encloses(outline, @center().point()) }
  claim if result {
    every edge in outline { can_be_fenced_apart([edge.from, edge.to], @corners) }
  }

  encloses(outline, @center().point())
    and outline.all(edge => are_apart([edge.from, edge.to], @corners))
}

pub fn Quad.has(self, point: Point) -> Bool {
  @bounds.has(point) and encloses(edges(@corners), point)
}

pub fn edges(corners: [Point]) -> List<Segment> {
  // Each corner begins one edge, and the edges join up all the way round.
  claim result.size == corners.size and every i, edge in result { edge.from == corners[i] }
  claim every i in 1..result.size { result[i - 1].to == corners[i] }
  claim if result.last() is some(edge) { edge.to == corners[0] }

  List.filled_by(corners.size, i => Segment {
    from: corners[i],
    to: corners[(i + 1) % corners.size],
  })
}

// A point is inside if a ray from it to the right crosses the outline an odd number of times.
pub fn encloses(outline: [Segment], point: Point) -> Bool {
  crossings = outline.count(edge => {
    goes_down = edge.from.y <= point.y < edge.to.y
    goes_up = edge.to.y <= point.y < edge.from.y
    (goes_down and edge.side_of(point) > 0) or (goes_up and edge.side_of(point) < 0)
  })

  crossings % 2 == 1
}

// A middle that's on the edge tells nothing, since it could be rounded to either side.
pub fn holds(outline: [Segment], path: Ruler) -> Bool {
  middle = path.middle()
  encloses(outline, middle.point()) and outline.all(edge => {
    ruler = edge.ruler()
    path.crossing(ruler) is none and ruler.distance_to(middle) > 1.0
  })
}

pub fn crosses_itself(outline: [Segment]) -> Bool {
  outline.any(a => outline.any(b => straddles(a, b) and straddles(b, a)))
}

fn straddles(segment: Segment, line: Segment) -> Bool {
  line.side_of(segment.from).sign() * line.side_of(segment.to).sign() < 0
}
