// All that the manager has drawn and typed. Stalls aren't here, since they're worked out from it.
import json { Json }
import ./dimensions { Angle, Dimensions, Measure, Paint }
import ./leeway { slack }
import ./lengths { foot, inch }
import ./shapes { Bounds, Quad, Segment }
import ./vectors { Point, Pose, Ruler, Vec }

// The drawing board reaches this far each way from its middle.
pub const board_reach = 2000 * foot

pub type Spot = Point where it.x.abs() <= board_reach and it.y.abs() <= board_reach

// What's dragged off the board stops at its edge.
pub fn spot_near(place: Vec) -> Spot {
  Point {
    x: place.x.round().to_int_clamped(-board_reach, board_reach),
    y: place.y.round().to_int_clamped(-board_reach, board_reach),
  }
}

pub table GateKind | label: Str   | lets_in: Bool | lets_out: Bool {
  both             | "In and out" | true          | true
  entrance         | "Entrance"   | true          | false
  exit             | "Exit"       | false         | true
}

// A gate is on whichever edge is nearest to `near`, so it follows the edge when a corner is moved.
pub data Gate { near: Spot, kind: GateKind = :both, width: Measure = 24 * foot }

// No stall may cover an obstacle, but a car can drive over one that isn't solid. An area is one
// that's only paint.
pub table ObstacleKind | label: Str     | is_solid: Bool | is_area: Bool {
  pole                 | "Light pole"   | true           | false
  drain                | "Drain"        | false          | false
  island               | "Island"       | true           | false
  building             | "Building"     | true           | false
  fire_lane            | "Fire lane"    | false          | true
  hatched_area         | "Hatched area" | false          | true
}

pub const least_extent = 6 * inch
pub const most_extent = 2 * board_reach

pub type Extent = Int where least_extent <= it <= most_extent
pub type Turn = Int where -180 <= it <= 180, "Enter from -180 to 180 degrees."

pub data Obstacle { kind: ObstacleKind, center: Spot, width: Extent, depth: Extent, turn: Turn = 0 }

// It faces along its width.
pub fn Obstacle.pose(self) -> Pose {
  Pose { at: @center.vec(), facing: vectors.heading(F64(@turn)) }
}

pub fn Obstacle.shape(self) -> Quad { shapes.rectangle(@pose(), @width, @depth) }

pub fn Obstacle.core(self) -> Quad { shapes.rectangle_core(@pose(), @width, @depth) }

// How far along a path it goes into the obstacle, and comes out again. This doesn't use the shape,
// whose corners are rounded.
pub fn Obstacle.span_of(self, path: Ruler) -> (F64, F64)? {
  path.span_in(@center.vec(), vectors.heading(F64(@turn)), F64(@width), F64(@depth))
}

pub table StallKind | label: Str   | is_accessible: Bool {
  standard          | "Standard"   | false
  accessible        | "Accessible" | true
  van               | "Van"        | true
  left_out          | "Leave out"  | false
}

// A side of a car that's parked nose in.
pub table Door | label: Str {
  passenger    | "Passenger side"
  driver       | "Driver side"
}

pub data Mark { kind: StallKind = :standard, space_on: Door = :passenger }

// `shift` is how far along the aisle the first stall begins, and `marks` has the stalls that aren't
// standard, by their slots in the row, from 0. A mark that has fallen off the row is kept until
// there's room for it again, so a slot may be negative, or past the row's end.
pub data Row { is_on: Bool = true, shift: u16 = 0, marks: Map<Int, Mark> = Map() }

pub fn Row.mark(self, slot: Int) -> Mark { @marks.get(slot) else Mark {} }

pub fn Row.set_mark(edit self, slot: Int, mark: Mark) {
  if mark.kind == :standard { _ = @marks.swap_remove(slot) } else { @marks[slot] = mark }
}

// These are as seen from an aisle's `from`, whichever way its traffic goes.
pub table Side | sign: F64 | letter: Str {
  left         | -1.0      | "A"
  right        | 1.0       | "B"
}

pub type Flow = forward | backward | two_way

pub data Aisle {
  from: Spot,
  to: Spot,
  flow: Flow = :forward,
  angle: Angle = :straight,
  rows: [Row; 2] = [Row {}, Row {}],
}

pub fn Aisle.row(self, side: Side) -> read Row { @rows[Int(side)] }

pub fn Aisle.ruler(self) -> Ruler { Ruler.between(@from, @to) }

pub fn Aisle.length(self) -> Int { @from.distance_to(@to) }

// Whether they're within 15° of parallel, either way round. The shorter one's end may be half an
// inch further out.
pub fn Aisle.is_nearly_parallel_to(self, other: Aisle) -> Bool {
  (own, others) = (@ruler(), other.ruler())
  length = min(own.length, others.length)
  sine = own.forward.turned_right().dot(others.forward).abs()
  sine * length <= vectors.heading(15.0).y * length + F64(slack)
}

pub fn Aisle.width(self, sizes: Dimensions) -> Measure {
  is_two_way = @flow == :two_way
  if @rows.any(row => row.is_on) {
    if is_two_way { sizes.at(@angle).two_way } else { sizes.at(@angle).one_way }
  } else {
    if is_two_way { sizes.two_way_lane } else { sizes.one_way_lane }
  }
}

pub fn Aisle.pavement(self, sizes: Dimensions) -> Quad {
  claim result.is_strip(Ruler(@from.vec(), @to.vec()), @width(sizes))

  shapes.strip(@ruler(), @width(sizes))
}

pub data Plan {
  name: Text = "Untitled lot",
  corners: List<Spot> = [],
  gates: List<Gate> = [],
  obstacles: List<Obstacle> = [],
  aisles: List<Aisle> = [],
  dimensions: Dimensions = Dimensions {},
  paint: Paint = Paint {},
}

pub Plan is Json

pub fn Plan.outline(self) -> List<Segment> {
  // Every claim about the lot's edge rests on this being the one that was traced.
  claim result.size == @corners.size and every i, edge in result { edge.from == @corners[i] }
  claim every i in 1..result.size { result[i - 1].to == @corners[i] }
  claim if result.last() is some(edge) { edge.to == @corners[0] }

  shapes.edges(@corners)
}

pub fn Plan.solids(self) -> List<Quad> {
  claim every obstacle in @obstacles {
    if obstacle.kind is :pole | :island | :building { result.has(obstacle.shape()) }
  }

  @obstacles.filter(it => it.kind.is_solid).map(it => it.shape())
}

// A box round all that's drawn, with a foot to spare. With no outline, it has room to trace one.
pub fn Plan.bounds(self) -> Bounds {
  var points: List<Point> = @corners.map(corner => corner)
  if points.is_empty() {
    points = [Point { x: 0, y: 0 }, Point { x: 300 * foot, y: 200 * foot }]
  }

  for obstacle in @obstacles { points.extend(obstacle.shape().corners) }
  for aisle in @aisles { points.extend([aisle.from, aisle.to]) }
  tight = Bounds.around(points)
  Bounds {
    low: (tight.low.vec() - F64(foot)).point(),
    high: (tight.high.vec() + F64(foot)).point(),
  }
}

// The stretch of the outline that a gate opens, or none if there's no outline yet.
pub fn Gate.opening(self, outline: [Segment]) -> Ruler? {
  sides = outline.filter(side => side.from != side.to)  // One with no length has no outside.
  edge = (try sides.min_by(side => side.ruler().distance_to(@near.vec()))).ruler()
  width = min(F64(@width), edge.length)
  start = (edge.along(@near.vec()) - width / 2.0).clamp(0.0, edge.length - width)
  Ruler(edge.at(start), edge.at(start + width))
}

// Where the gate is drawn, which can be far from `near` once the edge has moved.
pub fn Gate.middle(self, outline: [Segment]) -> Spot {
  spot_near((@opening(outline) else return @near).middle())
}

// The way out of the lot through a gate's opening, square to its side.
pub fn outward(opening: Ruler, outline: [Segment]) -> Vec {
  right = opening.forward.turned_right()
  if shapes.encloses(outline, (opening.middle() + right * F64(inch)).point()) {
    -right
  } else {
    right
  }
}
