// Shapes are laid out with Vecs, and then rounded to Points, on which every test is exact.
// As on the screen, x runs to the right and y runs down.
import json { Json }

// This is about 16 miles. It's far beyond any plan, and keeps products exact in a browser.
pub const farthest = 1 << 22

pub type Coordinate = Int where -farthest <= it <= farthest

pub data Point { x: Coordinate, y: Coordinate }
pub Point is Json

pub data Vec { x: F64, y: F64 }
pub Vec is vector

pub fn Point.vec(self) -> Vec { Vec { x: F64(@x), y: F64(@y) } }

pub fn Point.distance_to(self, other: Point) -> Int { rounded((other.vec() - @vec()).length()) }

pub fn rounded(length: F64) -> Coordinate {
  claim rounds_to(length, result)

  length.round().to_int(-farthest, farthest) else panic("a length is off the map")
}

pub fn Vec.point(self) -> Point { Point { x: rounded(@x), y: rounded(@y) } }

pub spec fn rounds_to(length: F64, whole: Coordinate) -> Bool {
  length.abs() <= 5e6 and (F64(whole) - length).abs() <= 0.51
}

pub spec fn Point.is_rounded_from(self, place: Vec) -> Bool {
  opaque

  rounds_to(place.x, @x) and rounds_to(place.y, @y)
}

pub fn Vec.dot(self, other: Vec) -> F64 { @x * other.x + @y * other.y }

pub fn Vec.length(self) -> F64 { @dot(self).sqrt() }

pub fn Vec.degrees(self) -> F64 { @y.atan2(@x).to_degrees() }

pub fn Vec.turned_right(self) -> Vec { Vec { x: -@y, y: @x } }

pub fn heading(degrees: F64) -> Vec {
  Vec { x: degrees.to_radians().cos(), y: degrees.to_radians().sin() }
}

// Where something's middle is, and which way it faces. `facing` is one unit long.
pub data Pose { at: Vec, facing: Vec }

// A tape that's stretched between two places. Anywhere else is some way `along` it, and then some
// way `across` it to the right.
pub data Ruler { start: Vec, forward: Vec, length: F64 }

pub fn Ruler.new(from: Vec, to: Vec) -> Ruler {
  length = (to - from).length()
  forward = if length > 0.0 { (to - from) / length } else { Vec { x: 1.0, y: 0.0 } }
  Ruler { start: from, forward, length }
}

// It starts on the map, and a step along it is no longer than it should be.
pub spec fn Ruler.is_sound(self) -> Bool {
  (x, y) = (@forward.x.abs(), @forward.y.abs())
  @start.x.abs() <= 5e6 and @start.y.abs() <= 5e6 and x <= 1.001 and y <= 1.001 and x + y <= 1.42
}

pub fn Ruler.between(from: Point, to: Point) -> Ruler {
  claim result.is_sound()

  spec step = to.vec() - from.vec()
  prove step.x.abs() <= 1e7 and step.y.abs() <= 1e7
  prove step.x == 0.0 or step.x.abs() >= 0.9
  prove step.y == 0.0 or step.y.abs() >= 0.9
  prove if step.length() > 0.0 { step.length() >= 0.5 }
  proof has_unit_length(step)
  Ruler(from.vec(), to.vec())
}

proof fn has_unit_length(step: Vec) {
  require step.x.abs() <= 1e7 and step.y.abs() <= 1e7

  spec unit = step / step.length()
  claim if step.length() >= 0.5 {
    unit.x.abs() <= 1.001 and unit.y.abs() <= 1.001 and unit.x.abs() + unit.y.abs() <= 1.42
  }
}

pub fn Ruler.at(self, along: F64, across: F64 = 0.0) -> Vec {
  @start + @forward * along + @forward.turned_right() * across
}

pub fn Ruler.middle(self) -> Vec { @at(@length / 2.0) }

pub fn Ruler.ends(self) -> List<Vec> { [@start, @at(@length)] }

pub fn Ruler.reversed(self) -> Ruler { Ruler(@at(@length), @start) }

// The same line with this much off each end, or added if that's negative.
pub fn Ruler.trimmed(self, margin: F64) -> Ruler { Ruler(@at(margin), @at(@length - margin)) }

// The same line this far to its right, or to its left if that's negative.
pub fn Ruler.moved_right(self, across: F64) -> Ruler {
  Ruler { ..self, start: @at(0.0, across: across) }
}

pub fn Ruler.along(self, place: Vec) -> F64 { (place - @start).dot(@forward) }

pub fn Ruler.across(self, place: Vec) -> F64 { (place - @start).dot(@forward.turned_right()) }

// The closest place that's between the ruler's ends.
pub fn Ruler.nearest(self, place: Vec) -> Vec { @at(@along(place).clamp(0.0, @length)) }

pub fn Ruler.distance_to(self, place: Vec) -> F64 { (@nearest(place) - place).length() }

// Where two rulers cross, if they do so between their ends.
pub fn Ruler.crossing(self, other: Ruler) -> Vec? {
  (first, last) = (@across(other.start), @across(other.at(other.length)))
  if first == last or first * last > 0.0 { return none }
  place = other.at(other.length * first / (first - last))
  if 0.0 <= @along(place) <= @length { place } else { none }
}

// How far along it goes into a rectangle, and comes out again. The rectangle's width is along
// `way`.
pub fn Ruler.span_in(self, center: Vec, way: Vec, width: F64, depth: F64) -> (F64, F64)? {
  var enters = 0.0, leaves = @length
  for (axis, size) in [(way, width), (way.turned_right(), depth)] {
    (start, rate) = ((@start - center).dot(axis), @forward.dot(axis))
    half = size / 2.0
    if rate != 0.0 {
      (a, b) = ((-half - start) / rate, (half - start) / rate)
      (enters, leaves) = (max(enters, min(a, b)), min(leaves, max(a, b)))
    } else if start.abs() >= half {
      return none
    }
  }

  if enters < leaves { (enters, leaves) } else { none }
}
