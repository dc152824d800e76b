// Writes the plan's shapes as SVG attributes, in feet.
import ../rules/lengths { foot }
import ../rules/owners { Owned }
import ../rules/shapes { Quad, Segment }
import ../rules/vectors { Point, Pose, Ruler, Vec }

fn xy(place: Vec) -> Text {
  feet = place / F64(foot)
  "{feet.x.round_to(2)} {feet.y.round_to(2)}"
}

pub fn line(places: [Vec]) -> Text {
  if places.is_empty() { "" } else { "M{places.map(place => xy(place)).join("L")}" }
}

pub fn ring(corners: [Point]) -> Text {
  if corners.is_empty() { "" } else { "{line(corners.map(corner => corner.vec()))}Z" }
}

pub fn quad(shape: Quad) -> Text { ring(shape.corners) }

// A stall's lines have rounded ends.
pub fn segments(lines: [Owned<Segment>]) -> Text {
  lines.map(it => line([it.line.from.vec(), it.line.to.vec()])).join("")
}

// A zone's strokes are drawn as they were clipped, with no rounding.
pub fn strokes(lines: [Owned<Ruler>]) -> Text {
  lines.map(it => line([it.line.start, it.line.at(it.line.length)])).join("")
}

// Places a drawing that's at the origin and faces right.
pub fn placed(pose: Pose) -> Text {
  "translate({xy(pose.at)}) rotate({pose.facing.degrees().round_to(1)})"
}

// Places a drawing that's measured in pixels, so that it's the same size at any zoom.
pub fn pinned(place: Vec, feet_per_pixel: F64) -> Text {
  "translate({xy(place)}) scale({feet_per_pixel})"
}
