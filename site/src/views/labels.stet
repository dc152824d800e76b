// Places the drawing's labels. On the crew sheet, which can't be zoomed, they make way for others.
import ../rules/lengths { foot, in_feet }
import ../rules/paint { Stencil }
import ../rules/plan { Gate, Plan, outward }
import ../rules/shapes { Quad, Segment }
import ../rules/survey { Survey }
import ../rules/tape { RowSheet }
import ../rules/vectors { Ruler, Vec }

// These are in pixels. A letter's and a dot's take in their rims.
pub const tag_height = 18.0
const letter_size = 20.0
const dot_size = 10.0

// Past this many feet to a pixel, a tag shrinks with its row so as not to hide it.
const largest_row_tag = 0.6

const level = Vec { x: 1.0, y: 0.0 }

// `size` is in pixels. One that has moved `points_to` what it names.
pub data Label { text: Text, place: Stencil, size: Vec, feet_per_pixel: F64, points_to: Vec? = none }

pub fn tag_width(text: Str) -> F64 { F64(text.char_count()) * 6.0 + 12.0 }

fn tag(text: Str, at: Vec, feet_per_pixel: F64) -> Label {
  size = Vec { x: tag_width(text), y: tag_height }
  Label { text, place: Stencil { at, facing: level }, size, feet_per_pixel }
}

fn disc(text: Str, at: Vec, size: F64, feet_per_pixel: F64) -> Label {
  Label { ..tag(text, at, feet_per_pixel), size: Vec { x: size, y: size } }
}

pub fn row_tag(row: RowSheet, feet_per_pixel: F64) -> Label {
  tag("{row.name} · {row.stalls}", row.label_at, min(feet_per_pixel, largest_row_tag))
}

pub fn gate_tag(gate: Gate, outline: [Segment], feet_per_pixel: F64) -> Label? {
  opening = try gate.opening(outline)
  out = outward(opening, outline)

  // A tag is wider than it's tall, so it has to stand further off an upright edge.
  gap = Vec { x: out.x * 42.0, y: out.y * 20.0 } * (feet_per_pixel * F64(foot))
  tag(gate.kind.label, opening.middle() + gap, feet_per_pixel)
}

// The ground that it hides.
fn Label.shape(self) -> Quad {
  half = @size * (@feet_per_pixel * F64(foot) / 2.0)
  (along, across) = (@place.facing * half.x, @place.facing.turned_right() * half.y)
  at = @place.at
  Quad(at - along - across, at + along - across, at + along + across, at - along + across)
}

// The ground that the crew sheet's drawing shows.
pub data Frame { low: Vec, high: Vec, feet_per_pixel: F64 }

// Its tags are sized for a lot that's drawn about 560 pixels across, or 450 high.
pub fn Frame.new(plan: Plan) -> Frame {
  box = plan.bounds()
  feet_per_pixel =
    max(in_feet(box.high.x - box.low.x) / 560.0, in_feet(box.high.y - box.low.y) / 450.0)
  margin = Vec { x: 75.0, y: 35.0 } * (feet_per_pixel * F64(foot))
  Frame { low: box.low.vec() - margin, high: box.high.vec() + margin, feet_per_pixel }
}

pub fn Frame.view_box(self) -> Text {
  (corner, size) = (@low / F64(foot), (@high - @low) / F64(foot))
  "{corner.x} {corner.y} {size.x} {size.y}"
}

fn Frame.shows(self, shape: Quad) -> Bool {
  shape.corners.all(it => @low.x <= F64(it.x) <= @high.x and @low.y <= F64(it.y) <= @high.y)
}

pub data Labels { letters: List<Label> }

// Each is on what it names, as the board has them.
pub fn Labels.new(plan: Plan, feet_per_pixel: F64) -> Labels {
  Labels {
    letters: List.filled_by(
      plan.corners.size,
      i => disc(tape.corner_name(i), plan.corners[i].vec(), letter_size, feet_per_pixel),
    ),
  }
}

pub fn Labels.for_sheet(plan: Plan, survey: Survey, rows: [RowSheet], zeros: [Vec]) -> Labels {
  (frame, outline) = (Frame(plan), plan.outline())
  scale = frame.feet_per_pixel
  var labels = Labels(plan, scale)
  dots = zeros.map(at => disc("", at, dot_size, scale).shape())
  tags = rows.map(it => row_tag(it, scale)) + plan.gates.filter_map(it => gate_tag(it, outline, scale))
  var paper = Paper {
    frame,
    marks: dots + tags.map(it => it.shape()),
    paint: survey.counted.map(it => it.bay.shape),
  }

  var crowded = List<Size>()
  for i, letter in labels.letters {
    if is_clear(letter.shape(), dots) { paper.marks.push(letter.shape()) } else { crowded.push(i) }
  }

  for i in crowded {
    corner = plan.corners[i].vec()
    aside = corner + way_out(outline, i) * (24.0 * scale * F64(foot))
    labels.letters[i] = paper.put(labels.letters[i], aside, corner)
  }

  labels
}

fn is_clear(shape: Quad, others: [Quad]) -> Bool { others.all(it => shape.misses(it)) }

// The way out of the lot at a corner, halfway between those of its two sides.
fn way_out(outline: [Segment], corner: Size) -> Vec {
  (before, after) = (outline[(corner + outline.size - 1) % outline.size], outline[corner])
  Ruler(-outward(before.ruler(), outline), outward(after.ruler(), outline)).forward
}

// A label hides no `marks` if it can help it, and will go a little further to spare the `paint`.
data Paper { frame: Frame, marks: List<Quad>, paint: List<Quad> }

// These are in pixels too.
const step = 8
const reach = 15 * step
const detour = 40.0

// Puts a label in the best place that's within reach of `near`, and keeps that place for it.
fn Paper.put(edit self, label: Label, near: Vec, points_to: Vec) -> Label {
  pixel = @frame.feet_per_pixel * F64(foot)
  field = disc("", near, F64(2 * reach) + label.size.x, @frame.feet_per_pixel).shape().bounds
  marks = @marks.filter(it => not it.bounds.is_clear_of(field))
  paint = @paint.filter(it => not it.bounds.is_clear_of(field))
  var choices = List<((Bool, Int, F64), Stencil)>()
  for y in -reach..=reach by step {
    for x in -reach..=reach by step {
      offset = Vec { x: F64(x), y: F64(y) }
      place = Stencil { at: near + offset * pixel, facing: level }
      shape = Label { ..label, place }.shape()
      cost = offset.length() + if is_clear(shape, paint) { 0.0 } else { detour }
      hidden = marks.count(it => not shape.misses(it))
      choices.push(((not @frame.shows(shape), hidden, cost), place))
    }
  }

  (_, best) = choices.min_by(it => it.0) else panic("there's always a place to try")
  moved = Label { ..label, place: best, points_to }
  @marks.push(moved.shape())
  moved
}
