// Places the drawing's labels. On the crew sheet, which can't be zoomed, they make way for others.
import ../rules/areas { Area, areas_of }
import ../rules/arrows { arrow_shape }
import ../rules/gaps { hatched_gaps }
import ../rules/lengths { foot, in_feet, inch }
import ../rules/markings { Markings, blue_square }
import ../rules/packing { Stall }
import ../rules/pieces { corner_name, row_name }
import ../rules/plan { Gate, Plan, outward }
import ../rules/shapes { Quad, Segment }
import ../rules/survey { Survey }
import ../rules/vectors { Pose, Ruler, Vec }

// These are in pixels. A letter's and a dot's take in their rims.
pub const tag_height = 18.0
const letter_size = 20.0
const dot_size = 10.0
const letter_offset = 26.0

// Past this many feet to a pixel, a tag shrinks with its row so as not to hide it.
const largest_row_tag = 0.6

const level = Vec { x: 1.0, y: 0.0 }

// `size` is in pixels. One that has moved `points_to` what it names.
pub data Label { text: Text, place: Pose, size: Vec, feet_per_pixel: F64, points_to: Vec? = none }

pub fn tag_width(text: Str) -> F64 { F64(text.char_count()) * 6.0 + 12.0 }

fn tag(text: Str, at: Vec, feet_per_pixel: F64) -> Label {
  size = Vec { x: tag_width(text), y: tag_height }
  Label { text, place: Pose { at, facing: level }, size, feet_per_pixel }
}

fn disc(text: Str, at: Vec, size: F64, feet_per_pixel: F64) -> Label {
  Label { ..tag(text, at, feet_per_pixel), size: Vec { x: size, y: size } }
}

// What a row's tag says, where it belongs, and the middle of each stall that it could slide to.
pub data RowTag { text: Text, home: Vec, middles: List<Vec> }

// There's one for each row that has a stall that counts. They're the same at any zoom.
pub fn row_tags(survey: Survey) -> List<RowTag> {
  survey.counted.chunks_by(it => (it.id.aisle, it.id.side)).map(stalls => RowTag {
    text: "{row_name(stalls[0].id.aisle, stalls[0].id.side)} · {stalls.size}",
    home: place_in_row(stalls),
    middles: stalls.map(it => it.bay.shape.center()),
  })
}

// A tag goes in the middle of its row, or else where it's furthest from the accessible symbols.
fn place_in_row(stalls: [Stall]) -> Vec {
  symbols = stalls.filter(stall => stall.mark.kind.is_accessible)
  if symbols.is_empty() { return stalls[stalls.size / 2].bay.shape.center() }
  inner = stalls[stalls.size / 5..stalls.size - stalls.size / 5]
  clearest = inner.max_by(stall => symbols.sum(it => (it.id.slot - stall.id.slot).abs()))
  (clearest else stalls[0]).bay.shape.center()
}

fn RowTag.at(self, place: Vec, feet_per_pixel: F64) -> Label {
  tag(@text, place, min(feet_per_pixel, largest_row_tag))
}

// A name runs along its area, the right way up. It's in the middle, unless something else is there.
fn place_in_area(area: Area, plan: Plan) -> Pose {
  (side, depth) = area.long_side()
  places = [0.5, 0.25, 0.75].map(share => side.at(side.length * share, across: F64(depth) / 2.0))
  others = plan.obstacles.filter(it => it != area.block).map(it => it.shape())
  Pose {
    at: places.first_where(place => not others.any(it => it.has(place.point()))) else places[0],
    facing: if side.forward.x < -0.01 { -side.forward } else { side.forward },
  }
}

fn name_tag(area: Area, place: Pose, feet_per_pixel: F64) -> Label {
  Label { ..tag(area.name, place.at, min(feet_per_pixel, largest_row_tag)), place }
}

pub fn gate_tag(gate: Gate, outline: [Segment], feet_per_pixel: F64) -> Label? {
  opening = try gate.opening(outline)
  out = outward(opening, outline)

  // A tag is wider than it's tall, so it has to stand further off an upright edge.
  gap = Vec { x: out.x * 42.0, y: out.y * 20.0 } * (feet_per_pixel * F64(foot))
  tag(gate.kind.label, opening.middle() + gap, feet_per_pixel)
}

// Its size on the ground.
fn Label.extent(self) -> Vec { @size * (@feet_per_pixel * F64(foot)) }

// The ground that it hides.
fn Label.shape(self) -> Quad { box_at(@place, @extent()) }

// This isn't `shapes.rectangle`, which takes whole quarter inches. Even given fractions, that would
// round some corners the other way, and so could move a label.
fn box_at(place: Pose, size: Vec) -> Quad {
  (along, across) = (place.facing * (size.x / 2.0), place.facing.turned_right() * (size.y / 2.0))
  at = place.at
  Quad(at - along - across, at + along - across, at + along + across, at - along + across)
}

// The ground that the crew sheet's drawing shows.
pub data Frame { low: Vec, high: Vec, feet_per_pixel: F64 }

// Its tags are sized for a lot that's drawn about 560 pixels across, or 450 high.
pub fn Frame.new(plan: Plan) -> Frame {
  box = plan.bounds()
  feet_per_pixel =
    max(in_feet(box.high.x - box.low.x) / 560.0, in_feet(box.high.y - box.low.y) / 450.0)
  margin = Vec { x: 75.0, y: 35.0 } * (feet_per_pixel * F64(foot))
  Frame { low: box.low.vec() - margin, high: box.high.vec() + margin, feet_per_pixel }
}

pub fn Frame.view_box(self) -> Text {
  (corner, size) = (@low / F64(foot), (@high - @low) / F64(foot))
  "{corner.x} {corner.y} {size.x} {size.y}"
}

fn Frame.shows(self, shape: Quad) -> Bool {
  shape.corners.all(it => @low.x <= F64(it.x) <= @high.x and @low.y <= F64(it.y) <= @high.y)
}

pub data Labels { letters: List<Label>, names: List<Label>, rows: List<Label> }

// Each is on what it names, as the board has them.
pub fn Labels.new(plan: Plan, rows: [RowTag], feet_per_pixel: F64) -> Labels {
  Labels {
    letters: List.filled_by(
      plan.corners.size,
      i => disc(corner_name(i), plan.corners[i].vec(), letter_size, feet_per_pixel),
    ),
    names: areas_of(plan).map(area => name_tag(area, place_in_area(area, plan), feet_per_pixel)),
    rows: rows.map(row => row.at(row.home, feet_per_pixel)),
  }
}

// Rows' tags make way first, then corners' letters, and then areas' names.
pub fn Labels.for_sheet(plan: Plan, survey: Survey, markings: Markings, zeros: [Vec]) -> Labels {
  (frame, outline, rows) = (Frame(plan), plan.outline(), row_tags(survey))
  scale = frame.feet_per_pixel
  details = Details(plan, markings, zeros, scale)
  var labels = Labels(plan, rows, scale)
  for i, row in rows { labels.rows[i] = slid_clear(labels.rows[i], row, details) }

  tags = labels.rows + plan.gates.filter_map(it => gate_tag(it, outline, scale))
  var paper = Paper {
    frame,
    taken: details.all() + tags.map(it => it.shape()),
    paint: painted_ground(plan, survey, markings),
  }

  // Those that can stay where they are have first claim on the ground.
  crowded_letters = paper.keep_letters(labels.letters, details)
  crowded_names = paper.keep_names(labels.names)
  for i in crowded_letters {
    labels.letters[i] = paper.move_letter(labels.letters[i], i, outline)
  }

  for i in crowded_names { labels.names[i] = paper.move_name(labels.names[i]) }
  labels
}

// The things on the sheet that are so small that a label could hide them.
data Details { small_areas: List<Quad>, dots: List<Quad>, symbols: List<Quad> }

fn Details.new(plan: Plan, markings: Markings, zeros: [Vec], feet_per_pixel: F64) -> Details {
  small = areas_of(plan).filter(it => is_small(it, feet_per_pixel))
  Details {
    small_areas: small.map(it => it.block.shape()),
    dots: zeros.map(at => disc("", at, dot_size, feet_per_pixel).shape()),
    symbols: markings.symbols.map(it => blue_square(it)),
  }
}

fn Details.all(self) -> List<Quad> { @small_areas + @dots + @symbols }

// Its name is longer than it is, or would hide over a quarter of it.
fn is_small(area: Area, feet_per_pixel: F64) -> Bool {
  (side, depth) = area.long_side()
  name = name_tag(area, Pose { at: side.start, facing: side.forward }, feet_per_pixel).extent()
  name.x > side.length or name.x * min(name.y, F64(depth)) > side.length * F64(depth) / 4.0
}

// A row's tag that touches a small area goes to the nearest of its stalls where it's clear, if any.
fn slid_clear(label: Label, row: RowTag, details: Details) -> Label {
  if is_clear(label.shape(), details.small_areas) { return label }
  keep_off = details.all()
  choices = row.middles.map(it => row.at(it, label.feet_per_pixel))
  clear = choices.filter(it => is_clear(it.shape(), keep_off))
  clear.min_by(it => (it.place.at - row.home).length()) else label
}

fn painted_ground(plan: Plan, survey: Survey, markings: Markings) -> List<Quad> {
  survey.counted.map(it => it.bay.shape)
    + hatched_gaps(plan, survey).map(it => it.shape)
    + areas_of(plan).map(it => it.block.shape())
    + markings.arrows.map(it => arrow_shape(it))
}

fn is_clear(shape: Quad, others: [Quad]) -> Bool { others.all(it => shape.misses(it)) }

// A label hides nothing that's `taken` if it can help it, and will go a little further to spare the
// `paint`.
data Paper { frame: Frame, taken: List<Quad>, paint: List<Quad> }

// Keeps the place of each letter that's off the dots and small areas, and returns the others'
// indexes.
fn Paper.keep_letters(edit self, letters: [Label], details: Details) -> List<Size> {
  var crowded = List<Size>()
  for i, letter in letters {
    shape = letter.shape()
    can_stay = is_clear(shape, details.small_areas) and is_clear(shape, details.dots)
    if can_stay { @taken.push(shape) } else { crowded.push(i) }
  }

  crowded
}

// The same for names, which have to be on the sheet and off all that's taken.
fn Paper.keep_names(edit self, names: [Label]) -> List<Size> {
  var crowded = List<Size>()
  for i, name in names {
    shape = name.shape()
    can_stay = @frame.shows(shape) and is_clear(shape, @taken)
    if can_stay { @taken.push(shape) } else { crowded.push(i) }
  }

  crowded
}

// A letter stands aside from its corner, out of the lot.
fn Paper.move_letter(edit self, letter: Label, corner: Size, outline: [Segment]) -> Label {
  home = letter.place.at
  aside = home + way_out(outline, corner) * (letter_offset * @frame.feet_per_pixel * F64(foot))
  @put(letter, aside, home)
}

// The way out of the lot at a corner, halfway between those of its two sides.
fn way_out(outline: [Segment], corner: Size) -> Vec {
  (before, after) = (outline[(corner + outline.size - 1) % outline.size], outline[corner])
  Ruler(-outward(before.ruler(), outline), outward(after.ruler(), outline)).forward
}

fn Paper.move_name(edit self, name: Label) -> Label { @put(name, name.place.at, name.place.at) }

// These are in pixels too.
const step = 8
const reach = 15 * step
const detour = 40.0
const clearance = 2.0

// The places to try, nearest first.
const offsets: List<Vec> = grid().sorted_by(it => it.length())

fn grid() -> List<Vec> {
  stops = List.filled_by(2 * reach / step + 1, i => F64(i * step - reach))
  stops.flat_map(y => stops.map(x => Vec { x, y }))
}

// Puts a label in the best place that's within reach of `near`, and keeps that place for it.
fn Paper.put(edit self, label: Label, near: Vec, points_to: Vec) -> Label {
  pixel = @frame.feet_per_pixel * F64(foot)
  size = label.extent() + 2.0 * clearance * pixel
  field = box_at(Pose { at: near, facing: level }, size + F64(2 * reach) * pixel).bounds
  taken = @taken.filter(it => not it.bounds.is_clear_of(field))
  paint = @paint.filter(it => not it.bounds.is_clear_of(field))

  // A leader that ran under another label would seem to be that one's.
  in_the_way = taken.filter(it => not it.has(points_to.point()))
  var best = Pose { at: near, facing: level }, least_harm = (true, Int.max_value(), 0.0)
  for offset in offsets {
    if least_harm <= (false, 0, offset.length()) { break }
    place = Pose { at: near + offset * pixel, facing: level }
    shape = box_at(place, size)
    detours = (if is_clear(shape, paint) { 0.0 } else { 1.0 })
      + if is_clear(leader(points_to, place.at), in_the_way) { 0.0 } else { 2.0 }
    hidden = taken.count(it => not shape.misses(it))
    harm = (not @frame.shows(shape), hidden, offset.length() + detours * detour)
    if harm < least_harm { (best, least_harm) = (place, harm) }
  }

  moved = Label { ..label, place: best, points_to }
  @taken.push(moved.shape())
  @paint.push(leader(points_to, best.at))
  moved
}

fn leader(from: Vec, to: Vec) -> Quad { shapes.strip(Ruler(from, to), inch) }
