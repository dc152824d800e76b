// What gets painted, and how much paint that takes.
import ./dimensions { Paint }
import ./lengths { foot, inch }
import ./owners { Owned, Owner, lines_in }
import ./packing { Stall }
import ./plan { Plan }
import ./roads/legs { Leg }
import ./shapes { Quad, Segment }
import ./stripes { counts_each_once }
import ./survey { Survey, can_be_driven_on }
import ./vectors { Pose, Ruler }
import ./zones { ZonePaint }

pub const hatch_spacing = 3 * foot
const arrow_spacing = 60 * foot
const arrow_length = 8 * foot
const arrow_width = 3 * foot
const symbol_side = 4 * foot

// These are the areas of the usual stencils, in square feet. A symbol is a white figure on blue.
pub const arrow_area = 10
pub const figure_area = 4
pub const symbol_area = symbol_side * symbol_side / (foot * foot)

// `lines` and `hatching` are those of the stalls. A line that two of them share is there twice.
pub data Markings {
  lines: List<Owned<Segment>>,
  hatching: List<Owned<Segment>>,
  arrows: List<Pose>,
  symbols: List<Pose>,
  zones: ZonePaint,
}

pub fn Markings.new(plan: Plan, survey: Survey) -> Markings {
  claim result.lines == survey.counted.flat_map(stall => lines_of(stall))
  claim result.symbols.size == survey.counted.count(stall => stall.side_space is not none)
  claim every arrow in result.arrows { is_on_pavement(arrow, plan) }

  var markings = Markings {
    lines: [],
    hatching: [],
    arrows: arrows(plan, survey),
    symbols: [],
    zones: ZonePaint(plan, survey),
  }

  for stall in survey.counted {
    row = Owner.row(stall.id.aisle, stall.id.side)

    // A stall has a line up each side and across its head, but its mouth is open.
    markings.lines.append(row.owning(shapes.edges(stall.bay.shape.corners)[..3]))
    if stall.side_space is some(space) {
      markings.lines.append(row.owning(shapes.edges(space.shape.corners)))
      markings.hatching.append(row.owning(hatch(space.shape)))
      markings.symbols.push(nose_in(stall.bay.shape))
    }
  }

  markings
}

// All but its outer half inch is in the lot, and off everything solid.
spec fn is_on_pavement(arrow: Pose, plan: Plan) -> Bool {
  opaque

  any core: Quad { is_core_of(core, arrow) and can_be_driven_on(core, plan) }
}

spec fn is_core_of(core: Quad, arrow: Pose) -> Bool {
  opaque

  half = arrow.facing * (F64(8 * foot - inch) / 2.0)
  core.is_strip(Ruler(arrow.at - half, arrow.at + half), 3 * foot - inch)
}

// A shape's last side is its mouth, which is only painted on a side space.
spec fn lines_of(stall: Stall) -> [Owned<Segment>] {
  own = sides_of(stall.bay.shape)[..3]
  all = if stall.side_space is some(space) { own + sides_of(space.shape) } else { own }
  all.map(line => Owned { owner: Owner.row(stall.id.aisle, stall.id.side), line })
}

spec fn sides_of(shape: Quad) -> [Segment] {
  [a, b, c, d] = shape.corners
  [
    Segment { from: a, to: b },
    Segment { from: b, to: c },
    Segment { from: c, to: d },
    Segment { from: d, to: a },
  ]
}

// The middle of a stall, facing its head.
fn nose_in(bay: Quad) -> Pose {
  Pose { at: bay.center(), facing: Ruler(bay.corners[0].vec(), bay.corners[1].vec()).forward }
}

// The square behind a symbol, which is the only thing that's painted blue.
pub fn blue_square(symbol: Pose) -> Quad { shapes.rectangle(symbol, symbol_side, symbol_side) }

// Each bar runs from a mark on one side line to the next mark up the other.
fn hatch(space: Quad) -> List<Segment> {
  [a, b, c, d] = space.corners
  (first, second) = (Ruler(a.vec(), b.vec()), Ruler(d.vec(), c.vec()))
  count = max(vectors.rounded(first.length / F64(hatch_spacing)), 1)
  step = first.length / F64(count)
  (low, high) = if first.along(d.vec()) < -F64(foot) { (second, first) } else { (first, second) }
  List.filled_by(count, i => Segment {
    from: low.at(step * F64(i)).point(),
    to: high.at(step * F64(i + 1)).point(),
  })
}

// An arrow that's to be painted, with its aisle's index and the ground that it takes.
data Arrow { stencil: Pose, aisle: Size, shape: Quad }

// A two-way aisle loses both of a pair or neither, so that it never looks one-way.
fn arrows(plan: Plan, survey: Survey) -> List<Pose> {
  claim every arrow in result { is_on_pavement(arrow, plan) }

  outline = plan.outline()
  solids = plan.solids()
  var found = List<Arrow>()
  for leg in survey.traffic.roads.legs {
    invariant every it in found { is_on_pavement(it.stencil, plan) }

    aisle = leg.from.aisle
    for group in arrow_places(leg, plan) {
      if not group.all(it => has_room(it, plan, outline, solids)) { continue }
      if group.any(it => repeats(it, aisle, found, plan)) { continue }
      found.append(group.map(it => Arrow { stencil: it, aisle, shape: arrow_shape(it) }))
    }
  }

  found.map(it => it.stencil)
}

// Arrows are spread evenly along each aisle, wherever it's open. A two-way aisle has them in pairs.
fn arrow_places(leg: Leg, plan: Plan) -> List<List<Pose>> {
  if leg.surface != :open { return [] }
  aisle = plan.aisles[leg.from.aisle]
  ruler = aisle.ruler()
  offset = if aisle.flow == :two_way { F64(aisle.width(plan.dimensions)) / 4.0 } else { 0.0 }
  count = aisle.length().ceil_div(arrow_spacing)
  var groups = List<List<Pose>>()
  for i in 0..count {
    along = aisle.length() * (2 * i + 1) / (2 * count)
    if not (leg.from.along <= along < leg.to.along) { continue }
    onward = Pose { at: ruler.at(F64(along), across: offset), facing: ruler.forward }
    back = Pose { at: ruler.at(F64(along), across: -offset), facing: -ruler.forward }
    groups.push(match aisle.flow {
      :forward => [onward]
      :backward => [back]
      :two_way => [onward, back]
    })
  }

  groups
}

pub fn arrow_shape(arrow: Pose) -> Quad { shapes.rectangle(arrow, arrow_length, arrow_width) }

fn arrow_core(arrow: Pose) -> Quad {
  claim is_core_of(result, arrow)

  shapes.rectangle_core(arrow, arrow_length, arrow_width)
}

fn has_room(arrow: Pose, plan: Plan, outline: [Segment], solids: [Quad]) -> Bool {
  proved require outline == plan.outline()
  proved require every it in plan.obstacles {
    if it.kind.is_solid { solids.has(it.shape()) }
  }

  claim if result { is_on_pavement(arrow, plan) }

  core = arrow_core(arrow)
  if not core.lies_inside(outline) or not solids.all(solid => core.misses(solid)) { return false }
  prove is_core_of(core, arrow) and can_be_driven_on(core, plan)
  true
}

// Whether it's on an earlier arrow that points the same way.
fn repeats(arrow: Pose, aisle: Size, earlier: [Arrow], plan: Plan) -> Bool {
  core = arrow_core(arrow)
  earlier.any(it => {
    not core.misses(it.shape)
      and it.stencil.facing.dot(arrow.facing) > 0.0
      and plan.aisles[it.aisle].is_nearly_parallel_to(plan.aisles[aisle])
  })
}

pub type Gallons = Decimal(1)

pub data Estimate {
  line_length: Int,
  hatch_length: Int,
  red_length: Int,
  arrows: Int,
  symbols: Int,
  white: Gallons,
  blue: Gallons,
  red: Gallons,
}

pub fn Estimate.new(markings: Markings, paint: Paint) -> Estimate {
  // A shared line is counted once, in one color, and no other is left out. It's red if either line
  // is, and a bar gives way to any other line.
  spec reds = lines_in(rounded_off(markings.zones.red))
  spec outlines = reds + lines_in(markings.lines) + lines_in(rounded_off(markings.zones.white))
  spec everything =
    outlines + lines_in(markings.hatching) + lines_in(rounded_off(markings.zones.bars))
  claim counts_each_once(result.red_length, reds, 0)
  claim counts_each_once(result.line_length, outlines, reds.size)
  claim counts_each_once(result.hatch_length, everything, outlines.size)

  // An arrow takes 10 square feet of white, and a symbol takes 4 of white and 16 of blue.
  spec striped = (result.line_length + result.hatch_length) * paint.line_width
  spec white_stencils = (10 * markings.arrows.size + 4 * markings.symbols.size) * foot * foot
  claim is_just_enough(result.white, striped + white_stencils, paint)
  claim is_just_enough(result.blue, 16 * markings.symbols.size * foot * foot, paint)
  claim is_just_enough(result.red, result.red_length * paint.line_width, paint)

  (red, lines, with_bars) = markings.in_order()
  red_length = stripes.total_length(lines_in(red))
  line_length = stripes.total_length(lines_in(lines), first: red.size)
  hatch_length = stripes.total_length(lines_in(with_bars), first: lines.size)
  (arrow_count, symbols) = (markings.arrows.size, markings.symbols.size)
  stenciled = (arrow_count * arrow_area + symbols * figure_area) * foot * foot
  Estimate {
    line_length,
    hatch_length,
    red_length,
    arrows: arrow_count,
    symbols,
    white: gallons((line_length + hatch_length) * paint.line_width + stenciled, paint),
    blue: gallons(symbols * symbol_area * foot * foot, paint),
    red: gallons(red_length * paint.line_width, paint),
  }
}

// The red lines, then those and the white ones, and then all of those and the bars.
pub fn Markings.in_order(
  self,
) -> (List<Owned<Segment>>, List<Owned<Segment>>, List<Owned<Segment>>) {
  red = rounded_off(@zones.red)
  lines = red + @lines + rounded_off(@zones.white)
  (red, lines, lines + @hatching + rounded_off(@zones.bars))
}

fn rounded_off(strokes: [Owned<Ruler>]) -> List<Owned<Segment>> {
  strokes.map(it => Owned {
    owner: it.owner,
    line: Segment { from: it.line.start.point(), to: it.line.at(it.line.length).point() },
  })
}

// The crew never runs short, and has less than a tenth of a gallon over.
spec fn is_just_enough(amount: Gallons, area: Int, paint: Paint) -> Bool {
  opaque

  per_gallon = paint.coverage * foot * foot
  (amount.units - 1) * per_gallon < 10 * area * paint.coats <= amount.units * per_gallon
}

fn gallons(area: Int, paint: Paint) -> Gallons {
  claim result.units * paint.coverage * foot * foot >= 10 * area * paint.coats
  claim (result.units - 1) * paint.coverage * foot * foot < 10 * area * paint.coats

  Gallons.units((10 * area * paint.coats).ceil_div(paint.coverage * foot * foot))
}
