// Holds the paint of areas and gaps to README.md's rules, on generated plans.
import ./dimensions { Angle }
import ./estimate { Estimate }
import ./lengths { foot, in_feet, inch }
import ./markings { Markings }
import ./owners { Owner, lines_in }
import ./plan { Aisle, Flow, Mark, Obstacle, ObstacleKind, Plan, Side, Turn }
import ./shapes { Segment }
import ./shares { Shares }
import ./sketch { at, block, dead_end, gate, turned }
import ./survey { Survey }
import ./vectors { Point, Vec }
import ./tape

// It covers whole squares of a foot, from `left` and `top` up to `right` and `bottom`.
data Patch { kind: ObstacleKind, left: Int, top: Int, right: Int, bottom: Int }

fn Patch.has(self, x: Int, y: Int) -> Bool { @left <= x < @right and @top <= y < @bottom }

// A foot of line that goes right from a place if it's level, or else down.
data Step { is_level: Bool, x: Int, y: Int }

fn Patch.outline(self) -> List<Step> {
  var steps = List<Step>()
  for x in @left..@right {
    steps.extend([@top, @bottom].map(y => Step { is_level: true, x, y }))
  }

  for y in @top..@bottom {
    steps.extend([@left, @right].map(x => Step { is_level: false, x, y }))
  }

  steps
}

fn is_in_lot(x: Int, y: Int) -> Bool { 0 <= x < 90 and 0 <= y < 60 }

fn Step.is_paintable(self, blocks: [Patch]) -> Bool {
  squares = [(@x, @y), if @is_level { (@x, @y - 1) } else { (@x - 1, @y) }]
  squares.any(((x, y)) => is_in_lot(x, y))
    and not squares.all(((x, y)) => blocks.any(it => it.has(x, y)))
}

// The feet of bars that are on open ground, found by walking each bar an inch at a time.
fn Patch.bar_length(self, blocks: [Patch]) -> F64 {
  (middle_x, middle_y) = (F64(@left + @right) / 2.0, F64(@top + @bottom) / 2.0)
  var inches = 0
  for bar in -20..=20 {
    for step in -500..500 {
      (across, along) = (3.0 * F64(bar), (F64(step) + 0.5) / 12.0)
      x = vectors.rounded((middle_x + (along - across) / 2.0.sqrt()).floor())
      y = vectors.rounded((middle_y + (along + across) / 2.0.sqrt()).floor())
      if @has(x, y) and is_in_lot(x, y) and not blocks.any(it => it.has(x, y)) { inches += 1 }
    }
  }

  F64(inches) / 12.0
}

fn slots_of_row(survey: Survey, top: Int) -> List<Int> {
  survey.counted.filter(it => it.bay.shape.bounds.low.y == top * foot).map(it => it.id.slot)
}

// Places are 3 feet apart, so that patches often share a line with a stall or with each other.
type Column = Int where -2 <= it <= 30
type Line = Int where -2 <= it <= 20
type Span = Int where 1 <= it <= 12

test "the totals and each one's share are those of a plain model that paints a foot at a time" (
  drawn: [(ObstacleKind, Column, Line, Span, Span); 5],
) {
  patches = drawn.map(((kind, x, y, width, depth)) => Patch {
    kind,
    left: 3 * x,
    top: 3 * y,
    right: 3 * (x + width),
    bottom: 3 * (y + depth),
  })

  obstacles = patches.map(it => block(it.kind, at(it.left, it.top), at(it.right, it.bottom)))
  plan = Plan { ..dead_end(), obstacles }
  survey = Survey(plan)
  numbered = List.filled_by(patches.size, i => (Owner.area(i), patches[i]))
  var zones = numbered.filter(it => it.1.kind == :fire_lane)
    + numbered.filter(it => it.1.kind == :hatched_area)

  // Each foot of line is for the first to paint it in that color.
  var white = Map<Step, Owner>(), red = Map<Step, Owner>(), bars = Map<Owner, F64>()
  for (side, top, mouth) in [(Side.left, 0, 18), (Side.right, 42, 42)] {
    row = Owner.row(0, side)
    slots = slots_of_row(survey, top)
    for i, slot in slots {
      stall = Patch {
        kind: :hatched_area,
        left: 9 * slot,
        top,
        right: 9 * slot + 9,
        bottom: top + 18,
      }

      for step in stall.outline() {
        if not (step.is_level and step.y == mouth) { white[step] = row }
      }

      if slots.get(i + 1) is some(next) and next > slot + 1 {
        zones.push((row, Patch { ..stall, left: stall.right, right: 9 * next }))
      }
    }
  }

  var blocks = patches.filter(it => it.kind is :pole | :island | :building)
  for (owner, zone) in zones {
    for step in zone.outline().filter(it => it.is_paintable(blocks)) {
      edit painted = if zone.kind == :fire_lane { red } else { white }
      if not painted.has(step) { painted[step] = owner }
    }

    if zone.kind == :hatched_area { bars.get_or_insert(owner, 0.0) += zone.bar_length(blocks) }
    blocks.push(zone)
  }

  found = Estimate(Markings(plan, survey), plan.paint)
  expect found.red_length == red.size * foot
  expect found.line_length == white.keys().count(it => not red.has(it)) * foot
  expect in_feet(found.hatch_length).is_near(bars.values().sum(), 3.0)

  shares = Shares(Markings(plan, survey))
  for owner in numbered.map(it => it.0) + Side.all.map(side => Owner.row(0, side)) {
    expect (shares.red_lines.get(owner) else 0) == red.count((_, it) => it == owner) * foot
    expect (shares.lines.get(owner) else 0)
      == white.count((step, it) => it == owner and not red.has(step)) * foot
    expect in_feet(shares.hatching.get(owner) else 0).is_near(bars.get(owner) else 0.0, 3.0)
  }
}

// How far a place is inside an outline, or outside it if that's negative.
fn depth_in(outline: [Segment], place: Vec) -> F64 {
  distance = outline.map(it => it.ruler().distance_to(place)).min_by(it => it) else 0.0
  if shapes.encloses(outline, place.point()) { distance } else { -distance }
}

type Tilt = Int where -3 <= it <= 3
type Nudge = Int where -5 <= it <= 5

// Its edges are a few quarter inches off the grid, and perhaps a few degrees, which is where paint
// could creep past a wall.
data Loose {
  kind: ObstacleKind,
  x: Column,
  y: Line,
  size: (Span, Span),
  off: (Nudge, Nudge),
  tilt: Tilt,
  turn: Turn?,
}

fn Loose.obstacle(self) -> Obstacle {
  var found = block(@kind, at(3 * @x, 6 * @y), at(3 * (@x + @size.0), 6 * @y + 3 * @size.1))
  (found.center.x, found.center.y) = (found.center.x + @off.0, found.center.y + @off.1)
  Obstacle { ..found, turn: @turn else @tilt }
}

// Its two aisles are near enough for their rows to meet or overlap.
fn crowded(drawn: [Loose], rows: [(Angle, Flow, Line, Mark); 2]) -> Plan {
  var level = Plan {
    corners: [at(0, 0), at(50, 0), at(55, 12), at(60, 0), at(90, 0), at(90, 120), at(0, 120)],
    obstacles: drawn.map(it => it.obstacle()),
  }

  for i, (angle, flow, shift, mark) in rows {
    y = if i == 0 { 30 } else { 92 - shift / 4 }
    var aisle = Aisle { from: at(0, y), to: at(90, y), angle, flow }
    aisle.rows[1 - i].marks[3] = mark
    level.aisles.push(aisle)
    level.gates.extend([gate(0, y, :both), gate(90, y, :both)])
  }

  level
}

// Reads one kind's figure back from a line such as "1,297 ft of lines, 55 ft of hatching".
fn feet_in(line: Str, kind: Str) -> Int {
  figures = line.split_text(", ").filter_map(it => it.strip_suffix(" ft of {kind}"))
  figures.sum(it => it.replace(",", "").to_int() else panic("{it} isn't a number"))
}

test "the figures on the sheet add up to the totals, but for each one's rounding" (
  drawn: [Loose; 6],
  rows: [(Angle, Flow, Line, Mark); 2],
  degrees: u16,
) {
  plan = turned(crowded(drawn, rows), degrees)
  survey = Survey(plan)
  markings = Markings(plan, survey)
  (shares, totals) = (Shares(markings), Estimate(markings, plan.paint))
  listed =
    tape.row_sheets(plan, survey).map(it => it.owner) + tape.area_sheets(plan).map(it => it.owner)
  for (kind, exact, total) in [
    ("lines", shares.lines, totals.line_length),
    ("red lines", shares.red_lines, totals.red_length),
    ("hatching", shares.hatching, totals.hatch_length),
  ] {
    expect listed.sum(owner => exact.get(owner) else 0) == total
    for owner in listed {
      printed = feet_in(shares.describe(owner), kind)
      expect (printed * foot - (exact.get(owner) else 0)).abs() <= 6 * inch
    }
  }
}

test "no paint is over half an inch outside the lot, on what's solid or in a stall that counts" (
  drawn: [Loose; 6],
  rows: [(Angle, Flow, Line, Mark); 2],
  degrees: u16,
) {
  plan = turned(crowded(drawn, rows), degrees)
  survey = Survey(plan)
  solids = plan.obstacles.filter(it => it.kind is :pole | :island | :building).map(it => it.shape())
  bays = survey.counted.map(it => it.bay) + survey.counted.filter_map(it => it.side_space)
  zones = Markings(plan, survey).zones
  for stroke in lines_in(zones.red + zones.white + zones.bars) {
    for i in 0..=12 {
      place = stroke.at(stroke.length * F64(i) / 12.0)
      expect depth_in(plan.outline(), place) >= -F64(inch) / 2.0 - 0.001
      for solid in solids.filter(it => it.bounds.has(place.point())) {
        expect depth_in(shapes.edges(solid.corners), place) <= F64(inch) / 2.0 + 0.001
      }

      // A stall's outer half inch is whatever its core leaves out.
      for bay in bays.filter(it => it.core.bounds.has(place.point())) {
        expect not is_strictly_in(bay.core.corners, place)
      }
    }
  }
}

fn is_strictly_in(corners: [Point], place: Vec) -> Bool {
  sides = shapes.edges(corners).map(it => it.ruler().across(place))
  sides.all(it => it > 0.001) or sides.all(it => it < -0.001)
}
