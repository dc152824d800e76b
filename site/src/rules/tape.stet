// The measurements by which a crew lays out each row and each area with a tape and a chalk line.
import ./areas { Area, areas_of }
import ./gaps { Gap, hatched_gaps }
import ./leeway { touch }
import ./owners { Owner }
import ./packing { Band, Stall }
import ./pieces { corner_name, row_name }
import ./plan { Plan, Side }
import ./shapes { Segment }
import ./survey { Survey }
import ./vectors { Ruler, Vec, rounded }
import ./lengths { inch }

// How to find a point: go `along` the lot's edge from one corner toward another, and then `offset`
// square to the right, or to the left if that's negative.
pub data Tie {
  from: Size,
  toward: Size,
  along: Int,
  offset: Int,
  is_through_a_building: Bool = false,
}

// One painted line, by the tape's readings at its two ends, and what lies between it and the next.
pub data Reading { front: Int, back: Int, next: Next }

pub table Next | label: Str {
  stall        | "Stall"
  accessible   | "Accessible"
  van          | "Van"
  hatching     | "Hatching"
  gap          | "Gap"
  end          | "End"
}

// The front line runs along the stalls' mouths from `zero` to `end`. The back line is `depth` to
// its right, or to its left if that's negative, and its tape begins square across from `zero`.
pub data RowSheet {
  key name: Text,
  owner: Owner,
  degrees: Int,
  stalls: Int,
  zero: Tie,
  end: Tie,
  depth: Int,
  readings: List<Reading>,
  zero_at: Vec,
}

// `zero` and `end` are the ends of one longer side, and `depth` is as a row's is.
pub data AreaSheet { key name: Text, owner: Owner, zero: Tie, end: Tie, depth: Int, zero_at: Vec }

pub fn row_sheets(plan: Plan, survey: Survey) -> List<RowSheet> {
  hatched = hatched_gaps(plan, survey)
  var sheets = List<RowSheet>()
  for index in 0..plan.aisles.size {
    for side in Side.all {
      stalls = survey.counted.filter(stall => stall.id.aisle == index and stall.id.side == side)
      gaps = hatched.filter(gap => gap.aisle == index and gap.side == side)
      if not stalls.is_empty() { sheets.push(row_sheet(plan, stalls, gaps)) }
    }
  }

  sheets
}

fn row_sheet(plan: Plan, stalls: [Stall], gaps: [Gap]) -> RowSheet {
  id = stalls[0].id
  aisle = plan.aisles[id.aisle]
  band = Band(aisle, id.side, plan.dimensions)

  // The tape runs the way that the stalls lean, so that no reading is below zero.
  direction = if band.lead < 0.0 { -1 } else { 1 }
  stretches = stretches_of(stalls, gaps, direction)
  (first, last) = (stretches[0].start, stretches[stretches.size - 1].end)
  zero_at = band.at(F64(first * direction), 0.0)
  RowSheet {
    name: row_name(id.aisle, id.side),
    owner: :row(id.aisle, id.side),
    degrees: aisle.angle.degrees,
    stalls: stalls.size,
    zero: tie(plan, zero_at),
    end: tie(plan, band.at(F64(last * direction), 0.0)),
    depth: rounded(band.back - band.front) * direction,
    readings: readings_of(stretches, rounded(band.lead.abs())),
    zero_at,
  }
}

data Stretch { start: Int, end: Int, use: Next }

fn stretch(start: Int, end: Int, use: Next, direction: Int) -> Stretch {
  (a, b) = (start * direction, end * direction)
  Stretch { start: min(a, b), end: max(a, b), use }
}

fn stretches_of(stalls: [Stall], gaps: [Gap], direction: Int) -> List<Stretch> {
  var found = Set<Stretch>()
  for stall in stalls {
    use: Next = match stall.mark.kind {
      :accessible => :accessible
      :van => :van
      else => :stall
    }

    found.add(stretch(stall.bay.start, stall.bay.end, use, direction))
    if stall.side_space is some(space) {
      found.add(stretch(space.start, space.end, :hatching, direction))
    }
  }

  for gap in gaps { found.add(stretch(gap.start, gap.end, :hatching, direction)) }
  found.keys().sorted_by(it => it.start)
}

fn readings_of(stretches: [Stretch], lead: Int) -> List<Reading> {
  var lines = List<(Int, Next)>()
  for i, it in stretches {
    lines.push((it.start, it.use))
    match stretches.get(i + 1) {
      none => lines.push((it.end, :end))
      some(following) => if following.start != it.end { lines.push((it.end, :gap)) }
    }
  }

  zero = stretches[0].start
  lines.map(((along, next)) => Reading { front: along - zero, back: along - zero + lead, next })
}

// Until the lot has an edge, there's nothing to measure from, and nothing gets painted.
pub fn area_sheets(plan: Plan) -> List<AreaSheet> {
  if plan.outline().all(side => side.from == side.to) { return [] }
  areas_of(plan).map(area => area_sheet(area, plan))
}

// The front line is the longer side that has the clearer walks, or else the one that's in the lot.
fn area_sheet(area: Area, plan: Plan) -> AreaSheet {
  (side, depth) = area.long_side()
  far_side = side.moved_right(F64(depth))
  choices = [(side, depth), (far_side, -depth)].map(((front, offset)) => {
    (zero, end) = (tie(plan, front.start), tie(plan, front.at(front.length)))
    just_inside = front.at(front.length / 2.0, across: F64(offset.sign() * inch))
    is_off_the_lot = not shapes.encloses(plan.outline(), just_inside.point())
    trouble = ([zero, end].count(it => it.is_through_a_building), is_off_the_lot)
    owner = Owner.area(area.index)
    (trouble, AreaSheet { name: area.name, owner, zero, end, depth: offset, zero_at: front.start })
  })

  (choices.min_by(it => it.0) else panic("an area has two longer sides")).1
}

// Measures from the nearest side that the place is beside, and that gives a clear walk. If it's
// beside none, the tape has to run on past a corner.
fn tie(plan: Plan, place: Vec) -> Tie {
  // The crew is never sent through a building without being told.
  claim result.is_clear(plan) or result.is_through_a_building

  outline = plan.outline()
  indexes = List.filled_by(outline.size, i => i).filter(i => outline[i].from != outline[i].to)
  sides = indexes.sorted_by(
    i => (not is_beside(outline[i], place), outline[i].ruler().distance_to(place))
  )
  nearest = sides.first() else panic("a place is measured in a lot with no outline")
  usual = ties_along(outline, nearest, place)[0]
  beside = sides.filter(i => is_beside(outline[i], place))
  choices = [usual] + beside.flat_map(i => ties_along(outline, i, place))
  choices.first_where(it => it.is_clear(plan)) else Tie { ..usual, is_through_a_building: true }
}

// Rounding may leave it a quarter inch past a corner.
fn is_beside(side: Segment, place: Vec) -> Bool {
  ruler = side.ruler()
  -1.0 <= ruler.along(place) <= ruler.length + 1.0
}

// The ties from a side's two corners. The nearer comes first, unless the place is behind it.
fn ties_along(outline: [Segment], index: Size, place: Vec) -> List<Tie> {
  (ruler, following) = (outline[index].ruler(), (index + 1) % outline.size)
  (along, offset) = (rounded(ruler.along(place)), rounded(ruler.across(place)))
  rest = rounded(ruler.length - ruler.along(place))
  onward = Tie { from: index, toward: following, along: max(along, 0), offset }
  back = Tie { from: following, toward: index, along: max(rest, 0), offset: -offset }
  if rest < 0 or 0 <= along <= rest { [onward, back] } else { [back, onward] }
}

fn Tie.is_clear(self, plan: Plan) -> Bool {
  side = Ruler.between(plan.corners[@from], plan.corners[@toward])
  (turn, end) = (side.at(F64(@along)), side.at(F64(@along), across: F64(@offset)))
  not goes_indoors(Ruler(side.start, turn), plan) and not goes_indoors(Ruler(turn, end), plan)
}

// A path is indoors where there's building half an inch to both sides of it. So it may run along a
// wall, but not between two blocks that share one, which is how an L-shaped shop is drawn.
fn goes_indoors(path: Ruler, plan: Plan) -> Bool {
  buildings = plan.obstacles.filter(it => it.kind == :building)
  left = buildings.filter_map(it => it.span_of(path.moved_right(-F64(touch))))
  right = buildings.filter_map(it => it.span_of(path.moved_right(F64(touch))))
  left.any(a => right.any(b => min(a.1, b.1) - max(a.0, b.0) > F64(touch)))
}

pub fn Tie.directions(self) -> Text {
  (from, toward) = (corner_name(@from), corner_name(@toward))
  walk = "From corner {from}, go {lengths.show(@along)} toward {toward}"
  steps = if @offset == 0 { "{walk}." } else { "{walk}, then {sideways(@offset)}." }
  if @is_through_a_building { "{steps} This passes through a building." } else { steps }
}

pub fn sideways(offset: Int) -> Text {
  "{lengths.show(offset.abs())} square to the {if offset < 0 { "left" } else { "right" }}"
}
