// Packs a row of stalls along each side of an aisle. Whether they count is for survey.stet to say.
import ./dimensions { Angle, Dimensions, Measure }
import ./leeway { slack, touch }
import ./lengths { inch }
import ./plan { Aisle, Mark, Plan, Side, StallKind }
import ./shapes { Quad }
import ./vectors { Coordinate, Point, Ruler, Vec, rounded }

part proofs/packing

// A patch of ground between two lines, whose mouth runs from `start` to `end` along the aisle. Its
// corners go up the first line from the mouth, and back down the second. It's tested against the
// edge, obstacles, aisles and other bays by its `core`, which lacks its outer half inch.
pub type Bay {
  pub readonly start: Coordinate,
  pub readonly end: Coordinate,
  pub readonly shape: Quad,
  pub readonly core: Quad,
}
  // So what's proved of a core is true of all but the rim of its bay.
  claim every i in 0..4 { are_close(@core.corners[i], @shape.corners[i]) }

// They're within 1¼ inches each way, which is what the margin comes to at a sharp corner.
spec fn are_close(a: Point, b: Point) -> Bool { (a.x - b.x).abs() <= 5 and (a.y - b.y).abs() <= 5 }

pub data StallId { aisle: Size, side: Side, slot: Size }

// `backing_room` is the aisle's pavement from the stall's mouth straight across to the far side.
// Like a core, it's a little smaller all round, so that what only touches it stays clear of it.
pub data Stall { id: StallId, mark: Mark, bay: Bay, side_space: Bay?, backing_room: Quad }

// The band that a row fills. `front` and `back` are across the aisle's ruler, and a line's back end
// is `lead` further along than its front end.
pub type Band {
  pub readonly ruler: Ruler,
  pub readonly front: F64,
  pub readonly back: F64,
  pub readonly lead: F64,
}
  // Any dimension table keeps within these loose limits, which let a proof bound the rounding.
  claim @ruler.is_sound() and 50.0 <= @front.abs() <= 2000.0 and @back.abs() <= 5000.0
  claim 100.0 <= (@back - @front).abs() and @lead.abs() <= (@back - @front).abs() + 0.01

pub fn Band.new(aisle: Aisle, side: Side, sizes: Dimensions) -> Band {
  half = F64(aisle.width(sizes)) / 2.0
  depth = F64(sizes.at(aisle.angle).depth)

  // A stall leans the way that the nearest traffic goes, and two-way traffic keeps to the right.
  lean = match aisle.flow {
    :forward => 1.0
    :backward => -1.0
    :two_way => side.sign
  }

  prove side.sign == 1.0 or side.sign == -1.0
  prove lean == 1.0 or lean == -1.0
  prove 0.0 <= aisle.angle.slant() <= 1.0
  prove 70.0 <= half <= 1500.0 and 140.0 <= depth <= 3000.0
  prove (lean * depth * aisle.angle.slant()).abs() <= depth + 0.001
  prove ((half + depth) * side.sign - half * side.sign).abs() >= depth - 0.001
  Band {
    ruler: aisle.ruler(),
    front: half * side.sign,
    back: (half + depth) * side.sign,
    lead: lean * depth * aisle.angle.slant(),
  }
}

// The place that's this share of the way up the line whose front end is at `along`.
pub fn Band.at(self, along: F64, share: F64) -> Vec {
  @ruler.at(along + @lead * share, across: @front + (@back - @front) * share)
}

fn Band.margin_share(self) -> F64 { F64(touch) / (@back - @front).abs() }

pub fn Band.core(self, start: F64, end: F64) -> Quad {
  (first, second, inset) = (start + F64(touch), end - F64(touch), @margin_share())
  Quad(@at(first, inset), @at(first, 1.0 - inset), @at(second, 1.0 - inset), @at(second, inset))
}

fn Band.bay(self, start: F64, width: Measure, angle: Angle) -> Bay {
  claim result.first_line() == @line(start)
  claim result.second_line() == @line(start + along_aisle(width, angle))
  claim is_as_wide_as(result, width, angle)
  claim @lacks_just_its_rim(result.core, start, start + along_aisle(width, angle))

  end = start + along_aisle(width, angle)
  (first, second) = (rounded(start), rounded(end))
  proof core_is_close(self, start, end)
  bay = Bay {
    start: first,
    end: second,
    shape: Quad(@at(start, 0.0), @at(start, 1.0), @at(end, 1.0), @at(end, 0.0)),
    core: @core(start, end),
  }

  proof rounding_keeps_the_width(bay, start, width, angle)
  bay
}

// Before it's rounded, the core leaves out no more than half an inch on any side of its bay.
spec fn Band.lacks_just_its_rim(self, core: Quad, start: F64, end: F64) -> Bool {
  opaque

  rim = F64(inch) / 2.0
  share = rim / (@back - @front).abs()
  core.corners[0].is_rounded_from(@at(start + rim, share))
    and core.corners[1].is_rounded_from(@at(start + rim, 1.0 - share))
    and core.corners[2].is_rounded_from(@at(end - rim, 1.0 - share))
    and core.corners[3].is_rounded_from(@at(end - rim, share))
}

// One of a bay's side lines: how far along the aisle it is, and its ends at the mouth and the head.
type SideLine = (Int, Point, Point)

spec fn Bay.first_line(self) -> SideLine { (@start, @shape.corners[0], @shape.corners[1]) }

spec fn Bay.second_line(self) -> SideLine { (@end, @shape.corners[3], @shape.corners[2]) }

spec fn Band.line(self, along: F64) -> SideLine {
  opaque

  (rounded(along), @at(along, 0.0).point(), @at(along, 1.0).point())
}

fn Band.in_front(self, start: F64, end: F64) -> Quad {
  Band { ruler: @ruler, front: -@front, back: @front, lead: 0.0 }.core(start, end)
}

// How much of the aisle's length a stall takes up.
pub fn frontage(aisle: Aisle, kind: StallKind, sizes: Dimensions) -> F64 {
  along_aisle(width_of(kind, aisle.angle, sizes), aisle.angle)
}

// How far apart two stalls of a row begin, if the second is this many slots after the first and any
// between them are standard. This holds off the row's ends too, where nothing is packed. It has to
// share side spaces just as `pack_row` does, or marks would drift, and a test holds the two
// together.
pub fn spacing(
  aisle: Aisle,
  side: Side,
  sizes: Dimensions,
  first: Mark,
  second: Mark,
  slots: Int,
) -> F64 {
  is_after = first.kind.is_accessible and not has_space_before(first, side)
  spaces = [is_after, has_space_before(second, side)].count(it => it)
  unshared = if slots == 1 { min(spaces, 1) } else { spaces }
  frontage(aisle, first.kind, sizes)
    + F64(slots - 1) * frontage(aisle, :standard, sizes)
    + F64(unshared) * along_aisle(sizes.side_space, aisle.angle)
}

fn width_of(kind: StallKind, angle: Angle, sizes: Dimensions) -> Measure {
  match kind {
    :standard | :left_out => sizes.at(angle).width
    :accessible => sizes.accessible_width
    :van => sizes.van_width
  }
}

// How far apart two side lines are along the aisle, if they're `width` apart squarely.
fn along_aisle(width: Measure, angle: Angle) -> F64 {
  claim (result - F64(width) * stretch(angle)).abs() <= 0.1
  claim 100.0 <= result <= 5000.0

  F64(width) / angle.sine()
}

fn has_space_before(mark: Mark, side: Side) -> Bool {
  mark.kind.is_accessible and (mark.space_on == :passenger) == (side == :right)
}

spec fn are_side_by_side(first: Bay, second: Bay) -> Bool {
  first.second_line() == second.first_line()
}

// A car that's parked nose in on an aisle's left has its passenger side further along the aisle.
pub spec fn has_its_side_space(stall: Stall) -> Bool {
  opaque

  space = stall.side_space else return stall.mark.kind is :standard | :left_out
  stall.mark.kind is :accessible | :van and match (stall.id.side, stall.mark.space_on) {
    (:left, :passenger) | (:right, :driver) => are_side_by_side(stall.bay, space)
    (:left, :driver) | (:right, :passenger) => are_side_by_side(space, stall.bay)
  }
}

// How much of the aisle's length a bay takes up, for each foot of its width.
table stretch(angle: Angle) -> F64 {
  :straight     => 1.0
  :seventy_five => 1.03528
  :sixty        => 1.15470
  :forty_five   => 1.41421
}

// Its lines are rounded to quarter inches, so this allows 3/8 of an inch.
spec fn is_as_wide_as(bay: Bay, width: Measure, angle: Angle) -> Bool {
  opaque

  (F64(bay.end) - F64(bay.start) - F64(width) * stretch(angle)).abs() <= 1.5
}

pub spec fn has_its_widths(stall: Stall, plan: Plan) -> Bool {
  opaque

  aisle = plan.aisles.get(stall.id.aisle) else return false
  (angle, sizes) = (aisle.angle, plan.dimensions)
  width = match stall.mark.kind {
    :accessible => sizes.accessible_width
    :van => sizes.van_width
    else => sizes.by_angle[Int(angle)].width
  }

  is_as_wide_as(stall.bay, width, angle)
    and if stall.side_space is some(space) { is_as_wide_as(space, sizes.side_space, angle) }
}

// No ground is wasted between two stalls: they share a line, or have one side space between them.
spec fn are_neighbors(first: Stall, second: Stall) -> Bool {
  are_side_by_side(first.bay, second.bay)
    or (first.side_space is some(after) and are_side_by_side(after, second.bay))
    or (second.side_space is some(before) and are_side_by_side(first.bay, before))
}

// Rounding can leave a slanted aisle a hair short, so the last stall may overrun it by half an
// inch. An accessible stall that's pushed past the aisle's end is still packed, so that it can be
// seen.
pub fn pack_row(plan: Plan, index: Size, side: Side) -> List<Stall> {
  claim every slot, stall in result {
    stall.id == StallId { aisle: index, side, slot }
      and stall.mark == plan.aisles[index].row(side).mark(slot)
  }

  claim every stall in result { has_its_side_space(stall) }
  claim every stall in result { has_its_widths(stall, plan) }
  claim every slot in 1..result.size { are_neighbors(result[slot - 1], result[slot]) }

  (aisle, sizes) = (plan.aisles[index], plan.dimensions)
  row = aisle.row(side)
  if not row.is_on { return [] }
  band = Band(aisle, side, sizes)
  pitch = frontage(aisle, :standard, sizes)
  space = along_aisle(sizes.side_space, aisle.angle)

  // `cursor` is past the last stall's side space too, if that's on this side of it.
  var stalls = List<Stall>(), last_end = F64(row.shift).floor_mod(pitch), cursor = last_end
  while cursor + pitch <= band.ruler.length + F64(slack) {
    invariant if stalls.last() is some(last) {
      last.bay.second_line() == band.line(last_end)
        and (identical(cursor, last_end)
          or last.side_space is some(after) and after.second_line() == band.line(cursor))
    }

    mark = row.mark(stalls.size)
    is_before = has_space_before(mark, side)
    is_after = mark.kind.is_accessible and not is_before

    // Two neighbors share the side space between them. `spacing` has to agree with this.
    start = if is_before { last_end + space } else { cursor }
    width = width_of(mark.kind, aisle.angle, sizes)
    end = start + along_aisle(width, aisle.angle)
    stalls.push(Stall {
      id: StallId { aisle: index, side, slot: stalls.size },
      mark,
      bay: band.bay(start, width, aisle.angle),
      side_space: if is_before {
        band.bay(last_end, sizes.side_space, aisle.angle)
      } else if is_after {
        band.bay(end, sizes.side_space, aisle.angle)
      } else {
        none
      },
      backing_room: band.in_front(start, end),
    })

    (last_end, cursor) = (end, if is_after { end + space } else { end })
  }

  stalls
}

pub fn pack(plan: Plan) -> List<Stall> {
  claim every stall in result { has_its_side_space(stall) and has_its_widths(stall, plan) }

  var stalls = List<Stall>()
  for index in 0..plan.aisles.size {
    for side in Side.all { stalls.append(pack_row(plan, index, side)) }
  }

  stalls
}
