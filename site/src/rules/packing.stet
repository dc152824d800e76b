// Packs a row of stalls along each side of an aisle. Whether they count is for survey.stet to say.
import ./dimensions { Dimensions }
import ./lengths { inch }
import ./plan { Aisle, Mark, Plan, Side, StallKind }
import ./shapes { Quad }
import ./vectors { Ruler, Vec, rounded }

// Rounding can push two slanted shapes that should touch a hair into each other. So a bay is tested
// against aisles and other bays by its core, which is smaller by this much all round.
const core_margin = F64(inch) / 2.0

// Rounding can also leave a slanted aisle a hair short, which mustn't cost it a stall.
const overrun = F64(inch) / 2.0

// A patch of ground between two lines, whose mouth runs from `start` to `end` along the aisle. Its
// corners go up the first line from the mouth, and back down the second.
pub data Bay { start: Int, end: Int, shape: Quad, core: Quad }

pub data StallId { aisle: Size, side: Side, slot: Size }

// `backing_room` is the aisle's pavement from the stall's mouth straight across to the far side.
// Like a core, it's a little smaller all round, so that what only touches it stays clear of it.
pub data Stall { id: StallId, mark: Mark, bay: Bay, side_space: Bay?, backing_room: Quad }

// The band that a row fills. `front` and `back` are across the aisle's ruler, and a line's back end
// is `lead` further along than its front end.
pub data Band { ruler: Ruler, front: F64, back: F64, lead: F64 }

pub fn Band.new(aisle: Aisle, side: Side, sizes: Dimensions) -> Band {
  half = F64(aisle.width(sizes)) / 2.0
  depth = F64(sizes.at(aisle.angle).depth)

  // A stall leans the way that the nearest traffic goes, and two-way traffic keeps to the right.
  lean = match aisle.flow {
    :forward => 1.0
    :backward => -1.0
    :two_way => side.sign
  }

  Band {
    ruler: aisle.ruler(),
    front: half * side.sign,
    back: (half + depth) * side.sign,
    lead: lean * depth * aisle.angle.slant(),
  }
}

// The place that's this share of the way up the line whose front end is at `along`.
pub fn Band.at(self, along: F64, share: F64) -> Vec {
  @ruler.at(along + @lead * share, across: @front + (@back - @front) * share)
}

fn Band.patch(self, start: F64, end: F64, margin: F64) -> Quad {
  (first, second, inset) = (start + margin, end - margin, margin / (@back - @front).abs())
  Quad(@at(first, inset), @at(first, 1.0 - inset), @at(second, 1.0 - inset), @at(second, inset))
}

fn Band.bay(self, start: F64, end: F64) -> Bay {
  Bay {
    start: rounded(start),
    end: rounded(end),
    shape: @patch(start, end, 0.0),
    core: @patch(start, end, core_margin),
  }
}

fn Band.in_front(self, start: F64, end: F64) -> Quad {
  Band { ruler: @ruler, front: -@front, back: @front, lead: 0.0 }.patch(start, end, core_margin)
}

// How much of the aisle's length a stall takes up.
pub fn frontage(aisle: Aisle, kind: StallKind, sizes: Dimensions) -> F64 {
  width = match kind {
    :standard | :left_out => sizes.at(aisle.angle).width
    :accessible => sizes.accessible_width
    :van => sizes.van_width
  }

  F64(width) / aisle.angle.sine()
}

fn has_space_before(mark: Mark, side: Side) -> Bool {
  mark.kind.is_accessible and (mark.space_on == :passenger) == (side == :right)
}

// An accessible stall that's pushed past the aisle's end is still packed, so that it can be seen.
pub fn pack_row(plan: Plan, index: Size, side: Side) -> List<Stall> {
  (aisle, sizes) = (plan.aisles[index], plan.dimensions)
  row = aisle.row(side)
  if not row.is_on { return [] }
  band = Band(aisle, side, sizes)
  pitch = frontage(aisle, :standard, sizes)
  space = F64(sizes.side_space) / aisle.angle.sine()

  var stalls = List<Stall>(), cursor = F64(row.shift).floor_mod(pitch), follows_space = false
  while cursor + pitch <= band.ruler.length + overrun {
    mark = row.mark(stalls.size)
    is_before = has_space_before(mark, side)
    is_after = mark.kind.is_accessible and not is_before

    // Two neighbors share the side space between them.
    start = if is_before and not follows_space { cursor + space } else { cursor }
    end = start + frontage(aisle, mark.kind, sizes)
    stalls.push(Stall {
      id: StallId { aisle: index, side, slot: stalls.size },
      mark,
      bay: band.bay(start, end),
      side_space: if is_before {
        band.bay(start - space, start)
      } else if is_after {
        band.bay(end, end + space)
      } else {
        none
      },
      backing_room: band.in_front(start, end),
    })

    cursor = if is_after { end + space } else { end }
    follows_space = is_after
  }

  stalls
}

pub fn pack(plan: Plan) -> List<Stall> {
  var stalls = List<Stall>()
  for index in 0..plan.aisles.size {
    for side in Side.all { stalls.append(pack_row(plan, index, side)) }
  }

  stalls
}
