// Lays out the stalls' lines, hatching and symbols, and gathers those with all else that's painted.
import ./arrows { arrows_of, is_on_pavement }
import ./lengths { foot }
import ./owners { Owned, Owner }
import ./packing { Stall }
import ./plan { Plan }
import ./shapes { Quad, Segment }
import ./survey { Survey }
import ./vectors { Pose, Ruler }
import ./zones { ZonePaint }

// A side space's bars are about this far apart, measured along its side lines, and are evened out
// to fill it. An area's or a gap's go by `zones.bar_spacing`.
pub const side_space_bar_step = 3 * foot

pub const symbol_side = 4 * foot

// `lines` and `hatching` are those of the stalls. A line that two of them share is there twice.
// They're Segments, with rounded ends, so that neighbors have the very same line. A zone's aren't.
pub data Markings {
  lines: List<Owned<Segment>>,
  hatching: List<Owned<Segment>>,
  arrows: List<Pose>,
  symbols: List<Pose>,
  zones: ZonePaint,
}

pub fn Markings.new(plan: Plan, survey: Survey) -> Markings {
  claim result.lines == survey.counted.flat_map(stall => lines_of(stall))
  claim result.symbols.size == survey.counted.count(stall => stall.side_space is not none)
  claim every arrow in result.arrows { is_on_pavement(arrow, plan) }

  var markings = Markings {
    lines: [],
    hatching: [],
    arrows: arrows_of(plan, survey),
    symbols: [],
    zones: ZonePaint(plan, survey),
  }

  for i, stall in survey.counted {
    invariant markings.lines == survey.counted[..i].flat_map(it => lines_of(it))

    row = Owner.row(stall.id.aisle, stall.id.side)

    // A stall has a line up each side and across its head, but its mouth is open.
    markings.lines.append(row.owning(shapes.edges(stall.bay.shape.corners)[..3]))
    if stall.side_space is some(space) {
      markings.lines.append(row.owning(shapes.edges(space.shape.corners)))
      markings.hatching.append(row.owning(hatch(space.shape)))
      markings.symbols.push(nose_in(stall.bay.shape))
    }
  }

  markings
}

// A shape's last side is its mouth, which is only painted on a side space.
spec fn lines_of(stall: Stall) -> [Owned<Segment>] {
  own = sides_of(stall.bay.shape)[..3]
  all = if stall.side_space is some(space) { own + sides_of(space.shape) } else { own }
  all.map(line => Owned { owner: Owner.row(stall.id.aisle, stall.id.side), line })
}

spec fn sides_of(shape: Quad) -> [Segment] {
  [a, b, c, d] = shape.corners
  [
    Segment { from: a, to: b },
    Segment { from: b, to: c },
    Segment { from: c, to: d },
    Segment { from: d, to: a },
  ]
}

// The middle of a stall, facing its head.
fn nose_in(bay: Quad) -> Pose {
  Pose { at: bay.center(), facing: Ruler(bay.corners[0].vec(), bay.corners[1].vec()).forward }
}

// The square behind a symbol, which is the only thing that's painted blue.
pub fn blue_square(symbol: Pose) -> Quad { shapes.rectangle(symbol, symbol_side, symbol_side) }

// Each bar runs from a mark on one side line to the next mark up the other.
fn hatch(space: Quad) -> List<Segment> {
  [a, b, c, d] = space.corners
  (first, second) = (Ruler(a.vec(), b.vec()), Ruler(d.vec(), c.vec()))
  count = max(vectors.rounded(first.length / F64(side_space_bar_step)), 1)
  step = first.length / F64(count)
  (low, high) = if first.along(d.vec()) < -F64(foot) { (second, first) } else { (first, second) }
  List.filled_by(count, i => Segment {
    from: low.at(step * F64(i)).point(),
    to: high.at(step * F64(i + 1)).point(),
  })
}
