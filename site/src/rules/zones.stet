// Lays out the paint of the zones, which are the areas and the hatched gaps.
import ./areas { Area, areas_of }
import ./clipping
import ./gaps { Gap, hatched_gaps }
import ./lengths { foot, inch }
import ./owners { Owned, Owner }
import ./packing { Band }
import ./plan { Plan }
import ./shapes { Quad }
import ./survey { Survey }
import ./vectors { Ruler, Vec }

// A zone's bars are just this far apart, measured square to them. A side space's go by
// `markings.side_space_bar_step`.
pub const bar_spacing = 3 * foot

type Style = red_outline | hatched(bars: Vec)

data Zone { owner: Owner, shape: Quad, style: Style }

// These strokes are Rulers, where a stall's lines are Segments. They're clipped to within half an
// inch of the edge and of walls, and rounding their ends could put them further over than that.
pub data ZonePaint {
  red: List<Owned<Ruler>> = [],
  white: List<Owned<Ruler>> = [],
  bars: List<Owned<Ruler>> = [],
}

pub fn ZonePaint.new(plan: Plan, survey: Survey) -> ZonePaint {
  // Where two overlap, the earlier one has the ground.
  zones = areas_of(plan).map(it => area_zone(it))
    + hatched_gaps(plan, survey).map(it => gap_zone(it, plan))
  outline = plan.outline()
  var blocks = plan.solids()
  var found = ZonePaint {}
  for zone in zones {
    near = blocks.filter(it => not it.bounds.is_clear_of(zone.shape.bounds, gap: inch))
    sides =
      shapes.edges(zone.shape.corners).flat_map(it => clipping.strokes(it.ruler(), outline, near))
    match zone.style {
      :red_outline => found.red.append(zone.owner.owning(sides))
      :hatched(way) => {
        strokes = bars(zone.shape, way).flat_map(it => clipping.strokes(it, outline, near))
        found.white.append(zone.owner.owning(sides))
        found.bars.append(zone.owner.owning(strokes))
      }
    }

    blocks.push(zone.shape)
  }

  found
}

fn area_zone(area: Area) -> Zone {
  slant = vectors.heading(F64(area.block.turn + 45))
  Zone {
    owner: :area(area.index),
    shape: area.block.shape(),
    style: if area.block.kind == :fire_lane { :red_outline } else { :hatched(slant) },
  }
}

// Its bars lean against angled stalls, so that none can be taken for a stall's line.
fn gap_zone(gap: Gap, plan: Plan) -> Zone {
  band = Band(plan.aisles[gap.aisle], gap.side, plan.dimensions)
  turn = if band.lead * gap.side.sign > 0.0 { -45.0 } else { 45.0 }
  Zone {
    owner: :row(gap.aisle, gap.side),
    shape: gap.shape,
    style: :hatched(vectors.heading(band.ruler.forward.degrees() + turn)),
  }
}

// One bar goes through the shape's middle.
fn bars(shape: Quad, way: Vec) -> List<Ruler> {
  middle = Ruler { start: shape.center(), forward: way, length: 0.0 }
  reach = shape.corners.map(it => vectors.rounded(middle.across(it.vec()).abs())).max() else 0
  (count, sides) = (reach / bar_spacing, shapes.edges(shape.corners))
  var found = List<Ruler>()
  for i in -count..=count {
    start = middle.at(0.0, across: F64(i * bar_spacing))
    found.append(clipping.chords(sides, Ruler { ..middle, start }))
  }

  found
}
