// Places the arrows that are painted along the aisles.
import ./lengths { foot, inch }
import ./plan { Plan }
import ./roads/legs { Leg }
import ./shapes { Quad, Segment }
import ./survey { Survey, can_be_driven_on }
import ./vectors { Pose, Ruler }

const arrow_spacing = 60 * foot
const arrow_length = 8 * foot
const arrow_width = 3 * foot

// An arrow that's to be painted, with its aisle's index and the ground that it takes.
data Arrow { pose: Pose, aisle: Size, shape: Quad }

// A two-way aisle loses both of a pair or neither, so that it never looks one-way.
pub fn arrows_of(plan: Plan, survey: Survey) -> List<Pose> {
  claim every arrow in result { is_on_pavement(arrow, plan) }

  outline = plan.outline()
  solids = plan.solids()
  var found = List<Arrow>()
  for leg in survey.traffic.roads.legs {
    invariant every it in found { is_on_pavement(it.pose, plan) }

    aisle = leg.from.aisle
    for group in arrow_places(leg, plan) {
      if not group.all(it => has_room(it, plan, outline, solids)) { continue }
      if group.any(it => repeats(it, aisle, found, plan)) { continue }
      found.append(group.map(it => Arrow { pose: it, aisle, shape: arrow_shape(it) }))
    }
  }

  found.map(it => it.pose)
}

// All but its outer half inch is in the lot, and off everything solid.
pub spec fn is_on_pavement(arrow: Pose, plan: Plan) -> Bool {
  opaque

  any core: Quad { is_core_of(core, arrow) and can_be_driven_on(core, plan) }
}

spec fn is_core_of(core: Quad, arrow: Pose) -> Bool {
  opaque

  half = arrow.facing * (F64(8 * foot - inch) / 2.0)
  core.is_strip(Ruler(arrow.at - half, arrow.at + half), 3 * foot - inch)
}

// Arrows are spread evenly along each aisle, wherever it's open. A two-way aisle has them in pairs.
fn arrow_places(leg: Leg, plan: Plan) -> List<List<Pose>> {
  if leg.surface != :open { return [] }
  aisle = plan.aisles[leg.from.aisle]
  ruler = aisle.ruler()
  offset = if aisle.flow == :two_way { F64(aisle.width(plan.dimensions)) / 4.0 } else { 0.0 }
  count = aisle.length().ceil_div(arrow_spacing)
  var groups = List<List<Pose>>()
  for i in 0..count {
    along = aisle.length() * (2 * i + 1) / (2 * count)
    if not (leg.from.along <= along < leg.to.along) { continue }
    onward = Pose { at: ruler.at(F64(along), across: offset), facing: ruler.forward }
    back = Pose { at: ruler.at(F64(along), across: -offset), facing: -ruler.forward }
    groups.push(match aisle.flow {
      :forward => [onward]
      :backward => [back]
      :two_way => [onward, back]
    })
  }

  groups
}

pub fn arrow_shape(arrow: Pose) -> Quad { shapes.rectangle(arrow, arrow_length, arrow_width) }

fn arrow_core(arrow: Pose) -> Quad {
  claim is_core_of(result, arrow)

  shapes.rectangle_core(arrow, arrow_length, arrow_width)
}

fn has_room(arrow: Pose, plan: Plan, outline: [Segment], solids: [Quad]) -> Bool {
  proved require outline == plan.outline()
  proved require every it in plan.obstacles {
    if it.kind.is_solid { solids.has(it.shape()) }
  }

  claim if result { is_on_pavement(arrow, plan) }

  core = arrow_core(arrow)
  if not core.lies_inside(outline) or not solids.all(solid => core.misses(solid)) { return false }
  prove is_core_of(core, arrow) and can_be_driven_on(core, plan)
  true
}

// Whether it's on an earlier arrow that points the same way.
fn repeats(arrow: Pose, aisle: Size, earlier: [Arrow], plan: Plan) -> Bool {
  core = arrow_core(arrow)
  earlier.any(it => {
    not core.misses(it.shape)
      and it.pose.facing.dot(arrow.facing) > 0.0
      and plan.aisles[it.aisle].is_nearly_parallel_to(plan.aisles[aisle])
  })
}
