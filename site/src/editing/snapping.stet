// Nudges what's drawn by hand to where it was most likely meant to go.
import ../rules/lengths { foot, inch }
import ../rules/packing { Band }
import ../rules/plan { Aisle, Plan, Side, Spot, spot_near }
import ../rules/vectors { Ruler, Vec }

// A place that's pointed at. Whatever is within `reach` of it looks, at this zoom, to be under it.
pub data Aim { place: Vec, reach: F64 }

pub fn Aim.is_on(self, target: Vec) -> Bool { (target - @place).length() <= @reach }

// Lengths go by the foot, or by the inch once the view is close enough.
pub fn Aim.step(self) -> F64 {
  F64(if @reach >= F64(foot) { foot } else { inch })
}

pub fn Aim.stepped(self, length: F64) -> F64 { (length / @step()).round() * @step() }

pub fn Aim.on_grid(self) -> Spot {
  spot_near(Vec { x: @stepped(@place.x), y: @stepped(@place.y) })
}

// A corner lines up with others that it's nearly level with, or nearly above or below.
pub fn Aim.in_line_with(self, others: [Spot]) -> Spot {
  free = @on_grid()
  x = others.first_where(it => (F64(it.x) - @place.x).abs() <= @reach / 2.0)?.x else free.x
  y = others.first_where(it => (F64(it.y) - @place.y).abs() <= @reach / 2.0)?.y else free.y
  spot_near(Vec { x: F64(x), y: F64(y) })
}

pub fn Aim.on_edge(self, plan: Plan) -> Spot {
  edge = plan.outline().min_by(it => it.ruler().distance_to(@place)) else return @on_grid()
  spot_near(edge.ruler().nearest(@on_grid().vec()))
}

fn guides(plan: Plan) -> List<Ruler> {
  plan.aisles.map(aisle => aisle.ruler()) + plan.outline().map(edge => edge.ruler())
}

// An aisle begins at a gate, on another aisle or on the lot's edge, if one is near.
pub fn Aim.aisle_start(self, plan: Plan) -> Spot {
  gates = plan.gates.filter_map(gate => (try gate.opening(plan.outline())).middle())
  ends = plan.aisles.flat_map(aisle => [aisle.from.vec(), aisle.to.vec()])
  if (gates + ends).first_where(target => @is_on(target)) is some(target) {
    return spot_near(target)
  }

  guide = guides(plan).first_where(it => @is_on(it.nearest(@place))) else return @on_grid()
  spot_near(guide.nearest(@on_grid().vec()))
}

// Its other end first tries to make it parallel or square to the page, an edge or another aisle.
pub fn Aim.aisle_end(self, plan: Plan, start: Vec) -> Spot {
  headings = [Vec { x: 1.0, y: 0.0 }] + guides(plan).map(guide => guide.forward)
  rays = headings.flat_map(it => [it, it.turned_right()]).map(it => Ruler(start, start + it))
  ray = rays.min_by(it => it.across(@place).abs()) else panic("there's always the page's heading")
  if ray.across(@place).abs() > @reach { return @aisle_start(plan) }
  along = ray.along(@place)
  tip = Ruler(ray.at(along - @reach), ray.at(along + @reach))
  spot_near(
    guides(plan).filter_map(guide => tip.crossing(guide)).first() else ray.at(@stepped(along))
  )
}

// How far the aisle could move to its right, or left if negative, so that its outer side just meets
// a parallel edge of the lot, or the outer side of an aisle in `others`.
pub fn flush_moves(aisle: Aisle, others: Plan) -> List<F64> {
  var moves = List<F64>()
  for side in Side.all {
    flank = flank_of(aisle, side, others)
    for other in others.aisles {
      moves.append(Side.all.filter_map(it => gap_to(flank_of(other, it, others), flank, side)))
    }

    moves.append(others.outline().filter_map(edge => gap_to(edge.ruler(), flank, side)))
  }

  moves
}

fn flank_of(aisle: Aisle, side: Side, plan: Plan) -> Ruler {
  band = Band(aisle, side, plan.dimensions)
  across = if aisle.row(side).is_on { band.back } else { band.front }
  Ruler { ..band.ruler, start: band.ruler.at(0.0, across: across) }
}

// Returns none unless the line is parallel to the flank, to within a few inches from end to end.
fn gap_to(line: Ruler, flank: Ruler, side: Side) -> F64? {
  facing = line.forward.dot(flank.forward)
  if facing.abs() < 0.99 { return none }
  (first, last) =
    (-line.across(flank.start) / facing, -line.across(flank.at(flank.length)) / facing)
  if (first - last).abs() > F64(3 * inch) { return none }
  if side == :right { min(first, last) } else { max(first, last) }
}
