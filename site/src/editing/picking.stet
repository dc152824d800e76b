// Finds what's under the pointer.
import ../rules/pieces { Piece }
import ../rules/plan { Plan }
import ../rules/survey { Survey }
import ../rules/vectors { Vec }
import ./dragging { Grip }
import ./snapping { Aim }

// Small things come before the large ones that they lie on.
pub fn piece_at(plan: Plan, survey: Survey, aim: Aim) -> Piece? {
  point = aim.place.point()
  if plan.corners.find_last_where(it => aim.is_on(it.vec())) is some(i) { return :corner(i) }
  if plan.obstacles.find_last_where(it => aim.is_on(it.center.vec()) and not it.kind.is_area)
      is some(i) {
    return :obstacle(i)
  }

  for i, gate in plan.gates {
    if gate.opening(plan.outline()) is some(opening) and aim.is_on(opening.nearest(aim.place)) {
      return :gate(i)
    }
  }

  if plan.obstacles.find_last_where(it => it.shape().has(point) and not it.kind.is_area)
      is some(i) {
    return :obstacle(i)
  }

  if area_at(plan, aim) is some(i) { return :obstacle(i) }
  if plan.aisles.find_last_where(it => it.pavement(plan.dimensions).has(point)) is some(i) {
    return :aisle(i)
  }

  under = survey.stalls.filter(it => it.verdict != :in_aisle and it.stall.bay.shape.has(point))
  :stall((try under.min_by(it => it.verdict != :counted)).stall.id)
}

// An area may cover the whole of an aisle, which is then picked by its center line. The area's own
// middle picks it from under a later one.
fn area_at(plan: Plan, aim: Aim) -> Size? {
  if plan.obstacles.find_last_where(it => it.kind.is_area and aim.is_on(it.center.vec()))
      is some(i) {
    return i
  }

  point = aim.place.point()
  under = plan.aisles.filter(it => it.pavement(plan.dimensions).has(point))
  if under.any(it => aim.is_on(it.ruler().nearest(aim.place))) { return none }
  plan.obstacles.find_last_where(it => it.kind.is_area and it.shape().has(point))
}

pub data Handle { grip: Grip, at: Vec }

// The handles by which a selected piece is reshaped.
pub fn handles(plan: Plan, piece: Piece) -> List<Handle> {
  match piece {
    :aisle(i) => [
      Handle { grip: :aisle_start(i), at: plan.aisles[i].from.vec() },
      Handle { grip: :aisle_end(i), at: plan.aisles[i].to.vec() },
    ]
    :obstacle(i) if plan.obstacles[i].kind is not (:pole | :drain) => [
      Handle { grip: :obstacle_corner(i), at: plan.obstacles[i].shape().corners[2].vec() },
    ]
    :corner(i) => [(i + plan.corners.size - 1) % plan.corners.size, i].map(edge => {
      Handle { grip: :new_corner(edge + 1), at: plan.outline()[edge].ruler().middle() }
    })
    else => []
  }
}
