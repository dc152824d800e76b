// What a drag does to a plan. It's always applied whole, to the plan as it was when the drag began.
import ../rules/lengths { foot }
import ../rules/pieces { Piece }
import ../rules/plan { Aisle, Extent, Obstacle, ObstacleKind, Plan, Spot, Turn, spot_near }
import ../rules/vectors { Ruler, Vec, rounded }
import ./marks
import ./snapping { Aim }

// Any less is a slip of the hand.
const shortest_aisle = 6 * foot

pub type Grip =
  | whole(Piece)
  | aisle_start(Size)
  | aisle_end(Size)
  | obstacle_corner(Size)
  | new_corner(Size)
  | new_aisle
  | new_block(ObstacleKind)

pub data Drag { grip: Grip, from: Vec, to: Aim }

// Returns none if the drag would leave something too small to be meant.
pub fn Drag.applied_to(self, take plan: Plan) -> Plan? {
  match @grip {
    :whole(piece) => @move(edit plan, piece)
    :aisle_start(i) => {
      moved = Aisle { ..plan.aisles[i], from: try @end_from(plan.aisles[i].to, without(plan, i)) }
      plan.aisles[i] = marks.kept_in_place(moved, plan.aisles[i], plan.dimensions)
    }
    :aisle_end(i) => plan.aisles[i].to = try @end_from(plan.aisles[i].from, without(plan, i))
    :obstacle_corner(i) => plan.obstacles[i] = try @stretched(plan.obstacles[i])
    :new_corner(i) => plan.corners.insert(i, @to.on_grid())
    :new_aisle => plan.aisles.push(try @drawn_aisle(plan))
    :new_block(kind) => plan.obstacles.push(try @block_from(@start().on_grid().vec(), kind, 0))
  }

  plan
}

fn Drag.move(self, edit plan: Plan, piece: Piece) {
  match piece {
    :corner(i) => plan.corners[i] = @carrying(plan.corners[i]).in_line_with(neighbors(plan, i))
    :gate(i) => plan.gates[i].near = @carrying(plan.gates[i].middle(plan.outline())).on_edge(plan)
    :obstacle(i) => plan.obstacles[i].center = @shifted(plan.obstacles[i].center)
    :aisle(i) => plan.aisles[i] = @moved_aisle(plan.aisles[i], without(plan, i))
    :stall(id) => {
      distance = @distance_along(plan.aisles[id.aisle])
      marks.slide_row(edit plan.aisles[id.aisle], id.side, distance, plan.dimensions)
    }
  }
}

// The piece that's in hand, in a plan that this drag has been applied to.
pub fn Drag.piece(self, changed: Plan) -> Piece {
  match @grip {
    :whole(:stall(id)) => :aisle(id.aisle)
    :whole(piece) => piece
    :aisle_start(i) | :aisle_end(i) => :aisle(i)
    :obstacle_corner(i) => :obstacle(i)
    :new_corner(i) => :corner(i)
    :new_aisle => :aisle(changed.aisles.size - 1)
    :new_block(_) => :obstacle(changed.obstacles.size - 1)
  }
}

fn Drag.start(self) -> Aim { Aim { ..@to, place: @from } }

fn Drag.carrying(self, spot: Spot) -> Aim { Aim { ..@to, place: spot.vec() + @to.place - @from } }

fn Drag.shifted(self, spot: Spot) -> Spot {
  moved = @to.place - @from
  spot_near(spot.vec() + Vec { x: @to.stepped(moved.x), y: @to.stepped(moved.y) })
}

fn neighbors(plan: Plan, index: Size) -> List<Spot> {
  [-1, 1].map(step => plan.corners[(index + step).floor_mod(plan.corners.size)])
}

// An aisle mustn't snap to where it was itself.
fn without(take plan: Plan, aisle: Size) -> Plan {
  _ = plan.aisles.remove(aisle)
  plan
}

fn Drag.end_from(self, anchor: Spot, others: Plan) -> Spot? {
  end = @to.aisle_end(others, anchor.vec())
  if anchor.distance_to(end) >= shortest_aisle { end } else { none }
}

// A new aisle takes its angle from the one before it.
fn Drag.drawn_aisle(self, plan: Plan) -> Aisle? {
  from = @start().aisle_start(plan)
  Aisle { from, to: try @end_from(from, plan), angle: plan.aisles.last()?.angle else :straight }
}

fn Drag.moved_aisle(self, aisle: Aisle, others: Plan) -> Aisle {
  ruler = aisle.ruler()
  target = @carrying(aisle.from).place
  (along, across) = (ruler.along(target), ruler.across(target))
  near = snapping.flush_moves(aisle, others).filter(move => (move - across).abs() <= @to.reach)
  sideways = near.min_by(move => (move - across).abs()) else @to.stepped(across)
  onward = if along.abs() <= @to.reach { 0.0 } else { @to.stepped(along) }
  shift = (ruler.at(onward, across: sideways) - ruler.start).point().vec()
  Aisle {
    ..aisle,
    from: spot_near(aisle.from.vec() + shift),
    to: spot_near(aisle.to.vec() + shift),
  }
}

fn Drag.distance_along(self, aisle: Aisle) -> Int {
  rounded(@to.stepped((@to.place - @from).dot(aisle.ruler().forward)))
}

fn Drag.stretched(self, block: Obstacle) -> Obstacle? {
  @block_from(block.shape().corners[0].vec(), block.kind, block.turn)
}

fn Drag.block_from(self, anchor: Vec, kind: ObstacleKind, turn: Turn) -> Obstacle? {
  ruler = Ruler(anchor, anchor + vectors.heading(F64(turn)))
  (width, depth) = (@to.stepped(ruler.along(@to.place)), @to.stepped(ruler.across(@to.place)))
  Obstacle {
    kind,
    center: spot_near(ruler.at(width / 2.0, across: depth / 2.0)),
    width: try Extent.of(rounded(width.abs())),
    depth: try Extent.of(rounded(depth.abs())),
    turn,
  }
}
