// The fire lanes and hatched areas among a plan's obstacles.
import ./plan { Obstacle, ObstacleKind, Plan }
import ./vectors { Ruler }

// `index` is its position among the obstacles.
pub data Area { key name: Text, index: Size, block: Obstacle }

// Fire lanes come first, and each kind is numbered in the order that it was drawn.
pub fn areas_of(plan: Plan) -> List<Area> {
  claim every block in plan.obstacles {
    if block.kind is :fire_lane | :hatched_area {
      any area in result { area.block == block }
    }
  }

  [ObstacleKind.fire_lane, ObstacleKind.hatched_area].flat_map(kind => {
    var found = List<Area>()
    for index, block in plan.obstacles {
      if block.kind == kind {
        found.push(Area { name: "{kind.label} {found.size + 1}", index, block })
      }
    }

    found
  })
}

// One of its longer sides, and how far it reaches to the right of that.
pub fn Area.long_side(self) -> (Ruler, Int) {
  (width, depth) = (@block.width, @block.depth)
  forward = vectors.heading(F64(@block.turn + if width >= depth { 0 } else { 90 }))
  (length, breadth) = (F64(max(width, depth)), min(width, depth))
  start = @block.center.vec() - (forward * length + forward.turned_right() * F64(breadth)) / 2.0
  (Ruler { start, forward, length }, breadth)
}
