import ../rules/lengths { foot }
import ../rules/packing { StallId }
import ../rules/sketch { at, block, drive_through, obstacle }

fn pick(x: Int, y: Int) -> Piece? {
  plan = Plan { ..drive_through(), obstacles: [obstacle(:drain, 50, 30)] }
  piece_at(plan, Survey(plan), Aim { place: at(x, y).vec(), reach: F64(2 * foot) })
}

test "a small piece is picked before the large one under it" {
  expect pick(89, 1) == Piece.corner(1)
  expect pick(89, 35) == Piece.gate(1)
  expect pick(51, 31) == Piece.obstacle(0)
  expect pick(40, 35) == Piece.aisle(0)
  expect pick(40, 50) == Piece.stall(StallId { aisle: 0, side: :right, slot: 4 })
  expect pick(40, 70) is none
}

test "an area hides nothing that's on it, nor the aisle or the area that it covers" {
  obstacles = [
    block(:island, at(60, 19), at(80, 25)),
    obstacle(:drain, 10, 38),
    block(:hatched_area, at(20, 34), at(30, 42)),
    block(:fire_lane, at(0, 18), at(90, 42)),
    block(:hatched_area, at(5, 36), at(15, 40)),
  ]
  plan = Plan { ..drive_through(), obstacles }
  (x, y, piece) = each(
    (62, 20, Piece.obstacle(0)),
    (10, 38, Piece.obstacle(1)),
    (25, 38, Piece.obstacle(2)),
    (45, 30, Piece.obstacle(3)),
    (30, 22, Piece.obstacle(3)),
    (14, 38, Piece.obstacle(4)),
    (30, 31, Piece.aisle(0)),
  )
  expect piece_at(plan, Survey(plan), Aim { place: at(x, y).vec(), reach: F64(2 * foot) }) == piece
}
