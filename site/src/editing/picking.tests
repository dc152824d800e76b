import ../rules/lengths { foot }
import ../rules/packing { StallId }
import ../rules/sketch { at, drive_through, obstacle }

fn pick(x: Int, y: Int) -> Piece? {
  plan = Plan { ..drive_through(), obstacles: [obstacle(:drain, 50, 30)] }
  piece_at(plan, Survey(plan), Aim { place: at(x, y).vec(), reach: F64(2 * foot) })
}

test "a small piece is picked before the large one under it" {
  expect pick(89, 1) == Piece.corner(1)
  expect pick(89, 35) == Piece.gate(1)
  expect pick(51, 31) == Piece.obstacle(0)
  expect pick(40, 35) == Piece.aisle(0)
  expect pick(40, 50) == Piece.stall(StallId { aisle: 0, side: :right, slot: 4 })
  expect pick(40, 70) is none
}
