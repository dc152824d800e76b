import ../rules/dimensions { Angle }
import ../rules/example
import ../rules/plan { Aisle, Obstacle, ObstacleKind, Spot, Turn }
import ../rules/sketch { at, block, dead_end, gate, lot, turned }
import ../rules/tape { RowSheet }

fn zeros_of(plan: Plan, rows: [RowSheet]) -> List<Vec> {
  rows.map(it => it.zero_at) + tape.area_sheets(plan).map(it => it.zero_at)
}

fn sheet_labels(plan: Plan) -> Labels {
  survey = Survey(plan)
  rows = tape.row_sheets(plan, survey)
  Labels.for_sheet(plan, survey, Markings(plan, survey), zeros_of(plan, rows))
}

// Every letter and name is whole and uncovered, and none is on a Zero or a stall-sized area.
fn expect_legible(plan: Plan) {
  (found, frame) = (sheet_labels(plan), Frame(plan))
  shown = (found.letters + found.names).map(it => it.shape())
  zeros = zeros_of(plan, tape.row_sheets(plan, Survey(plan)))
  for i, shape in shown {
    expect frame.shows(shape) and is_clear(shape, shown[..i])
    expect is_clear(shape, plan.obstacles.map(it => it.shape()))
    for zero in zeros {
      nearest = shapes.edges(shape.corners).map(it => it.ruler().distance_to(zero))
      expect not shape.has(zero.point())
      expect nearest.all(it => it >= 4.0 * frame.feet_per_pixel * F64(foot))
    }
  }

  expect found.names.all(name => is_clear(name.shape(), found.rows.map(it => it.shape())))
  for i, area in areas_of(plan) {
    expect found.names[i].points_to is some(target) and area.block.shape().has(target.point())
  }
}

fn ordinary_lot(width: Int, obstacles: [Obstacle], angle: Angle = :straight) -> Plan {
  Plan {
    ..lot(width, 200),
    gates: [gate(0, 30, :both), gate(0, 90, :both)],
    obstacles,
    aisles: [30, 90].map(y => Aisle { from: at(0, y), to: at(200, y), flow: :two_way, angle }),
  }
}

test "an area in any corner shows with its name, its dot and the letter, at any heading" {
  (x, y) = (each(0, 231), each(0, 182))
  area = block(:hatched_area, at(x, y), at(x + 9, y + 18))
  expect_legible(turned(ordinary_lot(240, [area]), 15 * each(0..24)))
}

type Width = Int where 240 <= it <= 600
type Slot = Int where 0 <= it <= 25
type Rank = Int where 0 <= it <= 10

test "stall-sized areas and their names all show, wherever they are in an ordinary lot" (
  width: Width,
  drawn: [(Bool, Slot, Rank, Turn?); 4],
  angle: Angle,
  degrees: u16,
) {
  areas = drawn.map(((is_red, slot, rank, turn)) => {
    kind = if is_red { ObstacleKind.fire_lane } else { ObstacleKind.hatched_area }
    (x, y) = (9 * slot, 18 * rank)
    Obstacle { ..block(kind, at(x, y), at(x + 9, y + 18)), turn: turn else 0 }
  })

  expect_legible(turned(ordinary_lot(width, areas, angle: angle), degrees))
}

test "a letter that's in a row's Zero's way moves out of the lot" {
  plan = Plan { ..dead_end(), corners: [at(0, 18)] + lot(90, 60).corners }
  found = sheet_labels(plan).letters
  expect found.map(it => it.points_to is not none) == [true, false, false, false, false]
  expect found[0].place.at.x < 0.0
}

test "nothing moves in the example, where nothing is hidden" {
  plan = example.market()
  expect sheet_labels(plan) == Labels(plan, row_tags(Survey(plan)), Frame(plan).feet_per_pixel)
}

test "any plan at all can be labeled" (
  corners: List<Spot>,
  gates: [Gate; 2],
  obstacles: [Obstacle; 3],
) {
  plan = Plan { corners, gates, obstacles }
  found = sheet_labels(plan)
  expect found.letters.size == corners.size
  expect found.names.map(it => it.text) == areas_of(plan).map(it => it.name)
}
