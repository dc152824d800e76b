import ./dimensions { Angle }
import ./plan { Flow, Mark }
import ./sketch { at, drive_through, gate, obstacle, turned }
import ./vectors { Ruler }
import ./lengths

fn sheets(plan: Plan) -> List<RowSheet> { row_sheets(plan, Survey(plan)) }

fn lines(sheet: RowSheet) -> List<Text> {
  sheet.readings.map(it => "{lengths.show(it.front)} {lengths.show(it.back)} {it.next.name}")
}

test "a row is tied to the nearest corners, and its tape skips a lost stall" {
  var plan = drive_through()
  plan.aisles[0].rows[1].marks[0] = Mark { kind: :van }
  plan.obstacles = [obstacle(:drain, 29, 50)]
  row = sheets(plan)[1]
  expect (row.name, row.stalls, sideways(row.depth)) == ("1B", 8, "18' square to the right")
  expect row.zero.directions() == "From corner D, go 18' toward A."
  expect row.end.directions() == "From corner C, go 18' toward B, then 2' square to the left."
  expect lines(row)[..5]
    == ["0' 0' hatching", "5' 5' van", "16' 16' stall", "25' 25' gap", "34' 34' stall"]
  expect lines(row).last() == "88' 88' end"
}

test "the back readings of an angled row run ahead of the front ones" {
  expect lines(sheets(drive_through(angle: :sixty))[0])[..2]
    == [`0' 11' 6½" stall`, `10' 4¾" 21' 11¼" stall`]
}

test "the tape tells an accessible stall from a standard one" {
  var plan = drive_through()
  plan.aisles[0].rows[1].marks[0] = Mark { kind: :accessible, space_on: :driver }
  expect lines(sheets(plan)[1])[..3] == ["0' 0' accessible", "8' 8' hatching", "13' 13' stall"]
}

fn directions(corners: [(Int, Int)], x: Int, y: Int) -> Text {
  plan = Plan { corners: corners.map(it => at(it.0, it.1)) }
  tie(plan.outline(), at(x, y).vec()).directions()
}

test "a place is measured from an edge that it's beside, and never from one of no length" {
  ell = [(0, 0), (40, 0), (40, 40), (90, 40), (90, 90), (0, 90)]
  expect directions(ell, 38, 43) == "From corner A, go 43' toward F, then 38' square to the left."
  clicked_twice = [(0, 0), (40, 0), (40, 40), (40, 40), (90, 0), (90, 90), (0, 90)]
  expect directions(clicked_twice, 40, 43)
    == "From corner A, go 43' toward G, then 40' square to the left."
}

test "in the middle of a thin star, the tape runs on past a corner, and never backward" {
  star = [(50, 0), (55, 45), (100, 50), (55, 55), (50, 100), (45, 55), (0, 50), (45, 45)]
  first = each(0..8)

  // From a tip, that's 50 × 45 / √(45² + 5²) feet.
  expect directions(star[first..] + star[..first], 50, 50).contains("go 49' 8¼\" toward")
}

test "corners go on past Z" {
  expect [0, 25, 26, 27, 702].map(i => corner_name(i)) == ["A", "Z", "AA", "AB", "AAA"]
}

fn follow(tie: Tie, plan: Plan) -> Vec {
  Ruler(plan.corners[tie.from].vec(), plan.corners[tie.toward].vec())
    .at(F64(tie.along), across: F64(tie.offset))
}

// The lines that a crew would chalk, given only the sheets and the lot's corners.
fn chalked(plan: Plan) -> List<(Vec, Vec)> {
  sheets(plan).flat_map(row => {
    front = Ruler(follow(row.zero, plan), follow(row.end, plan))
    row.readings.map(
      it => (front.at(F64(it.front)), front.at(F64(it.back), across: F64(row.depth)))
    )
  })
}

fn is_within_an_inch(a: (Vec, Vec), b: (Vec, Vec)) -> Bool {
  (a.0 - b.0).length() <= 4.0 and (a.1 - b.1).length() <= 4.0
}

test "a crew that follows the sheets chalks each side line once, to within an inch" (
  angle: Angle,
  flow: Flow,
  degrees: u8,
  marks: [Mark; 2],
) {
  var level = drive_through(angle: angle, flow: flow)
  level.corners = [at(-1, -3), at(91, -9), at(91, 63), at(-1, 70)]
  level.gates = [gate(0, 30, :both), gate(90, 30, :both)]
  for slot, mark in marks { level.aisles[0].rows[0].marks[slot + 2] = mark }
  plan = turned(level, degrees)
  var bays = Survey(plan).counted.map(stall => stall.bay)
  bays.append(Survey(plan).counted.filter_map(stall => stall.side_space))
  wanted = bays.flat_map(bay => {
    [a, b, c, d] = bay.shape.corners
    [(a.vec(), b.vec()), (d.vec(), c.vec())]
  })

  found = chalked(plan)
  expect wanted.size >= 10
  expect wanted.all(line => found.count(it => is_within_an_inch(it, line)) == 1)
  expect found.all(it => wanted.any(line => is_within_an_inch(it, line)))
}
