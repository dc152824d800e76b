import ./dimensions { Angle }
import ./plan { Flow, Mark, Obstacle, ObstacleKind, Spot, Turn }
import ./sketch { at, block, drive_through, gate, lane, lot, obstacle, turned }
import ./vectors { Ruler }
import ./lengths { foot, inch }

fn sheets(plan: Plan) -> List<RowSheet> { row_sheets(plan, Survey(plan)) }

fn lines(sheet: RowSheet) -> List<Text> {
  sheet.readings.map(it => "{lengths.show(it.front)} {lengths.show(it.back)} {it.next.name}")
}

test "a row is tied to the nearest corners, and its tape has hatching for a lost stall" {
  var plan = drive_through()
  plan.aisles[0].rows[1].marks[0] = Mark { kind: :van }
  plan.obstacles = [obstacle(:drain, 29, 50)]
  row = sheets(plan)[1]
  expect (row.name, row.stalls, sideways(row.depth)) == ("1B", 8, "18' square to the right")
  expect row.zero.directions() == "From corner D, go 18' toward A."
  expect row.end.directions() == "From corner C, go 18' toward B, then 2' square to the left."
  expect lines(row)[..5]
    == ["0' 0' hatching", "5' 5' van", "16' 16' stall", "25' 25' hatching", "34' 34' stall"]
  expect lines(row).last() == "88' 88' end"
}

test "a gap that stays bare still reads as a gap" {
  var plan = drive_through(flow: :two_way)
  plan.aisles.push(lane(at(45, 30), at(45, 0), flow: :two_way))
  expect lines(sheets(plan)[0])[2..5] == ["18' 18' stall", "27' 27' gap", "63' 63' stall"]
}

test "the back readings of an angled row run ahead of the front ones" {
  expect lines(sheets(drive_through(angle: :sixty))[0])[..2]
    == [`0' 11' 6½" stall`, `10' 4¾" 21' 11¼" stall`]
}

test "the tape tells an accessible stall from a standard one" {
  var plan = drive_through()
  plan.aisles[0].rows[1].marks[0] = Mark { kind: :accessible, space_on: :driver }
  expect lines(sheets(plan)[1])[..3] == ["0' 0' accessible", "8' 8' hatching", "13' 13' stall"]
}

fn directions(corners: [(Int, Int)], x: Int, y: Int) -> Text {
  plan = Plan { corners: corners.map(it => at(it.0, it.1)) }
  tie(plan, at(x, y).vec()).directions()
}

test "a place is measured from an edge that it's beside, and never from one of no length" {
  ell = [(0, 0), (40, 0), (40, 40), (90, 40), (90, 90), (0, 90)]
  expect directions(ell, 38, 43) == "From corner A, go 43' toward F, then 38' square to the left."
  clicked_twice = [(0, 0), (40, 0), (40, 40), (40, 40), (90, 0), (90, 90), (0, 90)]
  expect directions(clicked_twice, 40, 43)
    == "From corner A, go 43' toward G, then 40' square to the left."
}

test "in the middle of a thin star, the tape runs on past a corner, and never backward" {
  star = [(50, 0), (55, 45), (100, 50), (55, 55), (50, 100), (45, 55), (0, 50), (45, 45)]
  first = each(0..8)

  // From a tip, that's 50 × 45 / √(45² + 5²) feet.
  expect directions(star[first..] + star[..first], 50, 50).contains("go 49' 8¼\" toward")
}

fn follow(tie: Tie, plan: Plan) -> Vec {
  Ruler(plan.corners[tie.from].vec(), plan.corners[tie.toward].vec())
    .at(F64(tie.along), across: F64(tie.offset))
}

// The lines that a crew would chalk, given only the sheets and the lot's corners.
fn chalked(plan: Plan) -> List<(Vec, Vec)> {
  sheets(plan).flat_map(row => {
    front = Ruler(follow(row.zero, plan), follow(row.end, plan))
    row.readings.map(
      it => (front.at(F64(it.front)), front.at(F64(it.back), across: F64(row.depth)))
    )
  })
}

fn is_within_an_inch(a: (Vec, Vec), b: (Vec, Vec)) -> Bool {
  (a.0 - b.0).length() <= 4.0 and (a.1 - b.1).length() <= 4.0
}

test "a crew that follows the sheets chalks each side line once, to within an inch" (
  angle: Angle,
  flow: Flow,
  degrees: u8,
  marks: [Mark; 2],
) {
  var level = drive_through(angle: angle, flow: flow)
  level.corners = [at(-1, -3), at(91, -9), at(91, 63), at(-1, 70)]
  level.gates = [gate(0, 30, :both), gate(90, 30, :both)]
  for slot, mark in marks { level.aisles[0].rows[0].marks[slot + 2] = mark }
  plan = turned(level, degrees)
  var bays = Survey(plan).counted.map(stall => stall.bay)
  bays.append(Survey(plan).counted.filter_map(stall => stall.side_space))
  wanted = bays.flat_map(bay => {
    [a, b, c, d] = bay.shape.corners
    [(a.vec(), b.vec()), (d.vec(), c.vec())]
  })

  found = chalked(plan)
  expect wanted.size >= 10
  expect wanted.all(line => found.count(it => is_within_an_inch(it, line)) == 1)
  expect found.all(it => wanted.any(line => is_within_an_inch(it, line)))
}

// The tie to a place in this plan, once both have been turned.
fn turned_tie(level: Plan, place: Spot, degrees: Int) -> Tie {
  spot = turned(Plan { corners: [place] }, degrees).corners[0]
  tie(turned(level, degrees), spot.vec())
}

fn warns(tie: Tie) -> Bool {
  tie.directions().ends_with(" This passes through a building.")
}

// A yard is 6 by 5 squares of 20 feet, and its obstacles cover whole squares, in it or beside it.
type Square = (Int, Int)
type Column = Int where -1 <= it <= 6
type Span = Int where 1 <= it <= 3
type InnerX = Int where 1 <= it <= 5
type InnerY = Int where 1 <= it <= 4

data Patch { left: Column, top: Column, width: Span, depth: Span }

data Yard { buildings: [Patch; 4], other: (Patch, ObstacleKind), is_reversed: Bool }

fn Yard.corners(self) -> List<Square> {
  if @is_reversed { [(0, 5), (6, 5), (6, 0), (0, 0)] } else { [(0, 0), (6, 0), (6, 5), (0, 5)] }
}

fn Yard.patches(self) -> List<(Patch, ObstacleKind)> {
  @buildings.map(it => (it, ObstacleKind.building)) + [@other]
}

fn Yard.plan(self) -> Plan {
  Plan {
    corners: @corners().map(((x, y)) => at(20 * x, 20 * y)),
    obstacles: @patches().map(((it, kind)) => {
      far = at(20 * (it.left + it.width), 20 * (it.top + it.depth))
      block(kind, at(20 * it.left, 20 * it.top), far)
    }),
  }
}

fn Yard.is_built_on(self, x: Int, y: Int) -> Bool {
  @patches().any(((it, kind)) => {
    kind == :building and it.left <= x < it.left + it.width and it.top <= y < it.top + it.depth
  })
}

// A line of the grid is indoors wherever the squares on both sides of it are built on.
fn Yard.is_clear(self, from: Square, to: Square) -> Bool {
  for x in min(from.0, to.0)..max(from.0, to.0) {
    if @is_built_on(x, to.1 - 1) and @is_built_on(x, to.1) { return false }
  }

  for y in min(from.1, to.1)..max(from.1, to.1) {
    if @is_built_on(to.0 - 1, y) and @is_built_on(to.0, y) { return false }
  }

  true
}

// Its lengths are in squares.
data Walk { from: Int, toward: Int, along: Int, offset: Int, is_clear: Bool }

fn Yard.walks_to(self, place: Square) -> List<Walk> {
  var walks = List<Walk>()
  for from, start in @corners() {
    for toward in [(from + 1) % 4, (from + 3) % 4] {
      turn = if @corners()[toward].1 == start.1 { (place.0, start.1) } else { (start.0, place.1) }
      walks.push(Walk {
        from,
        toward,
        along: (turn.0 - start.0 + turn.1 - start.1).abs(),
        offset: (place.0 - turn.0 + place.1 - turn.1).abs(),
        is_clear: @is_clear(start, turn) and @is_clear(turn, place),
      })
    }
  }

  walks
}

test "a place is measured by the shortest clear walk, or with a warning if there's none" (
  yard: Yard,
  x: InnerX,
  y: InnerY,
  degrees: u16,
) {
  (place, walks) = (at(20 * x, 20 * y), yard.walks_to((x, y)))
  found = turned_tie(yard.plan(), place, degrees)
  taken = walks.first_where(it => (it.from, it.toward) == (found.from, found.toward))
    else panic("the corners aren't neighbors")
  expect warns(found) == not walks.any(it => it.is_clear)
  expect taken.is_clear or warns(found)

  // No side that would do is nearer, and nor is the side's other corner.
  for rival in walks.filter(it => it.is_clear or warns(found)) {
    expect taken.offset <= rival.offset
    if rival.from == taken.toward and rival.toward == taken.from {
      expect taken.along <= rival.along
    }
  }

  expect (follow(found, yard.plan()) - place.vec()).length() <= F64(inch)
  bare = turned_tie(Plan { ..yard.plan(), obstacles: [] }, place, degrees)
  if walks.any(it => it.is_clear and (it.from, it.toward) == (bare.from, bare.toward)) {
    expect found == bare
  } else if warns(found) {
    expect found.directions().starts_with(bare.directions())
  }
}

test "at any heading, a walk may run along a wall, but not an inch inside it" {
  // The walk goes 55 feet from A toward B, and then 48 feet down.
  (low, high, push_x, push_y, instead) = each(
    (at(20, 0), at(40, 30), 0, -1, "B toward A"),
    (at(20, -30), at(40, 0), 0, 1, "B toward A"),
    (at(55, 0), at(90, 30), -1, 0, "A toward D"),
    (at(30, 10), at(55, 40), 1, 0, "A toward D"),
  )
  touching = Plan { ..lot(200, 160), obstacles: [block(:building, low, high)] }
  var inside = copy touching
  inside.obstacles[0].center.x += push_x * inch
  inside.obstacles[0].center.y += push_y * inch
  for degrees in 0..360 {
    ties = [touching, inside].map(plan => turned_tie(plan, at(55, 48), degrees))
    expect ties.map(it => "{corner_name(it.from)} toward {corner_name(it.toward)}")
      == ["A toward B", instead]
    expect not ties.any(it => warns(it))
  }
}

test "a place that's a quarter inch past a corner can still be measured from that corner" {
  plan = Plan {
    corners: [at(0, 0), at(90, 0), at(90, 90), at(-60, 90), at(-60, -90)],
    obstacles: [block(:building, at(40, -5), at(50, 5))],
  }

  expect tie(plan, Vec { x: -1.0, y: F64(9 * foot) }).directions()
    == "From corner A, go 0' toward B, then 9' square to the right."
}

// A crew that has only the sheet chalks each corner to within an inch, from a longer side.
fn expect_chalked(plan: Plan) {
  (area, sheet) = (plan.obstacles[0], area_sheets(plan)[0])
  front = Ruler(follow(sheet.zero, plan), follow(sheet.end, plan))
  found = [0.0, front.length].flat_map(it => [front.at(it), front.at(it, across: F64(sheet.depth))])
  expect area.shape().corners
    .all(corner => found.any(it => (it - corner.vec()).length() <= F64(inch)))
  expect sheet.depth.abs() == min(area.width, area.depth)
  expect (sheet.zero_at - front.start).length() <= F64(inch)
}

test "a crew chalks a walkway's four corners at any heading" {
  plan = Plan { ..drive_through(), obstacles: [block(:hatched_area, at(37, 0), at(43, 60))] }
  expect_chalked(turned(plan, each(0..360)))
}

type Feet = Int where -30 <= it <= 120
type Breadth = Int where 1 <= it <= 90

test "a crew chalks any area's four corners, even one that's past the lot's edge" (
  place: (Feet, Feet),
  size: (Breadth, Breadth),
  turn: Turn,
  degrees: u16,
) {
  area = block(:fire_lane, at(place.0, place.1), at(place.0 + size.0, place.1 + size.1))
  expect_chalked(turned(Plan { ..lot(90, 60), obstacles: [Obstacle { ..area, turn }] }, degrees))
}

test "an area is measured along the side that's out of a building, or else in the lot" {
  var plan = Plan { ..lot(90, 60), obstacles: [block(:fire_lane, at(20, -2), at(70, 12))] }
  expect area_sheets(plan)[0].zero_at.point() == at(20, 12)
  plan.obstacles = [block(:fire_lane, at(20, 8), at(70, 20))]
  expect area_sheets(plan)[0].zero_at.point() == at(20, 8)
  plan.obstacles.push(block(:building, at(10, 0), at(80, 10)))
  expect area_sheets(plan)[0].zero_at.point() == at(20, 20)
}

test "an area stops no tape" {
  plan = Plan { ..drive_through(), obstacles: [block(:fire_lane, at(-9, 18), at(99, 42))] }
  expect sheets(plan) == sheets(drive_through())
}
