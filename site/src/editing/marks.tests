import ../rules/dimensions { Angle }
import ../rules/lengths { foot, inch }
import ../rules/packing { Stall }
import ../rules/plan { Aisle, Side, Spot }
import ../rules/sketch { at, gate, lot, obstacle }
import ../rules/vectors { Point }
import ./dragging { Drag, Grip }
import ./fitting { best_fit }
import ./snapping { Aim }

type Feet = Int where 3 <= it <= 14
type Slot = Int where 0 <= it <= 9
type Inches = Int where -600 <= it <= 600

// One row of a 160-foot aisle, with a pole for Best fit to work round. `widths` has those of a
// standard stall, an accessible one, a van's and a side space.
data MarkedRow {
  angle: Angle,
  side: Side,
  shift: u16,
  marks: [(Slot, Mark); 6],
  widths: [Feet; 4]?,
  pole: Inches,
}

fn MarkedRow.plan(self) -> Plan {
  var aisle = Aisle { from: at(140, 50), to: at(300, 50), flow: :two_way, angle: @angle }
  aisle.rows[1 - Int(@side)].is_on = false
  aisle.rows[Int(@side)].shift = @shift
  for (slot, mark) in @marks { aisle.rows[Int(@side)].set_mark(slot, mark) }
  var pole = obstacle(:pole, 240, if @side == :left { 36 } else { 64 })
  pole.center.x += @pole * inch
  var plan = Plan {
    ..lot(300, 100),
    gates: [gate(300, 50, :both)],
    aisles: [aisle],
    obstacles: [pole],
  }

  if @widths is some([standard, accessible, van, space]) {
    edit sizes = plan.dimensions
    (sizes.by_angle[Int(@angle)].width, sizes.side_space) = (standard * foot, space * foot)
    (sizes.accessible_width, sizes.van_width) = (accessible * foot, van * foot)
  }

  plan
}

// Each mark in order, with its stall if that's on the row.
fn marked(plan: Plan, side: Side) -> List<(Mark, Stall?)> {
  (row, stalls) = (plan.aisles[0].row(side), packing.pack_row(plan, 0, side))
  row.marks.keys().sorted().map(slot => (row.mark(slot), stalls.get(slot)))
}

fn dragged(plan: Plan, grip: Grip, to: Spot) -> Plan {
  drag = Drag { grip, from: to.vec(), to: Aim { place: to.vec(), reach: 0.0 } }
  drag.applied_to(plan) else plan
}

fn moved(spot: Spot, right: Int, down: Int) -> Spot {
  Point { x: spot.x + right * inch, y: spot.y + down * inch }
}

type Edit = move_start(Inches, Feet?) | move_end(Inches, Feet?) | fit

fn Edit.applied_to(self, plan: Plan) -> Plan {
  aisle = plan.aisles[0]
  match self {
    :move_start(x, y) => dragged(plan, :aisle_start(0), moved(aisle.from, x, 12 * (y else 0)))
    :move_end(x, y) => dragged(plan, :aisle_end(0), moved(aisle.to, x, 12 * (y else 0)))
    :fit => best_fit(plan, 0)
  }
}

test "through any drags of its ends and Best fits, a row's marked stalls keep to their ground" (
  row: MarkedRow,
  edits: [Edit; 5],
) {
  var plan = row.plan()
  pitch = packing.frontage(plan.aisles[0], :standard, plan.dimensions)
  for change in edits {
    changed = change.applied_to(plan)
    length = changed.aisles[0].ruler().length
    growth = if change is :move_start(_, _) { length - plan.aisles[0].ruler().length } else { 0.0 }
    (before, after) = (marked(plan, row.side), marked(changed, row.side))
    expect after.map(it => it.0) == before.map(it => it.0)
    for i, (_, was) in before {
      stall = was else continue
      start = F64(stall.bay.start) + growth
      if after[i].1 is some(now) {
        expect F64(now.bay.start).is_near(start, pitch / 2.0 + F64(inch / 2))
      } else {
        // It only falls off if it, or its side space, is by an end of the row.
        first = F64(min(stall.bay.start, stall.side_space?.start else stall.bay.start)) + growth
        expect first < pitch / 2.0 + 1.0 or start > length - 1.5 * pitch - 1.0
      }
    }

    plan = copy changed
  }
}

test "marks that fall off a row come back to their own stalls when its end does" (
  row: MarkedRow,
  inches: Inches,
  is_start: Bool,
) {
  plan = row.plan()
  grip: Grip = if is_start { :aisle_start(0) } else { :aisle_end(0) }
  home = if is_start { plan.aisles[0].from } else { plan.aisles[0].to }
  expect dragged(dragged(plan, grip, moved(home, 3 * inches, 0)), grip, home) == plan
}

test "after a stall is changed, the one that's nearest to any ground that was left out is too" (
  row: MarkedRow,
  changes: [(Slot, Mark); 4],
) {
  var plan = row.plan()
  for (slot, mark) in changes {
    stalls = packing.pack_row(plan, 0, row.side)
    changed = with_mark(plan, (stalls.get(slot) else continue).id, mark)

    // No mark is lost or gained, and an accessible one keeps its number.
    var expected = copy plan.aisles[0].row(row.side)
    expected.set_mark(slot, mark)
    found = changed.aisles[0].row(row.side)
    expect found.marks.size == expected.marks.size
    expect expected.marks.all((key, it) => it.kind == :left_out or found.mark(key) == it)
    if mark.kind == :left_out { expect found.mark(slot) == mark }

    plain = packing.pack_row(changed, 0, row.side).filter(it => not it.mark.kind.is_accessible)
    for was in stalls.filter(it => it.mark.kind == :left_out and it.id.slot != slot) {
      least = plain.map(it => (it.bay.start - was.bay.start).abs()).min() else continue
      expect plain.any(
        it => it.mark.kind == :left_out and (it.bay.start - was.bay.start).abs() <= least + 2
      )
    }

    plan = copy changed
  }
}

// The slots that are left out of an aisle of `feet`, after its first stall is made a van stall.
fn left_out_behind_a_van(slots: [Int], feet: Int) -> List<Int> {
  var aisle = Aisle { from: at(0, 30), to: at(feet, 30) }
  for slot in slots { aisle.rows[0].set_mark(slot, Mark { kind: :left_out }) }
  first = StallId { aisle: 0, side: :left, slot: 0 }
  row = with_mark(Plan { aisles: [aisle] }, first, Mark { kind: :van }).aisles[0].row(:left)
  row.marks.keys().filter(slot => row.mark(slot).kind == :left_out).sorted()
}

test "left-out marks take a stall each, and one that's off the row keeps its place for later" {
  // The van and its side space take 16 feet, so the stalls from slot 1 begin at 16, 25, 34 and so
  // on.
  expect left_out_behind_a_van([1, 2, 6], 90) == [1, 2, 5]
  expect left_out_behind_a_van([8, 9], 90) == [7, 8]
  expect left_out_behind_a_van([-2, 14], 90) == [-2, 13]
  expect left_out_behind_a_van([1, 2], 27) == [1, 2]
}
