import ./dimensions { Angle }
import ./lengths { foot }
import ./plan { Door, Flow, Row, Spot }
import ./sketch { at, corners_of, drive_through, turned }

fn mouth(bay: Bay) -> (Int, Int) { (bay.start / foot, bay.end / foot) }

test "straight stalls fill both sides of an aisle" {
  stalls = pack(drive_through())
  expect stalls.size == 20
  expect corners_of(stalls[0].bay.shape) == [(0.0, 18.0), (0.0, 0.0), (9.0, 0.0), (9.0, 18.0)]
  expect corners_of(stalls[19].bay.shape)
    == [(81.0, 42.0), (81.0, 60.0), (90.0, 60.0), (90.0, 42.0)]
}

test "a stall at 45 degrees takes up root two of its width, and leans with the traffic" {
  first = pack_row(drive_through(angle: :forty_five), 0, :right)[0]
  expect corners_of(first.bay.shape) == [(0.0, 36.5), (19.0, 55.5), (31.7, 55.5), (12.7, 36.5)]
  reversed = pack_row(drive_through(angle: :forty_five, flow: :backward), 0, :right)[0]
  expect corners_of(reversed.bay.shape)[1] == (-19.0, 55.5)
}

test "the two sides of a two-way aisle lean opposite ways" {
  two_way = drive_through(angle: :forty_five, flow: :two_way)
  expect corners_of(pack_row(two_way, 0, :right)[0].bay.shape)[1] == (19.0, 60.0)
  expect corners_of(pack_row(two_way, 0, :left)[0].bay.shape)[1] == (-19.0, 0.0)
}

test "the dimension table, a shift and a row that's off each change the number of stalls" {
  var lot = drive_through()
  lot.dimensions.by_angle[0].width = 10 * foot
  expect pack(lot).size == 18
  lot.aisles[0].rows[0].shift = 3  // This is just over the half inch that a row may overrun.
  expect pack(lot).size == 17
  lot.aisles[0].rows[1].is_on = false
  expect pack(lot).size == 8
  lot.aisles[0].to = at(0, 30)
  expect pack(lot).is_empty()
}

test "accessible stalls share a side space only if it's between them" {
  var lot = drive_through()
  lot.aisles[0].rows[1].marks[0] = Mark { kind: :accessible, space_on: :driver }
  lot.aisles[0].rows[1].marks[1] = Mark { kind: :van }
  lot.aisles[0].rows[1].marks[2] = Mark { kind: :accessible }
  stalls = pack_row(lot, 0, :right)
  expect stalls[..4].map(stall => mouth(stall.bay)) == [(0, 8), (13, 24), (29, 37), (37, 46)]
  expect stalls.filter_map(stall => mouth(try stall.side_space)) == [(8, 13), (8, 13), (24, 29)]
}

test "at any heading, stalls are as wide as the table says, and miss each other and their aisle" (
  angle: Angle,
  flow: Flow,
  degrees: u8,
  marks: [Mark; 3],
) {
  var lot = turned(drive_through(angle: angle, flow: flow), degrees)
  for slot, mark in marks { lot.aisles[0].rows[0].marks[slot] = mark }
  stalls = pack(lot)
  for i, stall in stalls {
    [mouth_start, head_start, head_end, _] = stall.bay.shape.corners
    width = Ruler(mouth_start.vec(), head_start.vec()).across(head_end.vec()).abs()
    feet = match stall.mark.kind {
      :accessible => 8
      :van => 11
      else => 9
    }

    expect width.is_near(F64(feet * foot), 2.0)
    expect stall.bay.core.misses(lot.aisles[0].pavement(lot.dimensions))
    expect stalls[..i].all(other => other.bay.core.misses(stall.bay.core))
    if stall.side_space is some(space) {
      expect stalls.all(other => other.bay.core.misses(space.core))
    }
  }
}

test "an aisle that rounding has left a hair short still gets its last stall" {
  expect pack(turned(drive_through(), 12)).size == 20
}

test "a 5-foot side space at 45 degrees takes up root two of that along the aisle" {
  var lot = drive_through(angle: :forty_five)
  lot.aisles[0].rows[1].marks[0] = Mark { kind: :accessible }
  space = pack_row(lot, 0, :right)[0].side_space else panic("the stall is accessible")
  expect corners_of(space.shape) == [(0.0, 36.5), (19.0, 55.5), (26.1, 55.5), (7.1, 36.5)]
}

test "a passenger's side space is on the right of a car that's parked nose in" {
  (side, door) = (Side.all[each(0..2)], Door.all[each(0..2)])
  var lot = drive_through(angle: Angle.all[each(0..4)], flow: Flow.all[each(0..3)])
  lot.aisles[0].rows[Int(side)].marks[2] = Mark { kind: :van, space_on: door }
  van = pack_row(lot, 0, side)[2]
  space = van.side_space else panic("the stall is accessible")
  car = Ruler { ..sides(van.bay.shape)[0], start: van.bay.shape.center() }
  expect car.across(space.shape.center())
    .is_near(F64(if door == :passenger { 8 * foot } else { -8 * foot }), 2.0)
}

// One row, anywhere on the board and with any dimension table. It's long enough for all its marks.
data AnyRow {
  sizes: Dimensions,
  angle: Angle,
  flow: Flow,
  side: Side,
  from: Spot,
  degrees: u16,
  shift: u16,
  marks: [Mark; 4],
}

fn AnyRow.aisle(self) -> Aisle {
  to = plan.spot_near(@from.vec() + vectors.heading(F64(@degrees)) * F64(800 * foot))
  var row = Row { shift: @shift }
  for slot, mark in @marks { row.set_mark(slot, mark) }
  Aisle { from: @from, to, angle: @angle, flow: @flow, rows: [row, row] }
}

fn AnyRow.stalls(self) -> List<Stall> {
  pack_row(Plan { aisles: [@aisle()], dimensions: @sizes }, 0, @side)
}

// Each stall and side space, with the width that the table gives it.
fn AnyRow.bays(self) -> List<(Bay, Int)> {
  var bays = List<(Bay, Int)>()
  for stall in @stalls() {
    bays.push(
      (
        stall.bay,
        match stall.mark.kind {
          :accessible => @sizes.accessible_width
          :van => @sizes.van_width
          else => @sizes.by_angle[Int(@angle)].width
        },
      )
    )
    if stall.side_space is some(space) { bays.push((space, @sizes.side_space)) }
  }

  bays
}

// Up the first line, across the head, down the second line and back across the mouth.
fn sides(shape: Quad) -> List<Ruler> { shapes.edges(shape.corners).map(edge => edge.ruler()) }

test "with any table, each stall and side space has its width, depth and angle" (row: AnyRow) {
  (ruler, sizes) = (row.aisle().ruler(), row.sizes.by_angle[Int(row.angle)])
  front = F64(if row.flow == :two_way { sizes.two_way } else { sizes.one_way }) / 2.0
  line = vectors.heading(F64(row.angle.degrees))
  for (bay, width) in row.bays() {
    along = bay.shape.corners.map(corner => ruler.along(corner.vec()))
    away = bay.shape.corners.map(corner => ruler.across(corner.vec()) * row.side.sign - front)
    for (at_mouth, at_head, reading) in [(0, 1, bay.start), (3, 2, bay.end)] {
      expect along[at_mouth].is_near(F64(reading), 1.5)
      expect away[at_mouth].is_near(0.0, 1.0) and away[at_head].is_near(F64(sizes.depth), 1.0)
      lead = (along[at_head] - along[at_mouth]).abs()
      expect lead.is_near(F64(sizes.depth) * line.x / line.y, 1.5)
    }

    expect ((along[3] - along[0]) * line.y).is_near(F64(width), 1.5)
  }
}

test "the spacing of any two stalls is how far apart they're packed" (row: AnyRow) {
  (aisle, stalls) = (row.aisle(), row.stalls())
  for i, first in stalls[..min(stalls.size, 4)] {
    for second in stalls[i + 1..] {
      slots = second.id.slot - first.id.slot
      expect spacing(aisle, row.side, row.sizes, first.mark, second.mark, slots)
        .is_near(F64(second.bay.start - first.bay.start), 1.01)
      if second.mark.kind.is_accessible { break }
    }
  }
}

test "a core is inside its stall or side space, half an inch from each side" (row: AnyRow) {
  // The margin beside a slanted line is measured along the aisle.
  sine = vectors.heading(F64(row.angle.degrees)).y
  for (bay, _) in row.bays() {
    for i, side in sides(bay.shape) {
      margin = if i % 2 == 0 { 2.0 * sine } else { 2.0 }
      inward = if side.across(bay.shape.center()) > 0.0 { 1.0 } else { -1.0 }
      for corner in [bay.core.corners[i], bay.core.corners[(i + 1) % 4]] {
        expect (side.across(corner.vec()) * inward).is_near(margin, 1.42)
      }
    }
  }
}

test "with no rounding, a core and the room to back out are half an inch smaller all round" {
  stall = pack_row(drive_through(), 0, :right)[1]
  for (shape, top, bottom) in [(stall.bay.core, 42, 60), (stall.backing_room, 18, 42)] {
    (left, right, high, low) = (9 * foot + 2, 18 * foot - 2, top * foot + 2, bottom * foot - 2)
    expect shape.corners.map(it => (it.x, it.y))
      == [(left, high), (left, low), (right, low), (right, high)]
  }
}

test "a row that's shifted by more than a stall fills in behind" {
  var lot = drive_through()
  lot.aisles[0].rows[0].shift = u16(20 * foot)
  expect mouth(pack(lot)[0].bay) == (2, 11)
}
