import ../rules/lengths { inch }
import ../rules/shapes
import ../rules/tape
import ../rules/trip
import ../rules/packing { StallId }
import ../rules/plan { Mark }
import ../rules/sketch { at, dead_end, drive_through, gate, lot, turned }
import ../rules/survey { Survey }
import ./picking

fn drag(grip: Grip, from: Spot, to: Spot) -> Drag {
  Drag { grip, from: from.vec(), to: Aim { place: to.vec(), reach: F64(3 * foot) } }
}

fn dragged(plan: Plan, grip: Grip, from: Spot, to: Spot) -> Plan {
  drag(grip, from, to).applied_to(plan) else panic("the drag was refused")
}

test "a van stall stays under the pointer as its row slides either way" {
  var plan = drive_through()
  plan.aisles[0].rows[0].marks[4] = Mark { kind: :van }
  grip = Grip.whole(:stall(StallId { aisle: 0, side: :left, slot: 4 }))
  feet = each(-30..30)
  slid = dragged(plan, grip, at(40, 9), at(40 + feet, 12))
  vans = packing.pack(slid).filter(stall => stall.mark.kind == :van)
  expect vans.map(van => van.bay.start) == [(36 + feet) * foot]
}

test "a row that's dragged up to an edge keeps its stalls, at any heading" {
  level = Plan {
    ..lot(100, 100),
    gates: [gate(0, 35, :both)],
    aisles: [Aisle { from: at(2, 45), to: at(95, 45), flow: :two_way }],
  }

  plan = turned(level, each(0..360))
  too_far = spot_near(plan.aisles[0].ruler().at(0.0, across: F64(-17 * foot)))
  expect Survey(dragged(plan, :whole(:aisle(0)), plan.aisles[0].from, too_far)).counted.size == 20
}

test "an aisle that's dragged toward another stops with their rows head to head" {
  var plan = Plan { ..lot(90, 200), aisles: drive_through().aisles }
  plan.aisles.push(Aisle { from: at(90, 120), to: at(0, 120), angle: :sixty })
  moved = dragged(plan, :whole(:aisle(1)), at(40, 120), at(42, 86))
  expect moved.aisles[1].from == at(90, 60 + 20 + 8)
}

test "a slip of the hand makes no aisle or island, and can't shrink an aisle to nothing" {
  plan = drive_through()
  expect drag(:new_aisle, at(20, 10), at(23, 10)).applied_to(plan) is none
  expect drag(:new_block(:island), at(20, 10), at(50, 10)).applied_to(plan) is none
  expect drag(:aisle_end(0), at(90, 30), at(0, 30)).applied_to(plan) is none
}

test "an island can be drawn from any corner, and stretched from its last" {
  drawn = dragged(lot(90, 60), :new_block(:island), at(30, 20), at(10, 14))
  expect drawn.obstacles[0].shape().corners == [at(10, 14), at(30, 14), at(30, 20), at(10, 20)]
  stretched = dragged(drawn, :obstacle_corner(0), at(30, 20), at(41, 25))
  expect stretched.obstacles[0].shape().corners == [at(10, 14), at(41, 14), at(41, 25), at(10, 25)]
}

type Feet = Int where -20 <= it <= 110

data Gesture { grip: Grip, from: (Feet, Feet), to: (Feet, Feet) }

// A drag that makes something can start anywhere, and any other takes what's under the pointer.
fn Gesture.applied_to(self, plan: Plan) -> Plan? {
  (from, to) = (at(@from.0, @from.1), at(@to.0, @to.1))
  if @grip is :new_aisle | :new_block(_) { return drag(@grip, from, to).applied_to(plan) }
  piece = try picking.piece_at(plan, Survey(plan), Aim { place: from.vec(), reach: F64(3 * foot) })
  handle = picking.handles(plan, piece).first()
  grip: Grip = if @grip is not :whole(_) and handle is some(it) { it.grip } else { :whole(piece) }
  drag(grip, from, to).applied_to(plan)
}

// Points all over a stall, a foot or two apart.
fn samples(stall: packing.Stall) -> List<vectors.Point> {
  [a, b, _, d] = stall.bay.shape.corners
  shares = List.filled_by(10, i => (F64(i) + 0.5) / 10.0)
  shares.flat_map(
    up => shares.map(
      over => (a.vec() + (b.vec() - a.vec()) * up + (d.vec() - a.vec()) * over).point()
    )
  )
}

test "after any drags, a stall that counts is on free ground, and has a trip and a place on a tape" (
  gestures: [Gesture; 6],
) {
  var plan = drive_through()
  for gesture in gestures {
    plan = gesture.applied_to(plan) else continue
    survey = Survey(plan)
    taken =
      plan.obstacles.map(it => it.shape()) + plan.aisles.map(it => it.pavement(plan.dimensions))
    outline = plan.outline()
    for stall in survey.counted {
      expect samples(stall)
        .all(it => shapes.encloses(outline, it) and not taken.any(shape => shape.has(it)))
      expect trip.trip_to(stall, plan, survey.traffic) is some(found)
        and not found.way_out.is_empty()
    }

    expect tape.row_sheets(plan, survey).sum(row => row.stalls) == survey.counted.size
  }
}

// A level row is dragged up to an edge whose far end is `drop` lower than its near one.
fn stalls_after_snapping(drop: Int, degrees: Int) -> Int {
  var level = Plan {
    ..lot(100, 100),
    gates: [gate(0, 35, :both)],
    aisles: [Aisle { from: at(3, 45), to: at(93, 45), flow: :two_way }],
  }

  level.corners[1].y += drop
  plan = turned(level, degrees)
  too_far = spot_near(plan.aisles[0].ruler().at(0.0, across: F64(-16 * foot)))
  Survey(dragged(plan, :whole(:aisle(0)), plan.aisles[0].from, too_far)).counted.size
}

test "a row that's dragged up to an edge 2 inches off level keeps its last stall" {
  expect stalls_after_snapping(2 * inch, 0) == 20
}

test "a row keeps its stalls against any edge that it snaps to" {
  expect stalls_after_snapping(each(-10..=10), 15 * each(0..24)) == 20
}

test "an aisle that's dragged between two edges that it fits exactly keeps both rows" {
  var level = dead_end()
  y = each(28, 32)
  (level.aisles[0].from, level.aisles[0].to) = (at(0, y), at(90, y))
  counts = List.filled_by(360, degrees => {
    (plan, middle) = (turned(level, degrees), turned(dead_end(), degrees).aisles[0].from)
    Survey(dragged(plan, :whole(:aisle(0)), plan.aisles[0].from, middle)).counted.size
  })

  // The lot, the aisle and the move are each rounded, which can add up to over half an inch at a
  // corner. That stall is rightly lost, at about one heading in a hundred.
  expect counts.count(it => it < 20) <= 8 and counts.all(it => it >= 19)
}
