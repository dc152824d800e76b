import ../answers { titles }
import ../lengths { foot, inch }
import ../plan { Gate, Mark, Obstacle, Plan, Turn }
import ../sketch {
  at, block, drive_through, gate, grazing_pole, lane, lot, obstacle, sound_plan, turned,
}
import ../survey { Survey }
import ../vectors { Point }

// Slivers that are let off.

test "a one-way aisle that runs 2 inches past its exit isn't called a trap" {
  var plan = sound_plan()
  plan.aisles[0].to.x += 2 * inch
  traffic = Survey(plan).traffic
  expect traffic.roads.legs.map(it => traffic.passage(it)) == [:flowing, :trap]
  expect titles(plan) == []
}

test "at any heading, an aisle may end against a wall, but not an inch inside it" {
  var touching = Plan { ..sound_plan(), gates: [gate(0, 30, :both)] }
  touching.aisles[0].flow = :two_way
  touching.obstacles = [block(:building, at(90, -1), at(100, 61))]
  touching.corners = lot(each(90, 120), 61).corners
  var inside = copy touching
  inside.obstacles[0].center.x -= inch
  for degrees in 0..360 {
    expect titles(turned(touching, degrees)) == []
    expect titles(turned(inside, degrees)) == ["Part of aisle 1 is blocked"]
  }
}

test "a pole that just touches an aisle out in the street gives no check" {
  var plan = Plan { ..sound_plan(), obstacles: [grazing_pole(-20)] }
  plan.aisles[0].from = at(-36, 30)
  plan.aisles[0].rows[1].marks[6] = Mark { kind: :van }
  plan.aisles[0].rows[1].set_mark(1, Mark {})
  expect titles(turned(plan, each(0..360))) == []
}

test "at any heading, an island outside may touch a car's track at the very end of a gate" {
  var plan = Plan { ..sound_plan(), obstacles: [obstacle(:island, 0, 25, size: 3)] }
  plan.corners = [at(0, -1), at(91, -1), at(91, 61), at(0, 61)]
  plan.obstacles[0].center.x -= 18 * inch
  plan.gates[0] = Gate { near: at(0, 34), kind: :entrance, width: 8 * foot }
  expect titles(turned(plan, each(0..360))) == []
}

// Slivers that get a check.

test "a pole whose corner is a quarter inch into a car's track is said to block the aisle" {
  plan = Plan { ..drive_through(), obstacles: [grazing_pole(45)] }
  expect Survey(plan).counted.is_empty()
  expect titles(plan).has("Part of aisle 1 is blocked")
}

test "a pole that only rounding puts in the way of a junction at an aisle's end is named too" {
  var level = Plan { ..drive_through(), obstacles: [obstacle(:pole, 91, 34)] }
  level.obstacles[0].center.y += 5 * inch + 2
  level.aisles = [lane(at(0, 30), at(90, 30)), lane(at(90, 30), at(90, 10), flow: :two_way)]
  expect titles(turned(level, 312))[..2]
    == ["Part of aisle 1 is blocked", "Part of aisle 1 is a trap"]
}

test "a pole that grazes the inch between an aisle and its gate is named" {
  // The right side slants, so the gate's middle is square across from the inch that's past the
  // edge.
  var plan = Plan { ..drive_through(), aisles: [lane(at(0, 30), at(90, 30))] }
  plan.aisles[0].to.x += inch
  plan.corners[1].x += 5 * inch
  plan.corners[2].x -= 5 * inch
  plan.gates[1] = Gate { near: at(90, 24), kind: :exit, width: 8 * foot }
  plan.obstacles = [obstacle(:pole, 91, 34)]
  expect titles(plan)[..2] == ["Part of aisle 1 is blocked", "Part of aisle 1 is a trap"]
}

type Poke = Int where -inch <= it <= 2 * inch
type Inches = Int where 0 <= it <= 90 * 12

// The obstacle's nearest corner is `along` the lane, and `poke` into its middle 7 feet. Another
// lane may join just there.
test "a check says that an aisle is blocked just when something solid stops its traffic" (
  pokes: [(Inches, Poke, Turn, Bool); 8],
  degrees: u16,
) {
  for (along, poke, turn, has_junction) in pokes {
    var level = Plan { ..drive_through(), aisles: [lane(at(0, 30), at(90, 30))] }
    var pole = Obstacle { ..obstacle(:pole, 0, 0), turn }
    corner = pole.shape().corners.min_by(it => it.y) else panic("a shape has corners")
    pole.center = Point { x: along * inch - corner.x, y: 33 * foot + 6 * inch - poke - corner.y }

    level.obstacles = [pole]
    if has_junction {
      junction = Point { x: along * inch, y: 30 * foot }
      level.aisles.push(lane(junction, Point { ..junction, y: 10 * foot }, flow: :two_way))
    }

    found = titles(turned(level, degrees))
    is_stopped = found.any(it => it.ends_with("1 is a trap") or it.ends_with("1 can't be reached"))
    is_named = found.any(
      it => it is "Part of aisle 1 is blocked" | "Gate 1 is blocked" | "Gate 2 is blocked"
    )
    if is_stopped { expect is_named }
    if poke <= -inch { expect not is_named and not is_stopped }

    // One whose corner is right at a gate may be wholly outside the lot.
    if poke >= inch and 1 < along < 90 * 12 - 1 { expect is_named }
  }
}
