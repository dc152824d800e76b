import ../answers { flowing_headings, legs }
import ../lengths { foot, inch }
import ../plan { ObstacleKind, Plan, Turn }
import ../shapes
import ../sketch { at, drive_through, horseshoe, lane, lane_and_gate, obstacle, turned }
import ../traffic { Passage, Traffic }
import ../vectors { Ruler }
import ./roads { Roads }

// Something solid in the way.

test "a pole in the way closes an aisle, but a drain or a pole off to the side doesn't" {
  var plan = drive_through()
  plan.obstacles = [obstacle(:drain, 20, 30), obstacle(:pole, 30, 36)]
  expect legs(plan) == ["0@0 flowing"]
  plan.obstacles.push(obstacle(:pole, 45, 32))
  expect legs(plan) == ["0@0 trap", "0@44 blocked", "0@46 unreached"]
}

test "something solid closes the way just when it's within 3½ feet of the center line" {
  var plan = drive_through()
  (x, aisles) = [
    (45, [lane(at(0, 30), at(30, 30)), lane(at(30, 30), at(90, 30))]),  // It's beside an aisle,
    (45, [lane(at(0, 30), at(42, 30)), lane(at(48, 30), at(90, 30))]),  // or a gap between two,
    (3, [lane(at(6, 30), at(30, 30)), lane(at(30, 30), at(90, 30))]),   // or a gap at a gate.
  ][each(0..3)]
  (kind, side) = (ObstacleKind.all[each(0..6)], each(-1, 1))
  (plan.aisles, plan.obstacles) = (aisles, [obstacle(kind, x, 30)])

  // The obstacle reaches a foot from its own middle.
  plan.obstacles[0].center.y = 30 * foot + side * (12 + 43) * inch
  expect flowing_headings(plan) == 360
  plan.obstacles[0].center.y = 30 * foot + side * (12 + 41) * inch
  expect flowing_headings(plan) == if kind is :drain | :fire_lane | :hatched_area { 360 } else { 0 }
}

test "an island that just grazes a car's track doesn't close the aisle before it" {
  var island = obstacle(:island, 45, 21)
  (island.width, island.depth) = (42 * foot, 11 * foot)
  plan = turned(Plan { ..drive_through(), obstacles: [island] }, each(0..360))
  expect legs(plan).first() != "0@0 blocked"
}

test "a line of bollards closes a lane, however it slants" {
  stagger = each(0..=16)
  var plan = drive_through()
  for i in 0..=20 {
    var bollard = obstacle(:pole, 45, 3 * i)
    (bollard.width, bollard.depth) = (6 * inch, 6 * inch)
    bollard.center.x += i * stagger
    plan.obstacles.push(bollard)
  }

  expect legs(plan).first() == "0@0 trap"
}

type Feet = Int where 1 <= it <= 60

test "an aisle is closed just where something of any size and slant is in its middle 7 feet" (
  y: Feet,
  width: Feet,
  depth: Feet,
  turn: Turn,
  degrees: u16,
) {
  var island = obstacle(:island, 45, y)
  (island.width, island.depth, island.turn) = (2 * width * foot, 6 * depth * inch, turn)
  plan = turned(Plan { ..drive_through(), obstacles: [island] }, degrees)
  (ruler, shape, found) = (plan.aisles[0].ruler(), plan.obstacles[0].shape(), Roads(plan).legs)
  for along in foot..90 * foot by foot {
    leg = found.first_where(it => along < it.to.along) else panic("the aisle has a gap")
    slice = Ruler(ruler.at(F64(along - inch)), ruler.at(F64(along + inch)))
    if shape.misses(shapes.strip(slice, 7 * foot + 3 * inch)) { expect leg.surface == :open }
    if not shape.misses(shapes.strip(slice, 7 * foot - 3 * inch)) {
      near = found.filter(it => it.from.along - 2 * inch <= along <= it.to.along + 2 * inch)
      expect near.any(it => it.surface == :blocked)
    }
  }
}

// Leaving the lot.

test "no route cuts across a neighbor's land" {
  var plan = horseshoe()
  plan.corners = [at(0, 0), at(90, 0), at(90, 40), at(110, 40), at(110, 0)] + plan.corners[1..]
  expect legs(plan) == ["0@0 trap", "1@0 trap", "1@70 outside", "1@90 unreached", "2@0 unreached"]
}

test "a center line may run along the edge, but not 2 inches outside it" {
  var plan = lane_and_gate(0, 22, 24)
  plan.aisles = [lane(at(100, 0), at(190, 0), flow: :two_way)]
  expect flowing_headings(plan) == 360
  (plan.aisles[0].from.y, plan.aisles[0].to.y) = (-2 * inch, -2 * inch)
  for degrees in 0..360 { expect legs(turned(plan, degrees)) == ["0@0 outside"] }
}

test "nobody drives along the edge across the mouth of a notch, at any heading" {
  var plan = lane_and_gate(0, 24, 7)
  plan.corners = [at(0, 0), at(104, 0), at(105, 40), at(107, 0)] + plan.corners[1..]
  plan.aisles = [lane(at(114, 0), at(114, 90), flow: :two_way)]
  plan.gates[0].near.x += inch
  expect flowing_headings(plan) == 0

  plan.aisles = [lane(at(100, 0), at(190, 0), flow: :two_way)]
  for degrees in 0..360 {
    traffic = Traffic(turned(plan, degrees))
    for (feet, passage) in [(1, Passage.flowing), (5, :outside), (50, :unreached)] {
      leg = traffic.roads.legs.first_where(it => it.to.along > feet * foot)
      expect leg.map(it => traffic.passage(it)) == passage
    }
  }
}
