import ../answers { flowing_headings, legs }
import ../lengths { foot, inch }
import ../plan { Aisle }
import ../sketch { at, drive_through, horseshoe, lane, lane_and_gate, obstacle }

test "aisles join where they cross, or end on the other's pavement, but not short of it" {
  var plan = horseshoe()
  plan.aisles.push(lane(at(2, 60), at(173, 60)))
  expect legs(plan)[5..] == ["3@0 unreached", "3@18 flowing"]
  plan.aisles[3].to = at(172, 60)
  expect legs(plan).last() == "3@18 trap"
}

test "an aisle joins another if it ends an inch onto its pavement, but not an inch short" {
  var plan = lane_and_gate(0, 22, 24)
  plan.aisles.push(Aisle { from: at(111, 50), to: at(190, 50), flow: :two_way })
  plan.aisles[1].from.x = 111 * foot - inch
  expect flowing_headings(plan) == 360
  plan.aisles[1].from.x = 111 * foot + inch
  expect flowing_headings(plan) == 0
}

test "a wall between two ends keeps them from joining" {
  var plan = drive_through()
  plan.aisles = [lane(at(0, 30), at(42, 30)), lane(at(48, 30), at(90, 30))]
  expect legs(plan) == ["0@0 flowing", "1@0 flowing"]
  plan.obstacles.push(obstacle(:island, 45, 30))
  expect legs(plan) == ["0@0 trap", "1@0 unreached"]
}

test "two aisles don't join across a thin notch in the edge" {
  var plan = drive_through()
  plan.aisles = [lane(at(0, 30), at(42, 30)), lane(at(48, 30), at(90, 30))]
  plan.corners = [at(0, 0), at(43, 0), at(43, 50), at(44, 50), at(44, 0)] + plan.corners[1..]
  expect legs(plan) == ["0@0 trap", "1@0 unreached"]
}
