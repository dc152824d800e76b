import ./lengths { foot }
import ./sketch { at, drive_through, gate, lane, lot, obstacle, turned }

// Each leg of over a foot, as its aisle's index, where it begins and its passage.
fn legs(plan: Plan) -> List<Text> {
  traffic = Traffic(plan)
  long = traffic.roads.legs.filter(leg => leg.to.along - leg.from.along > foot)
  long.map(leg => "{leg.from.aisle}@{leg.from.along / foot} {traffic.passage(leg).name}")
}

// Traffic goes up the left side, across the top and down the right side.
fn horseshoe() -> Plan {
  Plan {
    ..lot(200, 100),
    gates: [gate(20, 100, :entrance), gate(180, 100, :exit)],
    aisles: [
      lane(at(20, 100), at(20, 20)), lane(at(20, 20), at(180, 20)), lane(at(180, 20), at(180, 100)),
    ],
  }
}

test "traffic flows round a horseshoe, at any heading" {
  traffic = Traffic(turned(horseshoe(), each(0..360)))
  expect traffic.roads.legs.all(leg => traffic.passage(leg) == :flowing)
}

test "one reversed arrow traps what's before it, and cuts off what's after" {
  var plan = horseshoe()
  plan.aisles[1].flow = :backward
  expect legs(plan) == ["0@0 trap", "1@0 unreached", "2@0 unreached"]
}

test "a one-way dead end is a trap, but a two-way one isn't" {
  var plan = horseshoe()
  plan.aisles.push(lane(at(100, 20), at(100, 80)))
  expect legs(plan) == ["0@0 flowing", "1@0 flowing", "1@80 flowing", "2@0 flowing", "3@0 trap"]
  plan.aisles[3].flow = :two_way
  expect legs(plan)[4] == "3@0 flowing"
}

test "aisles join where they cross, or end on the other's pavement, but not short of it" {
  var plan = horseshoe()
  plan.aisles.push(lane(at(2, 60), at(173, 60)))
  expect legs(plan)[5..] == ["3@0 unreached", "3@18 flowing"]
  plan.aisles[3].to = at(172, 60)
  expect legs(plan).last() == "3@18 trap"
}

test "nobody enters by an exit, or leaves by an entrance" {
  var plan = drive_through(flow: :two_way)
  plan.gates[1].kind = :entrance
  expect legs(plan) == ["0@0 trap"]
  (plan.gates[0].kind, plan.gates[1].kind) = (:exit, :exit)
  expect legs(plan) == ["0@0 unreached"]
  plan.gates = [gate(0, 30, :both)]
  expect legs(plan) == ["0@0 flowing"]
}

test "a pole in the way closes an aisle, but a drain or a pole off to the side doesn't" {
  var plan = drive_through()
  plan.obstacles = [obstacle(:drain, 20, 30), obstacle(:pole, 30, 36)]
  expect legs(plan) == ["0@0 flowing"]
  plan.obstacles.push(obstacle(:pole, 45, 32))
  expect legs(plan) == ["0@0 trap", "0@44 blocked", "0@46 unreached"]
}

test "an aisle may begin in the street, but only gets in through a gate" {
  var plan = drive_through()
  plan.aisles[0].from = at(-30, 30)
  expect legs(plan) == ["0@0 outside", "0@30 flowing"]
  plan.gates[0].near = at(45, 0)
  expect legs(plan) == ["0@0 outside", "0@30 unreached"]
}

test "no route cuts across a neighbor's land" {
  var plan = horseshoe()
  plan.corners = [at(0, 0), at(90, 0), at(90, 40), at(110, 40), at(110, 0)] + plan.corners[1..]
  expect legs(plan) == ["0@0 trap", "1@0 trap", "1@70 outside", "1@90 unreached", "2@0 unreached"]
}

test "a wall between two ends keeps them from joining" {
  var plan = drive_through()
  plan.aisles = [lane(at(0, 30), at(42, 30)), lane(at(48, 30), at(90, 30))]
  expect legs(plan) == ["0@0 flowing", "1@0 flowing"]
  plan.obstacles.push(obstacle(:island, 45, 30))
  expect legs(plan) == ["0@0 trap", "1@0 unreached"]
}

test "a gate serves an aisle that passes right beside it" {
  plan = Plan {
    ..lot(90, 60),
    gates: [gate(45, 0, :both)],
    aisles: [lane(at(5, 12), at(85, 12), flow: :two_way)],
  }

  expect legs(plan) == ["0@0 flowing", "0@40 flowing"]
}
