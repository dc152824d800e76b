import ./answers { legs }
import ./sketch { at, drive_through, gate, horseshoe, lane, turned }

test "traffic flows round a horseshoe, at any heading" {
  traffic = Traffic(turned(horseshoe(), each(0..360)))
  expect traffic.roads.legs.all(leg => traffic.passage(leg) == :flowing)
}

test "one reversed arrow traps what's before it, and cuts off what's after" {
  var plan = horseshoe()
  plan.aisles[1].flow = :backward
  expect legs(plan) == ["0@0 trap", "1@0 unreached", "2@0 unreached"]
}

test "a one-way dead end is a trap, but a two-way one isn't" {
  var plan = horseshoe()
  plan.aisles.push(lane(at(100, 20), at(100, 80)))
  expect legs(plan) == ["0@0 flowing", "1@0 flowing", "1@80 flowing", "2@0 flowing", "3@0 trap"]
  plan.aisles[3].flow = :two_way
  expect legs(plan)[4] == "3@0 flowing"
}

test "nobody enters by an exit, or leaves by an entrance" {
  var plan = drive_through(flow: :two_way)
  plan.gates[1].kind = :entrance
  expect legs(plan) == ["0@0 trap"]
  (plan.gates[0].kind, plan.gates[1].kind) = (:exit, :exit)
  expect legs(plan) == ["0@0 unreached"]
  plan.gates = [gate(0, 30, :both)]
  expect legs(plan) == ["0@0 flowing"]
}
