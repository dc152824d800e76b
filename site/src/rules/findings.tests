import ./dimensions { Dimensions, Paint }
import ./lengths { foot }
import ./paint { Estimate, Markings }
import ./plan { Aisle, Gate, GateKind, Mark, Obstacle, Spot }
import ./sketch { at, dead_end, drive_through, gate, lane, lot, obstacle, turned }

fn titles(plan: Plan) -> List<Text> { check(plan, Survey(plan)).map(it => it.title) }

// It has a foot to spare, since turning an exact fit rounds some stalls a hair over the edge.
fn sound_plan() -> Plan {
  var plan = Plan { ..drive_through(), corners: [at(0, -1), at(90, -1), at(90, 61), at(0, 61)] }
  plan.aisles[0].rows[1].marks[1] = Mark { kind: :van }
  plan
}

test "a sound plan has no findings, at any heading" {
  expect titles(turned(sound_plan(), each(0..90))).is_empty()
}

test "an unfinished plan is told just its next step" {
  expect titles(Plan {}) == ["The lot has no edge yet"]
  expect titles(Plan { corners: sound_plan().corners[..2] }) == ["The lot has no edge yet"]
  expect titles(Plan { corners: sound_plan().corners[..3] }) == ["There's no entrance"]
  expect titles(Plan { ..sound_plan(), gates: [] }) == ["There's no entrance"]
  expect titles(Plan { ..sound_plan(), gates: [gate(0, 30, :entrance)] }) == ["There's no exit"]
  expect titles(Plan { ..sound_plan(), aisles: [] }) == ["There are no aisles yet"]
}

test "a plan with no stalls is told so, unless there's something else to mend" {
  var plan = Plan { ..sound_plan(), aisles: [lane(at(0, 30), at(90, 30))] }
  expect titles(plan) == ["No stalls count yet"]
  plan.gates.push(gate(45, 0, :exit))
  expect titles(plan) == ["Gate 3 leads nowhere"]
}

test "an aisle that stops short of the exit is a trap" {
  var plan = drive_through()
  plan.aisles[0].to = at(45, 30)
  expect titles(plan) == ["Aisle 1 is a trap", "Gate 2 leads nowhere"]
  expect check(plan, Survey(plan))[0].advice.ends_with("That costs 10 stalls.")
}

test "each of two traps is charged with its own stalls" {
  plan = Plan {
    ..lot(90, 120),
    gates: [gate(0, 30, :both), gate(0, 90, :both)],
    aisles: [Aisle { from: at(0, 30), to: at(45, 30) }, Aisle { from: at(0, 90), to: at(18, 90) }],
  }

  expect check(plan, Survey(plan)).map(it => "{it.advice.cut_text("That costs ").1 else ""}")
    == ["10 stalls.", "4 stalls."]
}

test "a blockage is named before what follows from it" {
  plan = Plan { ..drive_through(), obstacles: [obstacle(:pole, 45, 30)] }
  expect titles(plan) == [
    "Part of aisle 1 is blocked",
    "Part of aisle 1 is a trap",
    "Part of aisle 1 can't be reached",
  ]
}

test "an accessible stall with no side space doesn't meet the quota" {
  plan = Plan { ..sound_plan(), obstacles: [obstacle(:pole, 11, 50)] }
  expect titles(plan)
    == ["Stall 1B-2 has no side space", "Too few accessible stalls", "Too few van stalls"]
}

test "only an angled van stall has to unload on the passenger side" {
  var plan = sound_plan()
  plan.aisles[0].rows[1].marks[1].space_on = :driver
  expect titles(plan).is_empty()
  plan.aisles[0].angle = :sixty
  expect titles(plan) == ["Stall 1B-2 unloads on the wrong side"]
  plan.aisles[0].rows[1].marks[1].kind = :accessible
  expect titles(plan) == ["Too few van stalls"]
}

test "a narrow side space and a tangled edge are reported" {
  var plan = sound_plan()
  plan.dimensions.side_space = 4 * foot
  expect titles(plan) == ["The accessible sizes are too narrow"]
  plan.corners.swap(0, 1)
  expect titles(plan)[0] == "The edge crosses itself"
}

// The proofs cover only calls that return, and a file can hold any plan.
test "any plan at all can be surveyed, checked, priced and measured" (
  corners: [Spot; 4],
  gates: [Gate; 2],
  obstacles: [Obstacle; 2],
  aisles: [Aisle; 2],
  dimensions: Dimensions,
  paint: Paint,
) {
  plan = Plan { corners, gates, obstacles, aisles, dimensions, paint }
  found = Survey(plan)
  expect not (check(plan, found).is_empty() and found.counted.is_empty())
  expect (Estimate(Markings(plan, found), paint).line_length == 0) == found.counted.is_empty()
  expect tape.row_sheets(plan, found).sum(row => row.stalls) == found.counted.size
}

fn first_cost(plan: Plan) -> Text {
  check(plan, Survey(plan))[0].advice.cut_text("That costs ").1 else ""
}

test "a blockage isn't charged with the stalls that another pole blocks" {
  plan = Plan { ..dead_end(), obstacles: [obstacle(:pole, 85, 30), obstacle(:pole, 4, 21)] }
  expect (titles(plan)[0], first_cost(plan)) == ("Part of aisle 1 is blocked", "2 stalls.")
}

test "clearing a blockage wins the stalls that its check promised, whatever else is lost" {
  var cleared = Plan { ..dead_end(), gates: [gate(0, 30, :both), gate(90, 30, :both)] }
  cleared.obstacles = [obstacle(:pole, each(4, 9, 14), each(9, 21, 39))]
  if each(false, true) {
    cleared.corners = cleared.corners[..3] + [at(9, 60), at(0, 40)]
  }

  var plan = copy cleared
  plan.obstacles.push(obstacle(:island, each(50..=59), 30, size: each(2, 12)))
  gain = Survey(cleared).counted.size - Survey(plan).counted.size
  expect first_cost(plan) == "{gain} stalls."
}

test "an entrance whose only lane is out in the street leads nowhere" {
  var plan = sound_plan()
  plan.gates.push(gate(45, -1, :entrance))
  plan.aisles.push(lane(at(45, -30), at(45, -1)))
  expect titles(plan) == ["Gate 3 leads nowhere"]
}

test "a gate leads somewhere just when a lane goes from it into the lot, at any heading" {
  (kind, end) = (GateKind.all[each(0..3)], each(-5, -1, 10, 30))
  var plan = sound_plan()
  plan.gates.push(gate(45, -1, kind))
  plan.aisles.push(lane(at(45, -30), at(45, end), flow: :two_way))
  if each(false, true) { plan.aisles.push(lane(at(45, -1), at(60, -30))) }
  for degrees in 0..360 by 7 {
    expect titles(turned(plan, degrees)).has("Gate 3 leads nowhere") == (end < 0)
  }
}
