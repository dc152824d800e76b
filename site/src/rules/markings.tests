import ./answers { totals }
import ./dimensions { Angle }
import ./lengths { foot, in_feet, inch }
import ./owners { Owner }
import ./plan { Flow, Mark, Plan }
import ./sketch { at, drive_through, head_to_head, obstacle, roomy, turned }
import ./survey { Survey }
import ./vectors

test "a stall that doesn't count isn't painted" {
  plan = Plan { ..drive_through(), obstacles: [obstacle(:pole, 9, 9)] }
  expect totals(plan).line_length == (576 - 2 * 18 - 2 * 9) * foot
}

test "a row of any stalls has one side line more than it has bays, at any angle and heading" (
  angle: Angle,
  flow: Flow,
  degrees: u16,
  marks: [Mark; 4],
) {
  var plan = roomy(angle, flow)
  plan.aisles[0].rows[0].is_on = false
  for slot, mark in marks {
    if mark.kind.is_accessible { plan.aisles[0].rows[1].marks[slot] = mark }
  }

  // On this side of the aisle, a driver's side space comes after the stall.
  stalls = Survey(plan).counted
  var spaces = Set<Int>(), widths = 0
  for slot, stall in stalls {
    if stall.mark.kind.is_accessible {
      spaces.add(slot + if stall.mark.space_on == :driver { 1 } else { 0 })
    }

    widths += match stall.mark.kind {
      :accessible => 8
      :van => 11
      else => 9
    }
  }

  sides = (stalls.size + spaces.size + 1) * plan.dimensions.at(angle).depth
  heads_and_mouths = (widths + 2 * 5 * spaces.size) * foot
  expected = F64(sides + heads_and_mouths) / vectors.heading(F64(angle.degrees)).y
  expect stalls.size >= 4
  expect F64(totals(turned(plan, degrees)).line_length).is_near(expected, F64(6 * inch))
}

test "a side space takes the same hatching whichever way it leans" {
  var plan = roomy(:forty_five, each(Flow.forward, Flow.backward))
  plan.aisles[0].rows[each(0, 1)].marks[2] = Mark { kind: :van }

  // Each of nine bars rises 3 feet, and 5 more since the lines are staggered, in 5 feet across.
  expect in_feet(totals(plan).hatch_length).is_near(9.0 * 89.0.sqrt(), 0.3)
}

test "a stall's lines and its side space's hatching are its row's" {
  var plan = head_to_head()
  plan.aisles[1].rows[0].marks[0] = Mark { kind: :van }
  found = Markings(plan, Survey(plan))
  expect found.lines.count(it => it.owner == :row(0, :right)) == 10 * 3
  expect found.lines.count(it => it.owner == :row(1, :left)) == 9 * 3 + 4
  expect found.hatching.map(it => it.owner) == List.filled(6, Owner.row(1, :left))
}
