import test_tabs { BrowserTab, css }
import ../driver { checks, drag, enter, losses, open_plan, path_of, stall_count, tap }
import ../rules/lengths { foot, inch }
import ../rules/plan { Aisle, Gate, Mark, Plan }
import ../rules/sketch {
  angled_trap, at, block, boxed_in_van, dead_end, drive_through, driveway, gate, grazing_pole, lot,
  obstacle, turned,
}

with test_tabs

fn lines(tab: BrowserTab) -> Text { tab.texts(css("#paint-total small"))[0] }

fn verdict_at(tab: BrowserTab, x: F64, y: F64) -> Text {
  tap(tab, x, y)
  tab.texts(css("header h2, header .badge")).join(": ")
}

// The aisle's far side is at 42 feet.
fn row_facing_a_wall(wall: Int) -> Plan {
  var plan = Plan { ..dead_end(), obstacles: [block(:building, at(0, wall), at(90, 60))] }
  plan.aisles[0].rows[0].marks[0] = Mark { kind: :van }
  plan.aisles[0].rows[1].is_on = false
  plan
}

test "a row with a building in the far side of its aisle isn't counted, painted or measured" {
  tab = open_plan(row_facing_a_wall(34))
  expect (stall_count(tab), lines(tab)) == ("0", "0 ft of lines")
  expect losses(tab) == ["Blocked in front 9"]
  expect checks(tab) == ["Stall 1A-1 is accessible, but doesn't count"]
  tab.click("Crew sheet")
  expect tab.is_visible("No stalls count yet, so there's nothing to measure.")
}

test "a building that only touches the aisle blocks nothing" {
  tab = open_plan(row_facing_a_wall(42))
  expect (stall_count(tab), lines(tab)) == ("9", "291 ft of lines")
  expect checks(tab) == ["Ready to paint"]
}

test "an island that juts into an aisle blocks the stalls across from it, but not the traffic" {
  tab = open_plan(Plan { ..dead_end(), obstacles: [block(:island, at(27, 38), at(45, 60))] })
  expect (stall_count(tab), lines(tab)) == ("16", "558 ft of lines")
  expect checks(tab) == ["Too few accessible stalls", "Too few van stalls"]
  expect verdict_at(tab, 31.0, 9.0) == "Stall 1A-4: Blocked in front"
  expect verdict_at(tab, 40.0, 9.0) == "Stall 1A-5: Blocked in front"
  expect losses(tab) == ["On an obstacle 2", "Blocked in front 2"]
}

test "a pole in an aisle costs a stall on each side" {
  tab = open_plan(Plan { ..dead_end(), obstacles: [obstacle(:pole, 4, 21)] })
  expect (stall_count(tab), lines(tab)) == ("18", "522 ft of lines")
  expect verdict_at(tab, 4.0, 9.0) == "Stall 1A-1: Blocked in front"
  expect verdict_at(tab, 4.0, 51.0) == "Stall 1B-1: Blocked in front"
}

test "a drain in an aisle costs nothing" {
  tab = open_plan(Plan { ..dead_end(), obstacles: [obstacle(:drain, 4, 21)] })
  expect (stall_count(tab), lines(tab)) == ("20", "576 ft of lines")
}

test "a plan whose only aisle hangs over the edge isn't ready, on the board or on the sheet" {
  tab = open_plan(Plan { ..dead_end(), corners: lot(90, 41).corners })
  expect (stall_count(tab), checks(tab)) == ("0", ["No stalls count yet"])
  expect tab.has_text(css("#checks span"), "Try moving an aisle")
  tab.click("Crew sheet")
  expect tab.texts(css(".alert")) == ["Not ready to paint: No stalls count yet."]
}

test "a plan that only loses some of its stalls can still be ready" {
  var plan = row_facing_a_wall(42)
  plan.obstacles.push(obstacle(:pole, 48, 40))
  tab = open_plan(plan)
  expect (losses(tab), checks(tab)) == (["Blocked in front 1"], ["Ready to paint"])
}

// Its only gate is at (0, 30), and it's ready to paint.
fn dead_end_with_a_van() -> Plan {
  var plan = dead_end()
  plan.aisles[0].rows[1].marks[0] = Mark { kind: :van }
  plan
}

fn expect_shut_out(tab: BrowserTab, check: Str) {
  expect (stall_count(tab), losses(tab)) == ("0", ["No way in 19"])
  expect checks(tab)
    == [check, "Aisle 1 can't be reached", "Stall 1B-1 is accessible, but doesn't count"]
  expect tab.texts(css("#checks span"))[0].contains("Try ")
  tab.click("Select: {check}")
  expect tab.texts(css("header h2")) == ["Gate 1"]
}

fn expect_ready(tab: BrowserTab) {
  expect (stall_count(tab), lines(tab)) == ("19", "579 ft of lines")
  expect checks(tab) == ["Ready to paint"]
}

test "no stall counts behind a gate that's under 7 feet wide" {
  var plan = dead_end_with_a_van()
  plan.gates[0].width = each(3 * foot, 7 * foot - inch)
  tab = open_plan(plan)
  expect_shut_out(tab, "Gate 1 is too narrow")
  enter(tab, "Width", "7")
  expect_ready(tab)
}

test "no stall counts behind a gate with a building less than 7 feet outside it" {
  gap = each(0, 6, 7)
  shop = block(:building, at(-20 - gap, 10), at(-gap, 50))
  tab = open_plan(Plan { ..dead_end_with_a_van(), obstacles: [shop] })
  if gap < 7 { expect_shut_out(tab, "Gate 1 is blocked") } else { expect_ready(tab) }
}

test "a gate works on a side that's only 4 feet long" {
  var plan = dead_end_with_a_van()
  plan.corners.extend([at(0, 32), at(0, 28)])
  expect_ready(open_plan(plan))
}

test "a wide gate works with an island outside its middle, if its aisle passes clear of that" {
  var plan = dead_end_with_a_van()
  plan.gates = [Gate { near: at(0, 40), width: 40 * foot }]
  plan.obstacles = [block(:island, at(-10, 38), at(0, 42))]
  expect_ready(open_plan(plan))
}

test "a lot that holds exactly 20 stalls holds them all when it's drawn at 25°" {
  tab = open_plan(turned(dead_end(), 25))
  expect (stall_count(tab), lines(tab), losses(tab)) == ("20", "576 ft of lines", [])
}

test "a stall may be a quarter inch over the edge, but not an inch" {
  (over, count, verdict) =
    each((inch / 4, "20", "Counts"), (inch, "18", "Not wholly inside the lot"))
  var plan = dead_end()
  plan.corners[1].x -= over
  plan.corners[2].x -= over
  tab = open_plan(plan)
  expect stall_count(tab) == count
  expect verdict_at(tab, 85.0, 9.0) == "Stall 1A-10: {verdict}"
  expect verdict_at(tab, 85.0, 51.0) == "Stall 1B-10: {verdict}"
}

test "an island may be a quarter inch into a stall, but not an inch" {
  (reach, count, verdict) = each((inch / 4, "20", "Counts"), (inch, "19", "On an obstacle"))
  var island = obstacle(:island, 13, -2, size: 4)
  island.center.x += 6 * inch
  island.center.y += reach
  tab = open_plan(Plan { ..dead_end(), obstacles: [island] })
  expect (stall_count(tab), verdict_at(tab, 13.5, 9.0)) == (count, "Stall 1A-2: {verdict}")
}

test "a 4-foot driveway is marked as blocked, and serves once the building is narrowed" {
  tab = open_plan(driveway(0, 4 * foot))
  expect (stall_count(tab), checks(tab)[0]) == ("0", "Part of aisle 1 is blocked")
  expect path_of(tab, ".snag[data-passage=blocked]") == "M20 0L60 0"
  tap(tab, 40.0, 30.0)
  enter(tab, "Depth", "50")
  expect (stall_count(tab), checks(tab)) == ("13", ["Ready to paint"])
}

test "a pole that closes an inch and a half of an aisle is named and marked" {
  tab = open_plan(Plan { ..drive_through(), obstacles: [grazing_pole(45)] })
  expect (stall_count(tab), checks(tab)[0]) == ("0", "Part of aisle 1 is blocked")
  expect tab.count(css(".snag[data-passage=blocked]")) == 1
}

test "an aisle that's dragged back over a trap gets a check, which selects it" {
  tab = open_plan(angled_trap())
  tab.press("a")
  drag(tab, (150.0, 26.0), (0.0, 26.0))
  expect (stall_count(tab), checks(tab)) == ("19", ["Aisles 1 and 2 run against each other"])
  tab.click("Select: Aisles 1 and 2 run against each other")
  expect tab.texts(css("#inspector h2")) == ["Aisle 2"]
}

test "the stalls across a van stall's mouth are listed as lost" {
  tab = open_plan(boxed_in_van())
  expect (stall_count(tab), losses(tab)) == ("16", ["Overlaps another row 3"])
  expect checks(tab) == ["Ready to paint"]
}
