import test_tabs { BoundingBox, BrowserTab, css, open_tab }
import ../driver { checks, open_plan, path_of, stall_count, tap }
import ../rules/dimensions { Paint }
import ../rules/example
import ../rules/lengths { foot, inch }
import ../rules/plan { Aisle, Mark, Obstacle, Plan, Row }
import ../rules/sketch { at, block, dead_end, drive_through, gate, lane, lot, obstacle, turned }

with test_tabs

fn sheet_of(plan: Plan) -> BrowserTab {
  tab = open_plan(plan)
  tab.click("Crew sheet")
  tab
}

// It's the one that a first visit opens.
fn sheet_of_the_example() -> BrowserTab {
  tab = open_tab("/")
  tab.click("Crew sheet")
  tab
}

fn quantities(tab: BrowserTab) -> List<Text> {
  tab.texts(css("tbody td:nth-child(-n+2)")).chunks(2).map(it => it.join(": "))
}

// The line under each row's or area's heading.
fn footages(tab: BrowserTab) -> List<Text> { tab.texts(css(".measurements h4 + p")) }

// Its one area is as small as a stall, and has its Zero at corner B.
fn area_in_a_corner() -> Plan {
  Plan {
    ..lot(240, 200),
    gates: [gate(0, 100, :both)],
    obstacles: [block(:hatched_area, at(231, 0), at(240, 18))],
    aisles: [Aisle { from: at(0, 100), to: at(90, 100), flow: :two_way }],
  }
}

// The sheet as a whole.

test "the sheet has the quantities and the tape for a row with a van stall and a gap" {
  var plan = Plan { ..drive_through(), obstacles: [obstacle(:drain, 29, 50)] }
  plan.aisles[0].rows[1].marks[0] = Mark { kind: :van }
  tab = open_plan(plan)
  expect tab.texts(css("#paint-total dd")) == ["2.7 gal 588 ft of lines"]
  tab.click("Crew sheet")
  expect tab.texts(css("#tally")) == ["18 stalls, including 1 accessible (1 van)"]
  expect (tab.count(css(".alert")), tab.count(css(".stall")), tab.count(css(".lost"))) == (0, 18, 0)

  // The lines are 22 × 18 + 90 + 88 + 5 + 9 feet, and the white is (588 + 35 + 55) / 3 + 24 square
  // feet.
  expect tab.texts(css("tbody td:nth-child(2)"))
    == ["2.5 gal", "0.2 gal", "588 ft", "90 ft", "2", "1"]
  expect tab.texts(css("h4")) == ["Row 1A 10 stalls at 90°", "Row 1B 8 stalls at 90°"]
  expect tab.texts(css("#row-1B dd")) == [
    "From corner D, go 18' toward A.",
    "From corner C, go 18' toward B, then 2' square to the left.",
    "18' square to the right, as you face End from Zero.",
  ]
  expect tab.texts(css("#row-1B li")) == [
    "0' Hatching", "5' Van", "16' Stall", "25' Hatching", "34' Stall", "43' Stall", "52' Stall",
    "61' Stall", "70' Stall", "79' Stall", "88' End",
  ]
  expect tab.count(css(`.zero[transform^="translate(0 42)"]`)) == 1
}

test "an empty plan has an empty sheet" {
  tab = sheet_of(Plan {})
  expect tab.is_visible("No stalls count yet, so there's nothing to measure.")
}

test "the tally tells van stalls from the other accessible ones" {
  tab = sheet_of_the_example()
  expect tab.texts(css("#tally")) == ["106 stalls, including 5 accessible (1 van)"]
}

test "a printout has the sheet and none of the controls" {
  tab = sheet_of(drive_through())
  expect tab.is_visible("Print") and tab.is_visible("Layout")
  tab.set_printing(true)
  expect tab.is_visible("Tape measurements")
    and not tab.is_visible("Print")
    and not tab.is_visible("Layout")
}

test "Delete does nothing while the selection is out of sight" {
  tab = open_plan(drive_through())
  tap(tab, 45.0, 25.0)
  tab.click("Crew sheet")
  tab.press("delete")
  tab.click("Layout")
  expect stall_count(tab) == "20"
}

// Quantities, and the paint that's drawn for them.

test "red paint is in the board's totals, and on the sheet when there is any" {
  tab = open_plan(Plan { ..dead_end(), obstacles: [block(:fire_lane, at(0, 18), at(90, 42))] })
  expect tab.texts(css("#paint-total dd")) == ["3.2 gal 804 ft of lines"]
  expect path_of(tab, ".red-lines") == "M0 18L90 18M90 18L90 42M90 42L0 42M0 42L0 18"
  tap(tab, 20.0, 22.0)
  tab.press("delete")
  tab.click("Crew sheet")
  expect quantities(tab)[..4]
    == ["White paint: 2.4 gal", "Blue paint: 0.0 gal", "Lines: 576 ft", "Hatching: 0 ft"]
  tab.click("Undo")
  expect quantities(tab)[..6] == [
    "White paint: 2.4 gal", "Blue paint: 0.0 gal", "Red paint: 0.8 gal", "Lines: 576 ft",
    "Red lines: 228 ft", "Hatching: 0 ft",
  ]
}

test "the white and the red both follow the paint's settings" {
  tab = sheet_of(Plan {
    ..dead_end(),
    obstacles: [block(:fire_lane, at(0, 18), at(90, 42))],
    paint: Paint { line_width: 6 * inch, coverage: 80, coats: 2 },
  })

  expect quantities(tab) == [
    "White paint: 8.2 gal", "Blue paint: 0.0 gal", "Red paint: 2.9 gal", "Lines: 576 ft",
    "Red lines: 228 ft", "Hatching: 0 ft", "Arrows: 4", "Accessible symbols: 0",
  ]
}

test "the example's drawing has a 4-foot square in each accessible stall, as its quantities say" {
  tab = open_tab("/")
  expect stall_count(tab) == "106" and tab.texts(css("#paint-total dd"))[0].starts_with("16.1 gal")
  tab.click("Crew sheet")
  expect tab.texts(css("tbody td:nth-child(2)"))[..2] == ["15.3 gal", "0.8 gal"]
  expect tab.count(css(".symbol-square")) == 5
  for middle in [69.5, 84.0, 92.0, 105.0, 113.0] {
    (left, right) = (middle - 2.0, middle + 2.0)
    outline = "M{left} 61L{left} 57L{right} 57L{right} 61Z"
    expect tab.count(css(".symbol-square[d='{outline}']")) == 1
  }
}

test "each white figure fits on its square, since it wouldn't show on the paper" {
  tab = sheet_of_the_example()
  squares = tab.bounding_boxes(css(".symbol-square"))
  for i, figure in tab.bounding_boxes(css(".symbol")) {
    expect 0.0 < figure.x - squares[i].x < squares[i].width - figure.width
    expect 0.0 < figure.y - squares[i].y < squares[i].height - figure.height
  }
}

test "the sheet draws as many arrows as it counts" {
  (plan, count) = each((example.market(), 24), (sketch.driveway(12, 16 * foot), 6))
  tab = sheet_of(plan)
  expect tab.count(css(".arrow")) == count and quantities(tab).has("Arrows: {count}")
}

test "the board and the sheet both draw an area's outline and bars" {
  tab = open_plan(Plan { ..dead_end(), obstacles: [block(:hatched_area, at(10, 20), at(14, 24))] })
  tab.click(each("Layout", "Crew sheet"))
  expect path_of(tab, ".outlines") == "M10 20L14 20M14 20L14 24M14 24L10 24M10 24L10 20"
  expect (path_of(tab, ".bars"), path_of(tab, ".red-lines")) == ("M10 20L14 24", "")
}

// Tape measurements.

test "an angled row has a reading for each end of a line, and a plan that isn't ready says so" {
  tab = sheet_of(drive_through(angle: :forty_five))
  expect tab.texts(css("#row-1A li"))[..2] == ["0' back 19' Stall", `12' 8¾" back 31' 8¾" Stall`]
  expect tab.texts(css(".alert"))
    == ["Not ready to paint: Too few accessible stalls. Too few van stalls."]
}

test "the tape of a reversed aisle's row runs the way that its stalls lean" {
  var plan = Plan { ..lot(100, 60), gates: [gate(0, 30, :both), gate(100, 30, :both)] }
  plan.aisles = [Aisle { from: at(0, 30), to: at(100, 30), flow: :backward, angle: :seventy_five }]
  plan.aisles[0].rows[1].is_on = false
  tab = sheet_of(plan)
  expect tab.texts(css("h4")) == ["Row 1A 9 stalls at 75°"]
  expect footages(tab) == ["Paint: 291 ft of lines"]
  expect tab.texts(css("#row-1A dd"))[0]
    == `From corner B, go 20' toward C, then 6' 10" square to the right.`
  readings = tab.texts(css("#row-1A li"))
  expect readings[..2] == [`0' back 5' 4¼" Stall`, `9' 3¾" back 14' 8" Stall`]
  expect readings.last() == `83' 10¼" back 89' 2½" End`
}

test "the example's five gaps read as hatching, and the instructions say how to paint them" {
  tab = sheet_of_the_example()
  expect tab.count(css("li[data-next=gap]")) == 0
  expect tab.count(css("li[data-next=hatching]")) == 5 + 3  // The others are side spaces.
  expect tab.screen().contains("lean against angled stalls")
}

test "each of the example's rows is measured from the side that's nearest to it" {
  tab = sheet_of_the_example()
  expect tab.texts(css(".measurements dd")).filter(it => it.starts_with("From")) == [
    "From corner A, go 18' toward G, then 10' square to the left.",
    "From corner D, go 64' toward E, then 44' square to the right.",
    "From corner A, go 42' toward G, then 28' square to the left.",
    "From corner E, go 80' toward D, then 57' square to the left.",
    `From corner E, go 26' toward D, then 50' 9½" square to the left.`,
    `From corner G, go 76' toward A, then 29' 11¼" square to the right.`,
    `From corner E, go 42' toward D, then 50' 9½" square to the left.`,
    `From corner A, go 80' toward G, then 40' 4" square to the left.`,
    `From corner G, go 36' toward A, then 20' 4¾" square to the right.`,
    `From corner F, go 42' 4" toward G, then 36' square to the right.`,
    `From corner G, go 20' 4¾" toward F, then 20' square to the left.`,
    `From corner F, go 42' 4" toward G, then 20' square to the right.`,
    "From corner D, go 76' toward E, then 18' square to the right.",
    `From corner E, go 4' 2½" toward F, then 17' 7¼" square to the right.`,
  ]
}

// Row 2A runs from (55, 48) to (145, 48), and the shop stands between it and the nearest side.
fn row_behind_a_shop() -> Plan {
  Plan {
    ..lot(200, 160),
    gates: [gate(0, 60, :both)],
    obstacles: [block(:building, at(40, 0), at(160, 30))],
    aisles: [
      lane(at(0, 60), at(55, 60), flow: :two_way),
      Aisle {
        from: at(55, 60),
        to: at(145, 60),
        flow: :two_way,
        rows: [Row {}, Row { is_on: false }],
      },
    ],
  }
}

test "a row behind a shop is measured from the sides that give a clear walk" {
  tab = sheet_of(row_behind_a_shop())
  expect tab.texts(css("h4")) == ["Row 2A 10 stalls at 90°"]
  expect tab.texts(css("#row-2A dd"))[..2] == [
    "From corner A, go 48' toward D, then 55' square to the left.",
    "From corner B, go 48' toward C, then 55' square to the right.",
  ]
}

test "if every walk to a row passes through a building, the sheet says so, and no check does" {
  var plan = row_behind_a_shop()
  plan.obstacles.extend([
    block(:building, at(20, 35), at(40, 50)),
    block(:building, at(160, 35), at(180, 50)),
    block(:building, at(40, 130), at(160, 160)),
  ])
  tab = open_plan(plan)
  expect checks(tab) == ["Too few accessible stalls", "Too few van stalls"]
  tab.click("Crew sheet")
  expect tab.texts(css("#row-2A dd"))[..2] == [
    "From corner A, go 55' toward B, then 48' square to the right. This passes through a building.",
    "From corner B, go 55' toward A, then 48' square to the left. This passes through a building.",
  ]
}

test "after the rows, the sheet measures each area, which the drawing names and marks" {
  obstacles = [
    block(:hatched_area, at(37, 0), at(43, 60)),
    block(:fire_lane, at(0, 18), at(90, 42)),
  ]
  tab = sheet_of(Plan { ..dead_end(), obstacles })
  expect tab.texts(css("h4"))[2..] == ["Fire lane 1", "Hatched area 1"]
  expect tab.texts(css(".measurements dd"))[6..] == [
    "From corner A, go 18' toward D.",
    "From corner B, go 18' toward C.",
    "24' square to the right, as you face End from Zero.",
    "From corner A, go 43' toward B.",
    "From corner D, go 43' toward C.",
    "6' square to the right, as you face End from Zero.",
  ]
  expect tab.texts(css("#row-1A li"))[3..6] == ["27' Stall", "36' Hatching", "45' Stall"]
  expect tab.texts(css(".area-tag")) == ["Fire lane 1", "Hatched area 1"]
  expect tab.count(css(".zero")) == 4 and tab.count(css(`.zero[transform^="translate(43 0)"]`)) == 1
  names = tab.bounding_boxes(css(".area-tag"))
  expect not names[0].overlaps(names[1])
  expect tab.screen().contains("Outline a fire lane in red")
    and tab.screen().contains("3' apart, measured square")
}

test "an area is on the sheet even if no stall counts, once the lot has an edge" {
  plan = Plan { ..lot(90, 60), obstacles: [block(:fire_lane, at(10, 10), at(50, 30))] }
  has_edge = each(true, false)
  tab = sheet_of(if has_edge { plan } else { Plan { ..plan, corners: [] } })
  expect tab.texts(css("h4")) == if has_edge { ["Fire lane 1"] } else { [] }
  expect quantities(tab).has("Red lines: 120 ft") == has_edge
}

// Each row's and area's feet of paint.

const full_row = "Paint: 288 ft of lines"

test "each row has its feet of paint under its heading" {
  tab = sheet_of(dead_end())
  expect footages(tab) == [full_row, full_row] and quantities(tab).has("Lines: 576 ft")
}

test "a row's feet take in a hatched gap, but not one that a lane runs through" {
  drain = Obstacle { ..block(:drain, at(21, 0), at(24, 18)), depth: 3 * foot }
  expect footages(sheet_of(Plan { ..dead_end(), obstacles: [drain] }))
    == ["Paint: 297 ft of lines, 55 ft of hatching", full_row]
  var plan = dead_end()
  plan.aisles.push(lane(at(45, 30), at(45, 0), flow: :two_way))
  expect footages(sheet_of(plan)) == ["Paint: 198 ft of lines", full_row]
}

test "a row's feet take in its side spaces" {
  var plan = dead_end()
  plan.aisles[0].rows[1].marks[0] = Mark { kind: :van, space_on: :passenger }
  tab = sheet_of(plan)
  expect footages(tab) == [full_row, "Paint: 291 ft of lines, 35 ft of hatching"]
  expect quantities(tab).has("Lines: 579 ft")
}

test "angled rows have their own feet" {
  var plan = Plan { ..dead_end(), corners: lot(110, 60).corners }
  plan.aisles[0].angle = :forty_five
  tab = sheet_of(plan)
  expect tab.texts(css("h4")) == ["Row 1A 5 stalls at 45°", "Row 1B 7 stalls at 45°"]
  expect footages(tab) == ["Paint: 225 ft of lines", "Paint: 304 ft of lines"]
  expect quantities(tab).has("Lines: 529 ft")
}

test "each area has its own feet, in a level lot or a turned one" {
  obstacles = [
    block(:hatched_area, at(50, 22), at(56, 38)),
    block(:fire_lane, at(0, 20), at(30, 40)),
  ]
  tab = sheet_of(turned(Plan { ..dead_end(), obstacles }, each(0, 25)))
  expect tab.texts(css("h4"))[2..] == ["Fire lane 1", "Hatched area 1"]
  expect footages(tab) == [
    full_row,
    full_row,
    "Paint: 100 ft of red lines",
    "Paint: 44 ft of lines, 33 ft of hatching",
  ]
  expect quantities(tab).has("Lines: 620 ft")
}

test "an area's feet stop at the lot's edge, and one that's outside has none" {
  obstacles = [
    block(:fire_lane, at(80, 20), at(100, 40)),
    block(:hatched_area, at(100, 0), at(110, 10)),
  ]
  expect footages(sheet_of(Plan { ..dead_end(), obstacles }))[2..]
    == ["Paint: 40 ft of red lines", "Paint: none"]
}

test "an area in a corner of the lot has all of its outline" {
  expect footages(sheet_of(area_in_a_corner()))[2] == "Paint: 54 ft of lines, 55 ft of hatching"
}

test "the feet follow a change to the plan while the sheet is open" {
  tab = open_plan(Plan { ..dead_end(), obstacles: [block(:fire_lane, at(72, 0), at(90, 18))] })
  tap(tab, 76.0, 4.0)
  tab.press("delete")
  tab.click("Crew sheet")
  expect footages(tab) == [full_row, full_row]
  tab.click("Undo")
  expect footages(tab) == ["Paint: 216 ft of lines", full_row, "Paint: 72 ft of red lines"]
}

test "the example's rows, some head to head, add up to its quantities but for their rounding" {
  tab = sheet_of_the_example()
  expect quantities(tab)[2..4] == ["Lines: 3,370 ft", "Hatching: 414 ft"]
  listed = footages(tab).join(", ").replace("Paint: ", "")
  figures = listed.split_text(", ")
  for (kind, total) in [("lines", 3370), ("hatching", 414)] {
    feet = figures.filter_map(it => (try it.strip_suffix(" ft of {kind}")).to_int())
    expect (feet.sum() - total).abs() <= (feet.size + 1) / 2
  }
}

// Letters, names and tags.

fn are_apart(tab: BrowserTab, first: Str, second: Str) -> Bool {
  others = tab.bounding_boxes(css(second))
  tab.bounding_boxes(css(first)).all(box => not others.any(it => it.overlaps(box)))
}

fn holds(outer: BoundingBox, inner: BoundingBox) -> Bool {
  0.0 <= inner.x - outer.x <= outer.width - inner.width
    and 0.0 <= inner.y - outer.y <= outer.height - inner.height
}

test "a letter stands aside from a Zero at its corner, and the dot and the other letters stay" {
  tab = sheet_of(area_in_a_corner())
  expect tab.texts(css(".corner")) == ["A", "B", "C", "D"] and are_apart(tab, ".corner", ".zero")
  expect tab.count(css(`.zero[transform^="translate(240 0)"]`)) == 1
  expect tab.count(css(`.leader[d="M240 0L248.25 -8.25"]`)) == 1
  for place in ["0 0", "248.25 -8.25", "240 200", "0 200"] {
    expect tab.count(css(".corner[transform^='translate({place})']")) == 1
  }

  tab.click("Layout")
  expect tab.count(css(`.corner[transform^="translate(240 0)"]`)) == 1
  expect tab.count(css(".leader")) == 0
}

test "a small area's paint, its whole name, its dot and its corner's letter all show" {
  tab = sheet_of(area_in_a_corner())
  tab.resize(each(390, 1000), 900)
  expect tab.texts(css(".area-tag")) == ["Hatched area 1"] and tab.count(css(".leader")) == 2
  expect [".outlines", ".zero", ".corner"].all(it => are_apart(tab, ".area-tag", it))
  expect are_apart(tab, ".corner", ".outlines") and are_apart(tab, ".corner", ".zero")
  drawing = tab.bounding_box(css(".drawing"))
  expect tab.bounding_boxes(css(".area-tag, .area-tag text, .corner")).all(it => holds(drawing, it))
}

test "a large area keeps its name on it, and on the board so does a small one" {
  var plan = area_in_a_corner()
  plan.obstacles.push(block(:fire_lane, at(100, 150), at(200, 170)))
  tab = sheet_of(plan)
  expect tab.count(css(`g[transform="translate(150 160) rotate(0)"] .area-tag`)) == 1
  on_the_small_one = css(`g[transform="translate(235.5 9) rotate(90)"] .area-tag`)
  expect tab.count(on_the_small_one) == 0
  tab.click("Layout")
  expect tab.count(on_the_small_one) == 1
}

test "a row's tag slides along the row, off a small area" {
  obstacles = [block(:hatched_area, at(36, 70), at(45, 88))]
  tab = sheet_of(Plan { ..area_in_a_corner(), obstacles })
  expect are_apart(tab, ".tag", ".outlines") and are_apart(tab, ".area-tag", ".row-tag")
  expect tab.count(css(`.row-tag[transform^="translate(58.5 79)"]`)) == 1
}
