import ../answers { flowing_headings, legs, titles }
import ../lengths { foot, inch }
import ../plan { Aisle, Plan, Spot }
import ../sketch { at, drive_through, driveway, gate, lane, lot, turned }
import ../survey { Survey }
import ../vectors { Point }

test "no stall counts behind a neck of 2 feet, or behind a fence that's traced as the edge" {
  neck: List<Spot> = [
    at(0, 0), at(50, 29), at(100, 0), at(200, 0), at(200, 60), at(100, 60), at(50, 31), at(0, 60),
  ]
  fence: List<Spot> = [
    at(0, 0), at(50, 0), at(50, 45), at(50, 0), at(200, 0), at(200, 60), at(0, 60),
  ]
  plan = Plan {
    ..lot(200, 60),
    gates: [gate(0, 30, :both)],
    aisles: [
      lane(at(0, 30), at(110, 30), flow: :two_way),
      Aisle { from: at(110, 30), to: at(200, 30), flow: :two_way },
    ],
  }

  expect Survey(plan).counted.size == 20
  expect [neck, fence].map(corners => Survey(Plan { ..plan, corners }).counted.size) == [0, 0]
}

test "a neck that's just half an inch short of 7 feet is closed, though such a pinch is open" {
  (short, count) = each((inch / 4, 20), (inch / 2, 0))
  top = Point { x: 50 * foot, y: 26 * foot + 6 * inch }
  bottom = Point { ..top, y: top.y + 7 * foot - short }
  plan = Plan {
    corners: [at(0, 0), top, at(100, 0), at(200, 0), at(200, 60), at(100, 60), bottom, at(0, 60)],
    gates: [gate(0, 30, :both)],
    aisles: [
      lane(at(0, 30), at(110, 30), flow: :two_way),
      Aisle { from: at(110, 30), to: at(200, 30), flow: :two_way },
    ],
  }

  expect Survey(plan).counted.size == count
  if count == 0 { expect titles(plan)[0] == "Part of aisle 1 is blocked" }

  expect Survey(driveway(0, 7 * foot - short)).counted.size == 13
}

type Inches = Int where 0 <= it <= 80

// Whether a car gets from one end to the other, along a lane at 30 feet down.
fn gets_through(corners: [Spot], is_reversed: Bool, degrees: Int) -> Bool {
  var plan = Plan { ..drive_through(), corners }
  if is_reversed { plan.corners.reverse() }
  legs(turned(plan, degrees)).first() == "0@0 flowing"
}

test "a car gets between two parts of the edge just when they're 7 feet apart" (
  above: Inches,
  below: Inches,
  stagger: Inches,
  is_reversed: Bool,
  degrees: u16,
) {
  // One wall comes down from the top, and another comes up from the bottom, opposite or further on.
  (top, bottom) = (30 * foot - above * inch, 30 * foot + below * inch)
  left = 44 * foot + stagger * inch
  corners: List<Spot> = [
    at(0, 0),
    at(35, 0),
    Point { x: 35 * foot, y: top },
    Point { x: 45 * foot, y: top },
    at(45, 0),
    at(90, 0),
    at(90, 60),
    at(70, 60),
    Point { x: 70 * foot, y: bottom },
    Point { x: left, y: bottom },
    Point { x: left, y: 60 * foot },
    at(0, 60),
  ]

  gap = F64(max(stagger - 12, 0).pow(2) + (above + below).pow(2)).sqrt()
  if gap >= 84.0 { expect gets_through(corners, is_reversed, degrees) }
  if gap <= 83.0 { expect not gets_through(corners, is_reversed, degrees) }
}

test "no notch in the edge is so thin that a car gets across it" {
  right = 45 * foot + each(0..=16)
  notch: List<Spot> = [
    at(0, 0),
    at(45, 0),
    at(45, 45),
    Point { x: right, y: 45 * foot },
    Point { x: right, y: 0 },
  ]
  for degrees in 0..90 {
    expect not gets_through(notch + lot(90, 60).corners[1..], false, degrees)
  }
}

test "a curve in the edge isn't a neck, however finely it's traced" {
  (bulge, step) = (each(-1, 1), each(2, 4, 12))
  var corners: List<Spot> = [at(90, 60), at(90, 0)]
  for y in 0..=60 by step {
    corners.push(Point { x: bulge * (y - 30).pow(2) / 2, y: y * foot })
  }

  expect flowing_headings(Plan { ..drive_through(), corners }) == 360
}
