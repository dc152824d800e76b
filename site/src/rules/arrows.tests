import ./answers { totals }
import ./lengths { foot, inch }
import ./markings { Markings }
import ./plan { Flow, ObstacleKind, Plan, spot_near }
import ./sketch { at, block, drive_through, driveway, lane, lot, obstacle, turned }
import ./survey { Survey }
import ./vectors { Pose, Ruler }

test "arrows point with the traffic, and aren't painted in the street" {
  var plan = drive_through(flow: :backward)
  plan.aisles[0].from = at(-90, 30)
  found = Markings(plan, Survey(plan)).arrows

  // Another would be at the gate, half in the street.
  expect found.map(arrow => (arrow.at.point(), arrow.facing.x)) == [(at(60, 30), -1.0)]
}

test "two-way arrows keep to the right" {
  plan = drive_through(flow: :two_way)
  pair = Markings(plan, Survey(plan)).arrows[..2].map(it => (it.at.y / F64(foot), it.facing.x))
  expect pair == [(36.0, 1.0), (24.0, -1.0)]
}

test "an arrow is painted once at a junction, and not at all under an island" {
  var plan = Plan { ..lot(60, 60), aisles: [lane(at(0, 30), at(60, 30))] }
  expect totals(Plan { ..plan, obstacles: [obstacle(:island, 30, 30)] }).arrows == 0
  plan.aisles.push(lane(at(30, 30), at(30, 60)))
  expect totals(plan).arrows == 2
}

test "an arrow is still painted on a drain or in an area" {
  kind = each(ObstacleKind.drain, ObstacleKind.fire_lane, ObstacleKind.hatched_area)
  expect totals(Plan { ..drive_through(), obstacles: [obstacle(kind, 22, 30)] }).arrows == 2
}

test "no arrows are painted on a driveway whose one side is a building" {
  plan = turned(driveway(12, 16 * foot), each(0..360))
  found = Markings(plan, Survey(plan)).arrows
  expect (Survey(plan).counted.size, found.size) == (13, 6)
  expect found.all(it => plan.aisles[0].ruler().along(it.at) > F64(60 * foot))
}

test "at any heading, a pair of arrows may touch the edge or a wall, but not be an inch over" {
  // The arrows on the lane's right reach to 37 feet down.
  var touching = Plan { ..lot(90, 60), aisles: [lane(at(0, 30), at(90, 30), flow: :two_way)] }
  touching.obstacles = [block(each(:building, :island, :pole), at(60, 37), at(70, 47))]
  var inside = copy touching, half = copy touching
  half.obstacles[0].center.y -= inch / 2
  inside.obstacles[0].center.y -= inch
  var flush = Plan { ..touching, corners: lot(90, 37).corners, obstacles: [] }
  var over = copy flush
  for edit corner in over.corners[2..] { corner.y -= inch }
  expect totals(half).arrows == 4
  for degrees in 0..360 {
    counts = [touching, inside, flush, over].map(plan => totals(turned(plan, degrees)).arrows)
    expect counts == [4, 2, 4, 0]
  }
}

test "an aisle that's drawn twice has its arrows once" {
  var plan = drive_through()
  plan.aisles.push(plan.aisles[0])
  expect (Survey(plan).counted.size, totals(plan).arrows) == (20, 2)
}

type Nudge = Int where -10 <= it <= 10
type Skew = Int where -20 <= it <= 20

// Whether a point of one arrow is on the other, if both are this much larger all round.
fn is_on(a: Pose, b: Pose, margin: Int) -> Bool {
  (length, width) = (F64(4 * foot + margin), F64(18 * inch + margin))
  [(a, b), (b, a)].any(((one, other)) => {
    (own, others) = (Ruler(one.at, one.at + one.facing), Ruler(other.at, other.at + other.facing))
    steps = List.filled_by(97, i => F64(i - 48) / 48.0)
    rim = steps.flat_map(it => [-1.0, 1.0].flat_map(end => [(it, end), (end, it)]))
    rim
      .map(((x, y)) => own.at(x * length, across: y * width))
      .any(it => others.along(it).abs() <= length and others.across(it).abs() <= width)
  })
}

fn pairs_within(degrees: F64, own: [Pose], others: [Pose]) -> List<(Pose, Pose)> {
  least = vectors.heading(degrees).x
  own.flat_map(a => others.filter(b => a.facing.dot(b.facing) >= least).map(b => (a, b)))
}

// The lanes all lie near the middle of a large lot, and each has one arrow or one pair.
test "of lanes that overlap, each has all its arrows or none, and loses them only to a like one" (
  lanes: [(Nudge, Nudge, Skew, Flow); 4],
  degrees: u16,
) {
  var plan = turned(lot(200, 200), degrees)
  var painted = List<Pose>()
  for (x, y, skew, flow) in lanes {
    (middle, half) = (at(100 + x, 100 + y).vec(), vectors.heading(F64(skew)) * F64(25 * foot))
    level = Plan { aisles: [lane(spot_near(middle - half), spot_near(middle + half), flow: flow)] }
    alone = Plan { ..plan, aisles: turned(level, degrees).aisles }
    own = Markings(alone, Survey(alone)).arrows
    expect own.size == if flow == :two_way { 2 } else { 1 }

    // Half an inch at the end of a 50-foot lane is a twentieth of a degree.
    (surely_like, maybe_like) =
      (pairs_within(15.04, own, painted), pairs_within(15.06, own, painted))
    plan.aisles.extend(alone.aisles)
    found = Markings(plan, Survey(plan)).arrows
    expect found == painted or found == painted + own
    if surely_like.any(((a, b)) => is_on(a, b, -inch)) { expect found == painted }
    if not maybe_like.any(((a, b)) => is_on(a, b, inch)) { expect found == painted + own }
    painted = copy found
  }
}
