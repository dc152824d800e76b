// A test drive from an entrance to a stall, and on to an exit.
import ./lengths { foot }
import ./packing { Stall }
import ./plan { Plan }
import ./roads/stops { place_of }
import ./survey { leg_in_front }
import ./traffic { Traffic }
import ./vectors { Pose, Ruler, Vec }

const wheelbase = F64(10 * foot)

// `backing` and `way_out` are empty if the stall is in a trap.
pub data Trip { way_in: List<Vec>, backing: List<Vec>, way_out: List<Vec> }

// Returns none if the stall can't be reached.
pub fn trip_to(stall: Stall, plan: Plan, traffic: Traffic) -> Trip? {
  leg = try leg_in_front(stall, traffic.roads)
  ruler = plan.aisles[stall.id.aisle].ruler()
  [left, _, _, right] = stall.bay.shape.corners
  mouth = (left.vec() + right.vec()) / 2.0
  turning_in: List<Vec> = [ruler.nearest(mouth), mouth, stall.bay.shape.center()]

  // On a two-way leg, a route to its far end already passes the stall.
  var inbound = copy try traffic.ways_in.get(leg.entry())
  if inbound.get(inbound.size - 2) == leg.outlet() { _ = inbound.pop() }
  way_in = inbound.map(stop => place_of(plan, stop)) + turning_in

  outbound = traffic.ways_out.get(leg.outlet())
    else return Trip { way_in, backing: [], way_out: [] }
  onward = if outbound.get(1) == leg.entry() { outbound[1..] } else { outbound[..] }
  Trip {
    way_in,
    backing: turning_in.reversed(),
    way_out: turning_in[..1] + onward.map(stop => place_of(plan, stop)),
  }
}

pub fn Trip.length(self) -> F64 {
  length_of(@way_in) + length_of(@backing) + length_of(@way_out)
}

// Where the car is once it has gone this far. It stays in the stall if it can't get out.
pub fn Trip.car_at(self, distance: F64) -> Pose {
  since_parking = distance - length_of(@way_in)
  if since_parking <= 0.0 or @way_out.is_empty() { return car_on(@way_in, distance) }
  if since_parking > length_of(@backing) {
    return car_on(@way_out, since_parking - length_of(@backing))
  }

  car = car_on(@backing, since_parking)
  Pose { ..car, facing: -car.facing }
}

// Each axle follows the path, which swings the car smoothly round a corner.
fn car_on(path: [Vec], distance: F64) -> Pose {
  axles =
    Ruler(place_on(path, distance - wheelbase / 2.0), place_on(path, distance + wheelbase / 2.0))
  Pose { at: place_on(path, distance), facing: axles.forward }
}

fn stretches(path: [Vec]) -> List<Ruler> {
  List.filled_by(max(path.size - 1, 0), i => Ruler(path[i], path[i + 1]))
}

fn length_of(path: [Vec]) -> F64 { stretches(path).sum(it => it.length) }

fn place_on(path: [Vec], distance: F64) -> Vec {
  var left = max(distance, 0.0)
  for stretch in stretches(path) {
    if left <= stretch.length { return stretch.at(left) }
    left -= stretch.length
  }

  path[path.size - 1]
}
