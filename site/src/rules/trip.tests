import ./sketch { at, drive_through, gate }

fn trip_to_first_stall(plan: Plan) -> Trip? { trip_to(packing.pack(plan)[0], plan, Traffic(plan)) }

test "a car leaves a two-way dead end by the way it came, after backing out of its stall" {
  plan = Plan { ..drive_through(flow: :two_way), gates: [gate(90, 30, :both)] }
  trip = trip_to_first_stall(plan) else panic("there's a way in")
  expect trip.length() == 2.0 * (85.5 + 21.0) * F64(foot)
  expect trip.car_at(F64(112 * foot)).facing.y == -1.0
  expect trip.car_at(trip.length()).at.point() == at(90, 30)
}

test "there's no trip to a stall with no way in" {
  expect trip_to_first_stall(drive_through(flow: :backward)) is none
}
