fn stop(number: Int) -> Stop { Stop { aisle: 0, along: number } }

fn links_of(pairs: [(Int, Int)]) -> List<Link> {
  pairs.map(((from, to)) => Link { from: stop(from), to: stop(to) })
}

test "a route goes with the arrows, and takes the fewest links" {
  links = links_of([(3, 4), (2, 3), (1, 2), (1, 3), (5, 1)])
  expect ways_in(links, [stop(1)])[stop(4)] == [stop(1), stop(3), stop(4)]
  expect not ways_in(links, [stop(1)]).has(stop(5))
  expect ways_out(links, [stop(4)])[stop(5)] == [stop(5), stop(1), stop(3), stop(4)]
}

test "a one-way loop with no exit can be entered but not left" {
  links = links_of([(1, 9), (1, 2), (2, 3), (3, 4), (4, 2)])
  expect ways_in(links, [stop(1)]).size == 5
  expect ways_out(links, [stop(9)]).keys() == [stop(9), stop(1)]
}

test "with no entrance, nothing can be reached" {
  expect ways_in(links_of([(1, 2), (2, 1)]), []).is_empty()
}
