import ./lengths { foot }
import ./sketch { at }
import ./vectors { Point }

type Small = Int where 0 <= it <= 5

// A line on a small grid of feet, so that many of them lie on one another or cross.
data GridLine { is_level: Bool, lane: Small, from: Small, to: Small }

fn GridLine.segment(self) -> Segment {
  if @is_level {
    Segment { from: at(@from, @lane), to: at(@to, @lane) }
  } else {
    Segment { from: at(@lane, @from), to: at(@lane, @to) }
  }
}

test "the total is the number of different feet of grid that are painted" (lines: List<GridLine>) {
  var painted = Set<(Bool, Int, Int)>()
  for line in lines {
    for step in min(line.from, line.to)..max(line.from, line.to) {
      painted.add((line.is_level, line.lane, step))
    }
  }

  expect total_length(lines.map(line => line.segment())) == painted.size * foot
}

test "slanted lines that partly overlap are counted once" {
  lines = [Segment { from: at(0, 0), to: at(6, 8) }, Segment { from: at(9, 12), to: at(3, 4) }]
  expect total_length(lines) == 15 * foot
}

fn pair_apart(gap: u8) -> List<Segment> {
  [0, Int(gap)].map(y => Segment { from: Point { x: 0, y }, to: Point { x: 9 * foot, y } })
}

test "lines an inch apart are one line, and any further apart are two" {
  expect total_length(pair_apart(4)) == 9 * foot
  expect total_length(pair_apart(5)) == 18 * foot
}

test "lines that start together and drift apart are two lines, whichever way they're drawn" {
  level = Segment { from: at(0, 0), to: at(40, 0) }
  drifting = Segment { from: at(0, 0), to: Point { x: 40 * foot, y: 6 * inch } }
  expect total_length([each(level, level.reversed()), each(drifting, drifting.reversed())])
    == 80 * foot
}

test "what's already painted adds nothing, and covers the lines that follow" (
  before: List<GridLine>,
  after: List<GridLine>,
) {
  (earlier, all) = (before.map(it => it.segment()), (before + after).map(it => it.segment()))
  expect total_length(all, first: earlier.size) == total_length(all) - total_length(earlier)
}

test "a line that's an inch from one that came long before adds nothing" {
  others = List.filled_by(each(0..100), i => Segment { from: at(i, 20), to: at(i, 30) })
  [first, last] = pair_apart(4) else panic("there are two")
  expect total_length([first] + others + [last]) == (9 + 10 * others.size) * foot
}
