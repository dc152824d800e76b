// Measures painted lines, so that where lines lie on one another the paint is counted once.
import ./lengths { inch }
import ./shapes { Bounds, Segment }
import ./vectors { Coordinate, farthest, rounded }

// Two lines are the same line where they run this close together.
const same_line_gap = inch

const lines_per_search = 48

// The part of a line from `start` up to `end`, measured along it.
data Span { start: Coordinate, end: Coordinate }

type Stripe { line: Segment, length: Coordinate, bounds: Bounds }
  claim @bounds.has(@line.from) and @bounds.has(@line.to)
  claim @length >= 0

fn Stripe.new(line: Segment) -> Stripe {
  claim result.line == line and result.length == length_of(line)

  Stripe { line, length: rounded(line.ruler().length), bounds: Bounds.around([line.from, line.to]) }
}

// The lines before `first` are already painted, so what lies along them adds nothing.
pub fn total_length(lines: [Segment], first: Size = 0) -> Int {
  require first <= lines.size
  claim counts_each_once(result, lines, first)

  added_lengths(lines, first).sum()
}

// How much each line from `first` on adds to all those before it.
pub fn added_lengths(lines: [Segment], first: Size) -> List<Int> {
  require first <= lines.size
  claim result.size == lines.size - first
  claim counts_each_once(result.sum(), lines, first)
  claim every i, length in result { 0 <= length <= length_of(lines[first + i]) }

  stripes = lines.map(line => Stripe(line))
  var added = List<Int>(), reach: Bounds? = none, near = List<Stripe>()
  for i in first..stripes.size {
    invariant added.size == i - first and counts_each_once(added.sum(), lines[..i], first)
    invariant every j, length in added { 0 <= length <= length_of(lines[first + j]) }
    invariant if reach is some(box) { near == stripes[..i].filter(it => it.is_near(box)) }

    // Lines come row by row, so one search for what's near serves the next few.
    line = lines[i]
    if not (reach is some(box) and box.has(line.from) and box.has(line.to)) {
      box = bounds_of(lines[i..min(i + lines_per_search, lines.size)])
      (reach, near) = (box, stripes[..i].filter(it => it.is_near(box)))
    }

    added.push(stripes[i].added_length(near))
    near.push(stripes[i])
  }

  added
}

fn bounds_of(lines: [Segment]) -> Bounds {
  require not lines.is_empty()
  claim result.has(lines[0].from) and result.has(lines[0].to)

  Bounds.around(lines.map(it => it.from) + lines.map(it => it.to))
}

fn Stripe.is_near(self, box: Bounds) -> Bool {
  not @bounds.is_clear_of(box, gap: same_line_gap + 1)
}

// A line is never counted twice, and it's counted in full unless it lies along an earlier one.
pub spec fn counts_each_once(total: Int, lines: [Segment], first: Int) -> Bool {
  length_of_lone_lines(lines) - length_of_lone_lines(lines[..first]) <= total
    and total <= length_without_repeats(lines) - length_without_repeats(lines[..first])
}

spec fn length_without_repeats(lines: [Segment]) -> Int {
  line = lines.last() else return 0
  earlier = lines[..lines.size - 1]
  is_repeat = any other in earlier { is_same_line(line, other) }
  length_without_repeats(earlier) + if is_repeat { 0 } else { length_of(line) }
}

spec fn length_of_lone_lines(lines: [Segment]) -> Int {
  line = lines.last() else return 0
  earlier = lines[..lines.size - 1]
  is_lone = every other in earlier { not lies_along(line, other) }
  length_of_lone_lines(earlier) + if is_lone { length_of(line) } else { 0 }
}

spec fn length_of(line: Segment) -> Int {
  opaque

  claim result >= 0

  line.ruler().length.round().to_int_clamped(0, farthest)
}

spec fn is_same_line(a: Segment, b: Segment) -> Bool {
  (a.from == b.from and a.to == b.to) or (a.from == b.to and a.to == b.from)
}

// They're nearly parallel, they run side by side for some way, and that way begins within an inch.
spec fn lies_along(line: Segment, other: Segment) -> Bool {
  opaque

  (ruler, beside) = (line.ruler(), other.ruler())
  (first, last) = (ruler.along(other.from.vec()), ruler.along(other.to.vec()))
  start = max(min(first, last), 0.0)
  is_same_line(line, other)
    or (not (ruler.forward.dot(beside.forward).abs() < 0.99)
      and start < min(max(first, last), ruler.length)
      and beside.across(ruler.at(start)).abs() <= F64(inch))
}

fn Stripe.added_length(self, earlier: [Stripe]) -> Int {
  // A line that's already there adds nothing, whichever end it's drawn from.
  claim if earlier.any(it => it.line == @line or it.line == @line.reversed()) { result == 0 }
  claim if every it in earlier { not lies_along(@line, it.line) } { result == @length }
  claim 0 <= result <= @length

  bare_length(@length, earlier.filter_map(other => @covered_by(other)))
}

// The part of this stripe that the other one lies along. One that only crosses it covers none.
fn Stripe.covered_by(self, other: Stripe) -> Span? {
  claim if result is not none { lies_along(@line, other.line) }

  if not @is_near(other.bounds) { return none }
  if other.line == @line or other.line == @line.reversed() {
    return Span { start: 0, end: @length }
  }

  (ruler, beside) = (@line.ruler(), other.line.ruler())
  if ruler.forward.dot(beside.forward).abs() < 0.99 { return none }
  (first, last) = (ruler.along(other.line.from.vec()), ruler.along(other.line.to.vec()))
  (start, end) = (max(min(first, last), 0.0), min(max(first, last), ruler.length))
  is_close = [start, end].all(along => beside.across(ruler.at(along)).abs() <= F64(same_line_gap))
  if start < end and is_close { Span { start: rounded(start), end: rounded(end) } } else { none }
}

spec fn is_bare(mark: Int, painted: [Span]) -> Bool {
  every span in painted { not (span.start <= mark < span.end) }
}

// Counts the bare quarter inches among the first `length`, one at a time.
spec fn bare_marks(length: Int, painted: [Span]) -> Int {
  if length <= 0 { return 0 }
  bare_marks(length - 1, painted) + if is_bare(length - 1, painted) { 1 } else { 0 }
}

// How much of a line is still to paint. The spans may overlap, repeat and come in any order.
fn bare_length(length: Coordinate, painted: [Span]) -> Int {
  claim result == bare_marks(length, painted)
  claim if painted.has(Span { start: 0, end: length }) { result == 0 }
  claim if painted.is_empty() { result == max(length, 0) }
  claim 0 <= result <= max(length, 0)

  var bare = 0, reached = 0
  while reached < length {
    invariant 0 <= reached <= max(length, 0) and bare == bare_marks(reached, painted)

    if painted.first_where(span => span.start <= reached < span.end) is some(span) {
      reached = min(span.end, length)
    } else {
      next = next_start(reached, length, painted)
      bare += next - reached
      reached = next
    }
  }

  bare
}

fn next_start(after: Int, limit: Int, painted: [Span]) -> Int {
  require after < limit
  claim after < result <= limit
  claim every span in painted { span.start <= after or span.start >= result }

  var next = limit
  for span in painted {
    if after < span.start < next { next = span.start }
  }

  next
}
