// Cuts a line down to the parts of it that a crew can paint. Nothing here is rounded, so that
// rounding can't add to the half inch that's allowed.
import ./leeway { float_error, touch }
import ./lengths { inch }
import ./shapes { Quad, Segment }
import ./vectors { Ruler }

// A line is judged by two flanks, this far to each side of it. So one that's up to half an inch
// over the edge or into a wall only runs along it.
const flank_offset = F64(touch) + float_error

// What's left of a line where it slants into a wall, or between two walls, isn't worth painting.
const shortest_stroke = F64(2 * inch)

// A part of a line, measured along it.
data Span { start: F64, end: F64 }

// The parts of a line that are in the lot, and off all of `blocks`.
pub fn strokes(line: Ruler, outline: [Segment], blocks: [Quad]) -> List<Ruler> {
  whole = Span { start: 0.0, end: line.length }
  flanks = [-flank_offset, flank_offset].map(across => line.moved_right(across))
  outside = flanks.map(flank => without(whole, spans_inside(outline, flank)))
  covered =
    flanks.map(flank => blocks.flat_map(it => spans_inside(shapes.edges(it.corners), flank)))

  // As with a walk, it's only stopped by what's on both sides of it. So it may run along a wall,
  // but not between two blocks that share one.
  free = without(whole, overlaps(outside[0], outside[1]) + overlaps(covered[0], covered[1]))
  free.filter(it => it.end - it.start >= shortest_stroke).map(it => it.of(line))
}

// The parts of a line that are inside an outline, even if they're beyond the line's own ends.
pub fn chords(outline: [Segment], line: Ruler) -> List<Ruler> {
  spans_inside(outline, line).map(it => it.of(line))
}

// What's left of a line without some parts of it, which run the same way.
pub fn rest_of(line: Ruler, parts: [Ruler]) -> List<Ruler> {
  taken = parts.map(it => Span { start: line.along(it.start), end: line.along(it.at(it.length)) })
  without(Span { start: 0.0, end: line.length }, taken).map(it => it.of(line))
}

fn Span.of(self, line: Ruler) -> Ruler {
  Ruler { start: line.at(@start), forward: line.forward, length: @end - @start }
}

// A line goes in at one crossing of an outline, and out at the next.
fn spans_inside(outline: [Segment], line: Ruler) -> List<Span> {
  var crossings = outline.filter_map(edge => {
    (from, to) = (edge.from.vec(), edge.to.vec())
    (first, last) = (line.across(from), line.across(to))
    if (first < 0.0) == (last < 0.0) { return none }
    line.along(from + (to - from) * (first / (first - last)))
  })

  crossings.sort_by(along => along)
  List.filled_by(crossings.size / 2, i => Span {
    start: crossings[2 * i],
    end: crossings[2 * i + 1],
  })
}

fn overlaps(left: [Span], right: [Span]) -> List<Span> {
  left
    .flat_map(a => right.map(b => Span { start: max(a.start, b.start), end: min(a.end, b.end) }))
    .filter(it => it.start < it.end)
}

// The spans that are taken out may overlap, and come in any order.
fn without(whole: Span, taken: [Span]) -> List<Span> {
  claim every mark: F64 {
    (any it in result { it.has(mark) })
      == (whole.has(mark) and every it in taken { not it.has(mark) })
  }

  var left: List<Span> = [whole]
  for cut in taken { left = cut_from(left, cut) }

  left
}

fn cut_from(spans: [Span], cut: Span) -> List<Span> {
  claim every mark: F64 {
    (any it in result { it.has(mark) }) == (not cut.has(mark) and any it in spans { it.has(mark) })
  }

  spans.flat_map(it => it.minus(cut))
}

fn Span.minus(self, cut: Span) -> List<Span> {
  claim every mark: F64 {
    (any it in result { it.has(mark) }) == (@has(mark) and not cut.has(mark))
  }

  if not (cut.start < cut.end and cut.start < @end and @start < cut.end) { return [self] }
  var parts = List<Span>()
  if @start < cut.start { parts.push(Span { start: @start, end: cut.start }) }
  if cut.end < @end { parts.push(Span { start: cut.end, end: @end }) }
  parts
}

spec fn Span.has(self, mark: F64) -> Bool { @start <= mark < @end }
