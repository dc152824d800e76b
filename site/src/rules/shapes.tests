type Small = Int where 0 <= it <= 6
type Lean = Int where -3 <= it <= 3

// A parallelogram with a level top and bottom, on a grid so small that many of them touch.
data Slab { x: Small, y: Small, width: Small, height: Small, lean: Lean }
  where width > 0 and height > 0

fn at(x: Int, y: Int) -> Vec { Vec { x: F64(x), y: F64(y) } }

fn box(left: Int, top: Int, right: Int, bottom: Int) -> Quad {
  Quad(at(left, top), at(right, top), at(right, bottom), at(left, bottom))
}

fn outline_of(corners: [(Int, Int)]) -> List<Segment> {
  edges(corners.map(((x, y)) => at(x, y).point()))
}

fn Slab.quad(self) -> Quad {
  bottom = @y + @height
  Quad(at(@x, @y), at(@x + @width, @y), at(@x + @width + @lean, bottom), at(@x + @lean, bottom))
}

// The ends of a level slice through the slab.
fn Slab.slice(self, y: F64) -> (F64, F64)? {
  share = (y - F64(@y)) / F64(@height)
  left = F64(@x) + F64(@lean) * share
  if 0.0 < share < 1.0 { (left, left + F64(@width)) } else { none }
}

test "two shapes miss just when no thin slice cuts both in one place" (a: Slab, b: Slab) {
  is_overlap = 1200.any_below(step => {
    y = (F64(step) + 0.5) / 100.0
    a.slice(y) is some(first)
      and b.slice(y) is some(second)
      and max(first.0, second.0) + 1e-9 < min(first.1, second.1)
  })

  expect a.quad().misses(b.quad()) == not is_overlap
}

test "a shape is inside an L just when it's in the square and misses the bite" (slab: Slab) {
  ell = outline_of([(10, 10), (60, 10), (60, 50), (110, 50), (110, 110), (10, 110)])
  [a, b, c, d] = slab.quad().corners
  shape = Quad(a.vec() * 10.0, b.vec() * 10.0, c.vec() * 10.0, d.vec() * 10.0)
  is_in_square = shape.corners.all(corner => 10 <= corner.x <= 110 and 10 <= corner.y <= 110)
  expect shape.lies_inside(ell) == (is_in_square and shape.misses(box(60, 10, 110, 50)))
}

test "shapes overlap even if no corner of one is in the other, or one swallows the other" {
  expect not box(0, 4, 10, 6).misses(box(4, 0, 6, 10))
  expect not box(0, 0, 10, 10).misses(box(4, 4, 6, 6))
  expect not box(0, 0, 10, 10).misses(box(0, 0, 10, 10))
}

test "a shape may touch the outline, but not cross it by a quarter inch" {
  square = outline_of([(0, 0), (100, 0), (100, 100), (0, 100)])
  expect box(0, 0, 100, 100).lies_inside(square)
  expect not box(0, 0, 101, 100).lies_inside(square)
  expect not box(100, 0, 200, 100).lies_inside(square)
  expect not box(0, 0, 100, 100).lies_inside([])
}

test "a spike of the outline between a shape's corners puts it outside" {
  spiked = outline_of([(0, 0), (48, 0), (50, 30), (52, 0), (100, 0), (100, 100), (0, 100)])
  expect not box(20, 20, 80, 80).lies_inside(spiked)
  expect box(20, 30, 80, 80).lies_inside(spiked)
}

test "an edge of no length isn't a fence" {
  expect not is_fence(outline_of([(5, 5)])[0], box(0, 0, 9, 9).corners, box(0, 0, 9, 9).corners)
}

// It's a row of bars, each 2 wide. Many rays from odd columns pass through its corners.
test "a point is inside a skyline just when it's under the roof, however that's traced" (
  heights: [Small; 5],
  is_reversed: Bool,
  is_on_its_side: Bool,
) {
  var corners: List<(Int, Int)> = [(10, -1), (0, -1)]
  for i, height in heights {
    corners.extend([(2 * i, Int(height)), (2 * i + 2, Int(height))])
  }

  if is_reversed { corners.reverse() }
  outline = outline_of(corners.map(((x, y)) => if is_on_its_side { (y, x) } else { (x, y) }))
  for bar in -1..=5 {
    roof: Int = heights.get(bar) else -1
    for y in -2..=7 {
      if y == -1 or y == roof { continue }  // A point on the outline may go either way.
      place = if is_on_its_side { at(y, 2 * bar + 1) } else { at(2 * bar + 1, y) }
      expect encloses(outline, place.point()) == (-1 < y < roof)
    }
  }
}

test "a bow tie crosses itself, and a square or an L doesn't" {
  expect not crosses_itself(outline_of([(0, 0), (4, 0), (4, 4), (9, 4), (9, 9), (0, 9)]))
  expect crosses_itself(outline_of([(0, 0), (9, 9), (9, 0), (0, 9)]))
  expect not crosses_itself(outline_of([(0, 0), (9, 0), (9, 9), (0, 9)]))
}

test "rulers cross only between their ends" {
  level = Ruler(at(0, 0), at(10, 0))
  expect level.crossing(Ruler(at(4, -1), at(4, 3))) == at(4, 0)
  expect level.crossing(Ruler(at(4, 0), at(4, 3))) == at(4, 0)
  expect level.crossing(Ruler(at(4, 1), at(4, 3))) is none
  expect level.crossing(Ruler(at(11, -1), at(11, 3))) is none
  expect level.crossing(level) is none
}
