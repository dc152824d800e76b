// A mark goes by its stall's slot, so an edit that moves a row's stalls has to renumber the marks.
// All of that is done here, by `slide_row`, `kept_in_place` and `with_mark`.
import ../rules/dimensions { Dimensions }
import ../rules/packing { StallId }
import ../rules/plan { Aisle, Mark, Plan, Row, Side }
import ../rules/vectors { rounded }

// Slides a row along its aisle, and its marks with it. Once it has slid by a whole stall, another
// fits in at its start, so each marked stall is a slot further on.
pub fn slide_row(edit aisle: Aisle, side: Side, distance: Int, sizes: Dimensions) {
  pitch = rounded(packing.frontage(aisle, :standard, sizes).floor())
  edit row = aisle.rows[Int(side)]
  shift = Int(row.shift) % pitch + distance
  row.shift = u16(shift.floor_mod(pitch))
  row.marks = Map.of(row.marks.keys(), slot => (slot + shift.floor_div(pitch), row.mark(slot)))
}

// Returns an aisle whose start or shifts have changed, with each mark within half a stall of where
// it was, measured from the aisle's end.
pub fn kept_in_place(take changed: Aisle, before: Aisle, sizes: Dimensions) -> Aisle {
  growth = changed.ruler().length - before.ruler().length
  for side in Side.all {
    (was, now) = (Layout { aisle: before, side, sizes }, Layout { aisle: changed, side, sizes })

    // A tie goes the way that the row has moved, so that moving it back undoes that.
    lean = if now.origin() > was.origin() + growth { 0.01 } else { -0.01 }
    placed = now.fitted(was.marks().map(it => Placed { ..it, start: it.start + growth + lean }))
    changed.rows[Int(side)].marks = Map.of(placed, it => (it.slot, it.mark))
  }

  changed
}

// Changes one stall. Each other left-out mark in its row, from the row's start, then takes the
// nearest stall that has no mark.
pub fn with_mark(take plan: Plan, id: StallId, mark: Mark) -> Plan {
  (index, side) = (id.aisle, id.side)
  old_count = packing.pack_row(plan, index, side).size
  was = Layout { aisle: plan.aisles[index], side, sizes: plan.dimensions }
  moving =
    was.marks().filter(it => it.mark.kind == :left_out and it.slot >= 0 and it.slot != id.slot)
  var row = copy plan.aisles[index].row(side)
  for it in moving { row.set_mark(it.slot, Mark {}) }
  row.set_mark(id.slot, mark)
  plan.aisles[index].rows[Int(side)] = copy row

  // A left-out stall is as wide as a standard one, so putting those back moves nothing.
  now = Layout { aisle: plan.aisles[index], side, sizes: plan.dimensions }
  (fixed, count) = (now.marks(), packing.pack_row(plan, index, side).size)
  for it in moving {
    // One that was on the row stays on it, if there's a stall to spare.
    end = if it.slot < old_count { count } else { Int.max_value() }
    row.set_mark(now.nearest_unmarked(it, fixed, row, end), it.mark)
  }

  plan.aisles[index].rows[Int(side)] = row
  plan
}

// A marked stall, and how far along the aisle it begins. It may be off either end of the row.
data Placed { slot: Int, mark: Mark, start: F64 }

// Where a row's stalls would be if it had no ends. Its slots are below 0 before its start.
data Layout { aisle: read Aisle, side: Side, sizes: Dimensions }

fn Layout.pitch(self) -> F64 { packing.frontage(@aisle, :standard, @sizes) }

fn Layout.origin(self) -> F64 { F64(@aisle.row(@side).shift).floor_mod(@pitch()) }

// Marks are placed outward from the row's start, each from the one before it. The first each way
// begins at its own slot, so one that has fallen off keeps its place however wide it is.
fn Layout.place(self, slot: Int, mark: Mark, last: Placed?) -> Placed {
  start = match last {
    none => @origin() + @spacing(Mark {}, mark, slot)
    some(it) if slot > it.slot => it.start + @spacing(it.mark, mark, slot - it.slot)
    some(it) => it.start - @spacing(mark, it.mark, it.slot - slot)
  }

  Placed { slot, mark, start }
}

fn Layout.spacing(self, first: Mark, second: Mark, slots: Int) -> F64 {
  packing.spacing(@aisle, @side, @sizes, first, second, slots)
}

// They're in the order of their slots.
fn Layout.marks(self) -> List<Placed> {
  row = @aisle.row(@side)
  var fallen = List<Placed>(), rest = List<Placed>()
  for slot in row.marks.keys().sorted_by(slot => slot.abs()) {
    edit placed = if slot < 0 { fallen } else { rest }
    placed.push(@place(slot, row.mark(slot), placed.last()))
  }

  fallen.reversed() + rest
}

// Where a standard stall would begin, in a slot from 0 on.
fn Layout.start_of(self, slot: Int, marks: [Placed]) -> F64 {
  @place(slot, Mark {}, marks.last_where(it => 0 <= it.slot < slot)).start
}

// The slot with no mark in `row` that begins nearest to where this one did. It's before `end`,
// unless all of those have marks.
fn Layout.nearest_unmarked(self, was: Placed, marks: [Placed], row: Row, end: Int) -> Int {
  choices = unmarked_around(min(@first_slot_past(was, marks), end), row)
  choices.min_by(slot => (slot >= end, (@start_of(slot, marks) - was.start).abs()))
    else panic("there's always a slot further on")
}

// The first slot that begins further on than this one did. That's seldom far from its old slot.
fn Layout.first_slot_past(self, was: Placed, marks: [Placed]) -> Int {
  var slot = was.slot
  while @start_of(slot, marks) <= was.start { slot += 1 }
  while slot > 0 and @start_of(slot - 1, marks) > was.start { slot -= 1 }
  slot
}

// The last slot with no mark that's before this one, if there's any, and the first from it on.
fn unmarked_around(slot: Int, row: Row) -> List<Int> {
  var before = slot - 1, after = slot
  while before >= 0 and row.mark(before).kind != :standard { before -= 1 }
  while row.mark(after).kind != :standard { after += 1 }
  if before >= 0 { [before, after] } else { [after] }
}

// Gives marks the slots that are nearest to the places that they want. Those that come back from
// before the row's start give way, rather than push another over half a stall from its place.
fn Layout.fitted(self, take wanted: List<Placed>) -> List<Placed> {
  // They're in order, so those that had fallen off the start come first. Each turn of the loop
  // moves those a stall further back. It ends at the latest when they're all off the row again.
  had_fallen = wanted.count(it => it.slot < 0)
  loop {
    fallen = wanted.count(it => @nearest(it, none, 1).slot < 0)
    placed = @chain(wanted[..fallen].reversed(), -1).reversed() + @chain(wanted[fallen..], 1)
    if fallen >= had_fallen { return placed }

    // Some have come back, and may have pushed the first of those that never left.
    first = placed.get(had_fallen) else return placed
    if (first.start - wanted[had_fallen].start).abs() <= @pitch() / 2.0 { return placed }
    for edit it in wanted[..had_fallen] { it.start -= @pitch() }
  }
}

// `way` is 1 to go along the row from its start, and -1 to go back from there.
fn Layout.chain(self, wanted: [Placed], way: Int) -> List<Placed> {
  var placed = List<Placed>()
  for it in wanted { placed.push(@nearest(it, placed.last(), way)) }

  placed
}

// The slot that's nearest to the place that a mark wants, of those beyond the `last` one placed.
fn Layout.nearest(self, wanted: Placed, last: Placed?, way: Int) -> Placed {
  // Neighbors may share a side space, so the slots are only evenly spaced from the second on.
  second = @place(if last is some(it) { it.slot + 2 * way } else { 0 }, wanted.mark, last)
  steps =
    ((wanted.start - second.start) / @pitch()).round().to_int() else panic("a mark is off the map")
  if last is none or steps * way > 0 { return @place(second.slot + steps, wanted.mark, last) }
  first = @place(second.slot - way, wanted.mark, last)
  if (first.start - wanted.start).abs() < (second.start - wanted.start).abs() {
    first
  } else {
    second
  }
}
