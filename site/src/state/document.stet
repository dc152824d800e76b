// The plan that's open, its history, and all that's worked out from it.
import storage
import extra/undo { History }
import widgets/toasts
import ../editing/dragging { Drag, Grip }
import ../editing/marks
import ../editing/snapping { Aim }
import ../rules/estimate { Estimate }
import ../rules/example
import ../rules/findings { check }
import ../rules/markings { Markings }
import ../rules/packing { StallId }
import ../rules/pieces { Piece }
import ../rules/plan { Mark, Plan }
import ../rules/survey { Survey }
import ../rules/tape

// `:unsent` outlasts a crash. Until a plan is saved there, the one from an older version stands in.
live older = storage.slot("plan", example.market(), on.outside_change: take_outside_change())

live store =
  storage.slot("plan", example.market(), area: :unsent, on.outside_change: take_outside_change())

live uses_older = @store.found is none and not @store.is_unreadable

var history = History<Plan>.new(max_steps: 200)

// These two name a piece by its position, so they're dropped whenever positions may have changed.
var chosen: Piece? = none
var held: Drag? = none

// A drag is only a preview until it's dropped, so one that's interrupted leaves no trace.
live preview: Plan? = match @held {
  some(drag) if drag.to.place != drag.from => drag.applied_to(@saved)
  else => none
}

pub live saved = if @uses_older { @older.value } else { @store.value }
pub live plan = @preview else @saved

pub live selection: Piece? = if @held is some(drag) and @preview is some(changed) {
  drag.piece(changed)
} else {
  @chosen
}

pub live is_holding = @held is not none
pub live can_undo = @history.can_undo()
pub live can_redo = @history.can_redo()

pub live survey = Survey(@plan)
pub live markings = Markings(@plan, @survey)
pub live estimate = Estimate(@markings, @plan.paint)
pub live rows = tape.row_sheets(@plan, @survey)
pub live findings = check(@plan, @survey)

task report_damage {
  run while if @uses_older { @older.is_unreadable } else { @store.is_unreadable }

  toasts.show(
    "Your saved plan couldn't be read, so this is the example.",
    kind: :error,
    duration: 0s,
  )
}

pub fn select(piece: Piece?) { @chosen = piece }

// Saves a plan as one step that can be undone.
pub fn save(changed: Plan) {
  @held = none
  if changed == @saved { return }
  @history.record(@saved)
  @store.set(changed)
}

pub fn change(make_change: fn(edit Plan)) {
  var changed = copy @saved
  make_change(edit changed)
  save(changed)
}

pub fn mark_stall(id: StallId, mark: Mark) { save(marks.with_mark(@saved, id, mark)) }

pub fn grab(grip: Grip, aim: Aim) { @held = Drag { grip, from: aim.place, to: aim } }

pub fn drag_to(aim: Aim) {
  if edit @held is some(drag) { drag.to = aim }
}

pub fn drop() {
  @chosen = @selection
  save(@plan)
}

pub fn let_go() { @held = none }

pub fn go_back() {
  var restored = copy @saved
  if @history.undo(edit restored) { restore(restored) }
}

pub fn go_forward() {
  var restored = copy @saved
  if @history.redo(edit restored) { restore(restored) }
}

fn restore(restored: Plan) {
  (@chosen, @held) = (none, none)
  @store.set(restored)
}

// Undo mustn't erase what was done in another tab.
fn take_outside_change() {
  (@chosen, @held) = (none, none)
  @history.clear()
}
