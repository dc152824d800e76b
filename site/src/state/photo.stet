// A picture to trace over. Its top left corner is at the board's origin, and it isn't part of a
// plan.
import storage
import widgets/dialog
import widgets/toasts

const first_width = 300.0

pub var file: File? = none

// As with the plan, an older version's width stands in until one is saved.
live older_width = storage.slot("photo-width", first_width)
live saved_width = storage.slot("photo-width", @older_width.value, area: :unsent)

pub live width_in_feet = @saved_width.value

task load {
  if await Storage.get_file("photo") is :found(found) and @file is none { @file = found }
}

live other_tabs = storage.watch("photo", on.outside_change: follow_other_tab())

action follow_other_tab() {
  restart if running

  match await Storage.get_file("photo") {
    :found(found) => @file = found
    :missing => @file = none
    else => {}
  }
}

pub action set(chosen: File?) {
  queue if running

  @file = chosen
  @saved_width.set(first_width)
  if not await Storage.set_file("photo", chosen) {
    toasts.show("This browser couldn't save that change of photo.", kind: :warning)
  }
}

// Undo can't bring a photo back, so this asks first.
pub action remove() {
  skip if running

  detail = "Its scale goes too, and Undo can't bring either back."
  if await dialog.confirm("Remove the photo?", detail: detail, accept: "Remove") { set(none) }
}

pub fn reject() {
  toasts.show("That file isn't a picture that this browser can show.", kind: :error)
  set(none)
}

pub fn enlarge(factor: F64) { @saved_width.set(@width_in_feet * factor) }
