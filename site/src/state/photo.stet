// A picture to trace over. Its top left corner is at the board's origin, and it isn't part of a
// plan.
import storage
import widgets/toasts

const first_width = 300.0

pub var file: File? = none

live saved_width = storage.slot("photo-width", first_width)

pub live width_in_feet = @saved_width.value

task load {
  if await Storage.get_file("photo") is :found(found) and @file is none { @file = found }
}

pub action set(chosen: File?) {
  queue if running

  @file = chosen
  @saved_width.set(first_width)
  if not await Storage.set_file("photo", chosen) {
    toasts.show("This browser couldn't save that change of photo.", kind: :warning)
  }
}

pub fn reject() {
  toasts.show("That file isn't a picture that this browser can show.", kind: :error)
  set(none)
}

pub fn enlarge(factor: F64) { @saved_width.set(@width_in_feet * factor) }
