// Turns the board's pointer events into presses, drags, taps and pans.
import extra/gestures
import ../editing/snapping { Aim }
import ../rules/lengths { foot }
import ../rules/plan { spot_near }
import ../rules/vectors { Vec }
import ./camera
import ./document
import ./tools

// How near, in pixels, a pointer has to come to what it means.
const mouse_reach = 9.0
const finger_reach = 14.0

var pointers = gestures.Pointers.new()
var is_panning = false

fn aim_of(event: PointerEvent) -> Aim {
  aim_at(camera.place_under(event), pixels: if event.touch { finger_reach } else { mouse_reach })
}

pub fn aim_at(place: Vec, pixels: F64 = mouse_reach) -> Aim {
  Aim { place: spot_near(place).vec(), reach: pixels * camera.feet_per_pixel * F64(foot) }
}

// A second finger turns a drag into a pinch, and the other mouse buttons always pan.
pub fn press(event: PointerEvent) {
  @pointers.press(event)
  document.let_go()
  @is_panning = @pointers.count() > 1 or event.button != 0 or not tools.press(aim_of(event))
}

pub fn move(event: PointerEvent) {
  tools.hover(aim_of(event))
  motion = @pointers.move(event) else return
  if @is_panning { camera.follow(motion) } else { tools.drag(aim_of(event)) }
}

pub fn lift(event: PointerEvent) {
  is_tap = @pointers.lift(event) and event.button == 0
  document.drop()
  if is_tap { tools.tap(aim_of(event)) }
}

pub fn cancel(event: PointerEvent) {
  @pointers.cancel(event)
  document.let_go()
}
