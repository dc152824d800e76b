// Which part of the board is on the screen. The drawing's own units are feet.
import extra/gestures { Motion, Placement }
import ../rules/lengths { foot, in_feet }
import ../rules/vectors { Vec }
import ./document

// These are in pixels to a foot.
const least_scale = 0.1
const most_scale = 40.0

// The room that's left round a plan when it's fitted, for the controls that float over the board.
const margin = 70.0

pub var width = 800.0
pub var height = 600.0
pub var placement = Placement { scale: 3.0 }

// Until the view is moved by hand, it's fitted again whenever the window changes.
var is_moved = false

pub live view_box = {
  (left, top) = @placement.point_under(0.0, 0.0)
  "{left} {top} {@width / @placement.scale} {@height / @placement.scale}"
}

pub live feet_per_pixel = 1.0 / @placement.scale

pub live center = place_at(@width / 2.0, @height / 2.0)

pub fn place_under(event: PointerEvent) -> Vec { place_at(event.x, event.y) }

fn place_at(left: F64, top: F64) -> Vec {
  (x, y) = @placement.point_under(left, top)
  Vec { x, y } * F64(foot)
}

// The nearest place that's in view, and clear of the floating controls.
pub fn nearest_shown(place: Vec) -> Vec {
  (low, high) = (place_at(margin + 20.0, margin), place_at(@width - margin, @height - margin))
  Vec { x: min(max(place.x, low.x), high.x), y: min(max(place.y, low.y), high.y) }
}

pub fn pan_to_show(place: Vec) {
  if nearest_shown(place) == place { return }
  shift = (nearest_shown(place) - place) * (@placement.scale / F64(foot))
  follow(Motion { x: 0.0, y: 0.0, dx: shift.x, dy: shift.y })
}

pub fn follow(motion: Motion) {
  @placement.follow(motion, min_scale: least_scale, max_scale: most_scale)
  @is_moved = true
}

pub fn zoom(scale: F64) { follow(Motion { x: @width / 2.0, y: @height / 2.0, scale }) }

pub fn zoom_about_origin(scale: F64) { follow(Motion { x: @placement.x, y: @placement.y, scale }) }

pub fn resize(new_width: F64, new_height: F64) {
  if (new_width, new_height) == (@width, @height) { return }
  (@width, @height) = (new_width, new_height)
  if not @is_moved { fit() }
}

pub fn fit() {
  bounds = document.plan.bounds()
  across = (@width - min(2.5 * margin, @width / 5.0)) / in_feet(bounds.high.x - bounds.low.x)
  down = (@height - 2.0 * margin) / in_feet(bounds.high.y - bounds.low.y)
  scale = min(across, down).clamp(least_scale, most_scale)
  middle = (bounds.low.vec() + bounds.high.vec()) * (scale / F64(2 * foot))
  @placement = Placement { x: @width / 2.0 - middle.x, y: @height / 2.0 - middle.y, scale }
  @is_moved = false
}
