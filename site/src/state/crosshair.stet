// The keyboard's pointer. It clicks and drags through the same tools as the mouse.
import ../rules/plan { spot_near }
import ../rules/vectors { Vec }
import ./camera
import ./document
import ./pointer
import ./tools { Tool }

pub var is_shown = false

var moved_to: Vec? = none
var pressed_with: Tool? = none

pub live aim = pointer.aim_at(@moved_to else camera.center)

// Escape, Undo or a change of tool may have ended the drag.
live is_dragging =
  @pressed_with == tools.tool and (document.is_holding or tools.stretched is not none)

// It comes back where it was, or as near to that as is in view.
pub fn show() {
  @moved_to = camera.nearest_shown(@aim.place)
  @is_shown = true
}

pub fn hide() {
  if @is_dragging { document.let_go() }
  (@is_shown, @pressed_with) = (false, none)
}

pub fn move(steps: Vec) {
  @moved_to = spot_near(@aim.on_grid().vec() + steps * @aim.step()).vec()
  keep_in_view()
  tools.hover(@aim)
  if @is_dragging { tools.drag(@aim) }
}

pub fn keep_in_view() {
  if @is_shown { camera.pan_to_show(@aim.place) }
}

pub fn click() {
  if @is_dragging { return drop() }
  _ = tools.press(@aim)
  drop()
  tools.tap(@aim)
}

pub fn grab_or_drop() {
  if @is_dragging { return drop() }
  if tools.press(@aim) { @pressed_with = tools.tool }
}

fn drop() {
  @pressed_with = none
  document.drop()
}
