// What a press, a drag or a tap on the board does.
import ../editing/picking { Handle }
import ../editing/snapping { Aim }
import ./document

pub live handles: List<Handle> = match document.selection {
  some(piece) => picking.handles(document.plan, piece)
  else => []
}

// Returns whether the press takes hold of something.
pub fn press(aim: Aim) -> Bool {
  if @handles.first_where(handle => aim.is_on(handle.at)) is some(handle) {
    document.grab(handle.grip, aim)
  } else {
    document.select(picking.piece_at(document.plan, document.survey, aim))
    if document.selection is some(piece) { document.grab(:whole(piece), aim) }
  }

  document.is_holding
}

pub fn drag(aim: Aim) { document.drag_to(aim) }

// Escape takes back one thing at a time.
pub fn escape() {
  if document.is_holding { document.let_go() } else { document.select(none) }
}
