// The drawing tools, and what a press, a drag or a tap on the board does with each.
import storage
import widgets/toasts
import ../editing/picking { Handle }
import ../editing/snapping { Aim }
import ../rules/lengths { foot }
import ../rules/pieces { Piece }
import ../rules/plan { Extent, Gate, Obstacle, ObstacleKind, Spot }
import ../rules/vectors { Ruler }
import ./camera
import ./document
import ./photo

pub table Tool | label: Str  | shortcut: Str {
  select       | "Select"    | "v"
  edge         | "Edge"      | "e"
  gate         | "Gate"      | "g"
  pole         | "Pole"      | "p"
  drain        | "Drain"     | "d"
  island       | "Island"    | "i"
  building     | "Building"  | "b"
  aisle        | "Aisle"     | "a"
  hatching     | "Hatching"  | "h"
  fire_lane    | "Fire lane" | "f"
  tape         | "Tape"      | "t"
}

pub var tool = Tool.select

// The corners of an edge that isn't closed yet. They wait out of sight while another tool is in
// use.
live unclosed = storage.slot("unclosed-edge", List<Spot>(), area: :unsent)

pub live traced: List<Spot> = if @tool == :edge { @unclosed.value } else { [] }

var hovered: Aim? = none
pub var stretched: Ruler? = none

pub live measured: Ruler? = if @stretched is some(tape) and tape.length >= 1.0 {
  tape
} else {
  none
}

pub live next_corner: Spot? = if @tool == :edge { @hovered?.in_line_with(@traced) } else { none }

pub live handles: List<Handle> = match document.selection {
  some(piece) if @tool == :select => picking.handles(document.plan, piece)
  else => []
}

pub fn choose(chosen: Tool) {
  document.let_go()
  if chosen != @tool { (@tool, @stretched) = (chosen, none) }
}

pub fn inspect(piece: Piece) {
  choose(:select)
  document.select(piece)
}

pub fn hover(aim: Aim?) { @hovered = aim }

// Returns whether the press takes hold of something.
pub fn press(aim: Aim) -> Bool {
  match @tool {
    :select => grab_piece(aim)
    :aisle => document.grab(:new_aisle, aim)
    :island => document.grab(:new_block(:island), aim)
    :building => document.grab(:new_block(:building), aim)
    :hatching => document.grab(:new_block(:hatched_area), aim)
    :fire_lane => document.grab(:new_block(:fire_lane), aim)
    :tape => @stretched = Ruler(aim.place, aim.place)
    else => {}
  }

  document.is_holding or @tool == :tape
}

fn grab_piece(aim: Aim) {
  if @handles.first_where(handle => aim.is_on(handle.at)) is some(handle) {
    document.grab(handle.grip, aim)
  } else {
    document.select(picking.piece_at(document.plan, document.survey, aim))
    if document.selection is some(piece) { document.grab(:whole(piece), aim) }
  }
}

pub fn drag(aim: Aim) {
  if @stretched is some(tape) {
    @stretched = Ruler(tape.start, aim.place)
  } else {
    document.drag_to(aim)
  }
}

// The view shrinks by as much as the photo grows, so that the photo stays where it is on the
// screen.
pub fn set_true_length(length: Int) {
  tape = @measured else return
  factor = F64(length) / tape.length
  photo.enlarge(factor)
  camera.zoom_about_origin(1.0 / factor)
  @stretched = Ruler { ..tape, start: tape.start * factor, length: F64(length) }
}

pub fn tap(aim: Aim) {
  match @tool {
    :edge => trace_corner(aim)
    :gate => add_gate(aim)
    :pole => add_obstacle(aim, :pole, 2 * foot)
    :drain => add_obstacle(aim, :drain, 3 * foot)
    else => {}
  }
}

// A click on the first corner closes the edge, and so does a second click on the last.
fn trace_corner(aim: Aim) {
  if [@traced.first(), @traced.last()].any(end => end is some(it) and aim.is_on(it.vec())) {
    finish_tracing()
  } else {
    @unclosed.set(@traced + [aim.in_line_with(@traced)])
  }
}

pub fn untrace_corner() { @unclosed.change(corners => _ = corners.pop()) }

pub fn forget_tracing() { @unclosed.set([]) }

pub fn finish_tracing() {
  if @traced.size < 3 { return }
  corners = copy @traced
  forget_tracing()
  document.select(none)
  document.change(plan => plan.corners = corners)
  choose(if document.plan.gates.is_empty() { :gate } else { :select })
}

// A second click in one place selects what the first put there, and doesn't hide another under it.
fn add_gate(aim: Aim) {
  if document.plan.corners.is_empty() { return toasts.show("Trace the lot's edge first.") }
  gate = Gate { near: aim.on_edge(document.plan) }
  outline = document.plan.outline()
  existing =
    document.plan.gates.find_where(it => it.middle(outline).distance_to(gate.near) <= it.width / 2)
  if existing is none { document.change(plan => plan.gates.push(gate)) }
  document.select(:gate(existing else (document.plan.gates.size - 1)))
}

fn add_obstacle(aim: Aim, kind: ObstacleKind, size: Extent) {
  obstacle = Obstacle { kind, center: aim.on_grid(), width: size, depth: size }
  if not document.plan.obstacles.has(obstacle) {
    document.change(plan => plan.obstacles.push(obstacle))
  }

  if document.plan.obstacles.find(obstacle) is some(i) { document.select(:obstacle(i)) }
}

// Escape takes back one thing at a time.
pub fn escape() {
  if document.is_holding {
    document.let_go()
  } else if @tool != :select {
    if @tool == :edge { forget_tracing() }
    choose(:select)
  } else {
    document.select(none)
  }
}
