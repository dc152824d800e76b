// What the keyboard can do.
import widgets/shortcuts { Command }
import widgets/toasts
import ../editing/snapping { Aim }
import ../rules/lengths { foot }
import ../rules/packing { Stall, StallId }
import ../rules/plan { Mark }
import ../rules/vectors { Vec }
import ./camera
import ./crosshair
import ./document
import ./tools { Tool }
import ../editing/fitting

pub type Action =
  | use(Tool)
  | undo
  | redo
  | delete
  | escape
  | fit
  | zoom_in
  | zoom_out
  | nudge(x: Int, y: Int)
  | point(x: Int, y: Int)
  | click
  | grab_or_drop

const tool_commands = Tool.all.map(tool => Command {
  id: Action.use(tool),
  label: "{tool.label} tool",
  keys: tool.shortcut,
})

pub const all: List<Command<Action>> = tool_commands + [
  Command { id: :undo, label: "Undo", keys: "mod+z" },
  Command { id: :redo, label: "Redo", keys: "mod+shift+z" },
  Command { id: :delete, label: "Delete what's selected", keys: "delete" },
  Command { id: :delete, label: "Delete, on a Mac", keys: "backspace" },
  Command { id: :escape, label: "Cancel", keys: "escape" },
  Command { id: :fit, label: "Show the whole lot", keys: "0" },
  Command { id: :zoom_in, label: "Zoom in", keys: "plus" },
  Command { id: :zoom_out, label: "Zoom out", keys: "-" },
]

// Only the board hears these, since tabs, menus and the divider need the arrows too.
pub const nudges: List<Command<Action>> = [
  Command { id: :nudge(-1, 0), label: "Move a foot left", keys: "left" },
  Command { id: :nudge(1, 0), label: "Move a foot right", keys: "right" },
  Command { id: :nudge(0, -1), label: "Move a foot up", keys: "up" },
  Command { id: :nudge(0, 1), label: "Move a foot down", keys: "down" },
]

// These take the place of the nudges while the crosshair is showing.
pub const pointing: List<Command<Action>> = [
  Command { id: :click, label: "Click at the crosshair", keys: "enter" },
  Command { id: :grab_or_drop, label: "Begin or end a drag", keys: "space" },
]
  + [("left", -1, 0), ("right", 1, 0), ("up", 0, -1), ("down", 0, 1)].flat_map(((way, x, y)) => [
    Command { id: Action.point(x, y), label: "Crosshair {way}", keys: "{way}" },
    Command {
      id: Action.point(10 * x, 10 * y),
      label: "Crosshair ten steps {way}",
      keys: "shift+{way}",
    },
  ])

pub fn run(action: Action) {
  match action {
    :undo | :delete if not tools.traced.is_empty() => tools.untrace_corner()
    :use(tool) => tools.choose(tool)
    :undo => document.go_back()
    :redo => document.go_forward()
    :delete => delete_selection()
    :escape => tools.escape()
    :fit => camera.fit()
    :zoom_in => camera.zoom(1.5)
    :zoom_out => camera.zoom(1.0 / 1.5)
    :nudge(x, y) => nudge(Vec { x: F64(x * foot), y: F64(y * foot) })
    :point(x, y) => crosshair.move(Vec { x: F64(x), y: F64(y) })
    :click => crosshair.click()
    :grab_or_drop => crosshair.grab_or_drop()
  }

  if action == :zoom_in { crosshair.keep_in_view() }
}

pub fn fit_rows(aisle: Size) {
  before = document.survey.counted.size
  document.save(fitting.best_fit(document.saved, aisle))
  gain = document.survey.counted.size - before
  toasts.show(
    if gain > 0 { "That gained {gain.with_noun("stall")}." } else { "No better fit was found." }
  )
}

// A nudge is a short drag that snaps to nothing.
fn nudge(step: Vec) {
  if document.is_holding { return }
  piece = document.selection else return
  before = if piece is :stall(id) { document.survey.find(id)?.stall } else { none }
  document.grab(:whole(piece), Aim { place: step * 0.0, reach: 0.0 })
  document.drag_to(Aim { place: step, reach: 0.0 })
  document.drop()

  // A drag of a row ends with its aisle selected, which the next key would move.
  document.select(if before is some(stall) { :stall(renumbered(stall)) } else { piece })
}

// A row's stalls are renumbered as it slides, so this finds the one that's nearest to the old one.
fn renumbered(stall: Stall) -> StallId {
  row = packing.pack_row(document.plan, stall.id.aisle, stall.id.side)
  row.min_by(it => (it.bay.start - stall.bay.start).abs())?.id else stall.id
}

fn delete_selection() {
  if document.is_holding { return }
  piece = document.selection else return
  if piece is :corner(_) and document.plan.corners.size <= 3 {
    return toasts.show("A lot needs at least three corners.")
  }

  document.select(none)
  match piece {
    :corner(i) => document.change(plan => _ = plan.corners.remove(i))
    :gate(i) => document.change(plan => _ = plan.gates.remove(i))
    :obstacle(i) => document.change(plan => _ = plan.obstacles.remove(i))
    :aisle(i) => document.change(plan => _ = plan.aisles.remove(i))
    :stall(id) => document.mark_stall(id, Mark { kind: :left_out })
  }
}
