// What the board shows on top of the paint, none of which goes to the crew.
import ../rules/areas { areas_of }
import ../rules/lengths
import ../rules/pieces { Piece }
import ../rules/roads/slivers { is_worth_a_warning }
import ../rules/roads/stops { place_of }
import ../rules/vectors { Ruler, rounded }
import ../state/camera
import ../state/crosshair
import ../state/document
import ../state/tools
import ./drawing { Tag }
import ./paths
import ../rules/shapes

// This shows the whole of each area, even where it gets no paint.
pub view Areas() {
  for area in areas_of(document.plan) {
    <path class="area" data-kind={area.block.kind} d={paths.quad(area.block.shape())}/>
  }
}

pub view LostStalls() {
  for i, it in document.survey.stalls key i {
    if it.verdict.is_loss() {
      <path class="lost" data-verdict={it.verdict} d={paths.quad(it.stall.bay.shape)}/>
      if it.verdict == :no_side_space and it.stall.side_space is some(space) {
        <path class="lost" data-verdict={it.verdict} d={paths.quad(space.shape)}/>
      }
    }
  }
}

// The stretches of aisle that traffic can't flow through.
pub view Snags() {
  live traffic = document.survey.traffic

  for i, leg in @traffic.roads.legs key i {
    passage = @traffic.passage(leg)
    if passage is :flowing | :outside { continue }
    if not is_worth_a_warning(leg, @traffic.roads, document.plan) { continue }
    ends = [place_of(document.plan, leg.from), place_of(document.plan, leg.to)]
    <path class="snag" data-passage={passage} d={paths.line(ends)}/>
  }
}

pub view Selection() {
  if document.selection is some(piece) { <Highlight piece={piece}/> }
  for i, handle in tools.handles key i {
    <circle class="handle" r="6" transform={paths.pinned(handle.at, camera.feet_per_pixel)}/>
  }
}

view Highlight(piece: Piece) {
  live plan = document.plan

  match piece {
    :corner(i) => {
      <Measured ruler={@plan.outline()[(i - 1).floor_mod(@plan.corners.size)].ruler()}/>
      <Measured ruler={@plan.outline()[i].ruler()}/>
      <circle
        class="selected"
        r="11"
        transform={paths.pinned(@plan.corners[i].vec(), camera.feet_per_pixel)}
      />
    }
    :gate(i) => if @plan.gates[i].opening(@plan.outline()) is some(opening) {
      <path class="selected" d={paths.quad(shapes.strip(opening, 4 * lengths.foot))}/>
    }
    :obstacle(i) => <path class="selected" d={paths.quad(@plan.obstacles[i].shape())}/>
    :aisle(i) => {
      <path class="selected" d={paths.quad(@plan.aisles[i].pavement(@plan.dimensions))}/>
      <Measured ruler={@plan.aisles[i].ruler()}/>
    }
    :stall(id) => if document.survey.find(id) is some(found) {
      <path class="selected" d={paths.quad(found.stall.bay.shape)}/>
    }
  }
}

pub view Tracing() {
  live corners = tools.traced + if tools.next_corner is some(next) { [next] } else { [] }

  if tools.measured is some(tape) { <Measured ruler={tape}/> }
  for i, corner in @corners key i {
    if i > 0 and @corners[i - 1] != corner {
      <Measured ruler={Ruler(@corners[i - 1].vec(), corner.vec())}/>
    }
    <circle class="traced" r="5" transform={paths.pinned(corner.vec(), camera.feet_per_pixel)}/>
  }
}

pub view Crosshair() {
  if not crosshair.is_shown { return }
  <path
    class="crosshair"
    d="M-14 -2H-4V2H-14ZM4 -2H14V2H4ZM-2 -14H2V-4H-2ZM-2 4H2V14H-2Z"
    transform={paths.pinned(crosshair.aim.place, camera.feet_per_pixel)}
  />
}

// A line with its length on it. That's off center, to leave room for a handle in the middle.
view Measured(ruler: Ruler) {
  <path class="measured" d={paths.line([ruler.start, ruler.at(ruler.length)])}/>
  <Tag
    class="length"
    text={lengths.show(rounded(ruler.length))}
    at={ruler.at(ruler.length * 0.3)}
    feet_per_pixel={camera.feet_per_pixel}
  />
}
