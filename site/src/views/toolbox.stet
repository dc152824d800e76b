// The tool buttons, and a line that says how to use the chosen one.
import icons { Icon }
import ../state/crosshair
import ../state/tools { Tool }

table icon_of(tool: Tool) -> icons.Drawing {
  :select    => icons.mouse_pointer_2
  :edge      => icons.pentagon
  :gate      => icons.log_in
  :pole      => icons.lightbulb
  :drain     => icons.droplets
  :island    => icons.trees
  :building  => icons.store
  :aisle     => icons.arrow_big_right_dash
  :hatching  => icons.construction
  :fire_lane => icons.flame
  :tape      => icons.ruler
}

table hint_for(tool: Tool) -> Str {
  :select    => "Drag an aisle to move it, or a row to slide it. Click a stall for a test drive."
  :edge      => "Click each corner of the lot in turn, and then the first one again."
  :gate      => "Click the edge where cars come in or go out."
  :pole      => "Click where a light pole stands."
  :drain     => "Click where a drain lies."
  :island    => "Drag from corner to corner of an island."
  :building  => "Drag from corner to corner of a building."
  :aisle     => "Drag the way that cars will drive, from a gate or another aisle."
  :hatching  => "Drag from corner to corner of a walkway or a loading zone."
  :fire_lane => "Drag from corner to corner of a fire lane."
  :tape      => "Drag between two places to measure the distance."
}

pub view Toolbox() {
  <div class="floating tools" role="group" aria-label="Tools">
    for tool in Tool.all {
      <button
        class="plain"
        aria-pressed={tools.tool == tool}
        aria-keyshortcuts={tool.shortcut}
        on.click={tools.choose(tool)}
      >
        <Icon name={icon_of(tool)}/>
        {tool.label}
      </button>
    }
  </div>
  <p class="floating hint">
    <span role="status">
      {hint_for(tools.tool)}
      if crosshair.is_shown {
        " The arrows move the crosshair, faster with Shift. Enter clicks, and Space begins or ends a drag."
      }
    </span>
    if tools.traced.size >= 3 {
      <button class="small primary" on.click={tools.finish_tracing()}>"Close the edge"</button>
    }
  </p>
}
