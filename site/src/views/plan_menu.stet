// The plan's name, and the buttons that act on the whole of it.
import icons { Icon }
import uploads
import widgets/dialog
import widgets/shortcuts
import ../rules/example
import ../state/commands
import ../state/document
import ../state/plan_files
import ./controls { IconButton }

const every_shortcut = commands.all + commands.nudges + commands.pointing

pub view NameField(...input) {
  <input
    ...
    aria-label="Name of the lot"
    value={document.plan.name}
    on.change={if not value.is_blank() { document.change(plan => plan.name = value.trim()) }}
  />
}

pub view PlanButtons() {
  var shows_help = false

  <uploads.FileButton
    class="ghost icon"
    aria-label="Open a plan"
    data-tip="Open a plan"
    accept=".json"
    multiple={false}
    on.files={for file in value { plan_files.open(file) }}
  >
    <Icon name={icons.folder_open}/>
  </uploads.FileButton>
  <IconButton label="Download this plan" icon={icons.download} on.click={plan_files.download()}/>
  <IconButton label="Help" icon={icons.circle_question_mark} on.click={@shows_help = true}/>
  <button class="primary" on.click={plan_files.start_new_lot()}>"New lot"</button>
  if @shows_help { <Help on.close={@shows_help = false}/> }
}

view Help(on.close) {
  fn open_example() {
    on.close()
    plan_files.start(example.market())
  }

  <dialog.Dialog aria-label="Help" on.close={on.close()}>
    <h2 tabindex="-1" autofocus>"How to plan a lot"</h2>
    <ol>
      <li>"Trace the edge, and add the gates, poles, drains and islands."</li>
      <li>"Drag out aisles. They join where they cross, or where one ends on another."</li>
      <li>"Select an aisle to set its direction and angle, or a stall to make it accessible."</li>
      <li>"Drag out any fire lanes, and hatch any other ground where nobody may park."</li>
      <li>"Clear the checks, and print the crew sheet."</li>
    </ol>
    <p>
      "A stall counts only if it's wholly inside the lot, misses every obstacle, and connects to both an entrance and an exit."
    </p>
    <details>
      <summary>"Keyboard shortcuts"</summary>
      <shortcuts.Sheet commands={every_shortcut}/>
    </details>
    <footer>
      <button on.click={open_example()}>"Open the example"</button>
      <button class="primary" on.click={on.close()}>"Close"</button>
    </footer>
  </dialog.Dialog>
}
