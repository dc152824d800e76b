import icons
import extra/panes { Pane, Panes }
import widgets/shortcuts
import widgets/toasts
import widgets/tooltips
import ./state/commands
import ./state/document
import ./state/tools
import ./views/board { Board }
import ./views/controls { IconButton }
import ./views/inspector { Inspector }
import ./views/summary { Checks, Losses, Totals }

const side_by_side = [
  Pane { label: "Board", least: 320 },
  Pane { label: "Details", size: 372, least: 350, most: 640 },
]

const stacked = [
  Pane { label: "Board", least: 200 },
  Pane { label: "Details", size: 250, least: 90 },
]

view Page() {
  var listener = shortcuts.Listener()

  <div
    class="app"
    on.keydown={if @listener.press(event, commands.all) is some(id) { commands.run(id) }}
  >
    <header class="top-bar">
      <span class="logo" aria-hidden="true">"P"</span>
      <h1>"Striping plan"</h1>
      <span class="lot-name">{document.plan.name}</span>
      <div class="actions">
        <IconButton
          label="Undo"
          icon={icons.undo_2}
          disabled={not document.can_undo and tools.traced.is_empty()}
          on.click={commands.run(:undo)}
        />
        <IconButton
          label="Redo"
          icon={icons.redo_2}
          disabled={not document.can_redo}
          on.click={commands.run(:redo)}
        />
      </div>
    </header>
    <main><Workspace/></main>
    <toasts.ToastList/>
    <tooltips.Tooltips/>
  </div>
}

view Workspace() {
  var is_narrow = is_window_narrow()

  task follow_window {
    loop {
      await Window.wait_for(["resize"])
      @is_narrow = is_window_narrow()
    }
  }

  <Panes
    key={@is_narrow}
    panes={if @is_narrow { stacked } else { side_by_side }}
    is_stacked={@is_narrow}
  >
    view pane(index) {
      if index == 0 { <div class="board-frame"><Board/></div> } else { <Details/> }
    }
  </Panes>
}

fn is_window_narrow() -> Bool { Window.size().0 <= 760 }

view Details() {
  <aside class="details">
    <Totals/>
    <Inspector/>
    <Checks/>
    <Losses/>
  </aside>
}
