// The board, with a pane of details beside it, or below it on a phone.
import extra/panes { Pane, Panes }
import ./board { Board }
import ./summary { Totals }

const side_by_side = [
  Pane { label: "Board", least: 320 },
  Pane { label: "Details", size: 372, least: 350, most: 640 },
]

const stacked = [
  Pane { label: "Board", least: 200 },
  Pane { label: "Details", size: 250, least: 90 },
]

pub view Workspace(children: view()) {
  var is_narrow = is_window_narrow()

  task follow_window {
    loop {
      await Window.wait_for(["resize"])
      @is_narrow = is_window_narrow()
    }
  }

  <Panes
    key={@is_narrow}
    panes={if @is_narrow { stacked } else { side_by_side }}
    is_stacked={@is_narrow}
  >
    view pane(index) {
      if index == 0 {
        <div class="board-frame"><Board/></div>
      } else {
        <aside class="details">
          <Totals/>
          children()
        </aside>
      }
    }
  </Panes>
}

fn is_window_narrow() -> Bool { Window.size().0 <= 760 }
