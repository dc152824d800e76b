import test_tabs { BrowserTab, css }
import ../driver { open_plan, path_of, stall_count, tap }
import ../rules/plan { Plan }
import ../rules/sketch { drive_through }

with test_tabs

fn tab_to_the_board(plan: Plan) -> BrowserTab {
  tab = open_plan(plan)
  tab.focus("Select")
  tab.press("shift+tab")
  tab
}

// Presses each key in turn. "left*3" is three presses.
fn keys(tab: BrowserTab, presses: Str) {
  for word in presses.words() {
    (key, times) = word.cut('*')
    for _ in 0..(times?.to_int() else 1) { tab.press(key) }
  }
}

test "a stall can be made accessible with no mouse" {
  tab = tab_to_the_board(drive_through())
  keys(tab, "shift+up*2 left enter")
  expect tab.texts(css("#inspector h2")) == ["Stall 1A-5"]
  tab.press_in("Van", "enter")
  expect tab.texts(css("#accessible-count dd")) == ["1 1 required"]
}

test "a lot can be traced, filled and measured with no mouse" {
  tab = tab_to_the_board(Plan {})
  keys(tab, "e enter shift+right*9 enter shift+down*6 enter shift+left*9 enter enter")
  expect path_of(tab, ".asphalt") == "M150 100L240 100L240 160L150 160Z"
  keys(tab, "shift+up*3 enter a space shift+right*9 space g enter")
  expect stall_count(tab) == "20"
  keys(tab, "p shift+up*2 left*4 enter")
  expect stall_count(tab) == "19"
  keys(tab, "v space left*5 enter")
  expect stall_count(tab) == "18"
  keys(tab, "t space shift+left*3 shift+down*4 space left")
  expect tab.texts(css(".length")) == ["50'"]
}

test "Escape, or leaving the board, puts back what the crosshair holds" {
  tab = tab_to_the_board(drive_through())
  keys(tab, "space shift+down")
  expect stall_count(tab) != "20"
  keys(tab, each("escape", "tab shift+tab"))
  keys(tab, "shift+down enter")
  expect stall_count(tab) == "20" and tab.is_disabled("Undo")
}

test "the view follows the crosshair, and a click gives the arrows back to the selection" {
  tab = tab_to_the_board(drive_through())
  keys(tab, "shift+right*12 + +")
  expect tab.bounding_box(css(".crosshair")).overlaps(tab.bounding_box(css("#board")))
  keys(tab, "0")
  tap(tab, 45.0, 25.0)
  keys(tab, "down")
  expect (tab.count(css(".crosshair")), path_of(tab, ".aisle")) == (0, "M0 19L90 19L90 43L0 43Z")
}

test "an area can be drawn, moved and deleted with no mouse" {
  tab = tab_to_the_board(drive_through())
  keys(tab, "{each("h", "f")} shift+up*2 space right*8 down*4 space")
  expect (stall_count(tab), path_of(tab, ".area")) == ("19", "M45 10L53 10L53 14L45 14Z")
  keys(tab, "v left*4 up*2 space right*5 space")
  expect (stall_count(tab), path_of(tab, ".area")) == ("18", "M50 10L58 10L58 14L50 14Z")
  keys(tab, "delete")
  expect stall_count(tab) == "20"
}
