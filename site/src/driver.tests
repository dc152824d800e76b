// Helpers for page tests. Places on the board are in feet.
import json
import test_tabs { BrowserTab, css, open_blank_tab }
import ./rules/plan { Plan }

// It's stored as an older version would have, since a test can't reach `:unsent` before a visit.
pub fn open_plan(plan: Plan) -> BrowserTab {
  tab = open_blank_tab()
  tab.store(:local, "plan", json.encode(plan))
  tab.visit("/")
  tab
}

pub fn stall_count(tab: BrowserTab) -> Text { tab.texts(css("#stall-count dd"))[0] }

pub fn checks(tab: BrowserTab) -> List<Text> { tab.texts(css("#checks strong")) }

pub fn losses(tab: BrowserTab) -> List<Text> { tab.texts(css("#losses li")) }

pub fn path_of(tab: BrowserTab, selector: Str) -> Text? { tab.attribute(css(selector), "d") }

pub fn point(tab: BrowserTab, x: F64, y: F64) { tab.point_at(css("#board"), x, y) }

pub fn hold(tab: BrowserTab, x: F64, y: F64) {
  point(tab, x, y)
  tab.pointer_down()
}

pub fn tap(tab: BrowserTab, x: F64, y: F64) {
  hold(tab, x, y)
  tab.pointer_up()
}

pub fn drag(tab: BrowserTab, from: (F64, F64), to: (F64, F64)) {
  hold(tab, from.0, from.1)
  point(tab, to.0, to.1)
  tab.pointer_up()
}

pub fn enter(tab: BrowserTab, field: Str, text: Str) {
  tab.type(field, text)
  tab.press("enter")
}
