import json
import test_tabs { BrowserTab, TabStorageArea, css, open_blank_tab, open_tab }
import ../driver { checks, enter, open_plan, stall_count }
import ../rules/sketch { drive_through }

with test_tabs

fn open_file(tab: BrowserTab, contents: [u8]) {
  tab.add_file("lot.json", "application/json", contents)
  tab.type(css("header input[type=file]"), "lot.json")
}

test "a plan that's downloaded opens again as it was" {
  tab = open_tab("/")
  enter(tab, "Name of the lot", " North lot ")
  totals = tab.texts(css(".totals dd"))
  tab.click("Download this plan")
  tab.click("New lot")
  tab.click("Replace")
  expect checks(tab) == ["The lot has no edge yet"]
    and tab.attribute("Edge", "aria-pressed") == "true"
  expect tab.downloads()[0].name == "North lot.json"
  open_file(tab, tab.downloads()[0].body)
  expect tab.texts(css(".totals dd")) == totals and tab.value("Name of the lot") == "North lot"
}

test "a plan isn't replaced without a yes, and Undo brings it back" {
  tab = open_plan(drive_through())
  tab.click("New lot")
  tab.click("Cancel")
  expect stall_count(tab) == "20"
  tab.click("Help")
  tab.click("Open the example")
  tab.click("Replace")
  expect stall_count(tab) == "106"
  tab.click("Undo")
  expect stall_count(tab) == "20"
}

test "a file that isn't a plan, or has a corner off the board, changes nothing" {
  tab = open_plan(drive_through())
  open_file(
    tab,
    each("stalls", `{"name":"x"}`, `{"striping_plan":{"corners":[{"x":999999,"y":0}]}}`),
  )
  expect tab.is_visible("That file isn't a striping plan.") and stall_count(tab) == "20"
}

test "a blank name is refused, and typing one sets off no shortcuts" {
  tab = open_plan(drive_through())
  enter(tab, "Name of the lot", "a garage")
  enter(tab, "Name of the lot", " ")
  expect tab.value("Name of the lot") == "a garage"
    and tab.attribute("Select", "aria-pressed") == "true"
}

test "a saved plan that can't be read is reported" {
  tab = open_tab("/")
  tab.store(each(TabStorageArea.unsent, TabStorageArea.local), "plan", "damaged")
  tab.reload()
  expect tab.is_visible("Your saved plan couldn't be read, so this is the example.")
}

test "a new lot opens on the board, and keeps the dimension table" {
  tab = open_plan(drive_through())
  tab.click("Dimensions")
  enter(tab, "90° stall width", "8.5")
  tab.click("Crew sheet")
  tab.click("New lot")
  tab.click("Replace")
  expect checks(tab) == ["The lot has no edge yet"]
  tab.click("Dimensions")
  expect tab.value("90° stall width") == `8' 6"`
}

test "a plan that an older version saved is opened, and gives way to later changes" {
  tab = open_blank_tab()
  tab.store(:local, "plan", json.encode(drive_through()))
  tab.visit("/")
  enter(tab, "Name of the lot", "North lot")
  tab.reload()
  expect (stall_count(tab), tab.value("Name of the lot")) == ("20", "North lot")
}
