import codec
import test_tabs { BrowserTab, becomes_true, css }
import ../driver { drag, enter, open_plan, tap }
import ../rules/sketch { drive_through }

with test_tabs

const one_pixel = "R0lGODlhAQABAIAAAP///wAAACwAAAAAAQABAAACAkQBADs="

fn choose(tab: BrowserTab, contents: [u8]) {
  tab.add_file("lot.gif", "image/gif", contents)
  tab.type(css("#photo input[type=file]"), "lot.gif")
}

fn with_photo() -> BrowserTab {
  tab = open_plan(drive_through())
  choose(tab, codec.from_base64(one_pixel) else panic("it's base64"))
  tab
}

// The aisle is 90 feet long.
fn photo_feet(tab: BrowserTab) -> F64 {
  (tab.bounding_box(css("img")).width / tab.bounding_box(css(".aisle")).width * 90.0).round()
}

test "a photo is scaled by a true length, and lasts until it's removed" {
  tab = with_photo()
  expect photo_feet(tab) == 300.0
  drag(tab, (10.0, 10.0), (40.0, 50.0))
  expect tab.texts(css(".length")) == ["50'"]
  enter(tab, "True length", "20")
  expect (photo_feet(tab), tab.texts(css(".length"))) == (120.0, ["20'"])
  tab.reload()
  expect becomes_true(2s, () => photo_feet(tab) == 120.0)
  tab.click("Remove the photo")
  tab.click("Remove")
  expect tab.count(css("img")) == 0 and tab.stored_file("photo") is none
}

test "a file that isn't a picture is turned away" {
  tab = open_plan(drive_through())
  choose(tab, "not a picture")
  expect becomes_true(
    2s,
    () => tab.is_visible("That file isn't a picture that this browser can show."),
  )
  expect tab.is_visible("Choose a photo")
}

test "a photo isn't removed without a yes" {
  tab = with_photo()
  tab.click("Remove the photo")
  expect tab.stored_file("photo") is not none
  tab.click("Cancel")
  expect tab.count(css("img")) == 1
}

test "a second tab follows the photo, so it can't replace one unseen" {
  other = open_plan(drive_through())
  tab = with_photo()
  expect becomes_true(2s, () => other.is_visible("Remove the photo"))
  tab.click("Remove the photo")
  tab.click("Remove")
  expect becomes_true(2s, () => other.is_visible("Choose a photo"))
}

test "the plan, a half-traced edge and the photo's scale are all saved where a crash spares them" {
  tab = with_photo()
  enter(tab, "Name of the lot", "North lot")
  tab.click("Edge")
  tap(tab, 10.0, 10.0)
  expect ["plan", "unclosed-edge", "photo-width"].filter(key => tab.stored(:unsent, key) is none)
    == []
}

test "a photo keeps the scale that an older version saved" {
  tab = with_photo()
  tab.store(:unsent, "photo-width", none)
  tab.store(:local, "photo-width", "120.0")
  tab.reload()
  expect becomes_true(2s, () => photo_feet(tab) == 120.0)
}
