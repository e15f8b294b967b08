import test_tabs { BrowserTab, css, open_blank_tab }
import ./flight { Flight }
import ./model { from_delhi, worked }

with test_tabs

fn open_phone() -> BrowserTab {
  tab = open_blank_tab()
  tab.add_touch_screen()
  tab.resize(360, 740)
  tab.visit("/")
  tab
}

test "both screens fit a phone" {
  tab = open_phone()
  expect not tab.overflows_horizontally(css("html"))
  tab.tap("Aircraft table")
  expect not tab.overflows_horizontally(css("html"))
}

test "all three tabs show whole on the smallest phone" {
  tab = open_phone()
  tab.resize(320, 640)
  expect not tab.overflows_horizontally(css("[role=tablist]"))
  expect not tab.overflows_horizontally(css("html"))
}

test "on a phone, the answer stays in view while the form is used" {
  tab = open_phone()
  tab.scroll_by(css("html"), 0.0, 400.0)
  tab.type("Wind on the way out", "40")
  seats = worked(Flight { ..from_delhi, tailwind: 40 }).passengers
  expect tab.texts(css(".effect span"))[0].starts_with("DEL → TRV {seats} seats")
  expect 0.0 <= tab.bounding_box(css(".effect")).y < 200.0
}

test "a tap edits a figure" {
  tab = open_phone()
  tab.tap("Aircraft table")
  tab.tap(css("[data-figure=seats]"))
  tab.type(css(".grids input"), "150")
  tab.press("enter")
  expect tab.texts(css("[data-figure=seats]")) == ["150"]
}
