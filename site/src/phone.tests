import test_tabs { css }
import ./flight { Flight }
import ./model { from_delhi, worked }
import ./test_helpers/entering { cell_field }
import ./test_helpers/opening { open_phone }

with test_tabs

test "all three screens fit a phone" {
  tab = open_phone(width: 360, height: 740)
  expect not tab.overflows_horizontally(css("html"))
  for screen in ["Aircraft table", "Season"] {
    tab.tap(screen)
    expect not tab.overflows_horizontally(css("html"))
  }
}

test "all three tabs show whole on the smallest phone" {
  tab = open_phone(width: 360, height: 740)
  tab.resize(320, 640)
  expect not tab.overflows_horizontally(css("[role=tablist]"))
  expect not tab.overflows_horizontally(css("html"))
}

test "on a phone, the answer stays in view while the form is used" {
  tab = open_phone(width: 360, height: 740)
  tab.scroll_by(css("html"), 0.0, 400.0)
  tab.type("Wind on the way out", "40")
  seats = worked(Flight { ..from_delhi, tailwind: 40 }).passengers
  expect tab.texts(css(".effect span"))[0].starts_with("DEL → TRV {seats} seats")
  expect 0.0 <= tab.bounding_box(css(".effect")).y < 200.0
}

test "a tap edits a figure" {
  tab = open_phone(width: 360, height: 740)
  tab.tap("Aircraft table")
  tab.tap(css("[data-figure=seats]"))
  tab.type(cell_field, "150")
  tab.press("enter")
  expect tab.texts(css("[data-figure=seats]")) == ["150"]
}
