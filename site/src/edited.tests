import test_tabs { BrowserTab, open_tab }
import ./editing { seats_out, set_figure }

with test_tabs

const edited = "Using your edited aircraft table"

fn says_edited(tab: BrowserTab) -> Bool {
  tab.click("Route study")
  tab.is_visible(edited)
}

test "the route study says that the table is edited, with or without an estimate" {
  tab = open_tab("/")
  expect seats_out(tab) == "155" and not says_edited(tab)
  set_figure(tab, :bags, "25")
  expect seats_out(tab) == "147" and says_edited(tab)
  tab.type("Temperature at Delhi", "51")
  expect seats_out(tab) is none and says_edited(tab)
  tab.type("Temperature at Delhi", "44")
  set_figure(tab, :bags, "20")
  expect seats_out(tab) == "155" and not says_edited(tab)
}
