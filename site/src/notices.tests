import test_tabs { BrowserTab, css, open_tab }
import ./editing { seats_out, set_figure }

with test_tabs

const table_notice = "Your saved aircraft table couldn't be read, so this is the original."
const route_notice = "Your saved route couldn't be read, so this is the starting one."

fn notices(tab: BrowserTab) -> List<Text> { tab.texts(css(".unread p")) }

test "a damaged table has a notice on both screens, until she carries on" {
  tab = open_tab("/")
  expect notices(tab) == []
  set_figure(tab, :bags, "25")
  saved = tab.stored(:local, "aircraft") else panic("the table wasn't saved")
  tab.store(:local, "aircraft", saved[..saved.size - 9])
  tab.reload()
  expect seats_out(tab) == "155" and notices(tab) == [table_notice]
  tab.click("Aircraft table")
  expect notices(tab) == [table_notice]
  tab.type("Wind on the way out", "-30")
  tab.reload()
  expect notices(tab) == [table_notice]
  tab.click("Carry on")
  expect notices(tab) == []
  tab.reload()
  expect notices(tab) == []
}

test "changing the table ends its notice, and leaves the route's" {
  tab = open_tab("/")
  for key in ["aircraft", "route"] { tab.store(:local, key, "[1, 2") }
  tab.reload()
  expect notices(tab) == [table_notice, route_notice]
  set_figure(tab, :bags, "30")
  expect seats_out(tab) == "140" and notices(tab) == [route_notice]
}
