// What the route, the table and the season have in common, and how they keep apart.
import test_tabs { css, open_tab }
import ./test_helpers/entering { set_figure, set_share }
import ./test_helpers/on_screen { effect, notices, sales }
import ./test_helpers/opening { open_five_days }
import ./test_helpers/saves { Part }

with test_tabs

test "a key after the route's Undo holds Redo back, until the key is taken out again" {
  tab = open_tab("/")
  tab.resize(390, 800)
  tab.type("Distance", "2500")
  tab.click("Undo on the route")
  tab.press_in("Distance", "end")
  tab.press("5")
  expect tab.value("Distance") == "22305" and tab.is_disabled("Redo on the route")
  tab.press("ctrl+y")
  expect tab.value("Distance") == "22305"
  tab.press("backspace")
  expect tab.value("Distance") == "2230" and tab.is_disabled("Undo on the route")
  tab.click("Redo on the route")
  expect tab.value("Distance") == "2500"
  expect effect(tab)[0] == "DEL → TRV 146 seats, 41 kg of cargo"
}

test "so does a key after the season's Undo" {
  tab = open_five_days()
  set_share(tab, "80")
  tab.click("Undo")
  tab.press_in("Share of days", "end")
  tab.press("5")
  expect tab.value("Share of days") == "855" and tab.is_disabled("Redo")
  tab.press("ctrl+y")
  expect tab.value("Share of days") == "855"
  tab.press("backspace")
  tab.press("ctrl+y")
  expect tab.value("Share of days") == "80"
  expect sales(tab, "DEL → TRV")[0].starts_with("155 seats and 7 kg")
}

test "another tab's change ends the Undo of that part alone" {
  tab = open_five_days()
  tab.type("Distance", "2500")
  set_figure(tab, :bags, "25")
  set_figure(open_tab("/"), :seats, "170")
  expect tab.is_disabled("Undo")
  tab.click("Season")
  expect tab.is_enabled("Undo")
  tab.click("Undo on the route")
  expect tab.value("Distance") == "2230"
  expect sales(tab, "DEL → TRV")[0].starts_with("137 seats and 54 kg")
  expect sales(tab, "TRV → DEL")[0].starts_with("150 seats and 34 kg")
}

test "three damaged saves have three notices, each of which ends by itself" {
  tab = open_tab("/")
  for part in Part.all { tab.store(:local, part.name, "[1, 2") }
  tab.reload()
  table_notice = "Your saved aircraft table couldn't be read, so this is the original."
  route_notice = "Your saved route couldn't be read, so this is the starting one."
  season_notice = "Your saved season couldn't be read, so it's empty."
  expect notices(tab) == [table_notice, route_notice, season_notice]
  tab.click(css(".unread[data-save=route] button", text: "Carry on"))
  expect notices(tab) == [table_notice, season_notice]
  tab.click("Season")
  set_share(tab, "90")
  expect notices(tab) == [table_notice]
  tab.reload()
  expect notices(tab) == [table_notice]
}
