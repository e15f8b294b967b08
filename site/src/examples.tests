import test_tabs { open_tab, wait }
import ./test_helpers/on_screen { seats, verdicts, warnings }

with test_tabs

test "each example shows what its name says" {
  tab = open_tab("/")
  tab.click("Island diversion")
  expect verdicts(tab)[0] == "Limited by landing weight"
  tab.click("Full tanks")
  expect verdicts(tab)[0] == "Limited by tank capacity"
  tab.click("Off the table")
  expect warnings(tab) == ["Elevation of Leh is 3,256 m, but the table covers 0 to 2,000 m."]
  tab.click("Delhi heat")
  expect seats(tab)[0] == "155 of 180 seats"
  expect not tab.is_visible("Bring it back")
}

test "a typed route can be brought back, even after two examples" {
  tab = open_tab("/")
  tab.type("Distance", "1234")
  tab.click("Full tanks")
  tab.click("Off the table")
  tab.click("Bring it back")
  expect (tab.value("Distance"), tab.value("To")) == ("1234", "trivandrum")
}

test "a typed route can still be brought back once the notice has gone" {
  tab = open_tab("/")
  tab.type("Distance", "1234")
  tab.click("Full tanks")
  wait(1m)
  tab.click("Undo on the route")
  expect (tab.value("Distance"), tab.value("To")) == ("1234", "trivandrum")
}
