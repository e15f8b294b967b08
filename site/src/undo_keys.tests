// Ctrl+Z is the Undo of the part that she's working in, and changes nothing else.
import test_tabs { BrowserTab, css, open_tab }
import ./reading { effect }
import ./seasons { headings, open_five_days, reasons, reload_season, sales }
import ./summers { five_days }

with test_tabs

fn delete_days_and_undo(tab: BrowserTab) {
  tab.press_in("Days", "ctrl+a")
  tab.press("delete")
  expect tab.value("Days") == ""
  tab.press("ctrl+z")
  expect tab.value("Days") == five_days
}

test "deleted days come back with their own airports" {
  tab = open_five_days()
  tab.click("Turn round")
  delete_days_and_undo(tab)
  for _ in 0..2 {
    expect headings(tab)[1] == "Delhi, °C"
    expect sales(tab, "DEL → TRV")[0].starts_with("144 seats and 74 kg")
    expect sales(tab, "TRV → DEL")[0].starts_with("158 seats and 24 kg")
    reload_season(tab)
  }
}

test "deleted days that were for another route still are" {
  tab = open_five_days()
  tab.type("To", "Mumbai")
  delete_days_and_undo(tab)
  expect reasons(tab) == ["These days are for Delhi and Thiruvananthapuram."]
  expect sales(tab, "DEL → BOM") == []
  tab.press("ctrl+shift+z")
  expect tab.value("Days") == ""
}

test "in the aircraft table, Ctrl+Z takes back the weight and leaves the distance" {
  (tab, weight) = (open_tab("/"), css("[data-figure=empty]"))
  tab.resize(900, 700)
  tab.type("Distance", "2500")
  tab.click("Aircraft table")
  tab.click(weight)
  for key in ["4", "2", "0", "0", "0", "enter"] { tab.press(key) }
  expect effect(tab)[0] == "DEL → TRV 135 seats, 86 kg of cargo"
  for _ in 0..2 {
    tab.press("ctrl+z")
    expect tab.texts(weight) == ["41,000"] and tab.value("Distance") == "2500"
    expect effect(tab)[0] == "DEL → TRV 146 seats, 41 kg of cargo"
  }

  tab.press("ctrl+y")
  expect tab.texts(weight) == ["42,000"]
}

test "the list and the route each take back their own change, whichever was made last" {
  tab = open_tab("/")
  tab.type("Distance", "2500")
  tab.click("Season")
  tab.click("Try an invented summer")
  tab.click("Days")
  tab.press("ctrl+z")
  expect (tab.value("Days"), tab.value("Distance")) == ("", "2500")
  tab.type("Days", "2026-05-01 40 32 0")
  tab.click("Distance")
  tab.press("ctrl+z")
  expect (tab.value("Days"), tab.value("Distance")) == ("2026-05-01 40 32 0", "2230")
}
