// The days are saved, and none is lost to a slip, an Undo or another tab.
import json
import test_tabs { css }
import ./route { Route }
import ./test_helpers/entering { add_line, set_figure }
import ./test_helpers/on_screen { headings, notices }
import ./test_helpers/opening { open_season, open_ten_days, reload_season }
import ./test_helpers/sample_days { ten_days }
import ./test_helpers/saves { News, save_in_another_tab }

with test_tabs

const season_notice = "Your saved season couldn't be read, so it's empty."

fn theirs() -> Text {
  json.encode(no_season.with_list("2026-04-01 38 33 0", Route.between(:jaipur, :kochi, 0)))
}

test "the list starts empty and explained, and its headings follow the route until it has days" {
  tab = open_season()
  expect tab.value("Days") == "" and tab.is_visible(css(".explanation")) and tab.is_disabled("Undo")
  tab.type("To", "Kochi")
  kochi: List<Text> = ["Date", "Delhi, °C", "Kochi, °C", "Tailwind DEL → COK, km/h"]
  expect headings(tab) == kochi
  tab.paste("Days", ten_days)
  tab.type("To", "Mumbai")
  tab.click("Turn round")
  reload_season(tab)
  expect tab.value("Days") == ten_days and headings(tab) == kochi
  expect not tab.is_visible(css(".explanation"))
}

test "a paste is one step, and so is a line of keys, and clearing the list" {
  tab = open_ten_days()
  for key in ["enter", "2", "tab", "4", "enter", "7", "ctrl+a", "backspace"] { tab.press(key) }
  for earlier in ["{ten_days}\n2\t4\n7", "{ten_days}\n2\t4", ten_days, ""] {
    tab.click("Undo")
    expect tab.value("Days") == earlier
  }

  expect tab.is_disabled("Undo") and tab.is_disabled("Undo on the route")
  tab.click("Redo")
  expect tab.value("Days") == ten_days
  tab.press_in("Days", "2")
  expect tab.is_disabled("Redo")
}

test "days that Undo brings back have their own airports" {
  tab = open_ten_days()
  tab.type("Days", "")
  tab.type("To", "Mumbai")
  expect headings(tab)[2] == "Mumbai, °C"
  tab.click("Undo")
  expect headings(tab)[2] == "Thiruvananthapuram, °C" and tab.value("To") == "mumbai"
}

test "two tabs that each add a day keep both" {
  (first, second) = (open_ten_days(), open_season())
  add_line(second, "2026-05-07 40 32 0")
  add_line(first, "2026-05-08 41 32 0")
  expect second.value("Days") == "{ten_days}\n2026-05-07 40 32 0\n2026-05-08 41 32 0"
}

test "neither Undo nor a key erases days that another tab has saved" {
  set_time_limit(2m)
  (tab, news) = (open_ten_days(), each(News.heard, :while_asleep, :after_failed_save))
  save_in_another_tab(tab, :season, theirs(), news, () => add_line(tab, "2026-05-07 40 32 0"))
  if each(true, false) and news != :heard {
    tab.press_in("Days", "2")
  } else if tab.is_enabled("Undo") {
    tab.click("Undo")
  }

  expect tab.stored(:local, season_key) == theirs()
  if news != :after_failed_save { expect tab.value("Days") == "2026-04-01 38 33 0" }
}

test "days that another tab has saved unseen aren't moved to this route's airports" {
  tab = open_ten_days()
  tab.type("To", "Mumbai")
  tab.store(:local, season_key, theirs(), is_heard: false)
  tab.click("Use them for this route")
  expect tab.stored(:local, season_key) == theirs()
  expect tab.is_visible("These days are for Jaipur and Kochi.")
}

test "a damaged season is empty, and has a notice on all three screens" {
  set_time_limit(2m)
  tab = open_ten_days()
  set_figure(tab, :bags, "25")
  expect notices(tab) == []
  tab.store(:local, season_key, each("[1, 2", "", "null", "\{}", theirs().replace("kochi", "oz")))
  tab.reload()
  for screen in ["Route study", "Season", "Aircraft table"] {
    tab.click(screen)
    expect notices(tab) == [season_notice]
    if screen == "Season" { expect tab.value("Days") == "" }
  }

  expect tab.texts(css("[data-figure=bags]")) == ["25"]
}

test "the season's notice lasts until she carries on or puts days in" {
  set_time_limit(2m)
  tab = open_season()
  tab.store(:local, season_key, "[1, 2")
  reload_season(tab)
  tab.type("To", "Mumbai")
  reload_season(tab)
  expect notices(tab) == [season_notice]
  if each(true, false) { tab.click("Carry on") } else { tab.paste("Days", ten_days) }
  expect notices(tab) == [] and notices(open_season()) == []
}

test "carrying on doesn't erase a season that another tab has saved meanwhile" {
  tab = open_season()
  tab.store(:local, season_key, "[1, 2")
  tab.reload()
  tab.store(:local, season_key, theirs(), is_heard: false)
  tab.click("Carry on")
  expect tab.stored(:local, season_key) == theirs() and notices(tab) == []
}

test "Season shows the other notices too" {
  tab = open_season()
  expect not tab.is_visible("Using your edited aircraft table")
  for key in ["aircraft", "route"] { tab.store(:local, key, "[1, 2") }
  reload_season(tab)
  expect notices(tab).size == 2 and not notices(tab).has(season_notice)
  set_figure(tab, :bags, "25")
  tab.click("Season")
  expect tab.is_visible("Using your edited aircraft table")
}
