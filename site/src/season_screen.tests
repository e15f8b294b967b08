// The whole screen, at its largest and on a phone.
import test_tabs { css }
import ./test_helpers/entering { add_line }
import ./test_helpers/on_screen { has_figures, reasons, sales }
import ./test_helpers/opening { open_five_days, open_phone, open_season, reload_season }
import ./test_helpers/sample_days { many_days }

with test_tabs

test "2,000 days are charted, saved and downloaded, and one more gives no figures" {
  set_time_limit(3m)
  tab = open_season()
  tab.paste("Days", many_days(2000))
  reload_season(tab)
  expect tab.texts(css(".day-count"))[0] == "2,000" and sales(tab, "DEL → TRV").size == 13
  expect tab.count(css(".daily .day")) == 4000 and not tab.overflows_horizontally(css("html"))
  tab.click("Download")
  expect tab.downloads()[0].text().lines().size == 2001
  add_line(tab, "2030-01-01 30 30 0")
  expect reasons(tab) == ["There are 2,001 days, but the most is 2,000."] and not has_figures(tab)
}

test "the last of 2,000 wrong lines has its warning too" {
  set_time_limit(2m)
  tab = open_season()
  tab.paste("Days", many_days(2000).replace("\t", ","))
  expect reasons(tab)[0].starts_with("Line 1 needs")
  tab.scroll_by(css(".no-figures ul"), 0.0, 1_000_000.0)
  expect reasons(tab).any(reason => reason.starts_with("Line 2000 needs"))
}

test "Season fits a small phone, and shows a whole summer's chart there" {
  set_time_limit(2m)
  tab = open_phone(width: 320, height: 640, screen: "Season")
  expect not tab.overflows_horizontally(css("html"))
  tab.tap("Try an invented summer")
  expect has_figures(tab) and not tab.overflows_horizontally(css("html"))
  expect not tab.overflows_horizontally(css(".daily[data-direction='DEL → TRV'] .runs"))
  add_line(tab, "2026-07-01 40 30 {"x".repeat(200)}")
  tab.type("To", "Mumbai")
  expect reasons(tab).size == 2 and not tab.overflows_horizontally(css("html"))
  expect not tab.overflows_horizontally(css(".no-figures ul"))
}

test "on a phone, Thiruvananthapuram takes one line of a day's card, as Delhi does" {
  tab = open_five_days()
  tab.resize(each(320, 390), 800)
  cells = tab.bounding_boxes(css(".each-day tbody tr:first-child td"))
  expect cells[1].y < cells[2].y and cells[1].height == cells[2].height
  expect not tab.overflows_horizontally(css(".each-day table"))
  expect not tab.overflows_horizontally(css("html"))
}

test "on a tablet, no column of either table is cut off" {
  tab = open_season()
  tab.resize(each(700, 770, 1100), 900)
  tab.click("Try an invented summer")
  add_line(tab, "2026-03-31 45.75 32.25 -100")
  for panel in [".selling", ".each-day"] {
    (outer, table) = (tab.bounding_box(css(panel)), tab.bounding_box(css("{panel} table")))
    expect table.x + table.width <= outer.x + outer.width - 10.0
  }
}

test "on a phone, the distance stays put while typing it takes the figures away and back" {
  tab = open_season()
  tab.resize(360, 740)
  tab.click("Try an invented summer")
  tab.click("Distance")
  tab.press("ctrl+a")
  place = tab.bounding_box("Distance").y
  for key in ["3", "0", "0", "0"] {
    tab.press(key)

    // The page scrolls in whole pixels.
    expect (tab.bounding_box("Distance").y - place).abs() < 1.0
  }

  expect has_figures(tab)
}
