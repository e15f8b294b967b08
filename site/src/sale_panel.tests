// What Season says to sell, or why it has no figures.
import json
import test_tabs { BrowserTab, css }
import ./sheet { Sheet, sarus }
import ./test_helpers/entering { add_line, set_figure, set_share }
import ./test_helpers/on_screen { has_figures, headings, reasons, sales, seats_out, warnings }
import ./test_helpers/opening { open_five_days, open_season, open_ten_days, reload_season }
import ./test_helpers/sample_days { five_days, ten_days }

with test_tabs

const south = "DEL → TRV"
const north = "TRV → DEL"
const too_few = "Too few days can be flown"

fn has_first_figures(tab: BrowserTab) -> Bool {
  sales(tab, south) == [
    "155 seats and 7 kg of cargo 1 short day leaves 11 behind",
    "144 seats and 74 kg of cargo No short day",
    "155 seats and 43 kg of cargo No short day",
  ]
    and sales(tab, north) == [
      "180 seats and 2,376 kg of cargo 1 short day leaves 22 behind",
      "180 seats and 2,900 kg of cargo No short day",
      "158 seats and 24 kg of cargo No short day",
    ]
}

test "an empty list has no figures, and no warning" {
  tab = open_season()
  expect not has_figures(tab) and reasons(tab) == [] and tab.value("Share of days") == "85"
}

test "ten days sell by month and in all, and a reload shows the same" {
  tab = open_ten_days()
  expect tab.texts(css(".period")) == ["All days", "May", "June"]
  expect tab.texts(css(".day-count")) == ["10", "6", "4"]
  expect tab.texts(css(".without-estimate")) == ["0", "0", "0"]
  expect has_first_figures(tab)
  reload_season(tab)
  expect has_first_figures(tab)
}

test "the share sets the load, and one that's wrong gets a warning" {
  set_time_limit(2m)
  tab = open_ten_days()
  for (share, sold) in [
    ("80", "155 seats and 43 kg of cargo 1 short day leaves 11 behind"),
    ("81", "155 seats and 7 kg of cargo 1 short day leaves 11 behind"),
    ("100", "144 seats and 74 kg of cargo No short day"),
    ("50", "174 seats and 55 kg of cargo 5 short days leave 95 behind"),
  ] {
    set_share(tab, share)
    expect sales(tab, south)[0] == sold and reasons(tab) == []
  }

  for share in ["49", "101", "85.5"] {
    set_share(tab, share)
    expect reasons(tab) == ["The share of days needs a whole number from 50 to 100."]
    expect not has_figures(tab) and tab.attribute("Share of days", "aria-invalid") == "true"
  }
}

test "the share is saved, and each one that's entered is a step of Undo" {
  tab = open_ten_days()
  for share in ["70", "100"] {
    set_share(tab, share)
    tab.press("enter")
  }

  tab.click("Undo")
  reload_season(tab)
  expect tab.value("Share of days") == "70" and tab.value("Days") == ten_days
}

test "a day with no estimate stays in the count" {
  tab = open_ten_days()
  add_line(tab, "2026-05-06 51 32 -40")
  expect tab.texts(css(".day-count")) == ["11", "7", "4"]
  expect tab.texts(css(".without-estimate")) == ["1", "1", "0"]
  expect sales(tab, south)[0] == "144 seats and 74 kg of cargo No short day"
  expect sales(tab, north)[0] == "158 seats and 24 kg of cargo No short day"
  set_share(tab, "100")
  expect sales(tab, south) == [too_few, too_few, "155 seats and 43 kg of cargo No short day"]
  expect sales(tab, north) == [too_few, too_few, "158 seats and 24 kg of cargo No short day"]
}

test "a day that can't be flown stays in the count, and leaves everyone" {
  tab = open_ten_days()
  tab.type("Distance", "4,300")
  expect sales(tab, south)[..2]
    == ["15 seats and 74 kg of cargo 1 short day leaves 15 behind", too_few]
  expect sales(tab, north) == [too_few, "44 seats and 55 kg of cargo No short day", too_few]
}

test "a wrong line is named, and there are no figures until it's taken out" {
  set_time_limit(2m)
  tab = open_ten_days()
  for (line, warning) in [
    ("2026-02-29 40 32 0", "Line 12: “2026-02-29” isn't a real date in the form 2026-05-14."),
    ("2026-05-02 40 32 0", "Line 12 repeats 2026-05-02, which is on line 3."),
    ("2026-05-07 40 32", "Line 12 needs a date, two temperatures and a wind, but has 3 entries."),
    (
      "2026-05-07 hot 32 0",
      "Line 12: “hot” can't be read. A temperature needs a number, such as 44 or 43.6.",
    ),
  ] {
    add_line(tab, line)
    expect reasons(tab) == [warning] and not has_figures(tab)
    for key in ["shift+home", "backspace", "backspace"] { tab.press(key) }
    expect has_first_figures(tab)
  }

  add_line(tab, "2024-02-29 30 30 0")
  expect tab.texts(css(".period")) == ["All days", "February", "May", "June"]
}

test "days with decimals sell what their planned temperatures allow, after a reload too" {
  tab = open_five_days()
  expect sales(tab, south)[0] == "144 seats and 74 kg of cargo No short day"
  expect sales(tab, north)[0] == "158 seats and 24 kg of cargo No short day"
  set_share(tab, "80")
  reload_season(tab)
  expect tab.value("Days") == five_days
  expect sales(tab, south)[0] == "155 seats and 7 kg of cargo 1 short day leaves 11 behind"
  expect sales(tab, north)[0] == "180 seats and 2,900 kg of cargo 1 short day leaves 22 behind"
}

test "three decimals in a temperature, or any in a wind, stop the figures" {
  (line, warning) = each(
    (
      "2026-05-05 43.625 32 0",
      "Line 6: “43.625” can't be read. A temperature needs a number, such as 44 or 43.6.",
    ),
    ("2026-05-05 43.6 32 -40.5", "Line 6: “-40.5” isn't a whole number."),
  )
  tab = open_five_days()
  add_line(tab, line)
  expect reasons(tab) == [warning] and not has_figures(tab)
}

test "after Turn round, each direction keeps its figures" {
  tab = open_ten_days()
  tab.click("Turn round")
  expect has_first_figures(tab) and tab.texts(css(".selling th"))[3..] == [north, south]
}

test "days for other airports give no figures, until they're used for this route" {
  set_time_limit(2m)
  tab = open_ten_days()
  tab.type("To", "Mumbai")
  for _ in 0..2 {
    expect reasons(tab) == ["These days are for Delhi and Thiruvananthapuram."]
    expect not has_figures(tab)
    reload_season(tab)
  }

  tab.type("To", "Thiruvananthapuram")
  expect has_first_figures(tab)
  tab.type("To", "Mumbai")
  tab.click("Use them for this route")
  expect sales(tab, "DEL → BOM").size == 3 and headings(tab)[2] == "Mumbai, °C"
  tab.click("Undo")
  expect not has_figures(tab) and headings(tab)[2] == "Thiruvananthapuram, °C"
}

test "the edited table counts, and the route's own weather doesn't" {
  tab = open_ten_days()
  set_figure(tab, :bags, "25")
  tab.type("Temperature at Delhi", "51")
  expect seats_out(tab) is none
  tab.click("Season")
  expect tab.is_visible("Using your edited aircraft table")
  expect sales(tab, south)[0] == "147 seats and 32 kg of cargo 1 short day leaves 10 behind"
}

test "a wrong route or table gives its own warning, and no figures" {
  tab = open_ten_days()
  tab.type("Elevation of Delhi", "2500")
  expect reasons(tab) == ["Elevation of Delhi is 2,500 m, but the table covers 0 to 2,000 m."]
  expect not has_figures(tab)
  tab.store(:local, "aircraft", json.encode(Sheet { ..sarus, reserve_minutes: 0 }))
  expect reasons(tab) == ["“Final reserve” has to be from 30 to 120 min."] and not has_figures(tab)
}

test "the route's warnings come in its fields' order, and Season leaves out the weather's" {
  tab = open_five_days()
  tab.type("Distance", "199")
  tab.type("Temperature at Delhi", "50.01")
  tab.type("Elevation of Delhi", "2,001")
  tab.type("Temperature at Thiruvananthapuram", "32.")
  due: List<Text> = [
    "Distance is 199 km, but the table covers 200 to 6,000 km.",
    "Temperature at Delhi is 50.01 °C, but the table covers 0 to 50 °C.",
    "Elevation of Delhi is 2,001 m, but the table covers 0 to 2,000 m.",
    "Temperature at Thiruvananthapuram needs a number, such as 44 or 43.6.",
  ]

  expect reasons(tab) == [due[0], due[2]]
  tab.click("Route study")
  expect warnings(tab) == due
}
