import json
import test_tabs { BrowserTab, css }
import ./route { Route }
import ./test_helpers/entering { add_line }
import ./test_helpers/on_screen { cargo, first_number, loads, reasons, seats, verdicts, warnings }
import ./test_helpers/opening { open_five_days, open_season, open_ten_days }
import ./test_helpers/sample_days { many_days }

with test_tabs

fn weather(tab: BrowserTab) -> List<Text> {
  ["Temperature at Thiruvananthapuram", "Temperature at Delhi", "Wind on the way out"].map(
    label => tab.value(label)
  )
}

fn column(tab: BrowserTab, position: Int) -> List<Text> {
  tab.texts(css(".each-day tbody td:nth-child({position})"))
}

fn grounded_dates(tab: BrowserTab, direction: Str) -> List<Text> {
  tab.texts(css("tr:has(.load[data-direction='{direction}'] .stuck) button"))
}

test "each day has its seats each way, in date order" {
  tab = open_ten_days()
  expect tab.texts(css(".each-day th"))
    == ["Date", "Delhi", "Thiruvananthapuram", "Tailwind DEL → TRV", "DEL → TRV", "TRV → DEL"]
  expect tab.texts(css(".each-day tbody tr:first-child td"))[..4]
    == ["2025-05-20", "43 °C", "32 °C", "−20 km/h"]
  expect loads(tab, "DEL → TRV").map(first_number)
    == [161, 174, 155, 144, 160, 180, 155, 180, 180, 179]
  expect loads(tab, "TRV → DEL").map(first_number)
    == [180, 180, 180, 180, 180, 180, 180, 180, 158, 180]
  expect tab.texts(css(".load[data-direction='TRV → DEL'] small"))[8] == "Limited by takeoff weight"
}

test "every day shows the loads and limits that Route study does when it's picked" {
  set_time_limit(3m)
  tab = if each(false, true) { open_five_days() } else { open_ten_days() }
  if each(false, true) { tab.click("Turn round") }
  (shown, limits) = (tab.texts(css(".load p")), tab.texts(css(".load small")))
  for i, date in tab.texts(css(".each-day td button")) {
    tab.click(date)
    (people, freight) = (seats(tab), cargo(tab))
    for way in 0..2 {
      expect shown[2 * i + way] == "{first_number(people[way])} seats, {freight[way]} kg"
      expect limits[2 * i + way] == verdicts(tab)[way]
    }

    tab.click("Season")
  }
}

test "a day that's picked after Turn round is one step of the route's Undo" {
  tab = open_ten_days()
  tab.click("Turn round")
  tab.click("2026-06-03")
  expect weather(tab) == ["44", "41", "-100"]
  expect tab.texts(css(".leg h2")) == ["TRV → DEL", "DEL → TRV"]
  expect seats(tab) == ["158 of 180 seats", "180 of 180 seats"]
  expect tab.texts(css(".cargo b")) == ["24", "39"]
  tab.click("Undo on the route")
  expect weather(tab) == ["32", "44", "40"]
}

test "a day outside the table has Route study's warning, and no estimate either way" {
  tab = open_ten_days()
  add_line(tab, "2026-05-06 51 32 -40")
  warning = "Temperature at Delhi is 51 °C, but the table covers 0 to 50 °C."
  expect tab.texts(css(".why")) == [warning]
  expect loads(tab, "DEL → TRV")[6] == "No estimate" and loads(tab, "TRV → DEL")[6] == "No estimate"
  tab.click("2026-05-06")
  expect warnings(tab) == [warning]
}

test "days show their temperatures with the decimals that were typed" {
  tab = open_five_days()
  expect column(tab, 2) == ["39.8 °C", "43.6 °C", "45.75 °C", "41.9 °C", "40.7 °C"]
  expect column(tab, 3) == ["31.9 °C", "32.0 °C", "32.6 °C", "33 °C", "43.8 °C"]
  expect loads(tab, "DEL → TRV").map(first_number) == [174, 155, 144, 160, 180]
  expect loads(tab, "TRV → DEL").map(first_number) == [180, 180, 180, 180, 158]
}

test "sorting goes by the typed figures, and not by their spelling or the planned ones" {
  tab = open_five_days()
  dates: List<Text> = ["2026-05-01", "2026-05-02", "2026-05-03", "2026-05-04", "2026-06-03"]
  tab.click(css(".each-day th button", text: "Thiruvananthapuram"))
  expect column(tab, 1) == dates
  tab.click(css(".each-day th button", text: "Thiruvananthapuram"))
  expect column(tab, 1) == dates.reversed()

  add_line(tab, "2026-07-01 43.55 30 0\n2026-07-02 9.5 30 0\n2026-07-03 -0.4 30 0")
  tab.click(css(".each-day th button", text: "Delhi"))
  expect column(tab, 2)
    == ["−0.4 °C", "9.5 °C", "39.8 °C", "40.7 °C", "41.9 °C", "43.55 °C", "43.6 °C", "45.75 °C"]
}

test "picking a day puts its decimals in the route" {
  tab = open_five_days()
  tab.click("2026-06-03")
  expect weather(tab) == ["43.8", "40.7", "100"]
  expect (seats(tab), cargo(tab)) == (["180 of 180 seats", "158 of 180 seats"], ["39", "24"])
  tab.click("Season")
  tab.click("2026-05-02")
  expect weather(tab) == ["32.0", "43.6", "-40"]
}

test "a day with decimals that's outside the table is counted, and has no estimate" {
  (tab, typed) = (open_five_days(), each("51.6", "−0.4"))
  add_line(tab, "2026-05-05 {typed} 32 0")
  expect tab.texts(css(".why"))
    == ["Temperature at Delhi is {typed} °C, but the table covers 0 to 50 °C."]
  expect loads(tab, "DEL → TRV")[4] == "No estimate" and loads(tab, "TRV → DEL")[4] == "No estimate"
  expect (tab.texts(css(".day-count"))[0], tab.texts(css(".without-estimate"))[0]) == ("6", "1")
}

test "a day that can't be flown says so, in that direction alone" {
  tab = open_ten_days()
  tab.type("Distance", "4300")
  expect loads(tab, "DEL → TRV")[4] == "It can't fly this, even empty"
  expect grounded_dates(tab, "DEL → TRV") == ["2026-05-04"]
  expect grounded_dates(tab, "TRV → DEL") == ["2026-06-02", "2026-06-03"]
}

test "a day's weather never lands on airports that another tab has chosen meanwhile" {
  (tab, theirs) = (open_ten_days(), json.encode(Route.between(:delhi, :mumbai, 15)))
  tab.store(:local, "route", theirs, is_heard: false)
  tab.click("2026-06-03")
  expect tab.stored(:local, "route") == theirs
  expect reasons(tab) == ["These days are for Delhi and Thiruvananthapuram."]
}

test "a day on a later page opens at the top of Route study, and the page is kept" {
  tab = open_season()
  tab.resize(360, 740)
  tab.paste("Days", many_days(60))
  tab.click("Next page")
  tab.click("2021-02-19")
  expect weather(tab) == ["36", "31", "-96"] and tab.bounding_box(css(".masthead")).y == 0.0
  tab.click("Season")
  expect tab.is_visible("2021-02-19")
}
