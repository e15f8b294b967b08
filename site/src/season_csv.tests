import test_tabs { BrowserTab, css }
import ./flight { Flight }
import ./model { at_temperature, to_delhi, worked }
import ./test_helpers/entering { add_line }
import ./test_helpers/opening { open_five_days, open_season, open_ten_days }

with test_tabs

fn download(tab: BrowserTab) -> List<Text> {
  tab.click("Download")
  file = tab.downloads().last() else panic("nothing was downloaded")
  file.text().lines().map(line => "{line}")
}

test "the download has every day in plain numbers, and empty cells where there's no estimate" {
  tab = open_ten_days()
  add_line(tab, "2026-05-06 51 32 -40\n2026-07-01 30 30 −1,000")
  lines = download(tab)
  expect tab.downloads()[0].name == "season-DEL-TRV.csv" and lines.size == 13
  expect lines[0].split(',').list() == [
    "Date", "Delhi (°C)", "Thiruvananthapuram (°C)", "Tailwind DEL → TRV (km/h)",
    "DEL → TRV seats", "DEL → TRV cargo (kg)", "DEL → TRV limit",
    "TRV → DEL seats", "TRV → DEL cargo (kg)", "TRV → DEL limit", "Warning",
  ]

  expect lines[3] == "2026-05-02,44,32,-40,155,7,takeoff weight,180,2900,zero-fuel weight,"
  expect lines[7]
    == `2026-05-06,51,32,-40,,,,,,,"Temperature at Delhi is 51 °C, but the table covers 0 to 50 °C."`
  expect lines[12].starts_with("2026-07-01,30,30,-1000,,,,,,,")
}

test "temperatures are downloaded with their decimals, in plain numbers" {
  tab = open_five_days()
  add_line(tab, "2026-07-01 −0.4 1,000.50 0")
  lines = download(tab)
  expect lines[2].starts_with("2026-05-02,43.6,32.0,-40,155,7,")
  expect lines[3].starts_with("2026-05-03,45.75,32.6,-40,144,74,")
  expect lines[6].starts_with("2026-07-01,-0.4,1000.50,0,,,,,,,")
}

test "after Turn round, each column still holds what its heading says" {
  tab = open_ten_days()
  tab.click("Turn round")
  lines = download(tab)
  expect lines[0].contains(
    "Delhi (°C),Thiruvananthapuram (°C),Tailwind DEL → TRV (km/h),TRV → DEL s"
  )
  expect lines[9] == "2026-06-03,41,44,100,158,24,takeoff weight,180,39,takeoff weight,"
}

test "a direction that can't be flown has empty cells, and says why" {
  tab = open_ten_days()
  tab.type("Distance", "4300")
  line = download(tab)[5]
  back = worked(Flight { ..at_temperature(to_delhi, 33), distance: 4300, tailwind: 80 })
  expect line.starts_with("2026-05-04,42,33,-80,,,tank capacity,{back.passengers},")
  expect line.ends_with(`,"DEL → TRV can't be flown, even empty."`)
}

test "after Turn round, a day's warnings follow the route, on the page and in one cell" {
  tab = open_season()
  tab.paste("Days", "2026-05-07 50.5 -0.25 201")
  tab.click("Turn round")
  due: List<Text> = [
    "Wind on the way out is −201 km/h, but the table covers −200 to 200 km/h.",
    "Temperature at Thiruvananthapuram is −0.25 °C, but the table covers 0 to 50 °C.",
    "Temperature at Delhi is 50.5 °C, but the table covers 0 to 50 °C.",
  ]

  expect tab.texts(css(".why")) == due
  expect download(tab)[1] == "2026-05-07,50.5,-0.25,201,,,,,,,\"{due.join(" ")}\""
}
