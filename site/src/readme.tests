import test_tabs { css, open_tab }
import ./test_helpers/entering { set_share }
import ./test_helpers/on_screen { cargo, first_number, loads, sales, seats, verdicts }

const days = """
  2026-05-01  39.8   31.9  -40
  2026-05-02  43.6   32.0  -40
  2026-05-03  45.75  32.6  -40
  2026-05-04  41.9   33    -80
  """

test "README.md's example runs as it's shown" with test_tabs {
  tab = open_tab("/")
  expect tab.texts(css(".conditions"))[0] == "44 °C at Delhi, 40 km/h headwind"
  tab.type("Distance", "2500")
  expect (seats(tab), cargo(tab)) == (["146 of 180 seats", "180 of 180 seats"], ["41", "2,464"])
  expect verdicts(tab) == ["Limited by takeoff weight", "Limited by takeoff weight"]

  tab.click("Season")
  tab.paste("Days", days)
  expect loads(tab, "DEL → TRV").map(first_number) == [165, 146, 136, 151]
  expect loads(tab, "TRV → DEL").map(first_number) == [180, 180, 180, 180]
  expect tab.value("Share of days") == "85"
  expect sales(tab, "DEL → TRV")[0] == "136 seats and 24 kg of cargo No short day"
  set_share(tab, "75")
  expect sales(tab, "DEL → TRV")[0] == "146 seats and 41 kg of cargo 1 short day leaves 10 behind"
}
