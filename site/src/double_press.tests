// The second half of a double click never works on what the first half has put under the pointer.
import test_tabs { BrowserTab, css }
import ./reading { cargo, seats }
import ./seasons { open_five_days }

with test_tabs

fn weather(tab: BrowserTab) -> (Text, Text) {
  (tab.value("Distance"), tab.value("Temperature at Delhi"))
}

test "a double click on a date opens that day, as one step of Undo" {
  tab = open_five_days()
  tab.resize(1280, 900)
  tab.scroll_by(css("html"), 0.0, 10_000.0)
  date = tab.bounding_box("2026-05-03")
  tab.point_at("2026-05-03", date.width - 6.0, date.height / 2.0)
  tab.double_click("2026-05-03")
  expect weather(tab) == ("2230", "45.75")
  expect (seats(tab)[0], cargo(tab)[0]) == ("144 of 180 seats", "74")
  tab.click("Undo on the route")
  expect weather(tab) == ("2230", "44") and tab.is_disabled("Undo on the route")
}

test "so does a double click on a bar" {
  (tab, bar) = (open_five_days(), css("[data-direction='DEL → TRV'] [data-tip^='2026-05-02']"))
  tab.resize(1280, 900)
  tab.scroll_by(css("html"), 0.0, tab.bounding_box(bar).y - 600.0)
  tab.double_click(bar)
  expect weather(tab) == ("2230", "43.6")
  expect (seats(tab)[0], cargo(tab)[0]) == ("155 of 180 seats", "7")
}
