import test_tabs { BrowserTab, css }
import ./test_helpers/entering { add_line, set_share }
import ./test_helpers/on_screen { seats }
import ./test_helpers/opening { open_ten_days }

with test_tabs

const south = ".daily[data-direction='DEL → TRV']"
const north = ".daily[data-direction='TRV → DEL']"

fn marked(chart: Str, mark: Mark) -> Text { css("{chart} .day[data-mark={mark.name}]") }

// The tip of the one day that has this mark.
fn tip(tab: BrowserTab, chart: Str, mark: Mark) -> Text? {
  expect tab.count(marked(chart, mark)) == 1
  tab.attribute(marked(chart, mark), "data-tip")
}

test "the bars are the days' seats in date order, on the same scale as the line and the ticks" {
  tab = open_ten_days()
  frame = tab.bounding_box(css("{south} .levels"))
  (floor, seat) = (frame.y + frame.height, frame.height / 180.0)
  bars = tab.bounding_boxes(css("{south} .day i"))
  expect bars.size == 10 and bars == bars.sorted_by(bar => bar.x.to_int_clamped(0, 9999))
  for i, taken in [161, 174, 155, 144, 160, 180, 155, 180, 180, 179] {
    expect (floor - bars[i].y - F64(taken) * seat).abs() < 0.1
  }

  line = tab.bounding_box(css("{south} .sold"))
  expect (floor - line.y - line.height / 2.0 - 155.0 * seat).abs() < 0.1
  tick = tab.bounding_box(css("{south} .rule", text: "100"))
  expect (floor - tick.y - tick.height - 100.0 * seat).abs() < 0.1
  expect tab.texts(css("{south} .run small")) == ["May 2025", "May 2026", "Jun 2026"]
  expect tab.texts(css(".daily .line-key")) == ["Sell 155 seats", "Sell 180 seats"]
}

test "the short days are marked, and follow the share" {
  tab = open_ten_days()
  expect tip(tab, south, :short) == "2026-05-03: 144 seats, 11 short"
  expect tip(tab, north, :short) == "2026-06-03: 158 seats, 22 short"
  set_share(tab, "50")
  expect tab.count(marked(south, :short)) == 5 and tab.count(marked(south, :enough)) == 5
}

test "days with no estimate or no flight are marked, even when there's nothing to sell" {
  tab = open_ten_days()
  tab.type("Distance", "4300")
  expect tab.count(css("{south} .sold")) == 1 and tab.count(css("{north} .sold")) == 0
  add_line(tab, "2026-05-06 51 32 -40")
  expect tip(tab, south, :grounded) == "2026-05-04: it can't fly"
  for chart in [south, north] {
    expect tip(tab, chart, :no_estimate) == "2026-05-06: no estimate"
    expect tab.count(marked(chart, :short)) == 0
  }
}

test "picking a bar opens Route study in that day's weather" {
  tab = open_ten_days()
  tab.click(css("{north} .day[data-tip^='2026-06-03']"))
  expect seats(tab) == ["180 of 180 seats", "158 of 180 seats"]
  expect tab.value("Wind on the way out") == "100"
}
