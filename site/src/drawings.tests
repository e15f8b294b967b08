// Measures the bars and shapes on the first screen, to see that they agree with the figures.
import test_tabs { BrowserTab, css, open_tab }
import ./flight { Flight }
import ./model { from_delhi, journey, worked }

with test_tabs

fn is_near(measured: F64, expected: F64) -> Bool { (measured - expected).abs() < 0.01 }

// Where a bar begins and ends, as shares of the track that it's in.
fn extent(tab: BrowserTab, row: Str) -> (F64, F64) {
  (track, bar) = (tab.bounding_box(css("{row} .track")), tab.bounding_box(css("{row} i")))
  ((bar.x - track.x) / track.width, (bar.x + bar.width - track.x) / track.width)
}

fn height(tab: BrowserTab, selector: Str) -> F64 { tab.bounding_box(css(selector)).height }

test "the runway's step spans the payload that it costs" {
  (from, to) = extent(open_tab("/"), ".waterfall[data-leg=home] .step:nth-of-type(4)")
  expect is_near(from, F64(worked(from_delhi).payload) / 20_000.0)
  expect is_near(to, F64(worked(Flight { ..from_delhi, runway: none }).payload) / 20_000.0)
}

test "a gauge, and the fuel in a wing, are as full as the tanks" {
  tab = open_tab("/")
  full = journey(from_delhi, worked(from_delhi).payload).tanks / 15_000.0
  expect is_near(extent(tab, "[data-leg=home] .gauge[data-limit=tanks]").1, full)

  // The wing is drawn 33 units long, and the fuel is measured up from its root at 35.
  outline = tab.attribute(css("[data-leg=home] .aircraft > .tank"), "d") else panic("no outline")
  edge = outline.words().list()[2].cut('H').0.to_float() else panic("no edge")
  expect is_near((35.0 - edge) / 33.0, full)
}

test "a temperature's bar stacks the cargo on the passengers" {
  tab = open_tab("/")
  bar = "[data-leg=away] .bar.current"
  expect is_near(height(tab, "{bar} .people") / height(tab, bar), 17_100.0 / 20_000.0)
  expect is_near(height(tab, "{bar} .freight") / height(tab, bar), 2900.0 / 20_000.0)
}

test "the diagram's ticks are on the scale that its lines are drawn to" {
  tab = open_tab("/")
  plot = tab.bounding_box(css(".plot"))
  level = tab.bounding_box(css(".level", text: "15,000"))
  expect is_near((plot.y + plot.height - level.y) / plot.height, 15_000.0 / 23_200.0)
  tick = tab.bounding_box(css(".tick", text: "2,000"))
  expect is_near((tick.x + tick.width / 2.0 - plot.x) / plot.width, 2000.0 / 6000.0)
}
