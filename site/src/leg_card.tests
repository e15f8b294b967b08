// Temperatures with decimals, from the route's fields to the flights' cards.
import test_tabs { BrowserTab, css, open_tab }
import ./test_helpers/on_screen { cargo, seats, warnings }

with test_tabs

const at_delhi = "Temperature at Delhi"
const at_trivandrum = "Temperature at Thiruvananthapuram"

fn card(tab: BrowserTab, position: Int) -> (Text, Text, Text) {
  (tab.texts(css(".conditions"))[position], seats(tab)[position], cargo(tab)[position])
}

test "a temperature with decimals is planned as the next degree up, and the card gives both" {
  tab = open_tab("/")
  for typed in ["43.6", "43.2", "43.01"] {
    tab.type(at_delhi, typed)
    expect card(tab, 0)
      == ("{typed} °C at Delhi, planned as 44 °C, 40 km/h headwind", "155 of 180 seats", "7")
  }

  tab.type(at_delhi, "45.75")
  expect card(tab, 0)
    == ("45.75 °C at Delhi, planned as 46 °C, 40 km/h headwind", "144 of 180 seats", "74")
}

test "a whole temperature reads the same with a point as without" {
  tab = open_tab("/")
  first_visit = tab.texts(css(".results"))
  tab.type(at_delhi, each("44.0", "44.00"))
  expect card(tab, 0) == ("44 °C at Delhi, 40 km/h headwind", "155 of 180 seats", "7")
  expect tab.texts(css(".results")) == first_visit
}

test "what was typed stays through Turn round, Undo and a reload" {
  tab = open_tab("/")
  tab.type(at_delhi, "43.6")
  tab.type(at_trivandrum, "43.8")
  back =
    ("43.8 °C at Thiruvananthapuram, planned as 44 °C, 40 km/h tailwind", "171 of 180 seats", "64")
  expect card(tab, 1) == back
  tab.click("Turn round")
  expect (tab.value("From"), tab.value(at_trivandrum)) == ("trivandrum", "43.8")
  expect card(tab, 0) == back
  tab.type(at_delhi, "40.50")
  tab.click("Undo on the route")
  expect tab.value(at_delhi) == "43.6"
  tab.click("Redo on the route")
  tab.reload()
  expect (tab.value(at_delhi), tab.value(at_trivandrum)) == ("40.50", "43.8")
}

test "a temperature that can't be read gets two examples, and no estimate" {
  tab = open_tab("/")
  for typed in ["43.", ".6", "43,6", "43.625", "4.3.6", ""] {
    tab.type(at_delhi, typed)
    expect warnings(tab) == ["Temperature at Delhi needs a number, such as 44 or 43.6."]
    expect seats(tab) == [] and tab.attribute(at_delhi, "aria-invalid") == "true"
  }
}

test "a temperature outside the table is named with its decimals, however near it is" {
  tab = open_tab("/")
  for typed in ["51.6", "50.01", "−0.4", "51.0", "1,000.5"] {
    tab.type(at_delhi, typed)
    expect warnings(tab) == ["Temperature at Delhi is {typed} °C, but the table covers 0 to 50 °C."]
    expect seats(tab) == []
  }
}

test "the route's other fields still take only whole numbers" {
  tab = open_tab("/")
  (label, typed) = each(
    ("Wind on the way out", "-40.5"),
    ("Distance", "2230.0"),
    ("Elevation of Delhi", "237.5"),
    ("Diversion from Delhi", "230.5"),
  )
  tab.type(label, typed)
  expect warnings(tab) == ["{label} needs a whole number."]
}

test "the slider and the bars show the planned temperature, and set whole degrees" {
  tab = open_tab("/")
  tab.type(at_delhi, "43.2")
  expect tab.value("{at_delhi}, slider") == "44"
  expect tab.texts(css("[data-leg=home] .bar.current b")) == ["44 °C"]
  tab.click(css("[data-leg=home] .bar.current"))
  expect tab.value(at_delhi) == "44"
  tab.type(at_delhi, "43.2")
  tab.type("{at_delhi}, slider", "41")
  expect tab.value(at_delhi) == "41"
}

test "the two cards stay level when only one has a planned temperature to fit in" {
  tab = open_tab("/")
  tab.resize(1366, 900)
  tab.type(at_trivandrum, "43.8")
  figures = tab.bounding_boxes(css(".leg .figures"))
  expect figures[0].y == figures[1].y
}
