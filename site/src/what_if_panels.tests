import test_tabs { BrowserTab, css, open_tab }
import ./flight { Flight }
import ./model { at_temperature, from_delhi, to_delhi, worked }
import ./test_helpers/on_screen { are_near, seats, worked_seats }

with test_tabs

fn steps(tab: BrowserTab, leg: Str) -> List<Text> { tab.texts(css(".waterfall[data-leg={leg}] b")) }

fn worked_steps(flight: Flight) -> List<Int> {
  still = worked(Flight { ..flight, tailwind: 0, runway: none }).payload
  windy = worked(Flight { ..flight, runway: none }).payload
  hot = worked(flight).payload
  [20_000, still - 20_000, windy - still, hot - windy, hot]
}

fn hottest_when_full(flight: Flight) -> Int {
  var hottest = 0
  while worked(at_temperature(flight, hottest + 1)).passengers == 180 { hottest += 1 }
  hottest
}

test "on the first route, the heat costs far more than the wind" {
  tab = open_tab("/")
  expect are_near(steps(tab, "home"), worked_steps(from_delhi))
  expect steps(tab, "away") == ["20,000 kg", "0 kg", "0 kg", "0 kg", "20,000 kg"]
}

test "on a longer route, distance costs payload and a tailwind wins some back" {
  tab = open_tab("/")
  tab.type("Distance", "3000")
  expect are_near(steps(tab, "away"), worked_steps(Flight { ..to_delhi, distance: 3000 }))
  expect steps(tab, "away")[2].starts_with("+") and tab.count(css(".step.gain")) == 1
}

test "the advice names the hottest temperature that fills every seat" {
  tab = open_tab("/")
  expect (hottest_when_full(from_delhi), hottest_when_full(to_delhi)) == (38, 42)
  expect tab.texts(css(".advice"))
    == ["Every seat is usable at 38 °C or cooler.", "Every seat is usable at 42 °C or cooler."]
  tab.type("Temperature at Delhi", "38")
  expect seats(tab)[0] == "180 of 180 seats"
  tab.type("Temperature at Delhi", "39")
  expect seats(tab)[0] == worked_seats(at_temperature(from_delhi, 39))
}

test "the advice says when the temperature isn't what matters" {
  tab = open_tab("/")
  tab.type("Distance", "200")
  expect tab.texts(css(".advice"))[1] == "Every seat is usable at any temperature in the table."
  tab.type("Distance", "4300")
  most = worked(at_temperature(Flight { ..to_delhi, distance: 4300 }, 0)).passengers
  expect tab.texts(css(".advice"))[1] == "Even at 0 °C, it can only take {most} passengers."
  tab.type("Distance", "6000")
  expect tab.texts(css(".advice"))[1] == "It can't fly this at any temperature in the table."
}

test "picking a bar sets the temperature of that flight's own runway" {
  tab = open_tab("/")
  expect tab.count(css("[data-leg=away] .bar")) == 51
  expect worked(at_temperature(to_delhi, 48)).passengers == 150
  tab.click(css("[data-leg=away] .bar[data-tip^='48 °C: 150 seats']"))
  expect (tab.value("Temperature at Delhi"), tab.value("Temperature at Thiruvananthapuram"))
    == ("44", "48")
  expect seats(tab) == ["155 of 180 seats", "150 of 180 seats"]
  expect tab.texts(css(".bar.current b")) == ["44 °C", "48 °C"]
}
