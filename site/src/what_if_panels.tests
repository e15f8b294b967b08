import test_tabs { BrowserTab, css, open_tab }
import ./reading { are_near, seats }

with test_tabs

fn steps(tab: BrowserTab, leg: Str) -> List<Text> { tab.texts(css(".waterfall[data-leg={leg}] b")) }

test "on the first route, the heat costs far more than the wind" {
  tab = open_tab("/")
  expect are_near(steps(tab, "home"), [20_000, 0, -184, -5079, 14_737])
  expect steps(tab, "away") == ["20,000 kg", "0 kg", "0 kg", "0 kg", "20,000 kg"]
}

test "on a longer route, distance costs payload and a tailwind wins some back" {
  tab = open_tab("/")
  tab.type("Distance", "3000")
  expect are_near(steps(tab, "away"), [20_000, -2282, 389, 0, 18_107])
  expect steps(tab, "away")[2].starts_with("+") and tab.count(css(".step.gain")) == 1
}

test "the advice names the hottest temperature that fills every seat" {
  tab = open_tab("/")
  expect tab.texts(css(".advice"))
    == ["Every seat is usable at 38 °C or cooler.", "Every seat is usable at 42 °C or cooler."]
  tab.type("Temperature at Delhi", "38")
  expect seats(tab)[0] == "180 of 180 seats"
  tab.type("Temperature at Delhi", "39")
  expect seats(tab)[0] == "179 of 180 seats"
}

test "the advice says when the temperature isn't what matters" {
  tab = open_tab("/")
  tab.type("Distance", "200")
  expect tab.texts(css(".advice"))[1] == "Every seat is usable at any temperature in the table."
  tab.type("Distance", "4300")
  expect tab.texts(css(".advice"))[1] == "Even at 0 °C, it can only take 73 passengers."
  tab.type("Distance", "6000")
  expect tab.texts(css(".advice"))[1] == "It can't fly this at any temperature in the table."
}

test "picking a bar sets the temperature of that flight's own runway" {
  tab = open_tab("/")
  expect tab.count(css("[data-leg=away] .bar")) == 51
  tab.click(css("[data-leg=away] .bar[data-tip^='48 °C: 150 seats']"))
  expect (tab.value("Temperature at Delhi"), tab.value("Temperature at Thiruvananthapuram"))
    == ("44", "48")
  expect seats(tab) == ["155 of 180 seats", "150 of 180 seats"]
  expect tab.texts(css(".bar.current b")) == ["44 °C", "48 °C"]
}
