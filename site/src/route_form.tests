import test_tabs { css, open_tab }
import ./test_helpers/on_screen { seats }

with test_tabs

test "picking a destination by its first letters leaves the origin and the wind alone" {
  tab = open_tab("/")
  tab.type("Temperature at Delhi", "47")

  // Delhi, which is the other end, is the first airport that begins with a D.
  tab.press_in("To", "d")
  tab.press("i")
  expect (tab.value("From"), tab.value("To")) == ("delhi", "dibrugarh")
  expect (tab.value("Temperature at Delhi"), tab.value("Wind on the way out")) == ("47", "-40")
}

test "the arrow keys go past the other end's airport" {
  tab = open_tab("/")
  tab.type("To", "Chennai")
  tab.press_in("To", "down")
  expect (tab.value("From"), tab.value("To")) == ("delhi", "dibrugarh")
}

test "turning the route round swaps the two directions' answers" {
  tab = open_tab("/")
  tab.click("Turn round")
  expect tab.texts(css(".leg h2")) == ["TRV → DEL", "DEL → TRV"]
  expect seats(tab) == ["180 of 180 seats", "155 of 180 seats"]
  expect tab.value("Wind on the way out") == "40"
}

test "typed figures can be brought back after a slip of the airport" {
  tab = open_tab("/")
  tab.type("Distance", "2410")
  tab.type("Diversion from Thiruvananthapuram", "520")
  tab.type("To", "Srinagar")
  tab.click("Undo on the route")
  expect (tab.value("Distance"), tab.value("Diversion from Thiruvananthapuram")) == ("2410", "520")
}

test "the form says beside Distance what kind of distance the airports fill in" {
  expect open_tab("/").texts(css("section:has([aria-label=Distance]) .hint"))
    == ["Airports fill in the great-circle distance. Airways are longer."]
}
