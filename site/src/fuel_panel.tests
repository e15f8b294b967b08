import test_tabs { BrowserTab, css, open_tab }
import ./model { from_delhi, fuel_list, to_delhi }
import ./test_helpers/on_screen { are_near, first_number }

with test_tabs

fn amounts(tab: BrowserTab, leg: Str) -> List<Text> { tab.texts(css(".amount[data-leg={leg}] b")) }

test "each part of the fuel is shown for each direction, with its time" {
  tab = open_tab("/")
  expect are_near(amounts(tab, "home"), fuel_list(from_delhi))
  expect are_near(amounts(tab, "away"), fuel_list(to_delhi))
  expect tab.texts(css(".amount[data-leg=home] small"))
    == ["3 h 7 min", "9 min", "30 min", "30 min"]
  expect tab.texts(css(".amount[data-leg=away] small"))
    == ["2 h 51 min", "9 min", "33 min", "30 min"]
}

test "the total is the sum of the parts, with the fuel that carries fuel counted once" {
  parts = amounts(open_tab("/"), "home").map(text => first_number(text))
  expect parts[..6].sum() - parts[2] == parts[6]
}

test "a flight that can't be flown has no fuel figures" {
  tab = open_tab("/")
  tab.type("Distance", "4600")
  expect amounts(tab, "home") == List.filled(7, Text("–"))
}
