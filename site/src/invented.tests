import test_tabs { css }
import ./airports { Airport }
import ./days { read_list }
import ./test_helpers/on_screen { headings }
import ./test_helpers/opening { open_season }

test "for any airports, the invented summer is 91 days that the Sarus's table covers" {
  airport = Airport.all[each(0..Airport.all.size)]
  :days(days) = read_list(summer(Pair { first: airport, second: airport })) else panic("a fault")
  expect days.size == 91
  expect days.all(
    day => 0 <= day.first.hundredths <= 5000
      and 0 <= day.second.hundredths <= 5000
      and day.wind.abs() <= 200
  )
}

test "the invented summer is for the route's airports, and is one step of Undo" with test_tabs {
  tab = open_season()
  tab.type("To", "Kochi")
  tab.click("Try an invented summer")
  expect tab.texts(css(".period")) == ["All days", "April", "May", "June"]
  expect headings(tab)[2] == "Kochi, °C" and not tab.is_visible("Try an invented summer")
  tab.click("Undo")
  expect tab.value("Days") == "" and tab.is_visible("Try an invented summer")
}
