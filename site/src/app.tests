import test_tabs { css, open_tab }
import ./flight { Flight }
import ./model { at_temperature, from_delhi, journey, nearest, to_delhi, worked }
import ./test_helpers/on_screen { are_near, seats, verdicts, warnings, worked_seats }

with test_tabs

test "the first screen shows a hot Delhi costing seats one way, and not the other" {
  tab = open_tab("/")
  expect tab.texts(css(".leg h2")) == ["DEL → TRV", "TRV → DEL"]
  expect tab.texts(css(".conditions"))
    == ["44 °C at Delhi, 40 km/h headwind", "32 °C at Thiruvananthapuram, 40 km/h tailwind"]
  expect seats(tab) == ["155 of 180 seats", "180 of 180 seats"]
  expect are_near(tab.texts(css(".cargo")), [worked(from_delhi).cargo, 2900])
  expect verdicts(tab) == ["Limited by takeoff weight", "Limited by zero-fuel weight"]
  expect tab.is_visible(
    "At 44 °C and 237 m, the runway allows 66,102 kg, which is 5,898 kg less than the airframe could lift."
  )
}

test "a cooler day fills the seats, and the airframe's own limit takes over" {
  tab = open_tab("/")
  tab.type("Temperature at Delhi, slider", "30")
  expect tab.value("Temperature at Delhi") == "30"
  expect seats(tab) == ["180 of 180 seats", "180 of 180 seats"]
  expect are_near(tab.texts(css(".cargo")), [worked(at_temperature(from_delhi, 30)).cargo, 2900])
  expect tab.is_visible("The runway is no obstacle, but the airframe may only lift 72,000 kg.")
}

test "a tailwind gives seats back" {
  tab = open_tab("/")
  tab.type("Wind on the way out", "40")
  expect seats(tab)[0] == worked_seats(Flight { ..from_delhi, tailwind: 40 })
}

test "a long diversion makes landing weight bind, for the flight that arrives there" {
  tab = open_tab("/")
  tab.type("Distance", "1,000")
  tab.type("Diversion from Delhi", "1000")
  expect verdicts(tab) == ["Limited by takeoff weight", "Limited by landing weight"]
  reason = tab.texts(css("[data-leg=away] .verdict p"))[0]
  reserves =
    reason.strip_prefix("It has to land at 64,500 kg or less, with ") else panic("{reason}")
  flight = Flight { ..to_delhi, distance: 1000, diversion: 1000 }
  flown = journey(flight, worked(flight).payload)
  expect are_near([reserves], [nearest(flown.landing - flown.zero_fuel)])
}

test "a very long route fills the tanks, and then can't be flown at all" {
  tab = open_tab("/")
  tab.type("Distance", "4300")
  expect verdicts(tab) == ["Limited by tank capacity", "Limited by tank capacity"]
  expect seats(tab)[1] == worked_seats(Flight { ..to_delhi, distance: 4300 })
  tab.type("Distance", "4600")
  expect seats(tab).size == 1
  expect tab.texts(css("[data-leg=home] .grounded h3")) == ["It can't fly this, even empty"]
  expect tab.has_text(css(".grounded"), "would put it over its tank capacity, and")
}

test "a temperature outside the table gives a warning and no estimate, until it's put right" {
  tab = open_tab("/")
  tab.type("Temperature at Delhi", "51")
  expect warnings(tab) == ["Temperature at Delhi is 51 °C, but the table covers 0 to 50 °C."]
  expect tab.is_visible("The page only answers for conditions that are in the aircraft's table.")
  expect tab.count(css(".results > *")) == 1 and seats(tab) == []
  expect tab.attribute("Temperature at Delhi", "aria-invalid") == "true"
  tab.type("Temperature at Delhi", "50")
  expect warnings(tab) == [] and seats(tab).size == 2
}

test "a blank or half-typed field doesn't leave the last answer showing" {
  tab = open_tab("/")
  tab.type("Wind on the way out", each("", "-", "4o", "12.5"))
  expect warnings(tab) == ["Wind on the way out needs a whole number."] and seats(tab) == []
}

test "a distance is read with Indian commas, but not with a mix of both kinds" {
  tab = open_tab("/")
  tab.type("Distance", "1,00,000")
  expect warnings(tab) == ["Distance is 100,000 km, but the table covers 200 to 6,000 km."]
  tab.type("Distance", "1,00,000,000")
  expect warnings(tab) == ["Distance needs a whole number."]
}

test "choosing an airport fills in its figures, and a reload keeps them" {
  tab = open_tab("/")
  tab.type("To", "Mumbai")
  tab.reload()
  expect (tab.value("Distance"), tab.value("Diversion from Mumbai")) == ("1140", "440")
  to_mumbai = Flight { ..from_delhi, distance: 1140, diversion: 440 }
  expect are_near(tab.texts(css("[data-leg=home] .cargo")), [worked(to_mumbai).cargo])
}

test "two tabs that each change a field keep both changes" {
  (first, second) = (open_tab("/"), open_tab("/"))
  first.type("Distance", "1500")
  second.type("Temperature at Delhi", "38")
  first.reload()
  expect (first.value("Distance"), first.value("Temperature at Delhi")) == ("1500", "38")
}

test "the seat map has a square for every seat, and fills one for each passenger" {
  tab = open_tab("/")
  expect tab.count(css("[data-leg=home] .seat")) == 180
  expect tab.count(css("[data-leg=home] .seat.taken")) == 155
  expect tab.count(css("[data-leg=away] .seat.taken")) == 180

  // 10,565 kg of fuel is 70% of 15,000.
  expect tab.texts(css("[data-leg=home] .key")) == ["155 taken", "25 left empty", "tanks 70% full"]
}

test "the method is there for whoever opens it" {
  tab = open_tab("/")
  expect not tab.is_visible("Start from the worst ending.")
  tab.click("How the figures are worked out")
  expect tab.is_visible("Start from the worst ending.")
  expect tab.has_text(
    css(".method"),
    "It can cost a seat, or many near the aircraft's range if the burn table is nearly level.",
  )
}
