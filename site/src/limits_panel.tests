import test_tabs { css, open_tab }
import ./limits { Limit }
import ./model { from_delhi, journey, nearest, spare, to_delhi, worked }
import ./test_helpers/on_screen { are_near }

test "each gauge shows its weight against its own limit" with test_tabs {
  tab = open_tab("/")
  used = tab.texts(css("[data-leg=home] .used"))
  flown = journey(from_delhi, worked(from_delhi).payload)
  expect are_near(used, [flown.takeoff, flown.landing, flown.tanks, flown.zero_fuel].map(nearest))
  expect used.map(text => text.words().list()[2]) == ["66,102", "64,500", "15,000", "61,000"]
  spares = [Limit.takeoff, :landing, :tanks].map(limit => nearest(spare(to_delhi, 20_000, limit)))
  expect are_near(tab.texts(css("[data-leg=away] .gauge:not(.binds) .spare")), spares)
  expect tab.texts(css(".binds .name")) == ["Takeoff weight", "Zero-fuel weight"]
}
