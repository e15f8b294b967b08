import test_tabs { css, open_tab }
import ./reading { are_near }

test "each gauge shows its weight against its own limit" with test_tabs {
  tab = open_tab("/")
  used = tab.texts(css("[data-leg=home] .used"))
  expect are_near(used, [66_102, 58_393, 10_565, 55_737])
  expect used.map(text => text.words().list()[2]) == ["66,102", "64,500", "15,000", "61,000"]
  expect are_near(tab.texts(css("[data-leg=away] .gauge:not(.binds) .spare")), [432, 546, 4232])
  expect tab.texts(css(".binds .name")) == ["Takeoff weight", "Zero-fuel weight"]
}
