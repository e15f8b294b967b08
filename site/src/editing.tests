// What a planner does to the table, for the tests that follow her from one screen to the other.
import test_tabs { BrowserTab, css }
import ./sheet { Figure }

// Leaves the tab on the Aircraft table screen.
pub fn set_figure(tab: BrowserTab, figure: Figure, typed: Str) {
  tab.click("Aircraft table")
  tab.double_click(css("[data-figure={figure.name}]"))
  tab.type(css(".grids input"), typed)
  tab.press("enter")
}

// The seats on the way out, as the route study gives them. It leaves the tab on that screen.
pub fn seats_out(tab: BrowserTab) -> Text? {
  tab.click("Route study")
  tab.texts(css("[data-leg=home] .seats")).first()?.cut(' ').0
}
