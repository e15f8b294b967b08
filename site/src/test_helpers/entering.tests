// Enters figures and days, as a planner does.
import test_tabs { BrowserTab, css }
import ../sheet { Figure }

// Leaves the tab on the Aircraft table screen.
pub fn set_figure(tab: BrowserTab, figure: Figure, typed: Str) {
  tab.click("Aircraft table")
  tab.double_click(css("[data-figure={figure.name}]"))
  tab.type(css(".grids input"), typed)
  tab.press("enter")
}

pub fn add_line(tab: BrowserTab, line: Str) {
  tab.press_in("Days", "ctrl+end")
  tab.paste("Days", "\n{line}")
}

pub fn set_share(tab: BrowserTab, typed: Str) { tab.type("Share of days", typed) }
