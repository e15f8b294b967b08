// Enters figures and days, as a planner does.
import test_tabs { BrowserTab, css }
import ../sheet { Figure }

// The field of whichever cell is open in the aircraft table.
pub const cell_field = css(".grids input")

// The one cell of the aircraft table that shows this text.
pub fn cell(shown: Str) -> Text { css(".grids b", text: shown) }

pub fn edit_cell(tab: BrowserTab, target: Str, typed: Str) {
  tab.double_click(target)
  tab.type(cell_field, typed)
  tab.press("enter")
}

// Starts from any screen, and leaves the tab on Aircraft table.
pub fn set_figure(tab: BrowserTab, figure: Figure, typed: Str) {
  tab.click("Aircraft table")
  edit_cell(tab, css("[data-figure={figure.name}]"), typed)
}

pub fn add_line(tab: BrowserTab, line: Str) {
  tab.press_in("Days", "ctrl+end")
  tab.paste("Days", "\n{line}")
}

pub fn set_share(tab: BrowserTab, typed: Str) { tab.type("Share of days", typed) }
