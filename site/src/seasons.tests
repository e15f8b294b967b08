// What a planner does on the Season screen, and what she reads there.
import test_tabs { BrowserTab, css, open_tab }
import ./summers { five_days, ten_days }

pub fn open_season() -> BrowserTab {
  tab = open_tab("/")
  tab.click("Season")
  tab
}

// A first visit, with the ticket's ten days pasted in.
pub fn open_ten_days() -> BrowserTab {
  tab = open_season()
  tab.paste("Days", ten_days)
  tab
}

pub fn open_five_days() -> BrowserTab {
  tab = open_season()
  tab.paste("Days", five_days)
  tab
}

pub fn reload_season(tab: BrowserTab) {
  tab.reload()
  tab.click("Season")
}

pub fn add_line(tab: BrowserTab, line: Str) {
  tab.press_in("Days", "ctrl+end")
  tab.paste("Days", "\n{line}")
}

pub fn headings(tab: BrowserTab) -> List<Text> { tab.texts(css(".headings li")) }

pub fn set_share(tab: BrowserTab, typed: Str) { tab.type("Share of days", typed) }

pub fn reasons(tab: BrowserTab) -> List<Text> { tab.texts(css(".no-figures .reason")) }

// What's to sell in one direction, such as "DEL → TRV", for all days and then for each month.
pub fn sales(tab: BrowserTab, direction: Str) -> List<Text> {
  tab.texts(css(".sale[data-direction='{direction}']")).map(text => text.words().list().join(" "))
}

pub fn has_figures(tab: BrowserTab) -> Bool { tab.count(css("[data-direction]")) > 0 }

// Each day's load in one direction, as far as the table's page goes.
pub fn loads(tab: BrowserTab, direction: Str) -> List<Text> {
  tab.texts(css(".load[data-direction='{direction}'] p"))
}
