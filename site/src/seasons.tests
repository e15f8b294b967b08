// What a planner does on the Season screen, and what she reads there.
import test_tabs { BrowserTab, css, open_tab }
import ./summers { ten_days }

pub fn open_season() -> BrowserTab {
  tab = open_tab("/")
  tab.click("Season")
  tab
}

// A first visit, with the ticket's ten days pasted in.
pub fn open_ten_days() -> BrowserTab {
  tab = open_season()
  tab.paste("Days", ten_days)
  tab
}

pub fn reload_season(tab: BrowserTab) {
  tab.reload()
  tab.click("Season")
}

pub fn add_line(tab: BrowserTab, line: Str) {
  tab.press_in("Days", "ctrl+end")
  tab.paste("Days", "\n{line}")
}

pub fn headings(tab: BrowserTab) -> List<Text> { tab.texts(css(".headings li")) }
