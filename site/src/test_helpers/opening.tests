// Opens the page, ready for a test to begin.
import test_tabs { BrowserTab, open_blank_tab, open_tab }
import ./sample_days { five_days, ten_days }

// A window with a touch screen. It starts on Route study, unless `screen` names another.
pub fn open_phone(width: Int = 390, height: Int = 800, screen: Str? = none) -> BrowserTab {
  tab = open_blank_tab()
  tab.add_touch_screen()
  tab.resize(width, height)
  tab.visit("/")
  if screen is some(label) { tab.tap(label) }
  tab
}

pub fn open_editor() -> BrowserTab {
  tab = open_tab("/")
  tab.click("Aircraft table")
  tab
}

pub fn open_season() -> BrowserTab {
  tab = open_tab("/")
  tab.click("Season")
  tab
}

pub fn open_ten_days() -> BrowserTab {
  tab = open_season()
  tab.paste("Days", ten_days)
  tab
}

pub fn open_five_days() -> BrowserTab {
  tab = open_season()
  tab.paste("Days", five_days)
  tab
}

pub fn reload_season(tab: BrowserTab) {
  tab.reload()
  tab.click("Season")
}
