// Opens the page, ready for a test to begin.
import test_tabs { BrowserTab, open_tab }
import ./sample_days { five_days, ten_days }

pub fn open_season() -> BrowserTab {
  tab = open_tab("/")
  tab.click("Season")
  tab
}

pub fn open_ten_days() -> BrowserTab {
  tab = open_season()
  tab.paste("Days", ten_days)
  tab
}

pub fn open_five_days() -> BrowserTab {
  tab = open_season()
  tab.paste("Days", five_days)
  tab
}

pub fn reload_season(tab: BrowserTab) {
  tab.reload()
  tab.click("Season")
}
