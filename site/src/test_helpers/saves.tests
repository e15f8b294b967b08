// Reads what the page has saved in the browser, and saves there as another tab would.
import json
import test_tabs { BrowserTab }
import ../route { Route }
import ../sheet { Sheet }

// Each is named for its key in the browser's storage.
pub type Part = route | aircraft | season

// What's stored for each part, in that order.
pub fn saved_texts(tab: BrowserTab) -> List<Text?> {
  Part.all.map(part => tab.stored(:local, part.name))
}

// These two fail if nothing has been saved.
pub fn saved_route(tab: BrowserTab) -> Route {
  json.decode<Route>(tab.stored(:local, "route") else "")
}

pub fn saved_sheet(tab: BrowserTab) -> Sheet {
  json.decode<Sheet>(tab.stored(:local, "aircraft") else "")
}

// The ways in which another tab's save can reach this one, or fail to.
pub type News = heard | while_asleep | after_failed_save

// For `:after_failed_save`, this tab first makes `unsaved_change` while storage is full.
pub fn save_in_another_tab(
  tab: BrowserTab,
  part: Part,
  text: Str,
  news: News,
  unsaved_change: fn(),
) {
  if news == :after_failed_save {
    tab.set_storage_full(true)
    unsaved_change()
    tab.set_storage_full(false)
  }

  tab.store(:local, part.name, text, is_heard: news != :while_asleep)
}
