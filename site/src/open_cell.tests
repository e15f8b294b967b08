// A figure that's typed in a cell is kept however she leaves it, or else she's told.
import test_tabs { BrowserTab, css, open_blank_tab }
import ./reading { effect }

with test_tabs

const field = css(".grids input")

fn open_table(width: Int) -> BrowserTab {
  tab = open_blank_tab()
  tab.add_touch_screen()
  tab.resize(width, 800)
  tab.visit("/")
  tab.tap("Aircraft table")
  tab
}

fn cell(shown: Str) -> Text { css(".grids b", text: shown) }

fn passenger(tab: BrowserTab) -> List<Text> {
  tab.texts(css("[data-figure=person], [data-figure=bags]"))
}

test "a tap on the next cell keeps the figure, as a step of its own" {
  tab = open_table(each(390, 820))
  tab.tap(cell("75"))
  tab.type(field, "85")
  tab.tap(cell("20"))
  tab.type(field, "25")
  tab.press("enter")
  expect passenger(tab) == ["85", "25"]
  expect effect(tab)[0] == "DEL → TRV 133 seats, 102 kg of cargo"
  tab.tap("Undo")
  expect passenger(tab) == ["85", "20"]
  tab.tap("Undo")
  expect passenger(tab) == ["75", "20"]
}

test "a tap on the next cell says so if the figure can't be read" {
  tab = open_table(each(390, 820))
  tab.tap(cell("75"))
  tab.type(field, "85.5")
  tab.tap(cell("20"))
  expect tab.is_visible("“85.5” wasn't kept.") and tab.value(field) == "20"
  tab.type(field, "25")
  tab.press("enter")
  expect passenger(tab) == ["75", "25"]
}

test "a tap on the cell below keeps a figure of the runway table" {
  tab = open_table(each(390, 820))
  tab.tap(cell("66,800"))
  tab.type(field, "69000")
  tab.tap(cell("63,800"))
  expect effect(tab)[0] == "DEL → TRV 167 seats, 31 kg of cargo"
}
