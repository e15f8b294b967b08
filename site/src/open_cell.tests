// A figure that's typed in a cell is kept however she leaves it, or else she's told.
import json
import test_tabs { BrowserTab, css }
import ./sheet { Sheet, sarus }
import ./test_helpers/entering { cell, cell_field }
import ./test_helpers/on_screen { effect }
import ./test_helpers/opening { open_phone }

with test_tabs

fn passenger(tab: BrowserTab) -> List<Text> {
  tab.texts(css("[data-figure=person], [data-figure=bags]"))
}

test "a tap on the next cell keeps the figure, as a step of its own" {
  tab = open_phone(width: each(390, 820), screen: "Aircraft table")
  tab.tap(cell("75"))
  tab.type(cell_field, "85")
  tab.tap(cell("20"))
  tab.type(cell_field, "25")
  tab.press("enter")
  expect passenger(tab) == ["85", "25"]
  expect effect(tab)[0] == "DEL → TRV 133 seats, 102 kg of cargo"
  tab.tap("Undo")
  expect passenger(tab) == ["85", "20"]
  tab.tap("Undo")
  expect passenger(tab) == ["75", "20"]
}

test "a tap on the next cell says so if the figure can't be read" {
  tab = open_phone(width: each(390, 820), screen: "Aircraft table")
  tab.tap(cell("75"))
  tab.type(cell_field, "85.5")
  tab.tap(cell("20"))
  expect tab.is_visible("“85.5” wasn't kept.") and tab.value(cell_field) == "20"
  tab.type(cell_field, "25")
  tab.press("enter")
  expect passenger(tab) == ["75", "25"]
}

test "a tap on the cell below keeps a figure of the runway table" {
  tab = open_phone(width: each(390, 820), screen: "Aircraft table")
  tab.tap(cell("66,800"))
  tab.type(cell_field, "69000")
  tab.tap(cell("63,800"))
  expect effect(tab)[0] == "DEL → TRV 167 seats, 31 kg of cargo"
}

// She types in the cell that shows `shown`. `beside` is a label, or a cell that serves as one.
table Table | shown: Str | next: Str | beside: Str  | elsewhere: Str | typed: Str {
  figures   | "75"       | "20"      | "Their bags" | "77,000"       | "85"
  runway    | "66,800"   | "63,800"  | "45"         | "1,850"        | "69000"
  burn      | "2,760"    | "2,400"   | "70,000"     | "63,800"       | "2900"
}

fn as_typed(grid: Table) -> Sheet {
  var sheet = copy sarus
  match grid {
    :figures => sheet.person = 85
    :runway => sheet.runway[5].sea_level = 69_000
    :burn => sheet.burn[3].y = 2900
  }

  sheet
}

type Leaving = next_cell | double_click | label | other_table | other_screen | swipe_from_next_cell

fn press(tab: BrowserTab, target: Str, has_mouse: Bool) {
  if has_mouse { tab.click(target) } else { tab.tap(target) }
}

test "however she leaves a cell, its figure is kept, or is still there to correct, or she's told" {
  set_time_limit(2m)
  (grid, leaving) = (Table.all[each(0..Table.all.size)], Leaving.all[each(0..Leaving.all.size)])
  for (has_mouse, is_readable) in [(false, true), (false, false), (true, true), (true, false)] {
    tab = open_phone(screen: "Aircraft table")
    typed = if is_readable { "{grid.typed}" } else { "{grid.typed}.5" }
    if has_mouse { tab.double_click(cell(grid.shown)) } else { tab.tap(cell(grid.shown)) }
    tab.type(cell_field, typed)
    match leaving {
      :next_cell => press(tab, cell(grid.next), has_mouse)
      :double_click => tab.double_click(cell(grid.next))
      :label => press(tab, css(".grids td", text: grid.beside), has_mouse)
      :other_table => press(tab, cell(grid.elsewhere), has_mouse)
      :other_screen => press(tab, "Route study", has_mouse)
      :swipe_from_next_cell => {
        tab.finger_down(cell(grid.next), 5.0, 5.0)
        tab.finger_move(cell(grid.next), 5.0, -60.0)
        tab.finger_up()
        expect tab.value(cell_field) == typed
        tab.press("enter")
      }
    }

    stored = tab.stored(:local, "aircraft")
    if is_readable {
      expect stored is some(text) and json.decode<Sheet>(text) == as_typed(grid)
    } else if leaving is :other_table | :swipe_from_next_cell {
      expect stored is none and tab.value(css(".grids input[aria-invalid=true]")) == typed
    } else {
      expect stored is none and tab.is_visible("“{typed}” wasn't kept.")
    }

    tab.store(:local, "aircraft", none)
    tab.close()
  }
}
