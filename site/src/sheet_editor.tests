import json
import test_tabs { BrowserTab, css, open_blank_tab }
import ./model { from_delhi, worked }
import ./sheet { Sheet, sarus }
import ./test_helpers/entering { cell, cell_field, edit_cell }
import ./test_helpers/on_screen { effect, seats, warnings }
import ./test_helpers/opening { open_editor }
import ./test_helpers/saves { saved_sheet }

with test_tabs

fn notes(tab: BrowserTab) -> List<Text> { tab.texts(css(".effect small")) }

test "a changed figure changes the plan at once, and outlasts a reload" {
  tab = open_editor()
  edit_cell(tab, css("[data-figure=bags]", text: "20"), "25")

  // 14,737 kg is 147 passengers of 100 kg.
  expect effect(tab)[0].starts_with("DEL → TRV 147 seats")
  expect effect(tab)[1] == "TRV → DEL 180 seats, 2,000 kg of cargo"
  tab.reload()
  expect seats(tab) == ["147 of 180 seats", "180 of 180 seats"]
}

test "the runway and burn tables feed the plan" {
  tab = open_editor()
  edit_cell(tab, css(".runway b", text: "66,800"), "69,000")

  var changed = copy sarus
  changed.runway[5].sea_level = 69_000
  expect worked(from_delhi, sheet: changed).passengers == 167
  expect effect(tab)[0].starts_with("DEL → TRV 167 seats")
  edit_cell(tab, css(".burn b", text: "2,760"), "3100")
  changed.burn[3].y = 3100
  expect worked(from_delhi, sheet: changed).passengers == 164
  expect effect(tab)[0].starts_with("DEL → TRV 164 seats")
}

test "each column shows, and changes, its own part of the table" {
  tab = open_editor()
  expect tab.texts(css(".runway th")) == ["°C", "Sea level", "1,000 m", "2,000 m"]
  expect tab.texts(css(".runway b"))[..4] == ["0", "77,000", "73,500", "69,000"]
  expect tab.texts(css(".burn b"))[..2] == ["40,000", "1,850"]
  edit_cell(tab, css(".runway b", text: "66,600"), "66,500")
  edit_cell(tab, css(".runway b", text: "58,400"), "58,300")
  edit_cell(tab, css(".burn b", text: "70,000"), "71,000")
  tab.click(css(".burn b", text: "71,000"))
  tab.click("Copy the 71,000 kg row")
  var changed = copy sarus
  changed.runway[3].at_1000 = 66_500
  changed.runway[4].at_2000 = 58_300
  changed.burn[3].x = 71_000
  changed.burn.insert(3, changed.burn[3])
  expect saved_sheet(tab) == changed
  expect notes(tab)
    == ["Each row of the burn table has to be heavier than the last, and burn no less."]
}

test "a table that makes no sense gives no estimate, here or in Route study" {
  tab = open_editor()
  edit_cell(tab, css("[data-figure=reserve_minutes]", text: "30"), "0")
  expect notes(tab) == ["“Final reserve” has to be from 30 to 120 min."] and effect(tab) == []
  tab.click("Route study")
  expect warnings(tab) == ["“Final reserve” has to be from 30 to 120 min."] and seats(tab) == []
  expect tab.is_visible("The aircraft's table needs correcting first.")
  tab.click("Open the aircraft table")
  tab.click("Undo")
  expect notes(tab) == ["Limited by takeoff weight", "Limited by zero-fuel weight"]
}

test "what isn't a whole number never reaches the table" {
  tab = open_editor()
  edit_cell(tab, css(".burn b", text: "2,760"), each("lots", "", "27.5", "99999999"))
  tab.press("escape")
  expect tab.is_visible(css(".burn b", text: "2,760")) and tab.is_disabled("Undo")
}

test "a copied row widens the table once it's been changed" {
  tab = open_editor()
  tab.type("Temperature at Delhi", "52")
  expect notes(tab) == ["Temperature at Delhi is 52 °C, but the table covers 0 to 50 °C."]
  tab.click(css(".runway b", text: "63,800"))
  tab.click("Copy the 50 °C row")
  expect notes(tab) == ["Each row of the runway table has to be hotter than the last."]
  tab.click(css(".runway tr[aria-rowindex='9'] b", text: "50"))
  tab.paste(css(".runway [role=grid]"), "55\t60000\t55000\t50000")
  tab.click("Route study")

  // At 237 m, the rows for 50 °C and 55 °C give 62,615 and 58,815.
  expect tab.has_text(css("[data-leg=home] .verdict"), "the runway allows 61,095 kg")
}

test "removing rows narrows the table, down to its last two" {
  tab = open_editor()
  for temperature in [0, 15, 30, 35, 40] { tab.click("Remove the {temperature} °C row") }
  expect tab.is_disabled("Remove the 45 °C row")
  expect notes(tab)[0] == "Temperature at Delhi is 44 °C, but the table covers 45 to 50 °C."
  tab.click("Remove the 40,000 kg row")
  expect notes(tab)
    == ["The burn table has to reach from the empty weight to the maximum takeoff weight."]
}

test "a block that's pasted over two rows is one step of Undo" {
  tab = open_editor()
  tab.click(cell("69,500"))
  tab.paste(css(".runway [role=grid]"), "70000\t65000\n68000\t63000")
  expect tab.texts(css(".runway tbody tr"))[4..6]
    == ["40 70,000 65,000 58,400", "45 68,000 63,000 56,000"]
  expect effect(tab)[0] == "DEL → TRV 165 seats, 22 kg of cargo"
  tab.click("Undo")
  expect saved_sheet(tab) == sarus and tab.is_disabled("Undo")
  expect effect(tab)[0] == "DEL → TRV 155 seats, 7 kg of cargo"
}

test "each row that's removed from the burn table is a step, and its last two stay" {
  tab = open_editor()
  for weight in ["50,000", "60,000", "70,000"] {
    tab.click(cell(weight))
    tab.click("Remove the {weight} kg row")
  }

  expect effect(tab)[0] == "DEL → TRV 150 seats, 57 kg of cargo"
  expect tab.is_disabled("Remove the 80,000 kg row")
  tab.click("Undo")
  expect tab.texts(css(".burn tbody tr")) == ["40,000 1,850", "70,000 2,760", "80,000 3,180"]
  expect effect(tab)[0] == "DEL → TRV 153 seats, 10 kg of cargo"
}

test "restoring the original can itself be undone and redone" {
  tab = open_editor()
  expect tab.is_disabled("Restore the original")
  edit_cell(tab, css("[data-figure=seats]", text: "180"), "150")
  tab.click("Restore the original")
  expect tab.texts(css("[data-figure=seats]")) == ["180"]
  tab.click("Undo")
  expect tab.texts(css("[data-figure=seats]")) == ["150"]
  tab.click("Redo")
  expect tab.texts(css("[data-figure=seats]")) == ["180"]
}

test "Undo can't erase what another tab has changed" {
  (first, second) = (open_editor(), open_editor())
  edit_cell(first, css("[data-figure=seats]", text: "180"), "150")
  edit_cell(second, css("[data-figure=bags]", text: "20"), "25")
  expect first.texts(css("[data-figure=seats], [data-figure=bags]")) == ["150", "25"]
  expect first.is_disabled("Undo") and not second.is_disabled("Undo")
}

test "a cell that's left open doesn't bring a removed row back over the next one" {
  tab = open_editor()
  edit_cell(tab, css(".runway b", text: "69,500"), "69000.5")
  tab.click("Remove the 40 °C row")
  if tab.is_visible(cell_field) {
    tab.type(cell_field, "69000")
    tab.press("enter")
  }

  expect tab.texts(css(".runway tbody tr"))[3..]
    == ["35 72,000 66,600 60,700", "45 66,800 61,600 56,000", "50 63,800 58,800 53,500"]
}

test "finishing a cell doesn't erase what another tab has done to its row" {
  (first, second) = (open_editor(), open_editor())
  first.double_click(css(".runway b", text: "66,800"))
  first.type(cell_field, "66000")
  edit_cell(second, css(".runway b", text: "61,600"), "61000")
  first.press("enter")
  expect second.texts(css(".runway tbody tr"))[5].ends_with(" 61,000 56,000")
}

test "a tab that was asleep doesn't erase what was saved meanwhile" {
  tab = open_editor()
  tab.store(:local, "aircraft", json.encode(Sheet { ..sarus, bags: 25 }), is_heard: false)
  edit_cell(tab, css("[data-figure=seats]", text: "180"), "150")
  expect tab.texts(css("[data-figure=seats], [data-figure=bags]")) == ["150", "25"]
}

test "a figure can be typed or pasted with Indian commas, and is shown in thousands" {
  tab = open_editor()
  edit_cell(tab, css("[data-figure=tanks]", text: "15,000"), "1,00,000")
  expect tab.texts(css("[data-figure=tanks]")) == ["100,000"]
  tab.click(css("[data-figure=tanks]"))
  tab.paste(css("[role=grid][aria-label='Weights and figures']"), "1,23,456")
  expect tab.texts(css("[data-figure=tanks]")) == ["123,456"]
  for typed in ["1,00,00", "10,0000", "1,0,000", "42,5"] {
    edit_cell(tab, css("[data-figure=tanks]", text: "123,456"), typed)
    expect tab.has_text(css(".grids"), "must be a whole number")
    tab.press("escape")
    expect tab.texts(css("[data-figure=tanks]")) == ["123,456"]
  }
}

test "an open Tank capacity shows all of 7,00,000" {
  tab = open_editor()
  tab.double_click(css("[data-figure=tanks]"))
  tab.type(cell_field, "7,00,000")
  expect not tab.overflows_horizontally(cell_field)
}

test "so does an open cell in every column, at the narrowest width of each layout" {
  set_time_limit(2m)
  (tab, has_touch) = (open_blank_tab(), each(false, true))
  if has_touch { tab.add_touch_screen() }
  tab.visit("/")
  tab.click("Aircraft table")
  for width in [320, 897, 1089] {
    tab.resize(width, 800)
    for shown in ["15,000", "35", "66,800", "61,600", "56,000", "70,000", "2,760"] {
      if has_touch { tab.tap(cell(shown)) } else { tab.double_click(cell(shown)) }
      tab.type(cell_field, "7,00,000")
      expect (width, shown, tab.overflows_horizontally(cell_field)) == (width, shown, false)
      tab.press("escape")
    }
  }
}
