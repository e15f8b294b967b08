// The table can change between the moment that the planner sees a row and the moment that she acts
// on it. These try each thing that she can do against each way in which it can have changed.
import json
import test_tabs { css }
import ./sheet { Sheet, sarus }
import ./test_helpers/entering { cell_field }
import ./test_helpers/opening { open_editor }
import ./test_helpers/saves { saved_sheet }

with test_tabs

// She works on the 40 °C row, or the 60,000 kg one.
const her_runway = 4
const her_burn = 2

type Meanwhile = other_rows_edited | her_row_edited | row_added | row_removed | her_row_gone

fn changed_by(meanwhile: Meanwhile) -> Sheet {
  var sheet = Sheet { ..sarus, bags: 25 }
  match meanwhile {
    :other_rows_edited => (sheet.runway[0].at_1000, sheet.burn[0].y) = (73_000, 1800)
    :her_row_edited => (sheet.runway[her_runway].at_1000, sheet.burn[her_burn].x) = (64_000, 61_000)
    :row_added => {
      sheet.runway.insert(0, sarus.runway[0])
      sheet.burn.insert(0, sarus.burn[0])
    }
    :row_removed => _ = (sheet.runway.remove(1), sheet.burn.remove(1))
    :her_row_gone => {
      sheet.runway.truncate(2)
      sheet.burn.truncate(2)
    }
  }

  sheet
}

// With no button, she types over the cell.
table Act       | grid: Str | cell: Str | button: Str? {
  edit_runway   | "runway"  | "69,500"  | none
  copy_runway   | "runway"  | "69,500"  | "Copy the 40 °C row"
  remove_runway | "runway"  | "69,500"  | "Remove the 40 °C row"
  edit_burn     | "burn"    | "2,400"   | none
  copy_burn     | "burn"    | "2,400"   | "Copy the 60,000 kg row"
  remove_burn   | "burn"    | "2,400"   | "Remove the 60,000 kg row"
}

fn as_she_meant(act: Act, take sheet: Sheet) -> Sheet {
  match act {
    :edit_runway => sheet.runway[her_runway].sea_level = 2500
    :copy_runway => sheet.runway.insert(her_runway, sarus.runway[her_runway])
    :remove_runway => _ = sheet.runway.remove(her_runway)
    :edit_burn => sheet.burn[her_burn].y = 2500
    :copy_burn => sheet.burn.insert(her_burn, sarus.burn[her_burn])
    :remove_burn => _ = sheet.burn.remove(her_burn)
  }

  sheet
}

test "a change goes to the row that she saw, or else she's told and nothing changes" {
  set_time_limit(2m)
  act = Act.all[each(0..Act.all.size)]

  // A button is renamed as soon as its tab hears of a change, but an open cell stays open.
  is_heard = act.button is none and each(true, false)
  meanwhile = Meanwhile.all[each(0..Meanwhile.all.size)]
  (tab, theirs) = (open_editor(), changed_by(meanwhile))
  cell = css(".{act.grid} b", text: act.cell)
  if act.button is none {
    tab.double_click(cell)
    tab.type(cell_field, "2500")
  } else {
    tab.click(cell)
  }

  tab.store(:local, "aircraft", json.encode(theirs), is_heard: is_heard)
  if act.button is some(button) { tab.click(button) } else { tab.press("enter") }

  is_in_place = meanwhile == :other_rows_edited
  expect saved_sheet(tab) == if is_in_place { as_she_meant(act, theirs) } else { theirs }

  // If her row is seen to go, its open cell goes with it, and there's nothing to refuse.
  if not is_heard or meanwhile != :her_row_gone {
    expect tab.has_text(css("body"), "That row has changed") == not is_in_place
  }
}

test "Undo and Redo never go back over a change that their tab didn't hear of" {
  (tab, button, theirs) = (open_editor(), each("Undo", "Redo"), changed_by(:other_rows_edited))
  tab.click("Remove the 0 °C row")
  if button == "Redo" { tab.click("Undo") }
  tab.store(:local, "aircraft", json.encode(theirs), is_heard: false)
  tab.click(button)
  expect saved_sheet(tab) == theirs and tab.texts(css("[data-figure=bags]")) == ["25"]
}

test "with nothing to redo, Redo's keys still take up a table that their tab didn't hear of" {
  (tab, theirs) = (open_editor(), changed_by(:other_rows_edited))
  tab.store(:local, "aircraft", json.encode(theirs), is_heard: false)
  tab.press_in(css(".burn table"), "ctrl+y")
  expect saved_sheet(tab) == theirs and tab.texts(css("[data-figure=bags]")) == ["25"]
}

test "changes still add up, and can be undone, while nothing can be saved" {
  tab = open_editor()
  tab.click("Remove the 0 °C row")
  tab.set_storage_full(true)
  for _ in 0..3 { tab.click("Copy the 15 °C row") }
  tab.click("Undo")
  expect tab.count(css(".runway tbody tr")) == 8
}
