// The route study says that the table is edited exactly when it is.
import json
import test_tabs { BrowserTab, css, open_tab }
import ./sheet { Figure, Sheet, sarus }
import ./test_helpers/entering { set_figure }
import ./test_helpers/on_screen { seats_out }

with test_tabs

const edited = "Using your edited aircraft table"

fn says_edited(tab: BrowserTab) -> Bool {
  tab.click("Route study")
  tab.is_visible(edited)
}

test "the route study says that the table is edited, with or without an estimate" {
  tab = open_tab("/")
  expect seats_out(tab) == "155" and not says_edited(tab)
  set_figure(tab, :bags, "25")
  expect seats_out(tab) == "147" and says_edited(tab)
  tab.type("Temperature at Delhi", "51")
  expect seats_out(tab) is none and says_edited(tab)
  tab.type("Temperature at Delhi", "44")
  set_figure(tab, :bags, "20")
  expect seats_out(tab) == "155" and not says_edited(tab)
}

// Tables that differ from the original in one place, whether or not that changes a seat.
fn barely_edited() -> List<Sheet> {
  var sheets = List.filled(6, sarus)
  sheets[0].burn[4].y += 1
  sheets[1].runway[0].at_2000 += 1
  _ = sheets[2].burn.pop()
  _ = sheets[3].runway.remove(0)
  sheets[4].runway.insert(0, sarus.runway[0])
  sheets[5].burn.reverse()
  for figure in Figure.all {
    var sheet = copy sarus
    sheet.set(figure, sarus.get(figure) + 1)
    sheets.push(sheet)
  }

  sheets
}

test "any difference counts, and a saved copy of the original doesn't" {
  set_time_limit(2m)
  tab = open_tab("/")
  for sheet in barely_edited() {
    tab.store(:local, "aircraft", json.encode(sheet))
    expect tab.is_visible(edited)
    tab.store(:local, "aircraft", json.encode(sarus))
    expect not tab.is_visible(edited)
  }
}

test "the words follow Undo, Redo, Restore and Bring back, and outlast a reload" {
  tab = open_tab("/")
  set_figure(tab, :bags, "25")
  for button in ["Undo", "Redo", "Restore the original", "Bring back my table"] {
    tab.click("Aircraft table")
    tab.click(button)
    expect says_edited(tab) == (button is "Redo" | "Bring back my table")
  }

  tab.reload()
  expect tab.is_visible(edited)
  tab.click("Open the table")
  expect tab.texts(css("[data-figure=bags]")) == ["25"]
}

test "at any width, the words and a notice are on the first screen, above every result" {
  tab = open_tab("/")
  tab.resize(each(320, 800, 1280), 640)
  tab.store(:local, "aircraft", json.encode(Sheet { ..sarus, bags: 25 }))
  tab.store(:local, "route", "[1, 2")
  tab.reload()
  expect tab.is_visible(edited) and not tab.overflows_horizontally(css("html"))
  results = tab.bounding_boxes(css(".effect, .results")).filter(box => box.height > 0.0)
  for selector in [".edited", ".unread"] {
    box = tab.bounding_box(css(selector))
    expect box.y + box.height <= 640.0 and results.all(other => box.y + box.height <= other.y)
  }
}
