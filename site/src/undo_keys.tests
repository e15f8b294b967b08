// Ctrl+Z is the Undo of the part that she's working in, and changes nothing else.
import test_tabs { BrowserTab, css, open_tab }
import ./test_helpers/entering { add_line, cell, cell_field, set_figure, set_share }
import ./test_helpers/on_screen { effect, headings, reasons, sales }
import ./test_helpers/opening { open_five_days, reload_season }
import ./test_helpers/sample_days { five_days }
import ./test_helpers/saves { Part, saved_texts }

with test_tabs

fn delete_days_and_undo(tab: BrowserTab) {
  tab.press_in("Days", "ctrl+a")
  tab.press("delete")
  expect tab.value("Days") == ""
  tab.press("ctrl+z")
  expect tab.value("Days") == five_days
}

test "deleted days come back with their own airports" {
  tab = open_five_days()
  tab.click("Turn round")
  delete_days_and_undo(tab)
  for _ in 0..2 {
    expect headings(tab)[1] == "Delhi, °C"
    expect sales(tab, "DEL → TRV")[0].starts_with("144 seats and 74 kg")
    expect sales(tab, "TRV → DEL")[0].starts_with("158 seats and 24 kg")
    reload_season(tab)
  }
}

test "deleted days that were for another route still are" {
  tab = open_five_days()
  tab.type("To", "Mumbai")
  delete_days_and_undo(tab)
  expect reasons(tab) == ["These days are for Delhi and Thiruvananthapuram."]
  expect sales(tab, "DEL → BOM") == []
  tab.press("ctrl+shift+z")
  expect tab.value("Days") == ""
}

test "in the aircraft table, Ctrl+Z takes back the weight and leaves the distance" {
  (tab, weight) = (open_tab("/"), css("[data-figure=empty]"))
  tab.resize(900, 700)
  tab.type("Distance", "2500")
  tab.click("Aircraft table")
  tab.click(weight)
  for key in ["4", "2", "0", "0", "0", "enter"] { tab.press(key) }
  expect effect(tab)[0] == "DEL → TRV 135 seats, 86 kg of cargo"
  for _ in 0..2 {
    tab.press("ctrl+z")
    expect tab.texts(weight) == ["41,000"] and tab.value("Distance") == "2500"
    expect effect(tab)[0] == "DEL → TRV 146 seats, 41 kg of cargo"
  }

  tab.press("ctrl+y")
  expect tab.texts(weight) == ["42,000"]
}

test "the list and the route each take back their own change, whichever was made last" {
  tab = open_tab("/")
  tab.type("Distance", "2500")
  tab.click("Season")
  tab.click("Try an invented summer")
  tab.click("Days")
  tab.press("ctrl+z")
  expect (tab.value("Days"), tab.value("Distance")) == ("", "2500")
  tab.type("Days", "2026-05-01 40 32 0")
  tab.click("Distance")
  tab.press("ctrl+z")
  expect (tab.value("Days"), tab.value("Distance")) == ("2026-05-01 40 32 0", "2230")
}

// With no part, the keys have nothing to change there.
table Place   | screen: Str      | selector: Str                    | part: Part? {
  field       | "Route study"    | "[aria-label=Distance]"          | :route
  airport     | "Season"         | "[aria-label=To]"                | :route
  slider      | "Aircraft table" | "[aria-label^='Distance, sl']"   | :route
  example     | "Season"         | ".examples button:last-child"    | :route
  figures     | "Aircraft table" | "table[aria-label^=Weights]"     | :aircraft
  runway      | "Aircraft table" | ".runway table"                  | :aircraft
  burn        | "Aircraft table" | ".burn table"                    | :aircraft
  restore     | "Aircraft table" | "header .row > :last-child"      | :aircraft
  list        | "Season"         | "textarea"                       | :season
  share       | "Season"         | ".share input"                   | :season
  list_button | "Season"         | ".day-list .row > :first-child"  | :season
  download    | "Season"         | ".each-day header button"        | none
  direction   | "Route study"    | ".segmented > :first-child"      | none
  notice      | "Route study"    | ".edited button"                 | none
  screens     | "Aircraft table" | "[aria-selected=true][role=tab]" | none
}

// It gives each part one step to undo.
fn change_each_part(tab: BrowserTab, figure: Int) {
  set_figure(tab, :bags, "{figure}")
  tab.click("Season")
  add_line(tab, "2026-07-{figure} 40 32 0")
  tab.type("Distance", "{figure}00")
}

test "wherever she is, the keys take back and redo the last step of that part alone" {
  set_time_limit(2m)
  tab = open_five_days()
  change_each_part(tab, 21)
  tab.type("Wind on the way out", "15")
  set_share(tab, "90")
  earlier = saved_texts(tab)
  change_each_part(tab, 22)
  later = saved_texts(tab)

  (undo, redo) = each(
    ("ctrl+z", "ctrl+shift+z"),
    ("ctrl+z", "ctrl+y"),
    ("meta+z", "meta+shift+z"),
    ("meta+z", "meta+y"),
  )
  for place in Place.all {
    var undone = copy later
    if place.part is some(part) { undone[Int(part)] = earlier[Int(part)] }
    tab.click(place.screen)
    tab.press_in(css(place.selector), undo)
    expect (place, saved_texts(tab)) == (place, undone)
    tab.press(redo)
    expect (place, saved_texts(tab)) == (place, later)
  }
}

test "with the focus nowhere, the keys change nothing" {
  tab = open_five_days()
  change_each_part(tab, 21)
  before = saved_texts(tab)
  for screen in ["Route study", "Aircraft table", "Season"] {
    tab.click(screen)
    tab.click(css("footer", showing: "is invented"))
    for key in ["ctrl+z", "ctrl+z", "ctrl+y"] {
      tab.press(key)
      expect saved_texts(tab) == before
    }
  }
}

test "in an open cell, the keys change only its text, however often they're pressed" {
  tab = open_five_days()
  change_each_part(tab, 21)
  before = saved_texts(tab)
  tab.click("Aircraft table")
  tab.double_click(cell(each("41,000", "66,800", "2,760")))
  shown = tab.value(cell_field)
  tab.press("end")
  tab.press("5")
  for (key, text) in [("ctrl+z", shown), ("ctrl+y", "{shown}5")] {
    for _ in 0..3 {
      tab.press(key)
      expect tab.value(cell_field) == text
        and tab.is_focused(cell_field)
        and saved_texts(tab) == before
    }
  }
}

// A control that has the focus could go on showing a figure that the page no longer plans from.
test "a control shows what the keys have brought back, while it still has the focus" {
  tab = open_five_days()
  (label, key) = each(
    ("Distance", "5"),
    ("Distance, slider", "right"),
    ("To", "up"),
    ("Share of days", "5"),
    ("Days", "5"),
  )
  before = tab.value(label)
  tab.press_in(label, key)
  after = tab.value(label)
  expect after != before
  tab.press("ctrl+z")
  expect tab.value(label) == before
  tab.press("ctrl+y")
  expect tab.value(label) == after
}

test "a paste is a step of its own, however little it changes and whatever comes next" {
  tab = open_five_days()
  pasted: List<Text> = [
    five_days.replace("43.6", "44.6"),
    five_days.replace("43.6", "45.6"),
    five_days.replace("43.6", "45.6").lines()[..3].join("\n"),
  ]

  for list in pasted {
    tab.press("ctrl+a")
    tab.paste("Days", list)
  }

  tab.press("backspace")
  for earlier in pasted.reversed() + [five_days] {
    tab.press("ctrl+z")
    expect tab.value("Days") == earlier
  }
}
