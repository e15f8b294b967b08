// Whatever table "Restore the original" replaces, she can get back.
import json
import random
import test_tabs { BrowserTab, css, open_tab }
import ./curve { Entry, Point }
import ./sheet { Figure, RunwayRow, Sheet, sarus }
import ./test_helpers/entering { set_figure }
import ./test_helpers/on_screen { seats_out }
import ./test_helpers/opening { open_editor }
import ./test_helpers/saves { News, save_in_another_tab, saved_sheet }

with test_tabs

const restore = "Restore the original"
const bring_back = "Bring back my table"

test "a table that was restored over can be brought back after a reload" {
  tab = open_editor()
  expect not tab.is_visible(bring_back)
  set_figure(tab, :bags, "25")
  tab.click(css(".runway b", text: "63,800"))
  tab.click("Remove the 50 °C row")
  tab.click(restore)
  tab.reload()
  expect seats_out(tab) == "155"
  tab.click("Aircraft table")
  tab.click(bring_back)
  expect tab.texts(css(".runway tbody tr")).last() == "45 66,800 61,600 56,000"
  expect seats_out(tab) == "147"
  tab.click("Aircraft table")
  tab.click("Undo")
  expect tab.is_visible(bring_back) and seats_out(tab) == "155"
}

test "a later Restore replaces the table that's put by" {
  tab = open_tab("/")
  set_figure(tab, :bags, "25")
  tab.click(restore)
  set_figure(tab, :bags, "30")
  expect not tab.is_visible(bring_back)
  tab.click(restore)
  tab.reload()
  tab.click("Aircraft table")
  tab.click(bring_back)
  expect tab.texts(css("[data-figure=bags]")) == ["30"] and seats_out(tab) == "140"
}

test "if the browser can't keep her table, Restore changes nothing and says why" {
  tab = open_tab("/")
  set_figure(tab, :bags, "25")
  tab.set_storage_full(true)
  tab.click(restore)
  expect tab.has_text(css("body"), "couldn't keep your table") and seats_out(tab) == "147"
  tab.reload()
  expect seats_out(tab) == "147"
}

// A run in Chromium takes seconds, so these tests draw from a few seeds.
fn any_entry(edit rng: random.Rng) -> Entry { rng.between(-1_000_000, 1_000_000) }

fn any_sheet(seed: Int) -> Sheet {
  var rng = random.new(seed), sheet = Sheet { ..sarus, burn: [], runway: [] }
  for figure in Figure.all { sheet.set(figure, any_entry(edit rng)) }
  for _ in 0..seed * 4 {
    sheet.burn.push(Point { x: any_entry(edit rng), y: any_entry(edit rng) })
    sheet.runway.push(RunwayRow {
      temperature: any_entry(edit rng),
      sea_level: any_entry(edit rng),
      at_1000: any_entry(edit rng),
      at_2000: any_entry(edit rng),
    })
  }

  sheet
}

test "any table comes back exactly, in another tab, whatever its faults" {
  set_time_limit(2m)
  (tab, hers) = (open_editor(), any_sheet(each(0..4)))
  tab.store(:local, "aircraft", json.encode(hers))
  tab.click(restore)
  expect saved_sheet(tab) == sarus
  tab.close()
  other = open_editor()
  other.click(bring_back)
  expect saved_sheet(other) == hers
}

// A model of Restore, Bring back and Undo, for a table whose bags are all that's changed.
data Model {
  bags: Entry = 20,
  put_by: Entry? = none,
  undo: List<Entry> = [],
  redo: List<Entry> = [],
}

fn Model.change_to(edit self, bags: Entry) {
  if bags == @bags { return }
  @undo.push(@bags)
  @redo.clear()
  @bags = bags
}

fn Model.is_offering(self) -> Bool { @bags == 20 and @put_by is not none }

type Step =
  | type_20
  | type_25
  | type_30
  | restore
  | restore_when_full
  | bring_back
  | undo
  | redo
  | reload

fn take_step(tab: BrowserTab, edit model: Model, step: Step) {
  match step {
    :type_20 | :type_25 | :type_30 => {
      bags = if step == :type_20 { 20 } else if step == :type_25 { 25 } else { 30 }
      set_figure(tab, :bags, "{bags}")
      model.change_to(bags)
    }
    :restore => if model.bags != 20 {
      tab.click(restore)
      model.put_by = model.bags
      model.change_to(20)
    }
    // Full storage may still take a text that it already has.
    :restore_when_full => if model.bags != 20 and model.put_by != model.bags {
      tab.set_storage_full(true)
      tab.click(restore)
      tab.set_storage_full(false)
    }
    :bring_back => if model.is_offering() and model.put_by is some(bags) {
      tab.click(bring_back)
      model.change_to(bags)
    }
    :undo => if model.undo.pop() is some(bags) {
      tab.click("Undo")
      model.redo.push(replace(edit model.bags, bags))
    }
    :redo => if model.redo.pop() is some(bags) {
      tab.click("Redo")
      model.undo.push(replace(edit model.bags, bags))
    }
    :reload => {
      tab.reload()
      tab.click("Aircraft table")
      model = Model { ..model, undo: [], redo: [] }
    }
  }
}

fn follow(steps: [Step]) {
  (tab, other) = (open_editor(), open_editor())
  var model = Model {}
  for step in steps {
    take_step(tab, edit model, step)
    for shown in [tab, other] {
      expect shown.texts(css("[data-figure=bags]")) == ["{model.bags}"]
      expect shown.is_visible(bring_back) == model.is_offering()
    }

    expect tab.is_disabled("Undo") == model.undo.is_empty()
    expect tab.is_disabled("Redo") == model.redo.is_empty()
    expect tab.stored(:local, put_by_key)
      == model.put_by.map(bags => json.encode(Sheet { ..sarus, bags }))
  }
}

test "Undo, Redo and a refused Restore leave the put-by table alone" {
  set_time_limit(2m)
  follow([
    :type_25, :restore, :type_30, :restore, :undo, :undo, :undo, :redo, :bring_back, :undo, :redo,
    :type_25, :restore_when_full, :type_20, :bring_back, :reload, :restore, :bring_back,
  ])
}

test "after any steps, both tabs show and offer what the rules say" {
  set_time_limit(3m)
  var rng = random.new(each(0..4))
  follow(List.filled_by(40, _ => Step.all[rng.below(Step.all.size)]))
}

// Another tab saves its table, in each of the ways that this one can miss.
fn miss(tab: BrowserTab, theirs: Sheet) {
  news = each(News.while_asleep, :after_failed_save)
  save_in_another_tab(tab, :aircraft, json.encode(theirs), news, () => {
    set_figure(tab, :seats, "150")
    tab.click("Undo")
  })
}

test "Bring back never overwrites another tab's changes, and nor does undoing it" {
  (tab, theirs) = (open_editor(), Sheet { ..sarus, bags: 30 })
  set_figure(tab, :bags, "25")
  tab.click(restore)
  miss(tab, theirs)
  if tab.is_visible(bring_back) { tab.click(bring_back) }
  expect saved_sheet(tab) == theirs
  if tab.is_enabled("Undo") { tab.click("Undo") }
  expect saved_sheet(tab) == theirs
}

test "Restore never loses a table that another tab has saved" {
  (tab, theirs) = (open_editor(), Sheet { ..sarus, bags: 30 })
  set_figure(tab, :bags, "25")
  miss(tab, theirs)
  tab.click(restore)
  other = open_editor()
  if other.is_visible(bring_back) { other.click(bring_back) }
  expect saved_sheet(other) == theirs
}

test "Restore doesn't put the original by, if another tab has restored it already" {
  tab = open_editor()
  set_figure(tab, :bags, "25")
  tab.store(:local, put_by_key, json.encode(Sheet { ..sarus, bags: 30 }), is_heard: false)
  tab.store(:local, "aircraft", json.encode(sarus), is_heard: false)
  tab.click(restore)
  tab.click(bring_back)
  expect saved_sheet(tab) == Sheet { ..sarus, bags: 30 }
}

test "Bring back takes the newest table that's put by" {
  tab = open_editor()
  set_figure(tab, :bags, "25")
  tab.click(restore)
  tab.store(:local, put_by_key, json.encode(Sheet { ..sarus, bags: 30 }), is_heard: false)
  tab.click(bring_back)
  expect saved_sheet(tab) == Sheet { ..sarus, bags: 30 }
}

test "a put-by table that can't be read isn't offered, and the next Restore replaces it" {
  tab = open_editor()
  set_figure(tab, :bags, "25")
  tab.click(restore)
  tab.store(:local, put_by_key, "[1, 2")
  expect not tab.is_visible(bring_back)
  tab.reload()
  tab.click("Aircraft table")
  expect not tab.is_visible(bring_back) and tab.count(css(".unread")) == 0
  set_figure(tab, :bags, "25")
  tab.click(restore)
  tab.click(bring_back)
  expect seats_out(tab) == "147"
}
