// Nothing that's typed into the route may be lost to another control.
import json
import test_tabs { BrowserTab, css, open_tab }
import ./route { Route }
import ./test_helpers/opening { open_five_days }
import ./test_helpers/saves { saved_route }

with test_tabs

const undo_button = "Undo on the route"
const redo_button = "Redo on the route"

// Every control that writes to the route, apart from the fields themselves.
type Control = from | to | turn_round | example | bring_it_back | slider | diagram | heat_bar

fn use_control(tab: BrowserTab, control: Control) {
  match control {
    :from => tab.type("From", "Jaipur")
    :to => tab.type("To", "Kochi")
    :turn_round => tab.click("Turn round")
    :example => tab.click("Full tanks")
    :bring_it_back => tab.click("Bring it back")
    :slider => tab.type("Distance, slider", "900")
    :diagram => tab.click(css(".plot"))
    :heat_bar => tab.click(css("[data-leg=home] .bar[data-tip^='20 °C']"))
  }
}

test "whatever replaces a typed figure can be undone, and redone" {
  (tab, control) = (open_tab("/"), Control.all[each(0..Control.all.size)])
  if control == :bring_it_back {
    tab.type("Distance", "1234")
    tab.click("Delhi heat")
  }

  // The field that was typed last is the one that could be taken for part of the same step.
  var entries = [("Temperature at Delhi", "47"), ("Distance", "2410")]
  if control == :heat_bar { entries.reverse() }
  for (label, text) in entries { tab.type(label, text) }

  typed = saved_route(tab)
  use_control(tab, control)
  replaced = saved_route(tab)
  expect replaced != typed
  tab.click(undo_button)
  expect saved_route(tab) == typed and tab.value("Distance") == "2410"
  tab.click(redo_button)
  expect saved_route(tab) == replaced
}

test "a whole number is one step, and typing after an undo leaves nothing to redo" {
  tab = open_tab("/")
  expect tab.is_disabled(undo_button) and tab.is_disabled(redo_button)
  tab.type("Distance", "2410")
  tab.type("Wind on the way out", "-65")
  tab.click(undo_button)
  expect (tab.value("Distance"), tab.value("Wind on the way out")) == ("2410", "-40")
  tab.click(undo_button)
  expect tab.value("Distance") == "2230" and tab.is_disabled(undo_button)
  expect tab.is_enabled(redo_button)
  tab.type("Distance", "900")
  expect tab.is_disabled(redo_button)
}

test "undoing never erases what another tab has typed" {
  (tab, theirs) = (open_tab("/"), Route.between(:delhi, :mumbai, 15))
  tab.type("To", "Kochi")
  tab.type("Distance", "2410")
  tab.store(:local, "route", json.encode(theirs), is_heard: each(true, false))
  if tab.is_enabled(undo_button) { tab.click(undo_button) }
  expect saved_route(tab) == theirs and tab.is_disabled(undo_button)
}

test "after a failed save, this tab doesn't erase the distance that another has typed" {
  (tab, other) = (open_tab("/"), open_tab("/"))
  tab.set_storage_full(true)
  tab.type("Wind on the way out", "10")
  tab.set_storage_full(false)
  other.type("Distance", "1500")
  tab.click(each("Turn round", undo_button))
  expect other.value("Distance") == "1500"
  expect tab.value("Distance") == "1500" or tab.has_text(css("body"), "couldn't be saved")
  other.reload()
  expect other.value("Distance") == "1500"
}

type Change = control(Control) | typing | undo | redo | undo_key | day

fn make(tab: BrowserTab, change: Change) {
  match change {
    :control(control) => use_control(tab, control)
    :typing => tab.type("Elevation of Delhi", "300")
    :undo => tab.click(undo_button)
    :redo => tab.click(redo_button)
    :undo_key => tab.press_in("Distance", "ctrl+z")
    :day => {
      tab.click("Season")
      tab.click("2026-05-03")
    }
  }
}

fn figures(tab: BrowserTab) -> List<Text> {
  ["From", "To", "Distance", "Wind on the way out"].map(label => tab.value(label))
}

const changes: List<Change> =
  Control.all.map(it => Change.control(it)) + [:typing, :undo, :redo, :undo_key, :day]

test "after a failed save, a change is saved unless it would erase another tab's route" {
  set_time_limit(2m)
  (tab, change, has_other) = (open_five_days(), changes[each(0..changes.size)], each(true, false))
  tab.click("Route study")

  // This leaves something to undo, to redo and to bring back.
  tab.type("Distance", "1234")
  tab.click("Delhi heat")
  tab.set_storage_full(true)
  tab.type("Wind on the way out", "10")
  tab.click("Turn round")
  tab.click(undo_button)
  tab.set_storage_full(false)

  theirs = Route { ..starting_route, distance: "1500" }
  if has_other { tab.store(:local, "route", json.encode(theirs)) }
  make(tab, change)

  // Undo brings this tab back to the route that it last saved, so it's free to take up the other's.
  is_refused = has_other and change is not :undo | :undo_key
  expect tab.has_text(css("body"), "couldn't be saved") == is_refused
  if is_refused {
    expect saved_route(tab) == theirs

    // Being refused once gives the next change no right to it either.
    tab.click("Turn round")
    expect saved_route(tab) == theirs and tab.has_text(css("body"), "couldn't be saved")
  } else {
    if has_other { expect saved_route(tab) == theirs }
    shown = figures(tab)
    tab.reload()
    expect figures(tab) == shown
  }
}
