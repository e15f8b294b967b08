// The page's state: the route and the aircraft's sheet, which are saved in the browser.
import json
import storage
import extra/undo
import ./aircraft { Aircraft }
import ./route { Field, Route }
import ./sheet { Sheet, sarus }
import ./study { study }

const route_key = "route"
const sheet_key = "aircraft"
const put_by_key = "put_by_aircraft"
const starting_route = Route.between(:delhi, :trivandrum, -40)

// Undo mustn't erase what another tab has done, so that ends the history.
live saved_route = storage.slot(route_key, starting_route, on.outside_change: forget_routes())

live saved_sheet = storage.slot(sheet_key, sarus, on.outside_change: @sheet_history.clear())

// The table that Restore last replaced. A slot goes on holding a value that it failed to save, so
// this one is only read, and Restore writes to its key.
live put_by = storage.slot(put_by_key, sarus)

// A run of keys in one field, or of moves of its slider or chart, is undone as one step. It only
// joins the history when it's over, so one that's put back as it was leaves no step.
data Stroke { field: Field, is_typed: Bool, before: Route }

// A finger on a slider or the diagram may turn out to be scrolling or zooming the page. So its
// figure is only shown, and is neither saved nor part of a step, until it's kept.
data Trial { field: Field, text: Text }

var stroke: Stroke? = none
var trial: Trial? = none
var route_history = undo.History<Route>.new()
pub var sheet_history = undo.History<Sheet>.new()

live kept_route = @saved_route.value
pub live route = with_trial(@kept_route, @trial)
pub live sheet = @saved_sheet.value
pub live is_sheet_edited = @sheet != sarus
pub live aircraft = Aircraft.of(@sheet)
pub live findings = study(@sheet, @route)

// Whether the default is standing in for a save that can't be read. That text stays in storage
// until there's a change to save, so these outlast a reload. A change that couldn't be saved counts
// too.
pub live is_route_unread =
  @saved_route.is_unreadable and not @saved_route.has_failed and @kept_route == starting_route

pub live is_sheet_unread =
  @saved_sheet.is_unreadable and not @saved_sheet.has_failed and not @is_sheet_edited

pub live has_put_by = @put_by.found is not none and not @put_by.is_unreadable
pub live can_bring_back = @has_put_by and not @is_sheet_edited

live is_mid_stroke = @stroke is some(latest) and latest.before != @kept_route
pub live can_undo_route = @is_mid_stroke or @route_history.can_undo()
pub live can_redo_route = not @is_mid_stroke and @route_history.can_redo()

pub fn enter(field: Field, text: Str) { write(field, text, true) }

// Fills in a field from a slider or a chart.
pub fn pick(field: Field, text: Str) { write(field, text, false) }

pub fn try_out(field: Field, text: Str) { @trial = Trial { field, text } }

pub fn keep_trial() {
  if @trial.take() is some(tried) { pick(tried.field, tried.text) }
}

pub fn drop_trial() { @trial = none }

fn with_trial(take saved: Route, tried: Trial?) -> Route {
  if tried is some(it) { saved.text(it.field) = it.text }
  saved
}

fn write(field: Field, text: Str, is_typed: Bool) {
  @saved_route.read_again()
  drop_trial()
  goes_on = @stroke is some(latest) and latest.field == field and latest.is_typed == is_typed
  if not goes_on {
    end_stroke()
    @stroke = Stroke { field, is_typed, before: @kept_route }
  }

  @saved_route.change(it => it.text(field) = text)
}

fn end_stroke() {
  if @stroke.take() is some(ended) and ended.before != @kept_route {
    @route_history.record(ended.before)
  }
}

fn forget_routes() {
  (@stroke, @trial) = (none, none)
  @route_history.clear()
}

pub fn change_route(change: fn(edit Route)) {
  var changed = newest_route()
  @route_history.change(edit changed, change)
  save_route(changed)
}

pub fn undo_route() {
  var earlier = newest_route()
  if @route_history.undo(edit earlier) { save_route(earlier) }
}

pub fn redo_route() {
  // A key can ask for this while the button is disabled, and mustn't end the stroke then.
  if not @can_redo_route { return }
  var later = newest_route()
  if @route_history.redo(edit later) { save_route(later) }
}

pub fn change_sheet(change: fn(edit Sheet)) {
  var changed = newest_sheet()
  @sheet_history.change(edit changed, change)
  save_sheet(changed)
}

pub fn undo_sheet() {
  var earlier = newest_sheet()
  if @sheet_history.undo(edit earlier) { save_sheet(earlier) }
}

pub fn redo_sheet() {
  var later = newest_sheet()
  if @sheet_history.redo(edit later) { save_sheet(later) }
}

// Returns false, and changes nothing, if the browser can't keep the table that would be replaced.
pub fn restore_sheet() -> Bool {
  replaced = newest_sheet()
  if replaced == sarus { return true }
  if not Storage.set(:local, put_by_key, json.encode(replaced)) { return false }
  change_sheet(it => it = sarus)
  true
}

// Returns false, and changes nothing, if it's no longer on offer. The table stays put by as well.
pub fn bring_back_sheet() -> Bool {
  _ = newest_sheet()
  if not @can_bring_back { return false }
  change_sheet(it => it = @put_by.value)
  true
}

// After a failed save, a slot doesn't hear other tabs. `set` would then erase what they've saved.
fn save_route(newer: Route) { @saved_route.change(it => it = newer) }
fn save_sheet(newer: Sheet) { @saved_sheet.change(it => it = newer) }

pub fn accept_starting_route() {
  @saved_route.read_again()
  if @is_route_unread { clear_unread(route_key) }
}

pub fn accept_original_sheet() {
  @saved_sheet.read_again()
  if @is_sheet_unread { clear_unread(sheet_key) }
}

// Removing works even if storage is full. If there's room, the text goes where a slot would put it.
pub fn clear_unread(key: Str) {
  text = Storage.get(:local, key)
  if Storage.set(:local, key, none) { _ = Storage.set(:local, "{key}.unread", text) }
}

// A tab that was asleep may not have heard what another has saved, so each step starts from these.
fn newest_route() -> Route {
  @saved_route.read_again()
  drop_trial()
  end_stroke()
  @kept_route
}

fn newest_sheet() -> Sheet {
  @saved_sheet.read_again()
  @put_by.read_again()
  @sheet
}
