// The page's state: the route and the aircraft's sheet, which are saved in the browser.
import json
import storage
import ./aircraft { Aircraft }
import ./route { Field, Route }
import ./saved_part { saved_part }
import ./sheet { Sheet, sarus }
import ./study { study }

const route_key = "route"
const sheet_key = "aircraft"
const put_by_key = "put_by_aircraft"
const starting_route = Route.between(:delhi, :trivandrum, -40)

// A run of keys in one field is one step of Undo, and so is a run of moves of its slider or chart.
pub type Place = typed(Field) | picked(Field)

// A finger on a slider or the diagram may turn out to be scrolling or zooming the page. So its
// figure is only shown, and is neither saved nor part of a step, until it's kept.
data Trial { field: Field, text: Text }

var trial: Trial? = none

live route_slot = storage.slot(route_key, starting_route, on.outside_change: forget_routes())

pub live saved_route =
  saved_part<Route, Place>(@route_slot, route_key, starting_route, on.catch_up: drop_trial())

// Every change to the sheet is a step of its own, so it has no places.
live sheet_slot = storage.slot(sheet_key, sarus, on.outside_change: @saved_sheet.forget())

pub live saved_sheet =
  saved_part<Sheet, ()>(@sheet_slot, sheet_key, sarus, on.catch_up: @put_by.read_again())

// The table that Restore last replaced. A slot goes on holding a value that it failed to save, so
// this one is only read, and Restore writes to its key.
live put_by = storage.slot(put_by_key, sarus)

pub live route = with_trial(@saved_route.value, @trial)
pub live sheet = @saved_sheet.value
pub live is_sheet_edited = @sheet != sarus
pub live aircraft = Aircraft.of(@sheet)
pub live findings = study(@sheet, @route)

pub live has_put_by = @put_by.found is not none and not @put_by.is_unreadable
pub live can_bring_back = @has_put_by and not @is_sheet_edited

pub fn enter(field: Field, text: Str) {
  @saved_route.change_at(:typed(field), it => it.text(field) = text)
}

// Fills in a field from a slider or a chart.
pub fn pick(field: Field, text: Str) {
  @saved_route.change_at(:picked(field), it => it.text(field) = text)
}

pub fn try_out(field: Field, text: Str) { @trial = Trial { field, text } }

pub fn keep_trial() {
  if @trial.take() is some(tried) { pick(tried.field, tried.text) }
}

pub fn drop_trial() { @trial = none }

fn with_trial(take saved: Route, tried: Trial?) -> Route {
  if tried is some(it) { saved.text(it.field) = it.text }
  saved
}

fn forget_routes() {
  drop_trial()
  @saved_route.forget()
}

// Returns false, and changes nothing, if the browser can't keep the table that would be replaced.
pub fn restore_sheet() -> Bool {
  @saved_sheet.catch_up()
  if not @is_sheet_edited { return true }
  if not Storage.set(:local, put_by_key, json.encode(@sheet)) { return false }
  @saved_sheet.change(it => it = sarus)
  true
}

// Returns false, and changes nothing, if it's no longer on offer. The table stays put by as well.
pub fn bring_back_sheet() -> Bool {
  @saved_sheet.catch_up()
  if not @can_bring_back { return false }
  @saved_sheet.change(it => it = @put_by.value)
  true
}
