// The page's state: the route and the aircraft's sheet, which are saved in the browser.
import storage
import extra/undo
import ./aircraft { Aircraft }
import ./airports { Airport }
import ./route { End, Field, Route }
import ./sheet { Sheet, sarus }
import ./study { study }

live saved_route = storage.slot("route", Route.between(:delhi, :trivandrum, -40))

// Undo mustn't erase what another tab has done to the sheet.
live saved_sheet = storage.slot("aircraft", sarus, on.outside_change: @history.clear())

pub var history = undo.History<Sheet>.new()

pub live route = @saved_route.value
pub live sheet = @saved_sheet.value
pub live aircraft = Aircraft.of(@sheet)
pub live findings = study(@sheet, @route)

pub fn enter(field: Field, text: Str) { @saved_route.change(it => it.text(field) = text) }

pub fn choose(end: End, airport: Airport) { @saved_route.change(it => it.choose(end, airport)) }

pub fn turn_round() { @saved_route.change(it => it.turn_round()) }

pub fn replace_route(next: Route) { @saved_route.set(next) }

// A tab that was asleep may not have heard what another has saved, so each change starts from this.
fn newest_sheet() -> Sheet {
  @saved_sheet.read_again()
  @sheet
}

pub fn change_sheet(change: fn(edit Sheet)) {
  var changed = newest_sheet()
  @history.change(edit changed, change)
  @saved_sheet.set(changed)
}

pub fn undo_change() {
  var earlier = newest_sheet()
  if @history.undo(edit earlier) { @saved_sheet.set(earlier) }
}

pub fn redo_change() {
  var later = newest_sheet()
  if @history.redo(edit later) { @saved_sheet.set(later) }
}
