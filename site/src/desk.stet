// The page's state: the route and the aircraft's sheet, and what follows from them.
import storage
import ./aircraft { Aircraft }
import ./finger_trial { finger_trial }
import ./put_by_table { put_by_table }
import ./route { Field, Route }
import ./saved_part { saved_part }
import ./sheet { Sheet, sarus }
import ./study { study }

const route_key = "route"
const sheet_key = "aircraft"
const starting_route = Route.between(:delhi, :trivandrum, -40)

// A run of keys in one field is one step of Undo, and so is a run of moves of its slider or chart.
pub type Place = typed(Field) | picked(Field)

// Any change to the route ends a trial, whichever tab makes it.
live route_slot = storage.slot(route_key, starting_route, on.outside_change: {
  @trial.drop()
  @saved_route.forget()
})

pub live saved_route =
  saved_part<Route, Place>(@route_slot, route_key, starting_route, on.catch_up: @trial.drop())

pub live trial = finger_trial(on.keep: pick(value.field, value.text))

// Every change to the sheet is a step of its own, so it has no strokes or places.
live sheet_slot = storage.slot(sheet_key, sarus, on.outside_change: @saved_sheet.forget())

pub live saved_sheet = saved_part<Sheet, ()>(
  @sheet_slot,
  sheet_key,
  sarus,
  has_strokes: false,
  on.catch_up: @put_by.read_again(),
)

pub live put_by = put_by_table(@saved_sheet)

pub live route = @trial.laid_over(@saved_route.value)
pub live sheet = @saved_sheet.value
pub live is_sheet_edited = @sheet != sarus
pub live aircraft = Aircraft.of(@sheet)
pub live findings = study(@sheet, @route)

pub fn enter(field: Field, text: Str) {
  @saved_route.change_at(:typed(field), it => it.text(field) = text)
}

// Fills in a field from a slider or a chart.
pub fn pick(field: Field, text: Str) {
  @saved_route.change_at(:picked(field), it => it.text(field) = text)
}
