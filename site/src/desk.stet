// The page's state: the route and the aircraft's sheet, which are saved in the browser.
import storage
import ./aircraft { Aircraft }
import ./airports { Airport }
import ./route { End, Field, Route }
import ./sheet { sarus }
import ./study { study }

live saved_route = storage.slot("route", Route.between(:delhi, :trivandrum, -40))
live saved_sheet = storage.slot("aircraft", sarus)

pub live route = @saved_route.value
pub live sheet = @saved_sheet.value
pub live aircraft = Aircraft.of(@sheet)
pub live findings = study(@sheet, @route)

pub fn enter(field: Field, text: Str) { @saved_route.change(it => it.text(field) = text) }

pub fn choose(end: End, airport: Airport) { @saved_route.change(it => it.choose(end, airport)) }
