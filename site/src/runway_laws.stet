// What's proved about any two readings of the runway table. None of this runs.
import ./aircraft { Aircraft, keeps }
import ./flight { Runway, covers_runway, runway_limit }
import ./readings { is_limit_between, row_allows }
import ./sheet { RunwayRow }
import ./study { Leg }

pub proof fn thinner_air_lifts_no_more(aircraft: Aircraft, thick: Runway, thin: Runway) {
  require covers_runway(aircraft, thick) and covers_runway(aircraft, thin)
  require thick.temperature <= thin.temperature and thick.elevation <= thin.elevation
  claim runway_limit(aircraft, thin) <= runway_limit(aircraft, thick)

  rows = aircraft.sheet.runway
  prove keeps(aircraft.sheet, :runway_falls) and keeps(aircraft.sheet, :runway_in_order)
  (i, j) = (row_after(rows, thick.temperature), row_after(rows, thin.temperature))
  (more, less) = (runway_limit(aircraft, thick), runway_limit(aircraft, thin))
  rows_fall(aircraft, i - 1, i, thick.elevation, thick.elevation)
  rows_fall(aircraft, j - 1, j, thin.elevation, thin.elevation)
  prove is_limit_between(rows[i - 1], rows[i], thick.temperature, thick.elevation, more)

  // The thinner air's limit is read in the same way, between its own two rows.
  prove is_limit_between(rows[j - 1], rows[j], thin.temperature, thin.elevation, less)
  if i == j {
    rows_fall(aircraft, i - 1, i - 1, thick.elevation, thin.elevation)
    rows_fall(aircraft, i, i, thick.elevation, thin.elevation)
  } else {
    rows_fall(aircraft, i, j - 1, thick.elevation, thin.elevation)

    // The cooler reading is no less than the row after it, and the hotter no more than the one
    // before.
    prove more >= row_allows(rows[i], thick.elevation)
      and less <= row_allows(rows[j - 1], thin.elevation)
  }
}

// Planning in whole degrees never overloads a runway. A flight takes off no heavier than the
// straight line between two rows allows at the very temperature that was typed.
pub proof fn rounding_never_overloads(leg: Leg, i: Int) {
  spec (rows, typed) = (leg.aircraft.sheet.runway, leg.temperature.hundredths)

  require 1 <= i < rows.size

  spec (cool, hot) = (100 * rows[i - 1].temperature, 100 * rows[i].temperature)

  require cool <= typed <= hot

  claim if leg.outcome is :flies(made) {
    made.weights.takeoff * (hot - cool)
      <= row_allows(rows[i - 1], leg.runway.elevation) * (hot - typed)
        + row_allows(rows[i], leg.runway.elevation) * (typed - cool)
  }

  rows_fall(leg.aircraft, i - 1, i, leg.runway.elevation, leg.runway.elevation)
  (planned, elevation) = (leg.runway.temperature, leg.runway.elevation)
  limit = runway_limit(leg.aircraft, leg.runway)
  prove is_limit_between(rows[i - 1], rows[i], planned, elevation, limit)
  (more, less) = (row_allows(rows[i - 1], elevation), row_allows(rows[i], elevation))
  prove limit * (hot - cool) <= more * (hot - 100 * planned) + less * (100 * planned - cool)
  prove (more - less) * (100 * planned - typed) >= 0
  if leg.outcome is :flies(made) {
    prove made.weights.takeoff <= limit
    prove made.weights.takeoff * (hot - cool) <= limit * (hot - cool)
  }
}

// The position of the row that ends the stretch that this temperature is in.
spec fn row_after(rows: [RunwayRow], temperature: Int) -> Int {
  require rows.size >= 2 and rows[0].temperature <= temperature <= rows[rows.size - 1].temperature
  claim 1 <= result < rows.size
  claim rows[result - 1].temperature <= temperature <= rows[result].temperature
  claim result == 1 or rows[result - 1].temperature < temperature

  last = rows.size - 1
  if last == 1 or rows[last - 1].temperature < temperature { return last }
  row_after(rows[..last], temperature)
}

proof fn rows_fall(aircraft: Aircraft, cool: Int, hot: Int, low: Int, high: Int) {
  spec rows = aircraft.sheet.runway

  require 0 <= cool <= hot < rows.size and 0 <= low <= high <= 2000

  claim cool == hot or rows[cool].temperature < rows[hot].temperature
  claim row_allows(rows[hot], high) <= row_allows(rows[cool], low)

  prove keeps(aircraft.sheet, :runway_falls) and keeps(aircraft.sheet, :runway_in_order)
}
