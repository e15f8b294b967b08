// One flight's conditions, whether the aircraft's table covers them, and what the runway allows.
import ./aircraft { Aircraft }
import ./curve { Point }
import ./readings { has_temperature, is_limit_between, row_allows }
import ./sheet { RunwayRow }

// The runway table's last column.
pub const highest_runway = 2000

pub data Runway { temperature: Int, elevation: Int }

pub data Flight {
  distance: Int,
  // A headwind is negative.
  tailwind: Int,
  // How far it is from the destination to the airport that the flight would divert to.
  diversion: Int,
  // This is none for an ideal runway, which the page only uses for comparison.
  runway: Runway?,
}

pub type Condition = distance | wind | diversion | temperature | elevation

// Both ends are included.
pub data Span { low: Int, high: Int }

pub fn Span.has(self, value: Int) -> Bool { @low <= value <= @high }

// The values of a condition that the aircraft's table covers.
pub fn span_of(aircraft: Aircraft, condition: Condition) -> Span {
  spec typed = aircraft.sheet
  claim every value: Int {
    (result.low <= value <= result.high) == match condition {
      :distance => typed.shortest_route <= value <= typed.longest_route
      :wind => value.abs() <= typed.strongest_wind
      :diversion => 0 <= value <= typed.longest_diversion
      :elevation => 0 <= value <= 2000
      :temperature => has_temperature(typed, value)
    }
  }

  sheet = aircraft.sheet
  match condition {
    :distance => Span { low: sheet.shortest_route, high: sheet.longest_route }
    :wind => Span { low: -sheet.strongest_wind, high: sheet.strongest_wind }
    :diversion => Span { low: 0, high: sheet.longest_diversion }
    :elevation => Span { low: 0, high: highest_runway }
    :temperature => Span {
      low: sheet.runway[0].temperature,
      high: sheet.runway[sheet.runway.size - 1].temperature,
    }
  }
}

pub fn covers(aircraft: Aircraft, flight: Flight) -> Bool {
  spec sheet = aircraft.sheet
  claim result
    == (sheet.shortest_route <= flight.distance <= sheet.longest_route
      and flight.tailwind.abs() <= sheet.strongest_wind
      and 0 <= flight.diversion <= sheet.longest_diversion
      and (if flight.runway is some(runway) {
        has_temperature(sheet, runway.temperature) and 0 <= runway.elevation <= 2000
      }))

  span_of(aircraft, :distance).has(flight.distance)
    and span_of(aircraft, :wind).has(flight.tailwind)
    and span_of(aircraft, :diversion).has(flight.diversion)
    and (flight.runway.map(runway => covers_runway(aircraft, runway)) else true)
}

pub fn covers_runway(aircraft: Aircraft, runway: Runway) -> Bool {
  span_of(aircraft, :temperature).has(runway.temperature)
    and span_of(aircraft, :elevation).has(runway.elevation)
}

// The heaviest takeoff that the runway allows, which may be more than the airframe does.
pub fn runway_limit(aircraft: Aircraft, runway: Runway) -> Int {
  proved require covers_runway(aircraft, runway)
  spec rows = aircraft.sheet.runway
  claim every i in 1..rows.size {
    if rows[i - 1].temperature <= runway.temperature <= rows[i].temperature {
      is_limit_between(rows[i - 1], rows[i], runway.temperature, runway.elevation, result)
    }
  }

  // However it's read, a runway never allows more than the table does for one that's no hotter and
  // no higher.
  claim every row in rows {
    if row.temperature <= runway.temperature {
      result <= row.sea_level
        and (runway.elevation < 1000 or result <= row.at_1000)
        and (runway.elevation < 2000 or result <= row.at_2000)
    }
  }

  by_temperature = aircraft.sheet.runway.map(row => Point {
    x: row.temperature,
    y: at_elevation(row, runway.elevation),
  })

  curve.read(by_temperature, runway.temperature, :down)
}

fn at_elevation(row: RunwayRow, elevation: Int) -> curve.Entry {
  proved require 0 <= elevation <= highest_runway
  claim result == row_allows(row, elevation)

  columns = [
    Point { x: 0, y: row.sea_level },
    Point { x: 1000, y: row.at_1000 },
    Point { x: highest_runway, y: row.at_2000 },
  ]
  curve.read(columns, elevation, :down)
}

// The heaviest takeoff that both the airframe and the runway allow.
pub fn takeoff_limit(aircraft: Aircraft, flight: Flight) -> Int {
  proved require covers(aircraft, flight)
  claim result <= aircraft.sheet.max_takeoff
  claim result == aircraft.sheet.max_takeoff
    or (flight.runway is some(runway) and result == runway_limit(aircraft, runway))
  claim if flight.runway is some(runway) { result <= runway_limit(aircraft, runway) }

  runway = flight.runway else return aircraft.sheet.max_takeoff
  min(aircraft.sheet.max_takeoff, runway_limit(aircraft, runway))
}
