// The aircraft's table as the planner has typed it, which may not make sense yet. Weights are in
// kilograms, distances in kilometres, speeds in km/h, heights in metres and temperatures in °C.
import json { Json }
import ./curve { Entry, Point }

// The heaviest takeoff at one temperature, at each of three elevations.
pub data RunwayRow { temperature: Entry, sea_level: Entry, at_1000: Entry, at_2000: Entry }

pub data Sheet {
  empty: Entry,
  max_zero_fuel: Entry,
  max_landing: Entry,
  max_takeoff: Entry,
  tanks: Entry,
  seats: Entry,
  person: Entry,
  bags: Entry,
  hold: Entry,
  speed: Entry,
  climb_minutes: Entry,
  taxi: Entry,
  contingency_percent: Entry,
  reserve_minutes: Entry,
  shortest_route: Entry,
  longest_route: Entry,
  longest_diversion: Entry,
  strongest_wind: Entry,
  // Each x is a weight, and its y is the fuel that's burned in an hour at that weight.
  burn: List<Point>,
  runway: List<RunwayRow>,
}

pub Sheet is Json

// So a table that's saved or put by comes back exactly, whatever its faults.
pub proof fn a_saved_sheet_reads_back(sheet: Sheet) {
  claim json.try_decode<Sheet>(json.encode(sheet)) == sheet
}

pub const heaviest = 700_000

// The sheet's single figures, with the values that each may take. The slowest speed is above the
// strongest wind, so the aircraft always makes headway, and the reserves can't be edited away.
pub table Figure      | label: Str                    | unit: Str | least: Int | most: Int {
  empty               | "Empty weight"                | "kg"      | 1000       | heaviest
  max_zero_fuel       | "Maximum zero-fuel weight"    | "kg"      | 1000       | heaviest
  max_landing         | "Maximum landing weight"      | "kg"      | 1000       | heaviest
  max_takeoff         | "Maximum takeoff weight"      | "kg"      | 1000       | heaviest
  tanks               | "Tank capacity"               | "kg"      | 100        | heaviest
  seats               | "Seats"                       | ""        | 1          | 600
  person              | "One passenger"               | "kg"      | 40         | 150
  bags                | "Their bags"                  | "kg"      | 0          | 100
  hold                | "Cargo room, besides bags"    | "kg"      | 0          | heaviest
  speed               | "Cruise speed"                | "km/h"    | 400        | 1100
  climb_minutes       | "Extra for climb and landing" | "min"     | 0          | 60
  taxi                | "Taxi fuel"                   | "kg"      | 0          | 5000
  contingency_percent | "Contingency"                 | "%"       | 3          | 20
  reserve_minutes     | "Final reserve"               | "min"     | 30         | 120
  shortest_route      | "Shortest route"              | "km"      | 1          | 1000
  longest_route       | "Longest route"               | "km"      | 1000       | 20_000
  longest_diversion   | "Longest diversion"           | "km"      | 50         | 3000
  strongest_wind      | "Strongest wind"              | "km/h"    | 0          | 300
}

pub fn Sheet.get(self, figure: Figure) -> Entry {
  match figure {
    :empty => @empty
    :max_zero_fuel => @max_zero_fuel
    :max_landing => @max_landing
    :max_takeoff => @max_takeoff
    :tanks => @tanks
    :seats => @seats
    :person => @person
    :bags => @bags
    :hold => @hold
    :speed => @speed
    :climb_minutes => @climb_minutes
    :taxi => @taxi
    :contingency_percent => @contingency_percent
    :reserve_minutes => @reserve_minutes
    :shortest_route => @shortest_route
    :longest_route => @longest_route
    :longest_diversion => @longest_diversion
    :strongest_wind => @strongest_wind
  }
}

pub fn Sheet.set(edit self, figure: Figure, value: Entry) {
  claim @get(figure) == value
  claim every other: Figure { other == figure or @get(other) == (old self).get(other) }

  match figure {
    :empty => @empty = value
    :max_zero_fuel => @max_zero_fuel = value
    :max_landing => @max_landing = value
    :max_takeoff => @max_takeoff = value
    :tanks => @tanks = value
    :seats => @seats = value
    :person => @person = value
    :bags => @bags = value
    :hold => @hold = value
    :speed => @speed = value
    :climb_minutes => @climb_minutes = value
    :taxi => @taxi = value
    :contingency_percent => @contingency_percent = value
    :reserve_minutes => @reserve_minutes = value
    :shortest_route => @shortest_route = value
    :longest_route => @longest_route = value
    :longest_diversion => @longest_diversion = value
    :strongest_wind => @strongest_wind = value
  }
}

// The Sarus 180, an invented twinjet that's named after India's tallest bird.
pub const sarus = Sheet {
  empty: 41_000,
  max_zero_fuel: 61_000,
  max_landing: 64_500,
  max_takeoff: 72_000,
  tanks: 15_000,
  seats: 180,
  person: 75,
  bags: 20,
  hold: 4000,
  speed: 820,
  climb_minutes: 15,
  taxi: 200,
  contingency_percent: 5,
  reserve_minutes: 30,
  shortest_route: 200,
  longest_route: 6000,
  longest_diversion: 1500,
  strongest_wind: 200,
  burn: [
    Point { x: 40_000, y: 1850 },
    Point { x: 50_000, y: 2100 },
    Point { x: 60_000, y: 2400 },
    Point { x: 70_000, y: 2760 },
    Point { x: 80_000, y: 3180 },
  ],
  runway: [
    RunwayRow { temperature: 0, sea_level: 77_000, at_1000: 73_500, at_2000: 69_000 },
    RunwayRow { temperature: 15, sea_level: 76_000, at_1000: 72_500, at_2000: 67_500 },
    RunwayRow { temperature: 30, sea_level: 74_500, at_1000: 69_000, at_2000: 63_000 },
    RunwayRow { temperature: 35, sea_level: 72_000, at_1000: 66_600, at_2000: 60_700 },
    RunwayRow { temperature: 40, sea_level: 69_500, at_1000: 64_200, at_2000: 58_400 },
    RunwayRow { temperature: 45, sea_level: 66_800, at_1000: 61_600, at_2000: 56_000 },
    RunwayRow { temperature: 50, sea_level: 63_800, at_1000: 58_800, at_2000: 53_500 },
  ],
}
