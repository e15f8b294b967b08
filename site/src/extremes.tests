// Tables and saved data that are far from the usual ones.
import json
import test_tabs { css, open_tab }
import ./aircraft { Aircraft }
import ./curve { Point }
import ./envelope
import ./route { Route }
import ./sheet { Figure, RunwayRow, Sheet, heaviest, sarus }
import ./study { study }
import ./test_helpers/on_screen { sales, seats, verdicts, warnings }
import ./test_helpers/opening { reload_season }
import ./what_if

// Pushes each figure to one end of its range, unless that would be a fault.
fn pushed(changes: [(Figure, Bool)]) -> Sheet {
  var sheet = copy sarus
  sheet.burn = [Point { x: 0, y: 1 }, Point { x: heaviest, y: 30_000 }]
  for (figure, is_high) in changes {
    var tried = copy sheet
    tried.set(figure, if is_high { figure.most } else { figure.least })
    if Aircraft.of(tried) is not none { sheet = tried }
  }

  sheet
}

test "with figures at the ends of their ranges, the charts still agree with the plan" (
  changes: List<(Figure, Bool)>,
) {
  set_time_limit(2m)
  :estimated(leg, _) = study(pushed(changes), Route.between(:delhi, :ahmedabad, 0)) else return
  readings = envelope.trace(leg.aircraft, leg.flight).flat_map(stretch => stretch.readings)
  :flies(made) = leg.outcome else {
    expect readings.all(reading => reading.distance < leg.flight.distance)
    return
  }

  for reading in readings {
    if reading.distance <= leg.flight.distance { expect reading.payload >= made.payload }
    if reading.distance >= leg.flight.distance { expect reading.payload <= made.payload }
  }

  costs = what_if.costs(leg)
  expect costs.most >= costs.after_distance and costs.after_wind >= costs.after_runway
  expect what_if.by_temperature(leg)[leg.runway.temperature].load == made.load
}

const giant = Sheet {
  ..sarus,
  empty: 280_000,
  max_zero_fuel: 370_000,
  max_landing: 400_000,
  max_takeoff: heaviest,
  tanks: heaviest,
  seats: 600,
  longest_route: 20_000,
  burn: [Point { x: 0, y: 4000 }, Point { x: heaviest, y: 15_000 }],
  runway: [-60, 60].map(temperature => RunwayRow {
    temperature,
    sea_level: heaviest,
    at_1000: heaviest,
    at_2000: 0,
  }),
}

test "the page draws the largest aircraft, and one with no room for anyone" with test_tabs {
  tab = open_tab("/")
  tab.store(:local, "aircraft", json.encode(giant))
  expect seats(tab) == ["600 of 600 seats", "600 of 600 seats"]
  expect verdicts(tab) == ["No weight limit binds", "No weight limit binds"]
  tab.store(:local, "aircraft", json.encode(Sheet {
    ..sarus,
    max_zero_fuel: 41_001,
    seats: 1,
    hold: 0,
  }))

  expect seats(tab) == ["0 of 1 seat", "0 of 1 seat"]
  expect tab.count(css(".marker")) == 2 and not tab.screen().contains("NaN")
}

test "a saved table with no rows gives a warning, and can be restored" with test_tabs {
  tab = open_tab("/")
  tab.store(:local, "aircraft", json.encode(Sheet { ..sarus, runway: [] }))
  expect warnings(tab).size == 1 and seats(tab) == []
  tab.click("Open the aircraft table")
  tab.click("Restore the original")
  tab.click("Route study")
  expect seats(tab)[0] == "155 of 180 seats"
}

test "saved data that can't be read leaves the first screen as it was" with test_tabs {
  tab = open_tab("/")
  tab.store(:local, each("route", "aircraft"), "[1, 2")
  tab.reload()
  expect seats(tab) == ["155 of 180 seats", "180 of 180 seats"]
}

// These are written out, so that a change to how things are saved can't change them too.
const old_route = `{"home":{"airport":"delhi","temperature":"44","elevation":"237","diversion":"230"},"away":{"airport":"trivandrum","temperature":"32","elevation":"5","diversion":"190"},"distance":"2,230","wind":"-40"}`

const old_sheet = `{"empty":41000,"max_zero_fuel":61000,"max_landing":64500,"max_takeoff":72000,"tanks":15000,"seats":180,"person":75,"bags":25,"hold":4000,"speed":820,"climb_minutes":15,"taxi":200,"contingency_percent":5,"reserve_minutes":30,"shortest_route":200,"longest_route":6000,"longest_diversion":1500,"strongest_wind":200,"burn":[{"x":40000,"y":1850},{"x":50000,"y":2100},{"x":60000,"y":2400},{"x":70000,"y":2760},{"x":80000,"y":3180}],"runway":[{"temperature":30,"sea_level":74500,"at_1000":69000,"at_2000":63000},{"temperature":40,"sea_level":69500,"at_1000":64200,"at_2000":58400},{"temperature":45,"sea_level":66800,"at_1000":61600,"at_2000":56000}]}`

test "a route and a table that an earlier version saved open as they were" with test_tabs {
  tab = open_tab("/")
  tab.store(:local, "route", old_route)
  tab.store(:local, "aircraft", old_sheet)
  tab.reload()
  expect tab.value("Distance") == "2,230" and tab.count(css(".unread")) == 0
  expect seats(tab) == ["147 of 180 seats", "180 of 180 seats"]
  expect tab.texts(css(".cargo")) == ["32 kg of cargo", "2,000 kg of cargo"]
}

const old_season = `{"list":"2026-05-02 44 32 -40\n2026-05-03 46 33 -40","airports":{"first":"delhi","second":"trivandrum"},"share":"50"}`

test "a season that an earlier version saved opens as it was" with test_tabs {
  tab = open_tab("/")
  tab.store(:local, "season", old_season)
  reload_season(tab)
  expect tab.value("Days") == "2026-05-02 44 32 -40\n2026-05-03 46 33 -40"
  expect tab.count(css(".unread")) == 0
  expect sales(tab, "DEL → TRV")[0] == "155 seats and 7 kg of cargo 1 short day leaves 11 behind"
}

test "random use never breaks the page" with test_tabs {
  set_time_limit(3m)
  tab = open_tab("/")
  tab.run_random_steps(60)
}
