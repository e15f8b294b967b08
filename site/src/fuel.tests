import ./curve { Point }
import ./test_helpers/sample_aircraft { hot_delhi, plain_sarus, sarus_with }

test "a headwind lengthens the trip, and any wind lengthens the diversion" {
  flight = Flight { ..hot_delhi, distance: 1800, diversion: 370 }

  // 1,800 km at 900 km/h, and 370 km at 740 km/h, each with 15 minutes to climb and land.
  expect times(plain_sarus(), Flight { ..flight, tailwind: 80 })
    == Times { trip: 8100, contingency: 405, diversion: 2700, final_reserve: 1800 }
  expect times(plain_sarus(), Flight { ..flight, tailwind: -80 })
    == Times { trip: 9657, contingency: 483, diversion: 2700, final_reserve: 1800 }
}

const easy_times = Times { trip: 7200, contingency: 360, diversion: 2700, final_reserve: 1800 }

test "each part of the fuel pays for its own time" {
  flat = sarus_with(it => it.burn = [Point { x: 0, y: 2400 }, Point { x: 80_000, y: 2400 }])
  fuel = needed(flat, easy_times, 10_000)
  expect fuel
    == Fuel { taxi: 200, trip: 4800, contingency: 240, diversion: 1800, final_reserve: 1200 }
  expect (fuel.reserves(), fuel.total()) == (3240, 8240)
  expect to_carry_fuel(flat, easy_times, 10_000) == 0
}

// At 4% of its weight an hour, 50 t with no fuel lands at 50 e^0.054 = 52.774 t, and takes off at
// 50 e^0.134 = 57.170 t. With weightless fuel, the two hours would take 4 t.
test "the trip burns extra to carry its own fuel and the reserves" {
  aircraft = sarus_with(it => it.burn = [Point { x: 1000, y: 40 }, Point { x: 90_000, y: 3600 }])
  fuel = needed(aircraft, easy_times, 9000)
  expect (fuel.reserves() - 2774).abs() <= 2 and (fuel.trip - 4396).abs() <= 2
  expect to_carry_fuel(aircraft, easy_times, 9000) == fuel.trip - 4000
}
