import ./test_helpers/sample_aircraft { hot_delhi, plain_sarus }

const sarus = plain_sarus()

fn limit_at(temperature: Int, elevation: Int) -> Int {
  takeoff_limit(sarus, Flight { ..hot_delhi, runway: Runway { temperature, elevation } })
}

test "the runway table is read along both of its sides" {
  expect limit_at(45, 0) == 66_800
  expect limit_at(50, 2000) == 53_500
  expect limit_at(40, 1500) == 61_300

  // At 237 m, the rows for 40 °C and 45 °C give 68,243 and 65,567.
  expect limit_at(44, 237) == 66_102
}

test "a cool runway doesn't raise the airframe's own limit" {
  expect runway_limit(plain_sarus(), Runway { temperature: 15, elevation: 0 }) == 76_000
  expect limit_at(15, 0) == 72_000
}

test "a hotter or higher runway never allows more" {
  for temperature in 0..50 {
    for elevation in 0..2000 by 125 {
      here = limit_at(temperature, elevation)
      expect limit_at(temperature + 1, elevation) <= here
      expect limit_at(temperature, elevation + 125) <= here
    }
  }
}

test "the table covers its own edges, and nothing past them" {
  aircraft = plain_sarus()
  (step, is_covered) = each((0, true), (1, false))
  edges = [
    Flight { ..hot_delhi, distance: 200 - step },
    Flight { ..hot_delhi, distance: 6000 + step },
    Flight { ..hot_delhi, tailwind: -200 - step },
    Flight { ..hot_delhi, tailwind: 200 + step },
    Flight { ..hot_delhi, diversion: -step },
    Flight { ..hot_delhi, diversion: 1500 + step },
    Flight { ..hot_delhi, runway: Runway { temperature: -step, elevation: 0 } },
    Flight { ..hot_delhi, runway: Runway { temperature: 50 + step, elevation: 0 } },
    Flight { ..hot_delhi, runway: Runway { temperature: 20, elevation: -step } },
    Flight { ..hot_delhi, runway: Runway { temperature: 20, elevation: 2000 + step } },
  ]
  for edge in edges { expect covers(aircraft, edge) == is_covered }
}
