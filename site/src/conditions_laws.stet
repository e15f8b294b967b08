// Worse conditions never carry more. The diagram relies on that to stop at the first distance that
// can't be flown, and the advice to speak for every temperature. None of this runs.
import ./aircraft { Aircraft }
import ./flight { Flight, covers }
import ./fuel { times }
import ./fuel_laws { lighter_fits_too, time_never_saves_fuel }
import ./limits { allowed_weights }
import ./plan { Load }
import ./promises { can_fly, is_best }
import ./runway_laws { thinner_air_lifts_no_more }

// A stronger tailwind isn't always easier, since the diversion is flown into it.
spec fn is_no_easier(hard: Flight, easy: Flight) -> Bool {
  hard.distance >= easy.distance
    and hard.diversion >= easy.diversion
    and (hard.tailwind == easy.tailwind or hard.tailwind <= -easy.tailwind.abs())
    and (if easy.runway is some(thick) {
      hard.runway is some(thin)
        and thin.temperature >= thick.temperature
        and thin.elevation >= thick.elevation
    })
}

pub proof fn a_harder_flight_carries_no_more(
  aircraft: Aircraft,
  easy: Flight,
  hard: Flight,
  payload: Int,
) {
  require covers(aircraft, easy) and covers(aircraft, hard) and is_no_easier(hard, easy)
  require can_fly(aircraft, hard, payload)
  claim can_fly(aircraft, easy, payload)

  (sheet, short, long) = (aircraft.sheet, times(aircraft, easy), times(aircraft, hard))
  climb = sheet.climb_minutes * 60
  farther_or_slower_takes_longer(
    Cruise { km: easy.distance, speed: sheet.speed + easy.tailwind, seconds: short.trip - climb },
    Cruise { km: hard.distance, speed: sheet.speed + hard.tailwind, seconds: long.trip - climb },
  )
  farther_or_slower_takes_longer(
    Cruise {
      km: easy.diversion,
      speed: sheet.speed - easy.tailwind.abs(),
      seconds: short.diversion - climb,
    },
    Cruise {
      km: hard.diversion,
      speed: sheet.speed - hard.tailwind.abs(),
      seconds: long.diversion - climb,
    },
  )
  time_never_saves_fuel(aircraft, short, long, payload, payload)
  if easy.runway is some(thick) and hard.runway is some(thin) {
    thinner_air_lifts_no_more(aircraft, thick, thin)
  }
}

// So its fullest load weighs no more, though that's in whole passengers.
pub proof fn a_harder_flight_is_no_fuller(
  aircraft: Aircraft,
  easy: Flight,
  hard: Flight,
  more: Load,
  less: Load,
) {
  require is_no_easier(hard, easy)
    and is_best(more, aircraft, easy)
    and is_best(less, aircraft, hard)

  spec one = aircraft.sheet.person + aircraft.sheet.bags
  spec lighter = less.passengers * one + less.cargo
  claim lighter <= more.passengers * one + more.cargo

  a_harder_flight_carries_no_more(aircraft, easy, hard, lighter)
  (flown, allowed) = (times(aircraft, easy), allowed_weights(aircraft, easy))
  lighter_fits_too(aircraft, flown, allowed, (more.passengers + 1) * one, lighter)
  lighter_fits_too(aircraft, flown, allowed, more.passengers * one + more.cargo + 1, lighter)
}

spec data Cruise { km: Int, speed: Int, seconds: Int }

proof fn farther_or_slower_takes_longer(easy: Cruise, hard: Cruise) {
  require 0 <= easy.km <= hard.km and easy.speed >= hard.speed > 0
  require (easy.seconds - 1) * easy.speed < easy.km * 3600
    and hard.km * 3600 <= hard.seconds * hard.speed
  claim easy.seconds <= hard.seconds
}
