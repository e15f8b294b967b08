// The fuel that a flight has to load. It's worked out backward, from the worst ending that's
// planned for: a late arrival, a diversion, and then a wait over the other airport.
import ./aircraft { Aircraft }
import ./burn { Seconds, hour }
import ./burn_laws { fuel_has_weight, rate_at }
import ./flight { Flight, covers }
import ./fuel_laws { is_needed, needs }
import ./sheet { Sheet }

pub data Fuel { taxi: Int, trip: Int, contingency: Int, diversion: Int, final_reserve: Int }

// What's still in the tanks after a normal landing.
pub fn Fuel.reserves(self) -> Int { @contingency + @diversion + @final_reserve }
pub fn Fuel.total(self) -> Int { @taxi + @trip + @reserves() }

// No sheet's full cabin and hold weigh as much as this.
pub const largest_payload = 1_000_000

// The seconds of flying that each part of the fuel pays for. None depends on the payload.
pub data Times { trip: Seconds, contingency: Seconds, diversion: Seconds, final_reserve: Seconds }

pub fn times(aircraft: Aircraft, flight: Flight) -> Times {
  proved require covers(aircraft, flight)
  spec sheet = aircraft.sheet
  claim is_time_for(sheet, flight.distance, sheet.speed + flight.tailwind, result.trip)
  claim is_time_for(sheet, flight.diversion, sheet.speed - flight.tailwind.abs(), result.diversion)
  claim (result.contingency - 1) * 100
    < result.trip * sheet.contingency_percent
    <= result.contingency * 100
  claim result.final_reserve == sheet.reserve_minutes * 60

  // No table can edit the reserves away.
  claim result.contingency * 100 >= result.trip * 3 > 0 and result.final_reserve >= 30 * 60

  trip = seconds_to_fly(aircraft, flight.distance, flight.tailwind)
  Times {
    trip,
    contingency: (trip * aircraft.sheet.contingency_percent).ceil_div(100),
    // The other airport could lie in any direction, so the wind is taken to be against us.
    diversion: seconds_to_fly(aircraft, flight.diversion, -flight.tailwind.abs()),
    final_reserve: aircraft.sheet.reserve_minutes * 60,
  }
}

// After the minutes for climb and landing, the rest covers the distance, and a second less
// wouldn't.
spec fn is_time_for(sheet: Sheet, distance: Int, ground_speed: Int, seconds: Int) -> Bool {
  cruise = seconds - sheet.climb_minutes * 60
  ground_speed > 0 and (cruise - 1) * ground_speed < distance * 3600 <= cruise * ground_speed
}

fn seconds_to_fly(aircraft: Aircraft, distance: Int, tailwind: Int) -> Int {
  ground_speed = aircraft.sheet.speed + tailwind
  (distance * hour).ceil_div(ground_speed) + aircraft.sheet.climb_minutes * 60
}

pub fn needed(aircraft: Aircraft, times: Times, payload: Int) -> Fuel {
  proved require 0 <= payload <= largest_payload
  claim is_needed(result, aircraft, times, payload)

  // However heavy the payload, the final reserve can't run dry before its time is up.
  claim result.final_reserve * 3600
    >= rate_at(aircraft.sheet.burn, aircraft.sheet.empty + payload) * times.final_reserve

  zero_fuel = aircraft.sheet.empty + payload
  proof fuel_has_weight(aircraft.sheet.burn, zero_fuel, zero_fuel, times.final_reserve * 1_000_000)
  final_reserve = burn.for_spell(aircraft, zero_fuel, times.final_reserve)
  diversion = burn.for_spell(aircraft, zero_fuel + final_reserve, times.diversion)
  contingency = burn.for_spell(aircraft, zero_fuel + final_reserve + diversion, times.contingency)
  landing = zero_fuel + final_reserve + diversion + contingency
  trip = burn.for_spell(aircraft, landing, times.trip)
  Fuel { taxi: aircraft.sheet.taxi, trip, contingency, diversion, final_reserve }
}

// The part of the trip fuel that wouldn't be burned if fuel weighed nothing.
pub fn to_carry_fuel(aircraft: Aircraft, times: Times, payload: Int) -> Int {
  proved require 0 <= payload <= largest_payload
  spec at_zero_fuel = rate_at(aircraft.sheet.burn, aircraft.sheet.empty + payload)
  claim result == needs(aircraft, times, payload).trip - (at_zero_fuel * times.trip).ceil_div(3600)
  claim result >= 0

  (zero_fuel, fuel) = (aircraft.sheet.empty + payload, needed(aircraft, times, payload))
  proof fuel_has_weight(
    aircraft.sheet.burn,
    zero_fuel,
    zero_fuel + fuel.reserves(),
    times.trip * 1_000_000,
  )
  fuel.trip - burn.at_steady_weight(aircraft, zero_fuel, times.trip)
}
