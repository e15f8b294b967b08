// The fuel that a flight has to load. It's worked out backward, from the worst ending that's
// planned for: a late arrival, a diversion, and then a wait over the other airport.
import ./aircraft { Aircraft }
import ./burn { hour }
import ./burn_laws { heavier_burns_no_less, staged }
import ./flight { Flight, covers }

pub data Fuel { taxi: Int, trip: Int, contingency: Int, diversion: Int, final_reserve: Int }

// What's still in the tanks after a normal landing.
pub fn Fuel.reserves(self) -> Int { @contingency + @diversion + @final_reserve }
pub fn Fuel.total(self) -> Int { @taxi + @trip + @reserves() }

// The seconds of flying that each part of the fuel pays for. None depends on the payload.
pub data Times { trip: Size, contingency: Size, diversion: Size, final_reserve: Size }

pub fn times(aircraft: Aircraft, flight: Flight) -> Times {
  proved require covers(aircraft, flight)
  claim result.final_reserve >= hour / 2
  claim result.contingency * 100 >= result.trip * aircraft.sheet.contingency_percent
  claim result.trip * (aircraft.sheet.speed + flight.tailwind) >= flight.distance * hour
  claim result.diversion * (aircraft.sheet.speed - flight.tailwind.abs()) >= flight.diversion * hour

  trip = seconds_to_fly(aircraft, flight.distance, flight.tailwind)
  Times {
    trip,
    contingency: (trip * aircraft.sheet.contingency_percent).ceil_div(100),
    // The other airport could lie in any direction, so the wind is taken to be against us.
    diversion: seconds_to_fly(aircraft, flight.diversion, -flight.tailwind.abs()),
    final_reserve: aircraft.sheet.reserve_minutes * 60,
  }
}

fn seconds_to_fly(aircraft: Aircraft, distance: Int, tailwind: Int) -> Int {
  ground_speed = aircraft.sheet.speed + tailwind
  (distance * hour).ceil_div(ground_speed) + aircraft.sheet.climb_minutes * 60
}

pub fn needed(aircraft: Aircraft, times: Times, payload: Int) -> Fuel {
  proved require payload >= 0
  claim is_needed(result, aircraft, times, payload)

  zero_fuel = aircraft.sheet.empty + payload
  final_reserve = burn.for_spell(aircraft, zero_fuel, times.final_reserve)
  diversion = burn.for_spell(aircraft, zero_fuel + final_reserve, times.diversion)
  contingency = burn.for_spell(aircraft, zero_fuel + final_reserve + diversion, times.contingency)
  landing = zero_fuel + final_reserve + diversion + contingency
  trip = burn.for_spell(aircraft, landing, times.trip)
  Fuel { taxi: aircraft.sheet.taxi, trip, contingency, diversion, final_reserve }
}

// The part of the trip fuel that wouldn't be burned if fuel weighed nothing.
pub fn to_carry_fuel(aircraft: Aircraft, times: Times, payload: Int) -> Int {
  proved require payload >= 0

  weightless = burn.at_steady_weight(aircraft, aircraft.sheet.empty + payload, times.trip)
  needed(aircraft, times, payload).trip - weightless
}

// Each part is enough for its own time, with the payload and all the later parts on board.
pub spec fn is_needed(fuel: Fuel, aircraft: Aircraft, times: Times, payload: Int) -> Bool {
  require payload >= 0

  dry = aircraft.sheet.empty + payload
  fuel.taxi == aircraft.sheet.taxi
    and fuel.final_reserve == staged(aircraft, dry, times.final_reserve)
    and fuel.diversion == staged(aircraft, dry + fuel.final_reserve, times.diversion)
    and fuel.contingency
      == staged(aircraft, dry + fuel.final_reserve + fuel.diversion, times.contingency)
    and fuel.trip
      == staged(aircraft, dry + fuel.final_reserve + fuel.diversion + fuel.contingency, times.trip)
}

// No part of the fuel, and so no reserve, ever shrinks to make room for payload.
pub proof fn payload_never_saves_fuel(
  aircraft: Aircraft,
  times: Times,
  less: Int,
  more: Int,
  for_less: Fuel,
  for_more: Fuel,
) {
  require 0 <= less <= more
  require is_needed(for_less, aircraft, times, less) and is_needed(for_more, aircraft, times, more)
  claim for_less.final_reserve <= for_more.final_reserve
    and for_less.diversion <= for_more.diversion
  claim for_less.contingency <= for_more.contingency and for_less.trip <= for_more.trip

  (light, heavy) = (aircraft.sheet.empty + less, aircraft.sheet.empty + more)
  heavier_burns_no_less(aircraft, light, heavy, times.final_reserve)
  (light_2, heavy_2) = (light + for_less.final_reserve, heavy + for_more.final_reserve)
  heavier_burns_no_less(aircraft, light_2, heavy_2, times.diversion)
  (light_3, heavy_3) = (light_2 + for_less.diversion, heavy_2 + for_more.diversion)
  heavier_burns_no_less(aircraft, light_3, heavy_3, times.contingency)
  heavier_burns_no_less(
    aircraft,
    light_3 + for_less.contingency,
    heavy_3 + for_more.contingency,
    times.trip,
  )
}
