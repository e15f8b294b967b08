// What every plan promises, in the terms of the aircraft's sheet. plan.stet is proved to keep
// these.
import ./aircraft { Aircraft }
import ./burn_laws { fuel_lasts, weight_after }
import ./flight { Flight, covers, runway_limit }
import ./fuel { times }
import ./fuel_laws { can_carry, demand, is_needed }
import ./limits { Limit, allowed_weights }
import ./plan { Load, Outcome, Plan }

spec fn weight_of(aircraft: Aircraft, passengers: Int, cargo: Int) -> Int {
  passengers * (aircraft.sheet.person + aircraft.sheet.bags) + cargo
}

pub spec fn can_fly(aircraft: Aircraft, flight: Flight, payload: Int) -> Bool {
  require covers(aircraft, flight)

  can_carry(aircraft, times(aircraft, flight), allowed_weights(aircraft, flight), payload)
}

// All that's promised of a flight. It's only refused if it can't fly empty.
pub spec fn is_right(outcome: Outcome, aircraft: Aircraft, flight: Flight) -> Bool {
  require covers(aircraft, flight)

  match outcome {
    :flies(made) => is_safe(made, aircraft, flight)
      and lands_with_reserves(made, aircraft, flight)
      and is_fullest(made.load, aircraft, flight)
      and names_what_binds(made, aircraft, flight)
      and made.allowed == allowed_weights(aircraft, flight)
    :grounded(broken) =>
      not can_fly(aircraft, flight, 0) and names_what_breaks(broken, aircraft, flight, 0)
  }
}

// Passengers are whole people with their bags, all the reserves are loaded, and no limit is broken.
pub spec fn is_safe(made: Plan, aircraft: Aircraft, flight: Flight) -> Bool {
  require covers(aircraft, flight)

  (sheet, load, fuel) = (aircraft.sheet, made.load, made.fuel)
  reserves = fuel.contingency + fuel.diversion + fuel.final_reserve
  zero_fuel = sheet.empty + made.payload
  takeoff = zero_fuel + reserves + fuel.trip
  0 <= load.passengers <= sheet.seats
    and 0 <= load.cargo <= sheet.hold
    and 0 <= made.payload == weight_of(aircraft, load.passengers, load.cargo)
    and is_needed(fuel, aircraft, times(aircraft, flight), made.payload)
    and made.weights.zero_fuel == zero_fuel <= sheet.max_zero_fuel
    and made.weights.landing == zero_fuel + reserves <= sheet.max_landing
    and made.weights.tanks == fuel.taxi + fuel.trip + reserves <= sheet.tanks
    and made.weights.takeoff == takeoff <= sheet.max_takeoff
    and (if flight.runway is some(runway) { takeoff <= runway_limit(aircraft, runway) })
}

// Flown forward from takeoff, it lands at the weight that was planned, with all of its reserves. If
// it's late and then diverts, the final reserve is still whole, and that lasts for its own time.
pub spec fn lands_with_reserves(made: Plan, aircraft: Aircraft, flight: Flight) -> Bool {
  require covers(aircraft, flight)

  (rows, flown, second) = (aircraft.sheet.burn, times(aircraft, flight), 1_000_000)
  dry = aircraft.sheet.empty + weight_of(aircraft, made.load.passengers, made.load.cargo)
  takeoff = dry + made.weights.tanks - aircraft.sheet.taxi
  on_time = weight_after(rows, takeoff, flown.trip * second)
  late = weight_after(rows, on_time, flown.contingency * second)
  diverted = weight_after(rows, late, flown.diversion * second)
  on_time == made.weights.landing
    and on_time - dry == made.fuel.contingency + made.fuel.diversion + made.fuel.final_reserve
    and diverted - dry == made.fuel.final_reserve
    and weight_after(rows, diverted, flown.final_reserve * second) == dry
}

pub proof fn a_safe_plan_lands(made: Plan, aircraft: Aircraft, flight: Flight) {
  require covers(aircraft, flight) and is_safe(made, aircraft, flight)
  claim lands_with_reserves(made, aircraft, flight)

  (rows, flown, fuel) = (aircraft.sheet.burn, times(aircraft, flight), made.fuel)
  dry = made.weights.zero_fuel
  fuel_lasts(rows, dry, flown.final_reserve * 1_000_000)
  fuel_lasts(rows, dry + fuel.final_reserve, flown.diversion * 1_000_000)
  fuel_lasts(rows, dry + fuel.final_reserve + fuel.diversion, flown.contingency * 1_000_000)
  fuel_lasts(rows, made.weights.landing, flown.trip * 1_000_000)
}

// No seat is left empty that could be filled, even by leaving out the cargo. After that, no cargo
// is left behind that could go.
pub spec fn is_fullest(load: Load, aircraft: Aircraft, flight: Flight) -> Bool {
  require covers(aircraft, flight)

  with_one_more = weight_of(aircraft, load.passengers + 1, 0)
  with_more_cargo = weight_of(aircraft, load.passengers, load.cargo + 1)
  (load.passengers == aircraft.sheet.seats or not can_fly(aircraft, flight, with_one_more))
    and (load.cargo == aircraft.sheet.hold or not can_fly(aircraft, flight, with_more_cargo))
}

// Whether a chart's load is the one that a plan would have: it can be flown, and nothing more can.
pub spec fn is_best(load: Load, aircraft: Aircraft, flight: Flight) -> Bool {
  covers(aircraft, flight)
    and 0 <= load.passengers <= aircraft.sheet.seats
    and 0 <= load.cargo <= aircraft.sheet.hold
    and can_fly(aircraft, flight, weight_of(aircraft, load.passengers, load.cargo))
    and is_fullest(load, aircraft, flight)
}

// The same, for a chart that only shows the load's weight.
pub spec fn is_best_payload(payload: Int, aircraft: Aircraft, flight: Flight) -> Bool {
  any load: Load {
    is_best(load, aircraft, flight) and payload == weight_of(aircraft, load.passengers, load.cargo)
  }
}

// Unless the aircraft is full, a limit is named. Those named are just the ones that another
// kilogram of cargo would break, or another passenger if the hold is full.
pub spec fn names_what_binds(made: Plan, aircraft: Aircraft, flight: Flight) -> Bool {
  require covers(aircraft, flight)

  has_room = made.load.cargo < aircraft.sheet.hold
  if not has_room and made.load.passengers == aircraft.sheet.seats {
    return made.binding.is_empty()
  }

  more = if has_room { made.payload + 1 } else { weight_of(aircraft, made.load.passengers + 1, 0) }
  more >= 0 and names_what_breaks(made.binding, aircraft, flight, more)
}

// Some limit is named, and those named are just the ones that this payload and its fuel would
// break.
pub spec fn names_what_breaks(
  named: [Limit],
  aircraft: Aircraft,
  flight: Flight,
  payload: Int,
) -> Bool {
  require covers(aircraft, flight) and payload >= 0

  not named.is_empty() and every limit: Limit {
    named.has(limit)
      == (demand(aircraft, times(aircraft, flight), payload, limit) > most(aircraft, flight, limit))
  }
}

spec fn most(aircraft: Aircraft, flight: Flight, limit: Limit) -> Int {
  require covers(aircraft, flight)

  match limit {
    :takeoff => match flight.runway {
      some(runway) => min(aircraft.sheet.max_takeoff, runway_limit(aircraft, runway))
      none => aircraft.sheet.max_takeoff
    }
    :landing => aircraft.sheet.max_landing
    :tanks => aircraft.sheet.tanks
    :zero_fuel => aircraft.sheet.max_zero_fuel
  }
}
