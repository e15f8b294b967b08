// The four weight limits, and the heaviest payload that keeps them all.
import ./aircraft { Aircraft }
import ./flight { Flight, covers, takeoff_limit }
import ./fuel { Times, largest_payload, needed }
import ./fuel_laws { can_carry, demand, lighter_fits_too }

pub table Limit | label: Str {
  takeoff       | "Takeoff weight"
  landing       | "Landing weight"
  tanks         | "Tank capacity"
  zero_fuel     | "Zero-fuel weight"
}

// A weight for each limit. It's either what a load comes to, or the most that's allowed.
pub data Weights { takeoff: Int, landing: Int, tanks: Int, zero_fuel: Int }

pub fn Weights.get(self, limit: Limit) -> Int {
  match limit {
    :takeoff => @takeoff
    :landing => @landing
    :tanks => @tanks
    :zero_fuel => @zero_fuel
  }
}

pub fn Weights.are_within(self, allowed: Weights) -> Bool {
  @takeoff <= allowed.takeoff
    and @landing <= allowed.landing
    and @tanks <= allowed.tanks
    and @zero_fuel <= allowed.zero_fuel
}

pub fn Weights.over(self, allowed: Weights) -> List<Limit> {
  claim every limit: Limit { result.has(limit) == (@get(limit) > allowed.get(limit)) }
  claim result.is_empty() == @are_within(allowed)

  Limit.all.filter(limit => @get(limit) > allowed.get(limit))
}

pub fn allowed_weights(aircraft: Aircraft, flight: Flight) -> Weights {
  proved require covers(aircraft, flight)
  claim result.takeoff == takeoff_limit(aircraft, flight) and result.tanks == aircraft.sheet.tanks
  claim result.landing == aircraft.sheet.max_landing
  claim result.zero_fuel == aircraft.sheet.max_zero_fuel

  Weights {
    takeoff: takeoff_limit(aircraft, flight),
    landing: aircraft.sheet.max_landing,
    tanks: aircraft.sheet.tanks,
    zero_fuel: aircraft.sheet.max_zero_fuel,
  }
}

// The taxi fuel needs room in the tanks, but is gone by takeoff. The reserves are still on board at
// the landing.
pub fn weights_with(aircraft: Aircraft, times: Times, payload: Int) -> Weights {
  proved require 0 <= payload <= largest_payload
  claim result.takeoff == demand(aircraft, times, payload, :takeoff)
  claim result.landing == demand(aircraft, times, payload, :landing)
  claim result.tanks == demand(aircraft, times, payload, :tanks)
  claim result.zero_fuel == demand(aircraft, times, payload, :zero_fuel)

  fuel = needed(aircraft, times, payload)
  zero_fuel = aircraft.sheet.empty + payload
  landing = zero_fuel + fuel.reserves()
  Weights { takeoff: landing + fuel.trip, landing, tanks: fuel.total(), zero_fuel }
}

// The heaviest payload that fits, up to `most`. Payload needs fuel, and that needs more fuel, so
// this halves the range until it has the answer to the kilogram.
pub fn heaviest_payload(aircraft: Aircraft, times: Times, allowed: Weights, most: Int) -> Int {
  proved require 0 <= most <= largest_payload and can_carry(aircraft, times, allowed, 0)
  claim 0 <= result <= most
  claim every payload in 0..=most {
    can_carry(aircraft, times, allowed, payload) == (payload <= result)
  }

  var fitting = 0, too_heavy = most + 1
  while too_heavy - fitting > 1 {
    invariant 0 <= fitting < too_heavy <= most + 1 and can_carry(aircraft, times, allowed, fitting)
    invariant too_heavy == most + 1 or not can_carry(aircraft, times, allowed, too_heavy)

    middle = (fitting + too_heavy) / 2
    fits = weights_with(aircraft, times, middle).are_within(allowed)
    if fits { fitting = middle } else { too_heavy = middle }
  }

  prove every payload in 0..=most {
    can_carry(aircraft, times, allowed, payload) == (payload <= fitting)
  } by {
    // Anything lighter than the answer fits too, and nothing heavier than the first misfit does.
    lighter_fits_too(aircraft, times, allowed, payload, fitting)
    lighter_fits_too(aircraft, times, allowed, too_heavy, payload)
  }

  fitting
}
