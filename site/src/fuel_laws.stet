// What a payload needs and what it weighs, as the proofs see them. None of this runs.
import ./aircraft { Aircraft }
import ./burn_laws { fuel_for, heavier_burns_no_less }
import ./fuel { Fuel, Times }
import ./limits { Limit, Weights }

pub spec data Needs { trip: Int, contingency: Int, diversion: Int, final_reserve: Int }

spec fn spell(aircraft: Aircraft, end_weight: Int, seconds: Int) -> Int {
  require end_weight >= aircraft.sheet.empty
  claim result >= 0

  fuel_for(aircraft.sheet.burn, end_weight, seconds * 1_000_000)
}

// Each part is enough for its own time, with the payload and all the later parts on board.
pub spec fn needs(aircraft: Aircraft, times: Times, payload: Int) -> Needs {
  require payload >= 0

  dry = aircraft.sheet.empty + payload
  final_reserve = spell(aircraft, dry, times.final_reserve)
  diversion = spell(aircraft, dry + final_reserve, times.diversion)
  contingency = spell(aircraft, dry + final_reserve + diversion, times.contingency)
  trip = spell(aircraft, dry + final_reserve + diversion + contingency, times.trip)
  Needs { trip, contingency, diversion, final_reserve }
}

pub spec fn is_needed(fuel: Fuel, aircraft: Aircraft, times: Times, payload: Int) -> Bool {
  require payload >= 0

  due = needs(aircraft, times, payload)
  fuel.taxi == aircraft.sheet.taxi
    and fuel.trip == due.trip
    and fuel.contingency == due.contingency
    and fuel.diversion == due.diversion
    and fuel.final_reserve == due.final_reserve
}

// The weight that a limit is measured against.
pub spec fn demand(aircraft: Aircraft, times: Times, payload: Int, limit: Limit) -> Int {
  require payload >= 0

  due = needs(aircraft, times, payload)
  reserves = due.contingency + due.diversion + due.final_reserve
  match limit {
    :takeoff => aircraft.sheet.empty + payload + reserves + due.trip
    :landing => aircraft.sheet.empty + payload + reserves
    :tanks => aircraft.sheet.taxi + reserves + due.trip
    :zero_fuel => aircraft.sheet.empty + payload
  }
}

pub spec fn can_carry(aircraft: Aircraft, times: Times, allowed: Weights, payload: Int) -> Bool {
  payload >= 0
    and demand(aircraft, times, payload, :takeoff) <= allowed.takeoff
    and demand(aircraft, times, payload, :landing) <= allowed.landing
    and demand(aircraft, times, payload, :tanks) <= allowed.tanks
    and demand(aircraft, times, payload, :zero_fuel) <= allowed.zero_fuel
}

// No part of the fuel, and so no reserve, ever shrinks to make room for payload.
pub proof fn payload_never_saves_fuel(aircraft: Aircraft, times: Times, less: Int, more: Int) {
  require 0 <= less <= more

  spec small = needs(aircraft, times, less)
  spec large = needs(aircraft, times, more)
  claim small.final_reserve <= large.final_reserve and small.diversion <= large.diversion
  claim small.contingency <= large.contingency and small.trip <= large.trip

  time_never_saves_fuel(aircraft, times, times, less, more)
}

// The same holds if the heavier flight takes longer too.
pub proof fn time_never_saves_fuel(
  aircraft: Aircraft,
  short: Times,
  long: Times,
  less: Int,
  more: Int,
) {
  require 0 <= less <= more and short.trip <= long.trip and short.contingency <= long.contingency
  require short.diversion <= long.diversion and short.final_reserve <= long.final_reserve

  spec small = needs(aircraft, short, less)
  spec large = needs(aircraft, long, more)
  claim small.final_reserve <= large.final_reserve and small.diversion <= large.diversion
  claim small.contingency <= large.contingency and small.trip <= large.trip

  holds = (aircraft.sheet.empty + less, aircraft.sheet.empty + more)
  heavier_spell(aircraft, holds.0, holds.1, short.final_reserve, long.final_reserve)
  diverts = (holds.0 + small.final_reserve, holds.1 + large.final_reserve)
  heavier_spell(aircraft, diverts.0, diverts.1, short.diversion, long.diversion)
  is_late = (diverts.0 + small.diversion, diverts.1 + large.diversion)
  heavier_spell(aircraft, is_late.0, is_late.1, short.contingency, long.contingency)
  lands = (is_late.0 + small.contingency, is_late.1 + large.contingency)
  heavier_spell(aircraft, lands.0, lands.1, short.trip, long.trip)
}

proof fn heavier_spell(aircraft: Aircraft, light: Int, heavy: Int, short: Int, long: Int) {
  require aircraft.sheet.empty <= light <= heavy and short <= long
  claim spell(aircraft, light, short) <= spell(aircraft, heavy, long)

  heavier_burns_no_less(aircraft.sheet.burn, light, heavy, short * 1_000_000, long * 1_000_000)
}

pub proof fn lighter_fits_too(
  aircraft: Aircraft,
  times: Times,
  allowed: Weights,
  less: Int,
  more: Int,
) {
  claim if 0 <= less <= more and can_carry(aircraft, times, allowed, more) {
    can_carry(aircraft, times, allowed, less)
  }

  if 0 <= less <= more { payload_never_saves_fuel(aircraft, times, less, more) }
}
