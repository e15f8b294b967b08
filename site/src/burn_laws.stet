// The sums of burn.stet with no limit on their size, and what's proved about them. None of this
// runs.
import ./aircraft { Aircraft, keeps }
import ./burn { hour, rate, stage }
import ./curve
import ./sheet { heaviest }

pub spec fn steady(aircraft: Aircraft, weight: Int, seconds: Int) -> Int {
  require weight >= aircraft.sheet.empty and seconds >= 0
  claim result >= 0

  (rate(aircraft, min(weight, heaviest)) * seconds).ceil_div(hour)
}

pub spec fn one_stage(aircraft: Aircraft, end_weight: Int, seconds: Int) -> Int {
  require end_weight >= aircraft.sheet.empty and seconds >= 0
  claim result >= 0

  steady(aircraft, end_weight + steady(aircraft, end_weight, seconds) / 2, seconds)
}

pub spec fn staged(aircraft: Aircraft, end_weight: Int, seconds: Int) -> Int {
  require end_weight >= aircraft.sheet.empty and seconds >= 0
  claim result >= 0
  decreases seconds

  if seconds == 0 { return 0 }
  last = one_stage(aircraft, end_weight, min(seconds, stage))
  last + staged(aircraft, end_weight + last, max(seconds - stage, 0))
}

proof fn heavier_is_thirstier(aircraft: Aircraft, light: Int, heavy: Int, seconds: Int) {
  require aircraft.sheet.empty <= light <= heavy and seconds >= 0
  claim rate(aircraft, min(light, heaviest)) <= rate(aircraft, min(heavy, heaviest))
  claim steady(aircraft, light, seconds) <= steady(aircraft, heavy, seconds)

  // An aircraft's burn table never falls from row to row, so nor does a reading from it.
  rows = aircraft.sheet.burn
  last = rows[rows.size - 1].x
  prove keeps(aircraft.sheet, :burn_in_order)
    and keeps(aircraft.sheet, :burn_covers_weights)
    and keeps(aircraft.sheet, :burn_in_range)
  curve.reading_never_falls(rows, min(light, last), min(heavy, last), :up)
}

pub proof fn heavier_burns_no_less(aircraft: Aircraft, light: Int, heavy: Int, seconds: Int) {
  require aircraft.sheet.empty <= light <= heavy and seconds >= 0
  claim staged(aircraft, light, seconds) <= staged(aircraft, heavy, seconds)
  decreases seconds

  if seconds == 0 { return }
  flown = min(seconds, stage)
  heavier_is_thirstier(aircraft, light, heavy, flown)
  heavier_is_thirstier(
    aircraft,
    light + steady(aircraft, light, flown) / 2,
    heavy + steady(aircraft, heavy, flown) / 2,
    flown,
  )
  heavier_burns_no_less(
    aircraft,
    light + one_stage(aircraft, light, flown),
    heavy + one_stage(aircraft, heavy, flown),
    seconds - flown,
  )
}

// Carrying fuel never comes free: a spell takes at least what it would at its final weight.
pub proof fn fuel_has_weight(aircraft: Aircraft, lightest: Int, end_weight: Int, seconds: Int) {
  require aircraft.sheet.empty <= lightest <= end_weight and seconds >= 0
  claim staged(aircraft, end_weight, seconds) * hour
    >= rate(aircraft, min(lightest, heaviest)) * seconds
  decreases seconds

  if seconds == 0 { return }
  flown = min(seconds, stage)
  heavier_is_thirstier(
    aircraft,
    lightest,
    end_weight + steady(aircraft, end_weight, flown) / 2,
    flown,
  )
  fuel_has_weight(
    aircraft,
    lightest,
    end_weight + one_stage(aircraft, end_weight, flown),
    seconds - flown,
  )
}
