// How much fuel a spell of flying takes. Fuel has weight, and weight burns fuel, so the sum runs
// backward from the end of the spell: each half hour carries the fuel for all those after it.
import ./aircraft { Aircraft, thirstiest }
import ./burn_laws { one_stage, staged, steady }
import ./curve
import ./readings { is_burn_between }

pub const hour = 3600
pub const stage = 1800

// Kilograms an hour at this weight. The table reaches the maximum takeoff weight, so a weight past
// its last row belongs to a load that will be turned down, whatever it's said to burn.
pub fn rate(aircraft: Aircraft, weight: Int) -> Int {
  proved require weight >= aircraft.sheet.empty
  spec table_rows = aircraft.sheet.burn
  claim every i in 1..table_rows.size {
    if table_rows[i - 1].x <= weight <= table_rows[i].x {
      is_burn_between(table_rows[i - 1], table_rows[i], weight, result)
    }
  }

  claim every row in table_rows {
    if row.x <= weight { row.y <= result }
  }

  claim every row in table_rows {
    if row.x >= weight { row.y >= result }
  }

  claim 1 <= result <= thirstiest
  claim never panics
  claim terminates

  rows = aircraft.sheet.burn
  curve.read(rows, min(weight, rows[rows.size - 1].x), :up)
}

// The fuel that `seconds` would take if the aircraft stayed at this weight, rounded up.
pub fn at_steady_weight(aircraft: Aircraft, weight: Int, seconds: Int) -> Int {
  proved require weight >= aircraft.sheet.empty and seconds >= 0
  claim result == steady(aircraft, weight, seconds)

  (rate(aircraft, weight) * seconds).ceil_div(hour)
}

// A stage is short enough to be flown at the weight that it has halfway through.
fn for_stage(aircraft: Aircraft, end_weight: Int, seconds: Int) -> Int {
  proved require end_weight >= aircraft.sheet.empty and seconds >= 0
  claim result == one_stage(aircraft, end_weight, seconds)

  halfway = end_weight + at_steady_weight(aircraft, end_weight, seconds) / 2
  at_steady_weight(aircraft, halfway, seconds)
}

// The fuel that it takes to fly for `seconds` and then weigh `end_weight`.
pub fn for_spell(aircraft: Aircraft, end_weight: Int, seconds: Int) -> Int {
  proved require end_weight >= aircraft.sheet.empty and seconds >= 0
  claim result == staged(aircraft, end_weight, seconds)

  var weight = end_weight, left = seconds
  while left > 0 {
    invariant weight + staged(aircraft, weight, left)
      == end_weight + staged(aircraft, end_weight, seconds)

    flown = min(left, stage)
    weight += for_stage(aircraft, weight, flown)
    left -= flown
  }

  weight - end_weight
}
