// How much fuel a spell of flying takes. Fuel has weight, and weight burns fuel, so the sum runs
// backward from the end of the spell: each kilogram carries all those that are burned after it.
import ./aircraft { Aircraft, thirstiest }
import ./burn_laws { fuel_for, rate_at, rate_is_read }
import ./curve
import ./endurance { far_too_heavy }
import ./readings { is_burn_between }

pub const hour = 3600

// The longest route takes some 200 hours at the slowest ground speed, so every time fits.
pub type Seconds = Int where 0 <= it <= 1_000_000

// Kilograms an hour at this weight. The table reaches the maximum takeoff weight, so a weight past
// its last row belongs to a load that will be turned down, whatever it's said to burn.
pub fn rate(aircraft: Aircraft, weight: Int) -> Int {
  proved require weight >= aircraft.sheet.empty
  spec table_rows = aircraft.sheet.burn
  claim every i in 1..table_rows.size {
    if table_rows[i - 1].x <= weight <= table_rows[i].x {
      is_burn_between(table_rows[i - 1], table_rows[i], weight, result)
    }
  }

  claim every row in table_rows {
    if row.x <= weight { row.y <= result }
  }

  claim every row in table_rows {
    if row.x >= weight { row.y >= result }
  }

  claim 1 <= result <= thirstiest and result == rate_at(table_rows, weight)
  claim never panics
  claim terminates

  rows = aircraft.sheet.burn
  proof rate_is_read(rows, weight)
  curve.read(rows, min(weight, rows[rows.size - 1].x), :up)
}

// The fuel that `seconds` would take if the aircraft stayed at this weight, rounded up.
pub fn at_steady_weight(aircraft: Aircraft, weight: Int, seconds: Int) -> Int {
  proved require weight >= aircraft.sheet.empty and seconds >= 0
  claim (result - 1) * 3600 < rate_at(aircraft.sheet.burn, weight) * seconds <= result * 3600

  (rate(aircraft, weight) * seconds).ceil_div(hour)
}

// The fuel that it takes to fly for `seconds` and then weigh `end_weight`.
pub fn for_spell(aircraft: Aircraft, end_weight: Int, seconds: Seconds) -> Int {
  proved require aircraft.sheet.empty <= end_weight <= far_too_heavy
  claim result == fuel_for(aircraft.sheet.burn, end_weight, seconds * 1_000_000)

  aircraft.endurance.fuel(end_weight, seconds * 1_000_000)
}
