// How long fuel lasts at each weight, added up once for a burn table. The rate is a whole number,
// so it's the same for a band of weights, and within a band the time is just a multiplication.
// Times here are in microseconds.
import ./burn_laws {
  fuel_for, heavier_is_thirstier, is_burn_table, kilogram_lasts, rate_is_read, time_between,
  time_left,
}
import ./curve { Point }

const microseconds_an_hour = 3_600_000_000

// No load that's tried comes near this, even with all its fuel. With it, no time can overflow.
pub const far_too_heavy = 100_000_000

// The weights above `floor`, as far as the next band's floor. The last band has no end.
data Band { floor: Int, time_at_floor: Int, time_a_kilogram: Int }

pub type Endurance { pub readonly rows: List<Point>, bands: List<Band> }
  claim is_burn_table(@rows) and @bands.size > 0 and @bands[0].floor == @rows[0].x
  claim every band in @bands { is_true(@rows, band) }
  claim every i in 1..@bands.size { reaches(@rows, @bands[i - 1], @bands[i].floor) }
  claim @bands[@bands.size - 1].floor == @rows[@rows.size - 1].x

spec fn is_true(rows: [Point], band: Band) -> Bool {
  is_burn_table(rows)
    and band.floor >= rows[0].x
    and band.time_at_floor == time_left(rows, band.floor)
    and band.time_a_kilogram == kilogram_lasts(rows, band.floor + 1)
}

spec fn reaches(rows: [Point], band: Band, top: Int) -> Bool {
  is_burn_table(rows) and band.floor < top and kilogram_lasts(rows, top) == band.time_a_kilogram
}

pub fn Endurance.of(rows: [Point]) -> Endurance {
  proved require is_burn_table(rows)
  claim result.rows == rows

  last = rows[rows.size - 1].x
  var bands = List<Band>(), floor: Int = rows[0].x, time = 0
  loop {
    invariant rows[0].x <= floor <= last and time == time_left(rows, floor)
    invariant every band in bands { is_true(rows, band) }
    invariant every i in 1..bands.size { reaches(rows, bands[i - 1], bands[i].floor) }
    invariant if bands.is_empty() {
      floor == rows[0].x
    } else {
      bands[0].floor == rows[0].x and reaches(rows, bands[bands.size - 1], floor)
    }

    proof rate_is_read(rows, floor + 1)
    time_a_kilogram = microseconds_an_hour / curve.read(rows, min(floor + 1, last), :up)
    bands.push(Band { floor, time_at_floor: time, time_a_kilogram })
    if floor == last { return Endurance { rows, bands } }

    top = curve.level_until(rows, floor + 1)
    proof rate_is_read(rows, top)
    proof time_between(rows, floor, top)
    time += (top - floor) * time_a_kilogram
    floor = top
  }
}

// The fewest kilograms that last for `time`, and leave the aircraft at `end_weight`.
pub fn Endurance.fuel(self, end_weight: Int, time: Int) -> Int {
  proved require @rows[0].x <= end_weight <= far_too_heavy and time <= 1_000_000_000_000
  claim result == fuel_for(@rows, end_weight, time)

  if time <= 0 { return 0 }
  start_weight = @lightest_with(@time_at(end_weight) + time)

  // More weight always means more time left, so only one weight is the lightest.
  spec fewest = end_weight + fuel_for(@rows, end_weight, time)
  prove start_weight == fewest by {
    if start_weight < fewest { time_between(@rows, start_weight, fewest - 1) }

    // And the same the other way round.
    if fewest < start_weight { time_between(@rows, fewest, start_weight - 1) }
  }

  start_weight - end_weight
}

fn Endurance.time_at(self, weight: Int) -> Int {
  proved require @rows[0].x <= weight <= far_too_heavy
  claim result == time_left(@rows, weight) >= 0

  index = @bands.partition_point(band => band.floor <= weight) - 1
  band = @bands[index]
  proof within_band(self, index, weight)
  band.time_at_floor + (weight - band.floor) * band.time_a_kilogram
}

// The lightest weight that has this much time left.
fn Endurance.lightest_with(self, time: Int) -> Int {
  proved require time > 0
  claim result > @rows[0].x and time_left(@rows, result - 1) < time <= time_left(@rows, result)

  index = @bands.partition_point(band => band.time_at_floor < time) - 1
  band = @bands[index]
  weight = band.floor + (time - band.time_at_floor).ceil_div(band.time_a_kilogram)
  prove if index + 1 < @bands.size { weight <= @bands[index + 1].floor } by {
    within_band(self, index, @bands[index + 1].floor)
  }

  proof within_band(self, index, weight - 1)
  proof within_band(self, index, weight)
  weight
}

// A band's first and last kilograms last equally long, and so all those between them do.
proof fn within_band(endurance: Endurance, index: Int, weight: Int) {
  spec (rows, bands) = (endurance.rows, endurance.bands)

  require 0 <= index < bands.size and bands[index].floor <= weight
  require index + 1 == bands.size or weight <= bands[index + 1].floor

  spec band = bands[index]
  claim time_left(rows, weight) == band.time_at_floor + (weight - band.floor) * band.time_a_kilogram

  if weight == band.floor { return }
  time_between(rows, band.floor, weight)
  if index + 1 < bands.size { heavier_is_thirstier(rows, weight, bands[index + 1].floor) }
}
