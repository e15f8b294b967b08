// What it takes to fly for a while, counted one kilogram at a time, and what's proved about that.
// Times here are in microseconds. None of this runs: endurance.stet gets the same answers faster.
import ./aircraft { thirstiest }
import ./curve { Point }
import ./sheet { heaviest }

pub spec fn is_burn_table(rows: [Point]) -> Bool {
  rows.size >= 2
    and (every j, heavy in rows {
      every i in 0..j { rows[i].x < heavy.x and rows[i].y <= heavy.y }
    })
    and every row in rows { 0 <= row.x <= heaviest and 1 <= row.y <= thirstiest }
}

// Kilograms an hour. It's level past the table's ends, where no plan ever flies.
pub spec fn rate_at(rows: [Point], weight: Int) -> Int {
  require is_burn_table(rows)
  claim 1 <= result <= thirstiest

  x = min(max(weight, rows[0].x), rows[rows.size - 1].x)
  (light, heavy) = (rows[row_after(rows, x) - 1], rows[row_after(rows, x)])
  (light.y * (heavy.x - x) + heavy.y * (x - light.x)).ceil_div(heavy.x - light.x)
}

// The position of the row that ends the stretch that this weight is in.
spec fn row_after(rows: [Point], weight: Int) -> Int {
  require rows.size >= 2 and rows[0].x <= weight <= rows[rows.size - 1].x
  claim 1 <= result < rows.size and rows[result - 1].x <= weight <= rows[result].x
  claim result == 1 or rows[result - 1].x < weight

  last = rows.size - 1
  if last == 1 or rows[last - 1].x < weight { return last }
  row_after(rows[..last], weight)
}

pub proof fn rate_is_read(rows: [Point], weight: Int) {
  require is_burn_table(rows)

  spec x = min(max(weight, rows[0].x), rows[rows.size - 1].x)
  claim rate_at(rows, weight) == curve.read(rows, x, :up)

  after = row_after(rows, x)
  prove curve.is_on_line(rows[after - 1], rows[after], x, :up, curve.read(rows, x, :up))
}

// How long the next kilogram lasts at this weight. It's never longer than it really would, since
// all of it is burned at its heaviest moment's rate, and the time is rounded down.
pub spec fn kilogram_lasts(rows: [Point], weight: Int) -> Int {
  require is_burn_table(rows)
  claim 120_000 <= result <= 3_600_000_000 and result * rate_at(rows, weight) <= 3_600_000_000

  3_600_000_000 / rate_at(rows, weight)
}

// How long it would take to burn from this weight down to the table's first row. So the time from
// one weight to another is the difference of two of these.
pub spec fn time_left(rows: [Point], weight: Int) -> Int {
  require is_burn_table(rows)
  claim 0 <= result <= max(weight - rows[0].x, 0) * 3_600_000_000
  decreases max(weight - rows[0].x, 0)

  if weight <= rows[0].x { return 0 }
  kilogram_lasts(rows, weight) + time_left(rows, weight - 1)
}

// The fewest kilograms that last for `time`, and leave the aircraft at `end_weight`.
pub spec fn fuel_for(rows: [Point], end_weight: Int, time: Int) -> Int {
  require is_burn_table(rows) and end_weight >= rows[0].x
  claim result >= 0 and (result == 0) == (time <= 0)
  claim result == 0 or (result - 1) * 120_000 < time
  claim time_left(rows, end_weight + result) - time_left(rows, end_weight) >= time
  claim result == 0 or time_left(rows, end_weight + result - 1) - time_left(rows, end_weight) < time
  decreases max(time, 0)

  if time <= 0 { return 0 }
  1 + fuel_for(rows, end_weight + 1, time - kilogram_lasts(rows, end_weight + 1))
}

pub proof fn heavier_is_thirstier(rows: [Point], light: Int, heavy: Int) {
  require is_burn_table(rows) and light <= heavy
  claim rate_at(rows, light) <= rate_at(rows, heavy)
  claim kilogram_lasts(rows, light) >= kilogram_lasts(rows, heavy)

  (first, last) = (rows[0].x, rows[rows.size - 1].x)
  (i, j) =
    (row_after(rows, min(max(light, first), last)), row_after(rows, min(max(heavy, first), last)))
  prove i <= j
  prove rate_at(rows, light) <= rows[i].y and rows[j - 1].y <= rate_at(rows, heavy)
}

// Between two weights, each kilogram lasts no longer than the lightest, and as long as the
// heaviest.
pub proof fn time_between(rows: [Point], light: Int, heavy: Int) {
  require is_burn_table(rows) and rows[0].x <= light <= heavy
  claim (heavy - light) * kilogram_lasts(rows, heavy)
    <= time_left(rows, heavy) - time_left(rows, light)
    <= (heavy - light) * kilogram_lasts(rows, light + 1)
  claim time_left(rows, heavy) - time_left(rows, light) >= heavy - light
  decreases heavy - light

  if heavy == light { return }
  time_between(rows, light, heavy - 1)
  heavier_is_thirstier(rows, heavy - 1, heavy)
}

pub proof fn heavier_burns_no_less(rows: [Point], light: Int, heavy: Int, short: Int, long: Int) {
  require is_burn_table(rows) and rows[0].x <= light <= heavy and short <= long
  claim fuel_for(rows, light, short) <= fuel_for(rows, heavy, long)
  decreases max(short, 0)

  if short <= 0 { return }
  heavier_is_thirstier(rows, light + 1, heavy + 1)
  heavier_burns_no_less(
    rows,
    light + 1,
    heavy + 1,
    short - kilogram_lasts(rows, light + 1),
    long - kilogram_lasts(rows, heavy + 1),
  )
}

// Carrying fuel never comes free: a spell takes at least what it would at its final weight.
pub proof fn fuel_has_weight(rows: [Point], lightest: Int, end_weight: Int, time: Int) {
  require is_burn_table(rows) and rows[0].x <= lightest <= end_weight
  claim fuel_for(rows, end_weight, time) * 3_600_000_000 >= rate_at(rows, lightest) * time

  fuel = fuel_for(rows, end_weight, time)
  time_between(rows, end_weight, end_weight + fuel)
  heavier_is_thirstier(rows, lightest, end_weight + 1)
  prove time <= fuel * kilogram_lasts(rows, lightest)
}

// What the aircraft weighs after flying for `time`. This goes forward, as a real flight does, and a
// kilogram that's been started on counts as gone.
pub spec fn weight_after(rows: [Point], weight: Int, time: Int) -> Int {
  require is_burn_table(rows)
  decreases max(time, 0)

  if time <= 0 { return weight }
  weight_after(rows, weight - 1, time - kilogram_lasts(rows, weight))
}

// Fuel that was counted backward is burned to the last kilogram, and no further.
pub proof fn fuel_lasts(rows: [Point], end_weight: Int, time: Int) {
  require is_burn_table(rows) and end_weight >= rows[0].x

  spec start = end_weight + fuel_for(rows, end_weight, time)
  claim weight_after(rows, start, time) == end_weight

  if time <= 0 { return }
  heavier_is_thirstier(rows, end_weight + 1, start)
  burns_down_to(rows, start, end_weight, time)
}

proof fn burns_down_to(rows: [Point], start: Int, end: Int, time: Int) {
  require is_burn_table(rows) and rows[0].x <= end < start
  require time_left(rows, start) - time_left(rows, end + 1)
    < time
    <= time_left(rows, start) - time_left(rows, end)
  claim weight_after(rows, start, time) == end
  decreases start - end

  if start > end + 1 {
    burns_down_to(rows, start - 1, end, time - kilogram_lasts(rows, start))
  }
}
