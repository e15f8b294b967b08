import ./curve { Point }
import ./model { weight_before }
import ./test_helpers/sample_aircraft { Bends, bent_rows, plain_sarus, sarus_with }

test "the rate is read from the table" {
  expect rate(plain_sarus(), 50_000) == 2100
  expect rate(plain_sarus(), 65_000) == 2580
}

test "each kilogram is burned at the rate for its own weight" {
  // The last 600 kg take half an hour at 1,200 kg/h, and those above them go three times as fast.
  rows = [(0, 1200), (50_600, 1200), (50_601, 3600), (80_000, 3600)]
  stepped = sarus_with(it => it.burn = rows.map(((x, y)) => Point { x, y }))
  expect [0, 1, 1800, 1801, 3600].map(time => for_spell(stepped, 50_000, time))
    == [0, 1, 600, 601, 2400]
}

type EndWeight = Int where 41_000 <= it <= 80_000
type Spell = Int where 0 <= it <= 36_000

test "on any burn table, a spell's fuel lasts, and next to none is left" (
  bends: Bends,
  end_weight: EndWeight,
  seconds: Spell,
) {
  rows = bent_rows(bends)
  fuel = for_spell(sarus_with(it => it.burn = rows), end_weight, seconds)
  (start, end, hours) = (F64(end_weight + fuel), F64(end_weight), F64(seconds) / 3600.0)
  expect start >= weight_before(rows, end, hours) - 0.000_001

  // Rounding can leave 1 kg for each hour's rate, 1 kg at each end, and a microsecond a kilogram.
  left = hours + 2.0 + F64(fuel) / 100_000.0
  expect start <= weight_before(rows, end + left, hours)
}

test "if weight makes no difference, nor does carrying the fuel" {
  flat = sarus_with(it => it.burn = [Point { x: 0, y: 2400 }, Point { x: 80_000, y: 2400 }])
  expect for_spell(flat, 50_000, 3 * hour + 60) == 7240
}

// An aircraft that burns 4% of its weight an hour weighs e^(0.04 t) times as much t hours earlier.
test "the fuel agrees with Breguet's range equation" {
  minutes = each(10, 45, 180, 333, 600)
  aircraft = sarus_with(it => it.burn = [Point { x: 1000, y: 40 }, Point { x: 90_000, y: 3600 }])
  exact = 50_000.0 * ((0.04 * F64(minutes) / 60.0).exp() - 1.0)

  // Rounding only ever adds fuel. The rate is rounded up, which adds about 1 kg an hour at worst,
  // and carrying that takes a little more. Then the last kilogram counts whole. For these spells,
  // all that is within 2 kg an hour, rounded up.
  allowed = F64((2 * minutes).ceil_div(60))
  expect 0.0 <= F64(for_spell(aircraft, 50_000, minutes * 60)) - exact <= allowed
}
