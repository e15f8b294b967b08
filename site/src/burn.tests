import ./curve { Point }
import ./samples { plain_sarus, sarus_with }

test "the rate is read from the table" {
  expect rate(plain_sarus(), 50_000) == 2100
  expect rate(plain_sarus(), 65_000) == 2580
}

test "half an hour is flown at the weight that it has halfway through" {
  // 2,100 kg/h would take 1,050 kg, so it weighs 50,525 kg halfway, and burns 2,116 kg/h.
  expect for_spell(plain_sarus(), 50_000, 1800) == 1058
  expect for_spell(plain_sarus(), 50_000, 0) == 0
}

test "if weight makes no difference, nor does carrying the fuel" {
  flat = sarus_with(it => it.burn = [Point { x: 0, y: 2400 }, Point { x: 80_000, y: 2400 }])
  expect for_spell(flat, 50_000, 3 * hour + 60) == 7240
}

// An aircraft that burns 4% of its weight an hour weighs e^(0.04 t) times as much t hours earlier.
test "the stages agree with Breguet's range equation" {
  minutes = each(10, 45, 180, 333, 600)
  aircraft = sarus_with(it => it.burn = [Point { x: 1000, y: 40 }, Point { x: 90_000, y: 3600 }])
  exact = 50_000.0 * ((0.04 * F64(minutes) / 60.0).exp() - 1.0)

  // Each stage rounds up its rate and then its fuel, so it's never short, and is about 1 kg over at
  // most.
  stages = F64(minutes.ceil_div(30))
  expect 0.0 <= F64(for_spell(aircraft, 50_000, minutes * 60)) - exact <= stages
}
