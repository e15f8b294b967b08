import ./sheet { sarus }

fn faults_after(change: fn(edit Sheet)) -> List<Fault> {
  var changed = copy sarus
  change(edit changed)
  expect (Aircraft.of(changed) is none) == not faults(changed).is_empty()
  faults(changed)
}

expect Aircraft.of(sarus) is not none

test "each figure is held to its range" {
  figure = each(Figure.all)
  value = each(figure.least - 1, figure.most + 1, 1_000_000)
  expect faults_after(it => it.set(figure, value)).has(:out_of_range(figure))
}

test "the reserves can't be edited away" {
  expect faults_after(it => it.reserve_minutes = 29) == [:out_of_range(:reserve_minutes)]
  expect faults_after(it => it.contingency_percent = 0) == [:out_of_range(:contingency_percent)]
}

test "the weight limits have to be in order" {
  expect faults_after(it => it.empty = 61_000) == [:breaks(:weights_in_order)]
  expect faults_after(it => it.max_landing = 60_999) == [:breaks(:weights_in_order)]
  expect faults_after(it => it.max_landing = 72_001) == [:breaks(:weights_in_order)]
  expect faults_after(it => it.max_landing = 72_000) == []
}

test "the burn table has to rise, and cover every weight that the aircraft flies at" {
  expect faults_after(it => it.burn[0].y = 0) == [:breaks(:burn_in_range)]
  expect faults_after(it => it.burn[2].y = 240) == [:breaks(:burn_in_order)]
  expect faults_after(it => it.burn[2].x = 50_000) == [:breaks(:burn_in_order)]
  expect faults_after(it => it.empty = 39_999) == [:breaks(:burn_covers_weights)]
  expect faults_after(it => it.max_takeoff = 80_001) == [:breaks(:burn_covers_weights)]
  expect faults_after(it => it.max_takeoff = 80_000) == []
}

test "the runway table has to fall with heat and height" {
  expect faults_after(it => it.runway[6].temperature = 500) == [:breaks(:runway_in_range)]
  expect faults_after(it => it.runway[6].temperature = 45) == [:breaks(:runway_in_order)]
  expect faults_after(it => it.runway[5].sea_level = 668_000) == [:breaks(:runway_falls)]
  expect faults_after(it => it.runway[0].at_2000 = 73_501) == [:breaks(:runway_falls)]
}

test "tables with no rows are faults" {
  expect faults_after(it => it.runway.clear()) == [:breaks(:runway_in_order)]
  expect faults_after(it => it.burn.clear()).has(:breaks(:burn_in_order))
}
