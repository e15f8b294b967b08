const hill: List<Point> = [Point { x: -10, y: 100 }, Point { x: 0, y: 200 }, Point { x: 3, y: 190 }]

test "a row is read as it's written" {
  rounding = each(Rounding.all)
  expect [-10, 0, 3].map(x => read(hill, x, rounding)) == [100, 200, 190]
}

test "between rows the line is straight, and is rounded as asked whichever way it slopes" {
  expect read(hill, -7, :down) == 130 and read(hill, -7, :up) == 130
  expect read(hill, 1, :down) == 196 and read(hill, 1, :up) == 197
  ramp = [Point { x: 0, y: 0 }, Point { x: 3, y: 10 }]
  expect read(ramp, 2, :down) == 6 and read(ramp, 2, :up) == 7
}

test "a table needs two rows, and can't repeat one" {
  expect is_in_order(hill)
  expect not is_in_order(hill[..1])
  expect not is_in_order(hill.reversed())
  expect not is_in_order([Point { x: 1, y: 1 }, Point { x: 1, y: 2 }])
}

expect never_falls(hill[..2]) and not never_falls(hill)
