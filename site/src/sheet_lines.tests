import ./sheet { sarus }

test "each figure's line has that figure" {
  expect figure_lines(sarus).map(line => line.value.number) == [
    41_000, 61_000, 64_500, 72_000, 15_000, 180, 75, 20, 4000, 820, 15, 200, 5, 30, 200, 6000, 1500,
    200,
  ]
}

test "a row goes into a grid and comes back as it was" (
  runway: List<RunwayRow>,
  burn: List<Point>,
) {
  expect runway_lines(runway).map(line => line.row()) == runway
  expect burn_lines(burn).map(line => line.row()) == burn
}
