import ./curve { Point }
import ./test_helpers/sample_aircraft { hot_delhi, plain_sarus, sarus_with }

const ideal = Flight { distance: 1000, tailwind: 0, diversion: 205, runway: none }

fn corners(stretches: [Stretch]) -> List<(Limit?, Int, Int)> {
  stretches.map(
    it => (it.limit, it.readings[0].distance, it.readings[it.readings.size - 1].distance)
  )
}

// The payload that someone would read off the diagram.
fn drawn_at(stretches: [Stretch], distance: Int) -> Int {
  line = stretches.flat_map(stretch => stretch.readings)
  after = line.find_where(it => it.distance >= distance) else panic("the line ends too soon")
  if line[after].distance == distance { return line[after].payload }
  (left, right) = (line[after - 1], line[after])
  fall = (left.payload - right.payload) * (distance - left.distance)
  left.payload - fall / (right.distance - left.distance)
}

// At a flat 2,400 kg/h, a trip of t hours loads 2,520 t + 2,400 kg, and 200 more to taxi. The
// 11,000 kg between the zero-fuel and takeoff limits runs out at 3.413 hours, and the tanks at
// 4.921.
test "the corners are where a sum by hand puts them" {
  flat = sarus_with(it => it.burn = [Point { x: 0, y: 2400 }, Point { x: 80_000, y: 2400 }])
  found = corners(trace(flat, ideal))
  expect found.map(it => it.0) == [Limit.zero_fuel, :takeoff]
  expect found[0].1 == 200 and found[1].1 == found[0].2 + 1
  expect (found[0].2 - 2593).abs() <= 1 and (found[1].2 - 3830).abs() <= 1
}

test "the Sarus has the three stretches of a textbook diagram, and ends with next to no payload" {
  stretches = trace(plain_sarus(), ideal)
  expect stretches.map(it => it.limit) == [Limit.zero_fuel, :takeoff, :tanks]
  expect stretches[2].readings.last() is some(last) and last.payload < 30
}

test "the line as it's drawn stays within 50 kg of the true plans" {
  line = readings(plain_sarus(), hot_delhi)
  for i in 1..line.size {
    (left, right) = (line[i - 1], line[i])
    expect right.distance > left.distance and right.payload <= left.payload
    if right.distance - left.distance < 2 { continue }
    middle =
      read_at(plain_sarus(), hot_delhi, (left.distance + right.distance) / 2) else panic("a gap")
    expect (middle.payload - (left.payload + right.payload) / 2).abs() <= 50
  }
}

test "the line stops at the edge of the table" {
  expect corners(trace(sarus_with(it => it.longest_route = 1500), ideal))
    == [(some(Limit.zero_fuel), 200, 1500)]
}

test "an aircraft that can't fly at all has no line" {
  expect trace(sarus_with(it => it.tanks = 100), ideal) == []
}

// Where the burn is level, more payload takes next to no more fuel, so the tanks' line is a cliff.
test "the line doesn't cut across a cliff, and promise seats that aren't there" {
  rows = [(40_000, 1850), (45_000, 2400), (60_000, 2400), (70_000, 2760), (80_000, 3180)]
  aircraft = sarus_with(it => {
    it.tanks = 12_000
    it.burn = rows.map(((x, y)) => Point { x, y })
  })

  flight = Flight { ..hot_delhi, distance: 2864, runway: none }
  :flies(made) = plan(aircraft, flight) else panic("it can't fly")
  expect (drawn_at(trace(aircraft, flight), 2864) - made.payload).abs() <= 200
}
