// A slow, plain planner in floating point, from which the other tests take their answers. It burns
// fuel continuously and rounds nothing. It shares no arithmetic with the real planner, and has to
// stay that way, or one slip would change both.
import ./curve { Point }
import ./flight { Flight, Runway }
import ./limits { Limit }
import ./sheet { Sheet, sarus }

// The two flights on the first screen.
pub const from_delhi = Flight {
  distance: 2230,
  tailwind: -40,
  diversion: 190,
  runway: Runway { temperature: 44, elevation: 237 },
}

pub const to_delhi = Flight {
  distance: 2230,
  tailwind: 40,
  diversion: 230,
  runway: Runway { temperature: 32, elevation: 5 },
}

pub fn at_temperature(flight: Flight, temperature: Int) -> Flight {
  Flight { ..flight, runway: flight.runway.map(runway => Runway { ..runway, temperature }) }
}

// What the aircraft weighed `hours` before it weighed `end`. Between two rows the burn is a
// straight line in the weight, so it's an exponential in time. Past the last row it's taken to be
// level.
pub fn weight_before(rows: [Point], end: F64, hours: F64) -> F64 {
  var weight = end, left = hours
  for i in 1..rows.size {
    (low, high) = (rows[i - 1], rows[i])
    if weight >= F64(high.x) { continue }
    slope = F64(high.y - low.y) / F64(high.x - low.x)
    burn = F64(low.y) + slope * (weight - F64(low.x))
    is_level = high.y == low.y
    to_top = if is_level {
      (F64(high.x) - weight) / burn
    } else {
      (F64(high.y) / burn).ln() / slope
    }

    if left <= to_top {
      return weight + burn * if is_level { left } else { ((slope * left).exp() - 1.0) / slope }
    }

    weight = F64(high.x)
    left -= to_top
  }

  weight + F64(rows[rows.size - 1].y) * left
}

// The height at `x` of the straight lines that join these corners.
fn along(corners: [(Int, F64)], x: F64) -> F64 {
  after = (corners[1..].find_where(it => F64(it.0) >= x) else panic("{x} is off the table")) + 1
  (left, right) = (corners[after - 1], corners[after])
  left.1 + (right.1 - left.1) * (x - F64(left.0)) / F64(right.0 - left.0)
}

pub fn burn_at(rows: [Point], weight: F64) -> F64 {
  along(rows.map(row => (Int(row.x), F64(row.y))), weight)
}

pub fn runway_allows(sheet: Sheet, runway: Runway) -> F64 {
  by_temperature = sheet.runway.map(row => {
    columns = [(0, F64(row.sea_level)), (1000, F64(row.at_1000)), (2000, F64(row.at_2000))]
    (Int(row.temperature), along(columns, F64(runway.elevation)))
  })

  along(by_temperature, F64(runway.temperature))
}

pub data Hours { trip: F64, contingency: F64, diversion: F64, final_reserve: F64 }

pub fn hours_for(flight: Flight, sheet: Sheet = sarus) -> Hours {
  climb = F64(sheet.climb_minutes) / 60.0
  trip = F64(flight.distance) / F64(sheet.speed + flight.tailwind) + climb
  Hours {
    trip,
    contingency: trip * F64(sheet.contingency_percent) / 100.0,
    diversion: F64(flight.diversion) / F64(sheet.speed - flight.tailwind.abs()) + climb,
    final_reserve: F64(sheet.reserve_minutes) / 60.0,
  }
}

// A flight's weight at each point of its worst ending, and what's in its tanks at the gate.
pub data Journey {
  takeoff: F64,
  landing: F64,
  diverting: F64,
  holding: F64,
  zero_fuel: F64,
  tanks: F64,
}

pub fn journey(flight: Flight, payload: Int, sheet: Sheet = sarus) -> Journey {
  (hours, zero_fuel) = (hours_for(flight, sheet: sheet), F64(sheet.empty + payload))
  holding = weight_before(sheet.burn, zero_fuel, hours.final_reserve)
  diverting = weight_before(sheet.burn, holding, hours.diversion)
  landing = weight_before(sheet.burn, diverting, hours.contingency)
  takeoff = weight_before(sheet.burn, landing, hours.trip)
  tanks = F64(sheet.taxi) + takeoff - zero_fuel
  Journey { takeoff, landing, diverting, holding, zero_fuel, tanks }
}

// The kilograms that each limit has to spare. They're negative where it's broken.
pub fn spare(flight: Flight, payload: Int, limit: Limit, sheet: Sheet = sarus) -> F64 {
  flown = journey(flight, payload, sheet: sheet)
  airframe = F64(sheet.max_takeoff)
  match limit {
    :takeoff =>
      min(airframe, flight.runway.map(it => runway_allows(sheet, it)) else airframe) - flown.takeoff
    :landing => F64(sheet.max_landing) - flown.landing
    :tanks => F64(sheet.tanks) - flown.tanks
    :zero_fuel => F64(sheet.max_zero_fuel) - flown.zero_fuel
  }
}

pub data Worked { passengers: Int, cargo: Int, payload: Int }

// Boards one passenger at a time, and then one kilogram of cargo at a time.
pub fn try_to_work(flight: Flight, sheet: Sheet = sarus) -> Worked? {
  if not fits(flight, 0, sheet) { return none }
  var passengers = 0, cargo = 0
  one = sheet.person + sheet.bags
  while passengers < sheet.seats and fits(flight, (passengers + 1) * one, sheet) { passengers += 1 }
  while cargo < sheet.hold and fits(flight, passengers * one + cargo + 1, sheet) { cargo += 1 }
  Worked { passengers, cargo, payload: passengers * one + cargo }
}

fn fits(flight: Flight, payload: Int, sheet: Sheet) -> Bool {
  Limit.all.all(limit => spare(flight, payload, limit, sheet: sheet) >= 0.0)
}

pub fn worked(flight: Flight, sheet: Sheet = sarus) -> Worked {
  try_to_work(flight, sheet: sheet) else panic("the model can't fly this")
}

pub fn nearest(figure: F64) -> Int { figure.round().to_int() else panic("not a number") }

// The fuel, in the order that the page lists it: taxi, trip, fuel burned to carry fuel,
// contingency, diversion, final reserve and total.
pub fn fuel_list(flight: Flight, sheet: Sheet = sarus, payload: Int? = none) -> List<Int> {
  flown = journey(flight, payload else worked(flight, sheet: sheet).payload, sheet: sheet)
  trip = flown.takeoff - flown.landing
  if_weightless = burn_at(sheet.burn, flown.zero_fuel) * hours_for(flight, sheet: sheet).trip
  [
    F64(sheet.taxi), trip, trip - if_weightless, flown.landing - flown.diverting,
    flown.diverting - flown.holding, flown.holding - flown.zero_fuel, flown.tanks,
  ].map(nearest)
}

test "the model agrees with sums that were done by hand" {
  // At a flat 2,400 kg/h, 2,255 km takes 7,200 kg and the reserves 2,760. A runway that allows
  // 66,800 kg then leaves 15,840 kg.
  flat = Sheet { ..sarus, burn: [Point { x: 0, y: 2400 }, Point { x: 80_000, y: 2400 }] }
  hot = Runway { temperature: 45, elevation: 0 }
  flight = Flight { distance: 2255, tailwind: 0, diversion: 205, runway: hot }
  expect worked(flight, sheet: flat) == Worked { passengers: 166, cargo: 70, payload: 15_840 }

  // At 4% of its weight an hour, 50 t weighed 50 e^0.2 t five hours earlier, whatever rows it
  // passed.
  share = [1000, 52_000, 55_000, 90_000].map(x => Point { x, y: x / 25 })
  expect nearest(weight_before(share, 50_000.0, 5.0)) == 61_070
}

// These came from another model, which was written apart from this one.
test "the model gives the first screen's figures" {
  expect worked(from_delhi) == Worked { passengers: 155, cargo: 12, payload: 14_737 }
  expect worked(to_delhi) == Worked { passengers: 180, cargo: 2900, payload: 20_000 }
  expect fuel_list(from_delhi) == [200, 7708, 645, 365, 1147, 1145, 10_565]
  expect fuel_list(to_delhi) == [200, 7613, 688, 360, 1365, 1229, 10_768]
}
