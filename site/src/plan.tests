import ./curve { Point }
import ./flight { Runway }
import ./model
import ./sheet { sarus }
import ./test_helpers/sample_aircraft { Bends, bent_rows, hot_delhi, plain_sarus, sarus_with }

// This burns 2,400 kg/h at any weight, so its plans can be worked out by hand. With no wind, 2,255
// km takes it 3 hours and 7,200 kg. The reserves are then 360 + 1,200 + 1,200 = 2,760 kg.
fn flat_plan(change: fn(edit Sheet), runway: Runway? = none) -> Outcome {
  aircraft = sarus_with(it => {
    it.burn = [Point { x: 0, y: 2400 }, Point { x: 80_000, y: 2400 }]
    change(edit it)
  })

  plan(aircraft, Flight { distance: 2255, tailwind: 0, diversion: 205, runway })
}

fn summary(outcome: Outcome) -> (Int, Int, List<Limit>) {
  :flies(made) = outcome else panic("the flight is grounded")
  (made.load.passengers, made.load.cargo, made.binding)
}

test "each limit binds in its turn" {
  // 61,000 - 41,000 leaves 20,000 kg, of which 180 passengers take 17,100.
  expect summary(flat_plan(_ => {})) == (180, 2900, [:zero_fuel])
  expect summary(flat_plan(it => it.max_landing = 62_000)) == (180, 1140, [:landing])
  expect summary(flat_plan(it => it.max_takeoff = 70_000)) == (180, 1940, [:takeoff])
  expect summary(flat_plan(it => it.hold = 1000)) == (180, 1000, [])
}

test "a hot runway empties seats, and what's left of a passenger's weight goes to cargo" {
  // 66,800 - 41,000 - 9,960 leaves 15,840 kg, which is 166 passengers and 70 kg.
  hot = Runway { temperature: 45, elevation: 0 }
  expect summary(flat_plan(_ => {}, runway: hot)) == (166, 70, [:takeoff])
  expect summary(flat_plan(it => it.hold = 0, runway: hot)) == (166, 0, [:takeoff])
}

test "limits that tie are both named" {
  expect summary(flat_plan(it => it.max_landing = 63_760)) == (180, 2900, [:landing, :zero_fuel])
}

test "a flight is grounded before a kilogram of reserve is given up" {
  expect flat_plan(it => it.tanks = 10_160) is :flies(_)
  expect flat_plan(it => it.tanks = 10_159) == :grounded([:tanks])
}

test "a flight that can't fly empty names each limit that it breaks, and no other" {
  // Empty, it lands at 43,760 kg and takes off at 50,960, with 10,160 kg loaded.
  frail = Sheet { ..sarus, max_zero_fuel: 43_000, max_landing: 43_759, max_takeoff: 50_959 }
  frail_plan = flat_plan(it => it = Sheet { ..frail, burn: it.burn })
  expect frail_plan == :grounded([:takeoff, :landing])
  expect flat_plan(it => it.runway[6].at_2000 = 50_959, runway: Runway {
    temperature: 50,
    elevation: 2000,
  }) == :grounded([:takeoff])
}

test "with full tanks, only a lighter aircraft goes farther" {
  far = Flight { distance: 4500, tailwind: 0, diversion: 200, runway: none }
  :flies(made) = plan(plain_sarus(), far) else panic("the flight is grounded")
  expect made.binding == [:tanks] and made.load.passengers < 180
  expect 14_995 <= made.fuel.total() <= 15_000
}

// This flies forward in steps of a few seconds, where the planner works backward.
fn weight_after(sheet: Sheet, start: F64, hours: F64) -> F64 {
  var weight = start
  step = hours / 2000.0
  for _ in 0..2000 {
    halfway = weight - model.burn_at(sheet.burn, weight) * step / 2.0
    weight -= model.burn_at(sheet.burn, halfway) * step
  }

  weight
}

fn fly_forward(aircraft: Aircraft, flight: Flight) {
  :flies(made) = plan(aircraft, flight) else return

  hours = model.hours_for(flight)
  landing = weight_after(aircraft.sheet, F64(made.weights.takeoff), hours.trip)
  expect 0.0 <= landing - F64(made.weights.landing) < 15.0

  ending = hours.contingency + hours.diversion + hours.final_reserve
  left = weight_after(aircraft.sheet, landing, ending) - F64(41_000 + made.payload)
  expect 0.0 <= left < 25.0
}

fn bent_sarus() -> Aircraft {
  rows = [(40_000, 1850), (60_000, 2400), (60_100, 3000), (80_000, 3180)]
  sarus_with(it => it.burn = rows.map(((x, y)) => Point { x, y }))
}

type Distance = Int where 200 <= it <= 6000
type Wind = Int where -200 <= it <= 200
type Diversion = Int where 0 <= it <= 1500
type Temperature = Int where 0 <= it <= 50
type Elevation = Int where 0 <= it <= 2000

test "flown forward, a plan lands with its reserves, and those last through the worst ending" (
  distance: Distance,
  tailwind: Wind,
  diversion: Diversion,
  temperature: Temperature,
  elevation: Elevation,
) {
  flight = Flight { distance, tailwind, diversion, runway: Runway { temperature, elevation } }
  fly_forward(plain_sarus(), flight)
  fly_forward(bent_sarus(), flight)
}

test "on any burn table, the model needs no more fuel for a plan's load, and keeps every limit" (
  bends: Bends,
  distance: Distance,
  tailwind: Wind,
  diversion: Diversion,
  temperature: Temperature,
  elevation: Elevation,
) {
  aircraft = sarus_with(it => it.burn = bent_rows(bends))
  flight = Flight { distance, tailwind, diversion, runway: Runway { temperature, elevation } }
  :flies(made) = plan(aircraft, flight) else return

  // The model's own arithmetic is only good to about a milligram.
  (sheet, milligram) = (aircraft.sheet, 0.000_001)
  trip = model.hours_for(flight).trip
  expect model.weight_before(sheet.burn, F64(made.weights.landing), trip)
    < F64(made.weights.takeoff) + milligram
  flown = model.journey(flight, made.payload, sheet: sheet)
  expect flown.landing < F64(made.weights.landing) + milligram
  expect Limit.all.all(limit => model.spare(flight, made.payload, limit, sheet: sheet) > -milligram)
}

test "a sharp bend in the burn table doesn't sell a seat that the fuel can't carry" {
  aircraft = bent_sarus()
  flight = Flight { ..model.from_delhi, distance: 2000 }
  :flies(made) = plan(aircraft, flight) else panic("the flight is grounded")
  expect model.worked(flight, sheet: aircraft.sheet).passengers == 152
  expect made.load.passengers == 152
  fly_forward(aircraft, flight)
}

test "rounding doesn't leave a long flight short of fuel" {
  fly_forward(plain_sarus(), Flight { distance: 4538, tailwind: 1, diversion: 2, runway: none })
}

// Where the tanks bind and weight hardly changes the burn, a kilogram of fuel is worth a seat or
// more. So the rounding can cost many, though no more than a slightly longer route would.
test "on a nearly level burn table, rounding costs less than three more kilometres" {
  rows = [Point { x: 40_000, y: 2400 }, Point { x: 80_000, y: 2450 }]
  aircraft = sarus_with(it => it.burn = rows)
  var most_lost = 0
  for distance in 3770..=3800 {
    flight = Flight { ..hot_delhi, distance }
    :flies(made) = plan(aircraft, flight) else panic("it can't fly {distance} km")
    exact = model.worked(flight, sheet: aircraft.sheet)
    farther = model.worked(Flight { ..flight, distance: distance + 3 }, sheet: aircraft.sheet)
    expect farther.payload <= made.payload <= exact.payload
    most_lost = max(most_lost, exact.passengers - made.load.passengers)
  }

  expect most_lost == 10
}
