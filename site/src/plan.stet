// What one flight can carry. Passengers board first, each with their bags, and cargo gets the rest.
import ./aircraft { Aircraft }
import ./flight { Flight, covers }
import ./fuel { Fuel, needed, times }
import ./limits { Limit, Weights, allowed_weights, weights_with }
import ./promises { a_safe_plan_lands, can_fly, is_best, is_best_payload, is_right }
import ./sheet { Sheet }

pub data Load { passengers: Int, cargo: Int }

pub data Plan {
  load: Load,
  payload: Int,
  fuel: Fuel,
  weights: Weights,
  allowed: Weights,
  // The limits that any more load would break. There are none if the cabin and the hold are full.
  binding: List<Limit>,
}

pub type Outcome =
  | flies(Plan)
  | grounded(List<Limit>)  // The fuel breaks these limits even with nothing on board.

pub fn passenger_weight(sheet: Sheet) -> Int { sheet.person + sheet.bags }

pub fn Load.weight(self, sheet: Sheet) -> Int { @passengers * passenger_weight(sheet) + @cargo }

fn full_load(sheet: Sheet) -> Load { Load { passengers: sheet.seats, cargo: sheet.hold } }

// The most that the aircraft could carry if it needed no fuel.
pub fn most_payload(aircraft: Aircraft) -> Int {
  spec typed = aircraft.sheet
  spec room = typed.max_zero_fuel - typed.empty
  spec people = min(typed.seats, room / (typed.person + typed.bags)) * (typed.person + typed.bags)
  claim result == min(people + typed.hold, room)

  sheet = aircraft.sheet
  board(aircraft, sheet.max_zero_fuel - sheet.empty).weight(sheet)
}

pub fn plan(aircraft: Aircraft, flight: Flight) -> Outcome {
  proved require covers(aircraft, flight)
  claim is_right(result, aircraft, flight)
  claim if result is :flies(made) {
    is_best(made.load, aircraft, flight) and is_best_payload(made.payload, aircraft, flight)
  }

  claim (result is :flies(_)) == can_fly(aircraft, flight, 0)

  sheet = aircraft.sheet
  (flown, allowed) = (times(aircraft, flight), allowed_weights(aircraft, flight))
  when_empty = weights_with(aircraft, flown, 0)
  if not when_empty.are_within(allowed) { return :grounded(when_empty.over(allowed)) }

  allowance = limits.heaviest_payload(aircraft, flown, allowed, full_load(sheet).weight(sheet))
  load = board(aircraft, allowance)
  payload = load.weight(sheet)
  binding = match next_load(sheet, load) {
    some(next) => weights_with(aircraft, flown, next.weight(sheet)).over(allowed)
    none => []
  }

  made = Plan {
    load,
    payload,
    fuel: needed(aircraft, flown, payload),
    weights: weights_with(aircraft, flown, payload),
    allowed,
    binding,
  }

  proof a_safe_plan_lands(made, aircraft, flight)
  :flies(made)
}

fn board(aircraft: Aircraft, allowance: Int) -> Load {
  proved require allowance >= 0
  spec sheet = aircraft.sheet
  claim 0 <= result.passengers <= sheet.seats and 0 <= result.cargo <= sheet.hold
  claim 0 <= result.weight(sheet) <= allowance
  claim result.passengers == sheet.seats
    or (result.passengers + 1) * passenger_weight(sheet) > allowance
  claim result.cargo == sheet.hold or result.weight(sheet) == allowance

  each_weighs = passenger_weight(aircraft.sheet)
  passengers = min(aircraft.sheet.seats, allowance / each_weighs)
  Load { passengers, cargo: min(aircraft.sheet.hold, allowance - passengers * each_weighs) }
}

// The smallest step up from a load: a kilogram of cargo, or a passenger if the hold is full.
fn next_load(sheet: Sheet, load: Load) -> Load? {
  if load.cargo < sheet.hold { return Load { ..load, cargo: load.cargo + 1 } }
  if load.passengers < sheet.seats { return Load { passengers: load.passengers + 1, cargo: 0 } }
  none
}
