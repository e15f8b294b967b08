// Plans the same flight in other conditions, to show what each of them costs.
import ./flight { Flight, Runway, covers, span_of }
import ./plan { Load, Plan, most_payload, plan }
import ./promises { can_fly, is_best, is_best_payload }
import ./study { Leg }
import ./words

// The payload as each condition is added in turn. A flight that can't be flown carries nothing.
pub data Costs { most: Int, after_distance: Int, after_wind: Int, after_runway: Int }

pub fn costs(leg: Leg) -> Costs {
  claim result.most == most_payload(leg.aircraft)
  claim carries(leg, Flight { ..leg.flight, tailwind: 0, runway: none }, result.after_distance)
  claim carries(leg, Flight { ..leg.flight, runway: none }, result.after_wind)
  claim carries(leg, leg.flight, result.after_runway)

  ideal_runway = Flight { ..leg.flight, runway: none }
  Costs {
    most: most_payload(leg.aircraft),
    after_distance: plan_for(leg, Flight { ..ideal_runway, tailwind: 0 })?.payload else 0,
    after_wind: plan_for(leg, ideal_runway)?.payload else 0,
    after_runway: plan_for(leg, leg.flight)?.payload else 0,
  }
}

spec fn carries(leg: Leg, flight: Flight, payload: Int) -> Bool {
  covers(leg.aircraft, flight)
    and if can_fly(leg.aircraft, flight, 0) {
      is_best_payload(payload, leg.aircraft, flight)
    } else {
      payload == 0
    }
}

// `load` is none if the flight can't be flown at this temperature.
pub data Degree { key temperature: Int, load: Load? }

// The load at every temperature in the table, from the coolest.
pub fn by_temperature(leg: Leg) -> List<Degree> {
  spec rows = leg.aircraft.sheet.runway
  claim result.size == rows[rows.size - 1].temperature - rows[0].temperature + 1
  claim every i, degree in result {
    degree.temperature == rows[0].temperature + i and is_true(leg, degree)
  }

  span = span_of(leg.aircraft, :temperature)
  List.filled_by(span.high - span.low + 1, step => {
    runway = Runway { ..leg.runway, temperature: span.low + step }
    Degree {
      temperature: runway.temperature,
      load: plan_for(leg, Flight { ..leg.flight, runway })?.load,
    }
  })
}

spec fn is_true(leg: Leg, degree: Degree) -> Bool {
  flight = Flight { ..leg.flight, runway: Runway { ..leg.runway, temperature: degree.temperature } }
  covers(leg.aircraft, flight) and match degree.load {
    some(load) => is_best(load, leg.aircraft, flight)
    none => not can_fly(leg.aircraft, flight, 0)
  }
}

pub fn heat_advice(degrees: [Degree], seats: Int) -> Text {
  short = degrees.find_where(degree => degree.load?.passengers != seats)
    else return "Every seat is usable at any temperature in the table."
  if short > 0 {
    return "Every seat is usable at {words.number(degrees[short - 1].temperature)} °C or cooler."
  }

  coolest = degrees[0].load else return "It can't fly this at any temperature in the table."
  "Even at {words.number(degrees[0].temperature)} °C, it can only take {coolest.passengers.with_noun("passenger", "passengers")}."
}

fn plan_for(leg: Leg, flight: Flight) -> Plan? {
  proved require covers(leg.aircraft, flight)

  if plan(leg.aircraft, flight) is :flies(made) { made } else { none }
}
