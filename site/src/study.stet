// From what the planner has typed to a plan for each direction, or to the reasons that there's
// none.
import ./aircraft { Aircraft, Fault }
import ./airports { Airport }
import ./flight { Flight, Runway, Span, covers, span_of }
import ./numbers { Amount, whole_number }
import ./plan { Outcome, plan }
import ./promises { is_right }
import ./readings { has_temperature }
import ./route { End, Field, Route, Stop, condition_of, fields }
import ./sheet { Sheet }
import ./temperature { Temperature }

// One direction of the route. Only this file can make one, so the page can't show any other plan.
pub type Leg {
  pub readonly start: End,
  pub readonly from: Airport,
  pub readonly to: Airport,
  pub readonly aircraft: Aircraft,
  pub readonly flight: Flight,
  pub readonly runway: Runway,
  // As it was typed. The runway has the whole degrees that it's planned as.
  pub readonly temperature: Temperature,
  pub readonly outcome: Outcome,
}
  claim @flight.runway == @runway and covers(@aircraft, @flight)
  claim is_right(@outcome, @aircraft, @flight)
  // It's never planned for cooler air than was typed, or for a whole degree hotter.
  claim 0 <= 100 * @runway.temperature - @temperature.hundredths < 100

pub fn Leg.name(self) -> Text { "{@from.code} → {@to.code}" }

pub type Warning = unreadable(Field) | outside(Field, value: Amount, covered: Span)

pub type Study =
  | estimated(out: Leg, back: Leg)
  | faulty_sheet(List<Fault>)
  | not_covered(List<Warning>)

pub fn study(sheet: Sheet, route: Route) -> Study {
  claim never panics
  claim terminates
  claim (result is :estimated(_, _))
    == (Aircraft.of(sheet) is some(checked)
      and every field: Field { is_covered(checked, route, field) })
  claim if result is :estimated(out, back) {
    out.aircraft.sheet == sheet
      and out.start == :home
      and joins(out, route.home, route.away)
      and back.aircraft.sheet == sheet
      and back.start == :away
      and joins(back, route.away, route.home)
  }

  claim if result is :estimated(out, back) {
    whole_number(route.distance) == out.flight.distance
      and back.flight.distance == out.flight.distance
      and whole_number(route.wind) == out.flight.tailwind
      and back.flight.tailwind == -out.flight.tailwind
  }

  claim if result is :not_covered(warnings) {
    not warnings.is_empty()
      and Aircraft.of(sheet) is some(checked)
      and (every warning in warnings { is_due(warning, checked, route) })
      and every field: Field {
        is_covered(checked, route, field) or any warning in warnings { field_of(warning) == field }
      }
  }

  claim if result is :faulty_sheet(faults) {
    not faults.is_empty() and faults == aircraft.faults(sheet)
  }

  checked = Aircraft.of(sheet) else return :faulty_sheet(aircraft.faults(sheet))
  study_for(checked, route)
}

// For many routes with one table, which then only has to be checked once.
pub fn study_for(checked: Aircraft, route: Route) -> Study {
  warnings = fields.filter_map(field => warning_for(checked, route, field))
  if not warnings.is_empty() { return :not_covered(warnings) }
  :estimated(leg_from(checked, route, :home), leg_from(checked, route, :away))
}

// How a temperature is written, as in 44, 44.0 or 44.00, changes neither direction's plan.
pub proof fn only_the_figure_counts(sheet: Sheet, route: Route, home: Text, away: Text) {
  spec rewritten = Route {
    ..route,
    home: Stop { ..route.home, temperature: home },
    away: Stop { ..route.away, temperature: away },
  }

  require every end: End {
    rewritten.temperature(end)?.hundredths == route.temperature(end)?.hundredths
  }

  claim if study(sheet, route) is :estimated(out, back) {
    study(sheet, rewritten) is :estimated(same_out, same_back)
      and same_out.outcome == out.outcome
      and same_back.outcome == back.outcome
  }
}

// A flight takes off in the heat of one end, and may have to divert from the other.
spec fn joins(leg: Leg, from: Stop, to: Stop) -> Bool {
  leg.from == from.airport
    and leg.to == to.airport
    and Temperature.read(from.temperature) == leg.temperature
    and whole_number(from.elevation) == leg.runway.elevation
    and whole_number(to.diversion) == leg.flight.diversion
}

spec fn field_of(warning: Warning) -> Field {
  match warning {
    :unreadable(field) | :outside(field, _, _) => field
  }
}

// Whether a warning tells the truth about its field.
spec fn is_due(warning: Warning, checked: Aircraft, route: Route) -> Bool {
  match warning {
    :unreadable(field) => route.number(field) is none
    :outside(field, value, covered) => route.amount(field) == value
      and covered == span_of(checked, condition_of(field))
      and not (100 * covered.low <= value.hundredths <= 100 * covered.high)
  }
}

// This finds each field and its range for itself, so that it shares no slip with the code.
spec fn is_covered(checked: Aircraft, route: Route, field: Field) -> Bool {
  sheet = checked.sheet
  stop = if field is :temperature(:home) | :elevation(:home) | :diversion(:home) {
    route.home
  } else {
    route.away
  }

  match field {
    :distance =>
      whole_number(route.distance) is some(km) and sheet.shortest_route <= km <= sheet.longest_route
    :wind => whole_number(route.wind) is some(wind) and wind.abs() <= sheet.strongest_wind
    :temperature(_) => Temperature.read(stop.temperature) is some(heat)
      and (any row in sheet.runway { 100 * row.temperature <= heat.hundredths })
      and (any row in sheet.runway { 100 * row.temperature >= heat.hundredths })
    :elevation(_) => whole_number(stop.elevation) is some(metres) and 0 <= metres <= 2000
    :diversion(_) => whole_number(stop.diversion) is some(km) and 0 <= km <= sheet.longest_diversion
  }
}

pub fn warning_for(checked: Aircraft, route: Route, field: Field) -> Warning? {
  claim (result is none) == is_covered(checked, route, field)
  claim if result is some(warning) {
    field_of(warning) == field and is_due(warning, checked, route)
  }

  // This goes by the typed figure, since −0.4 is below a table that starts at the 0 it rounds to.
  typed = route.amount(field) else return :unreadable(field)
  covered = span_of(checked, condition_of(field))
  is_inside = 100 * covered.low <= typed.hundredths <= 100 * covered.high
  if is_inside { none } else { :outside(field, typed, covered) }
}

fn number(route: Route, field: Field) -> Int {
  proved require route.number(field) is not none

  route.number(field) else panic("every field has been read")
}

fn leg_from(checked: Aircraft, route: Route, start: End) -> Leg {
  proved require every field: Field { is_covered(checked, route, field) }

  temperature = route.temperature(start) else panic("every field has been read")
  runway = Runway {
    temperature: temperature.planned(),
    elevation: number(route, :elevation(start)),
  }

  flight = Flight {
    distance: number(route, :distance),
    tailwind: if start == :home { number(route, :wind) } else { -number(route, :wind) },
    diversion: number(route, :diversion(start.other())),
    runway,
  }

  prove is_covered(checked, route, :temperature(start))
  prove has_temperature(checked.sheet, runway.temperature)
  (from, to) = (route.stop(start).airport, route.stop(start.other()).airport)
  Leg {
    start,
    from,
    to,
    aircraft: checked,
    flight,
    runway,
    temperature,
    outcome: plan(checked, flight),
  }
}
