// How the page words its figures and its warnings.
import ./aircraft { Fault, Rule, coldest, hottest, thirstiest }
import ./days { ListFault, Slip, most_days }
import ./flight { Condition }
import ./numbers { Amount }
import ./route { Field, Route, condition_of }
import ./sheet { heaviest }
import ./study { Study, Warning }
import ./temperature { Temperature }

pub fn number(value: Int) -> Text { value.with_commas().replace("-", "−") }

pub fn kg(weight: Int) -> Text { "{number(weight)} kg" }

fn amount(value: Amount) -> Text { value.with_commas().replace("-", "−") }

pub fn celsius(temperature: Temperature) -> Text { "{amount(temperature.amount())} °C" }

pub fn duration(seconds: Int) -> Text {
  minutes = (seconds + 30) / 60
  if minutes < 60 { "{minutes} min" } else { "{minutes / 60} h {minutes % 60} min" }
}

pub fn wind(tailwind: Int) -> Text {
  if tailwind == 0 { return "still air" }
  "{tailwind.abs()} km/h {if tailwind > 0 { "tailwind" } else { "headwind" }}"
}

pub table unit(condition: Condition) -> Str {
  :distance or :diversion => "km"
  :wind                   => "km/h"
  :temperature            => "°C"
  :elevation              => "m"
}

pub fn field_name(route: Route, field: Field) -> Text {
  match field {
    :distance => "Distance"
    :wind => "Wind on the way out"
    :temperature(end) => "Temperature at {route.stop(end).airport.city}"
    :elevation(end) => "Elevation of {route.stop(end).airport.city}"
    :diversion(end) => "Diversion from {route.stop(end).airport.city}"
  }
}

const temperature_form = "a number, such as 44 or 43.6"

// Why a study has no estimate. There are no reasons if it has one.
pub fn reasons(route: Route, findings: Study) -> List<Text> {
  match findings {
    :estimated(_, _) => []
    :not_covered(warnings) => warnings.map(it => warning(route, it))
    :faulty_sheet(faults) => faults.map(fault)
  }
}

pub fn warning(route: Route, found: Warning) -> Text {
  match found {
    :unreadable(field) => {
      needed = if field is :temperature(_) { temperature_form } else { "a whole number" }
      "{field_name(route, field)} needs {needed}."
    }
    :outside(field, value, covered) => {
      measure = unit(condition_of(field))
      span = "{number(covered.low)} to {number(covered.high)} {measure}"
      "{field_name(route, field)} is {amount(value)} {measure}, but the table covers {span}."
    }
  }
}

pub fn fault(found: Fault) -> Text {
  match found {
    :out_of_range(figure) => {
      span = "{number(figure.least)} to {number(figure.most)} {figure.unit}"
      "“{figure.label}” has to be from {span.trim()}."
    }
    :breaks(rule) => broken_rule(rule)
  }
}

fn broken_rule(rule: Rule) -> Text {
  match rule {
    :weights_in_order => "The weights have to rise from empty to zero-fuel, landing and takeoff."
    :burn_in_range =>
      "The burn table takes weights of 0 to {kg(heaviest)}, and burns of 1 to {kg(thirstiest)}/h."
    :burn_in_order =>
      "Each row of the burn table has to be heavier than the last, and burn no less."
    :burn_covers_weights =>
      "The burn table has to reach from the empty weight to the maximum takeoff weight."
    :runway_in_range => "The runway table takes {number(coldest)} to {hottest} °C, and weights of 0 to {kg(heaviest)}."
    :runway_in_order => "Each row of the runway table has to be hotter than the last."
    :runway_falls => "A hotter or higher runway can't allow a heavier takeoff."
  }
}

pub fn list_fault(found: ListFault) -> Text {
  match found {
    :in_line(line, slip) => "Line {line}{slip_in_line(slip)}"
    :too_many(days) => "There are {number(days)} days, but the most is {number(most_days)}."
  }
}

fn slip_in_line(slip: Slip) -> Text {
  match slip {
    :wrong_count(count) =>
      " needs a date, two temperatures and a wind, but has {count.with_noun("entry", "entries")}."
    :not_a_date(cell) => ": “{cell}” isn't a real date in the form 2026-05-14."
    :not_a_temperature(cell) => ": “{cell}” can't be read. A temperature needs {temperature_form}."
    :not_a_number(cell) => ": “{cell}” isn't a whole number."
    :repeated(date, first_line) => " repeats {date}, which is on line {first_line}."
  }
}
