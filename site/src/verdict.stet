// Names the limit that binds, and says what that means for the flight.
import ./limits { Limit }
import ./plan { Plan }
import ./study { Leg }
import ./words { kg, number }

pub fn headline(binding: [Limit]) -> Text {
  if binding.is_empty() { "No weight limit binds" } else { "Limited by {names(binding)}" }
}

pub fn names(limits: [Limit]) -> Text {
  limits.map(limit => limit.label.lower_ascii()).join(" and ")
}

pub fn reason(leg: Leg, made: Plan) -> Text {
  if made.binding.is_empty() { return "The cabin and the hold are both full." }
  made.binding.map(limit => reason_for(leg, made, limit)).join(" ")
}

fn reason_for(leg: Leg, made: Plan, limit: Limit) -> Text {
  most = kg(made.allowed.get(limit))
  match limit {
    :takeoff => {
      lost = leg.aircraft.sheet.max_takeoff - made.allowed.takeoff
      if lost == 0 {
        return "The runway is no obstacle, but the airframe may only lift {most}."
      }

      air = "{number(leg.runway.temperature)} °C and {number(leg.runway.elevation)} m"
      "At {air}, the runway allows {most}, which is {kg(lost)} less than the airframe could lift."
    }
    :landing => "It has to land at {most} or less, with {kg(made.fuel.reserves())} of reserves still on board."
    :tanks => "The tanks hold {most}, and any more load would need more fuel than that."
    :zero_fuel => "The wings can bear {most} of aircraft and payload, however little fuel it takes."
  }
}
