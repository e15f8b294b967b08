// Puts a day's weather on the route, at the airports that it belongs to, and studies that.
import json { Json }
import ./aircraft { Aircraft }
import ./airports { Airport }
import ./days { Day }
import ./plan { Load }
import ./route { End, Route }
import ./study { Leg, Study, study_for }

// The airports that a list's two columns of temperatures are for.
pub data Pair { first: Airport, second: Airport }

pub Pair is Json

pub fn Pair.of(route: Route) -> Pair {
  Pair { first: route.home.airport, second: route.away.airport }
}

// Whether the route joins these two, either way round.
pub fn Pair.fits(self, route: Route) -> Bool {
  Pair.of(route) == self or Pair.of(route) == Pair { first: @second, second: @first }
}

// The route, with the day's temperatures and wind in place of its own.
pub fn in_weather(route: Route, pair: Pair, day: Day) -> Route {
  proved require pair.fits(route)

  is_turned = route.home.airport != pair.first
  var changed = copy route
  if is_turned { changed.turn_round() }
  changed.home.temperature = "{day.first}"
  changed.away.temperature = "{day.second}"
  changed.wind = "{day.wind}"
  if is_turned { changed.turn_round() }
  changed
}

pub data Answer { day: Day, findings: Study }

// The flight from one end, if the day has an estimate.
pub fn Answer.leg(self, start: End) -> read Leg? {
  :estimated(out, back) = @findings else return none
  if start == :home { out } else { back }
}

// The fullest load from one end. There's none if the day has no estimate, or can't be flown.
pub fn Answer.load(self, start: End) -> Load? {
  leg = try @leg(start)
  if leg.outcome is :flies(made) { made.load } else { none }
}

pub fn Answer.has_estimate(self) -> Bool { @findings is :estimated(_, _) }

pub fn answer(checked: Aircraft, route: Route, pair: Pair, day: Day) -> Answer {
  proved require pair.fits(route)

  Answer { day, findings: study_for(checked, in_weather(route, pair, day)) }
}
