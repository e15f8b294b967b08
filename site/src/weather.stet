// Puts a day's weather on the route, at the airports that it belongs to, and studies that.
import json { Json }
import ./aircraft { Aircraft }
import ./airports { Airport }
import ./days { Day }
import ./numbers { a_written_number_reads_back, whole_number }
import ./plan { Load }
import ./route { End, Route, Stop }
import ./sale_laws { uses }
import ./study { Leg, Study, study_for }
import ./temperature { Temperature }
import ./temperature_laws { a_written_temperature_reads_back }

// The airports that a list's two columns of temperatures are for.
pub data Pair { first: Airport, second: Airport }

pub Pair is Json

pub fn Pair.of(route: Route) -> Pair {
  Pair { first: route.home.airport, second: route.away.airport }
}

// Whether the route joins these two, either way round.
pub fn Pair.fits(self, route: Route) -> Bool {
  Pair.of(route) == self or Pair.of(route) == Pair { first: @second, second: @first }
}

// The route, with the day's temperatures and wind in place of its own. They're written as text, as
// if she had typed them, so a day goes through the very checks and sums that Route study does, and
// picking it opens the same route that its answer came from.
pub fn in_weather(route: Route, pair: Pair, day: Day) -> Route {
  proved require pair.fits(route)
  claim result == Route {
    ..route,
    home: Stop { ..route.home, temperature: result.home.temperature },
    away: Stop { ..route.away, temperature: result.away.temperature },
    wind: result.wind,
  }

  claim if route.home.airport == pair.first {
    result.home.temperature == day.first.plain()
      and result.away.temperature == day.second.plain()
      and result.wind == "{day.wind}"
  } else {
    result.home.temperature == day.second.plain()
      and result.away.temperature == day.first.plain()
      and (day.wind == Int.min_value() or result.wind == "{-day.wind}")
  }

  is_turned = route.home.airport != pair.first
  (at_home, at_away) = if is_turned { (day.second, day.first) } else { (day.first, day.second) }

  // The lowest Int has no opposite, but it's outside every table whichever way it blows.
  tailwind = if is_turned and day.wind != Int.min_value() { -day.wind } else { day.wind }
  Route {
    home: Stop { ..route.home, temperature: at_home.plain() },
    away: Stop { ..route.away, temperature: at_away.plain() },
    distance: route.distance,
    wind: "{tailwind}",
  }
}

// It's only proved up to a million that a number which is written in a field reads back. No table
// covers a day with a larger one.
spec fn is_small_enough_to_prove(day: Day) -> Bool {
  day.first.hundredths.abs() <= 100_000_000
    and day.second.hundredths.abs() <= 100_000_000
    and day.wind.abs() <= 1_000_000
}

proof fn written_numbers_read_back(day: Day) {
  spec against = -day.wind
  claim if is_small_enough_to_prove(day) {
    Temperature.read(day.first.plain()) == day.first
      and Temperature.read(day.second.plain()) == day.second
      and whole_number("{day.wind}") == day.wind
      and whole_number("{against}") == against
  }

  if is_small_enough_to_prove(day) {
    // The wind is written as it is or as its opposite, depending on which way the route goes.
    a_written_temperature_reads_back(day.first)
    a_written_temperature_reads_back(day.second)
    a_written_number_reads_back(day.wind)
    a_written_number_reads_back(against)
  }
}

pub data Answer { day: Day, findings: Study }

// The flight from one end, if the day has an estimate.
pub fn Answer.leg(self, start: End) -> read Leg? {
  :estimated(out, back) = @findings else return none
  if start == :home { out } else { back }
}

// The fullest load from one end. There's none if the day has no estimate, or can't be flown.
pub fn Answer.load(self, start: End) -> Load? {
  leg = try @leg(start)
  if leg.outcome is :flies(made) { made.load } else { none }
}

pub fn Answer.has_estimate(self) -> Bool { @findings is :estimated(_, _) }

pub fn answer(checked: Aircraft, route: Route, pair: Pair, day: Day) -> Answer {
  proved require pair.fits(route)
  claim result.day == day and has_its_own_weather(result, pair)
  claim uses(result, checked.sheet)

  proof written_numbers_read_back(day)
  Answer { day, findings: study_for(checked, in_weather(route, pair, day)) }
}

// No flight takes off in the other airport's heat, or with the wind the wrong way round.
pub spec fn has_its_own_weather(answered: Answer, pair: Pair) -> Bool {
  day = answered.day
  every start: End {
    if is_small_enough_to_prove(day)
        and pair.first != pair.second
        and answered.leg(start) is some(leg) {
      if leg.from == pair.first {
        leg.to == pair.second and leg.temperature == day.first and leg.flight.tailwind == day.wind
      } else {
        leg.from == pair.second
          and leg.to == pair.first
          and leg.temperature == day.second
          and leg.flight.tailwind == -day.wind
      }
    }
  }
}
