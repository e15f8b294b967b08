// The season as the planner has typed it, and its figures or the reasons that there are none.
import json { Json }
import ./aircraft { Aircraft, Fault }
import ./days { ListFault, read_list }
import ./numbers { whole_number }
import ./route { Field, Route }
import ./sale { Period, Share }
import ./sale_laws { are_the_months, sums_up }
import ./sheet { Sheet }
import ./study { Warning, study, warning_for }
import ./weather { Answer, Pair, has_its_own_weather, in_weather }

// `airports` are those that the days are for.
pub data Season { list: Text, airports: Pair?, share: Text }
  where (airports is none) == days.is_empty(list)

pub Season is Json

pub const no_season = Season { list: "", airports: none, share: "85" }

// Days that are put into an empty list are tied to the route's airports.
pub fn Season.with_list(self, list: Str, route: Route) -> Season {
  airports: Pair? = if days.is_empty(list) { none } else { @airports else Pair.of(route) }
  Season { list, airports, share: @share }
}

pub fn Season.used_for(self, route: Route) -> Season {
  Season { ..self, airports: @airports.map(_ => Pair.of(route)) }
}

pub fn read_share(typed: Str) -> Share? { Share.of(try whole_number(typed)) }

pub type Obstacle =
  | other_airports(Pair)
  | wrong_share
  | in_sheet(Fault)
  | in_route(Warning)
  | in_list(ListFault)

// The answers are in date order.
pub data Figures { airports: Pair, answers: List<Answer>, months: List<Period>, all_days: Period }

pub type Outlook = no_days | blocked(List<Obstacle>) | figured(Figures)

// All the route's fields but its weather.
const fixed_fields: List<Field> = [
  :distance, :elevation(:home), :diversion(:home), :elevation(:away), :diversion(:away),
]

pub fn outlook(sheet: Sheet, route: Route, season: Season) -> Outlook {
  claim (result is :figured(_)) == is_ready(sheet, route, season)
  claim if result is :blocked(reasons) { not reasons.is_empty() }
  claim if result is :no_days { days.is_empty(season.list) }

  // Every day is there, with Route study's answer for its weather at its airports.
  claim if result is :figured(figures) {
    season.airports == figures.airports
      and figures.airports.fits(route)
      and read_list(season.list) is :days(all)
      and figures.answers.map(answer => answer.day) == all
      and every answer in figures.answers {
        answer.findings == study(sheet, in_weather(route, figures.airports, answer.day))
          and has_its_own_weather(answer, figures.airports)
      }
  }

  // The load to sell can go on her share of the days, and no fuller load can.
  claim if result is :figured(figures) {
    whole_number(season.share) is some(typed)
      and sums_up(figures.all_days, figures.answers, typed)
      and are_the_months(figures.months, figures.answers, typed)
  }

  (checked, share, listing) = (Aircraft.of(sheet), read_share(season.share), read_list(season.list))
  var obstacles = List<Obstacle>()
  if season.airports is some(pair) and not pair.fits(route) {
    obstacles.push(:other_airports(pair))
  }

  if share is none { obstacles.push(:wrong_share) }
  obstacles.append(route_obstacles(sheet, checked, route))
  if listing is :faulty(faults) {
    obstacles.append(faults.map(fault => Obstacle.in_list(fault)))
  }

  if not obstacles.is_empty() { return :blocked(obstacles) }

  (some(flown), some(percent), some(airports), :days(listed)) =
    (checked, share, season.airports, listing) else return :no_days
  answers = listed.map(day => weather.answer(flown, route, airports, day))
  :figured(Figures {
    airports,
    months: sale.by_month(answers, percent),
    all_days: sale.period(answers, none, percent),
    answers,
  })
}

spec fn is_ready(sheet: Sheet, route: Route, season: Season) -> Bool {
  season.airports is some(pair)
    and pair.fits(route)
    and whole_number(season.share) is some(share)
    and 50 <= share <= 100
    and read_list(season.list) is :days(_)
    and Aircraft.of(sheet) is some(checked)
    and every field: Field {
      field is :wind | :temperature(_) or warning_for(checked, route, field) is none
    }
}

fn route_obstacles(sheet: Sheet, checked: Aircraft?, route: Route) -> List<Obstacle> {
  flown = checked else return aircraft.faults(sheet).map(fault => Obstacle.in_sheet(fault))
  fixed_fields.filter_map(
    field => warning_for(flown, route, field).map(it => Obstacle.in_route(it))
  )
}
