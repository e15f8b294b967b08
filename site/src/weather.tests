import ./sheet { sarus }
import ./test_helpers/sample_aircraft { plain_sarus }
import ./test_helpers/sample_days { date, heat }
import ./words

const pair = Pair { first: :delhi, second: :trivandrum }

fn third_of_june() -> Day {
  Day { date: date("2026-06-03"), first: heat("41"), second: heat("44"), wind: 100 }
}

test "days fit their own airports either way round, and no others" {
  (from, to) = (Airport.all[each(0..16)], Airport.all[each(0..16)])
  expect pair.fits(Route.between(from, to, 0))
    == ((from, to) is (:delhi, :trivandrum) | (:trivandrum, :delhi))
}

test "after Turn round, each airport keeps its temperature and the wind its direction" {
  turned = Route.between(:trivandrum, :delhi, 40)
  picked = in_weather(turned, pair, third_of_june())
  expect (picked.home.temperature, picked.away.temperature, picked.wind) == ("44", "41", "-100")

  answered = answer(plain_sarus(), turned, pair, third_of_june())
  expect answered.load(:home) == Load { passengers: 158, cargo: 24 }
  expect answered.load(:away) == Load { passengers: 180, cargo: 39 }
}

test "a day's answer is Route study's, whatever the route's own weather is" (
  own: (Text, Text, Text),
  degrees: (u8, u8),
  decimals: (u8, u8),
  wind: i8,
  is_turned: Bool,
) {
  endings = ["", ".0", ".01", ".2", ".60"]
  first = "{Int(degrees.0) % 57 - 2}{endings[decimals.0 % 5]}"
  second = "{Int(degrees.1) % 57 - 2}{endings[decimals.1 % 5]}"
  day = Day { ..third_of_june(), first: heat(first), second: heat(second), wind: Int(wind) * 2 }
  var typed = Route.between(:delhi, :trivandrum, day.wind)
  (typed.home.temperature, typed.away.temperature) = (first, second)
  if is_turned { typed.turn_round() }

  var route = copy typed
  (route.home.temperature, route.away.temperature, route.wind) = own
  expect answer(plain_sarus(), route, pair, day).findings == study.study(sarus, typed)
}

test "a day outside the table has no estimate either way, however far outside it is" {
  route = Route.between(:delhi, :trivandrum, 0)
  answered = answer(plain_sarus(), route, pair, Day { ..third_of_june(), first: heat("51") })
  :not_covered(warnings) = answered.findings else panic("it has an estimate")
  expect warnings.map(it => words.warning(route, it))
    == ["Temperature at Delhi is 51 °C, but the table covers 0 to 50 °C."]

  gale = Day { ..third_of_june(), wind: each(201, -201, Int.max_value(), Int.min_value()) }
  for flown in [route, Route.between(:trivandrum, :delhi, 0)] {
    refused = answer(plain_sarus(), flown, pair, gale)
    expect refused.leg(:home) is none and refused.leg(:away) is none
  }
}
