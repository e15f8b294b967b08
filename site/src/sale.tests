import ./aircraft { Aircraft }
import ./days { Day }
import ./fuel { times }
import ./limits { allowed_weights, weights_with }
import ./route { Route }
import ./test_helpers/sample_aircraft { plain_sarus, sarus_with }
import ./test_helpers/sample_days { heat, nth_date, ten_days }
import ./weather { Pair }

fn answers_for(listed: [Day], distance: Int, checked: Aircraft) -> List<Answer> {
  route = Route { ..Route.between(:delhi, :trivandrum, 0), distance: "{distance}" }
  listed.map(day => weather.answer(checked, route, Pair.of(route), day))
}

fn answered(text: Str) -> List<Answer> {
  :days(listed) = days.read_list(text) else panic("the list has a fault")
  answers_for(listed, 2230, plain_sarus())
}

fn sells(passengers: Int, cargo: Int, short_days: Int = 0, left_behind: Int = 0) -> Sale? {
  Sale { load: Load { passengers, cargo }, short_days, left_behind }
}

test "ten days sell by month with the years together, and in all" {
  answers = answered(ten_days)
  expect by_month(answers, 85) == [
    Period { month: 5, days: 6, without_estimate: 0, out: sells(144, 74), back: sells(180, 2900) },
    Period { month: 6, days: 4, without_estimate: 0, out: sells(155, 43), back: sells(158, 24) },
  ]

  expect sale(answers, :home, 85) == sells(155, 7, short_days: 1, left_behind: 11)
  expect sale(answers, :away, 85) == sells(180, 2376, short_days: 1, left_behind: 22)
}

test "a part of a day counts as a whole one, and cargo breaks a tie in seats" {
  answers = answered(ten_days)
  expect sale(answers, :home, 80) == sells(155, 43, short_days: 1, left_behind: 11)
  expect sale(answers, :home, 81) == sells(155, 7, short_days: 1, left_behind: 11)
  expect sale(answers, :home, 100) == sells(144, 74)
  expect sale(answers, :home, 50) == sells(174, 55, short_days: 5, left_behind: 95)
}

test "a day that can't be flown is short, even when no seats are sold" {
  // There's room for 10 kg and no passenger, and the second day's headwind is too much.
  listed = [0, -100].map(wind => Day {
    date: nth_date(-wind),
    first: heat("30"),
    second: heat("30"),
    wind,
  })

  answers = answers_for(listed, 4300, sarus_with(it => it.max_zero_fuel = 41_010))
  expect sale(answers, :home, 50) == sells(0, 10, short_days: 1)
}

// A slow model of README.md's rule for what to sell. It weighs each load against each day's limits,
// and never looks at a day's own load.
fn fits(answer: Answer, start: End, passengers: Int, cargo: Int) -> Bool {
  leg = answer.leg(start) else return false
  (checked, flight) = (leg.aircraft, leg.flight)
  payload = passengers * (checked.sheet.person + checked.sheet.bags) + cargo
  weights_with(checked, times(checked, flight), payload)
    .are_within(allowed_weights(checked, flight))
}

fn model(answers: [Answer], start: End, share: Int, checked: Aircraft) -> Sale? {
  if not fits_often(answers, start, share, 0, 0) { return none }
  var seats = 0, cargo = 0
  while seats < checked.sheet.seats and fits_often(answers, start, share, seats + 1, 0) {
    seats += 1
  }

  while cargo < checked.sheet.hold and fits_often(answers, start, share, seats, cargo + 1) {
    cargo += 1
  }

  var short_days = 0, left_behind = 0
  for answer in answers {
    if answer.leg(start) is none or fits(answer, start, seats, 0) { continue }
    var boarded = seats
    while boarded > 0 and not fits(answer, start, boarded, 0) { boarded -= 1 }
    short_days += 1
    left_behind += seats - boarded
  }

  sells(seats, cargo, short_days: short_days, left_behind: left_behind)
}

fn fits_often(answers: [Answer], start: End, share: Int, passengers: Int, cargo: Int) -> Bool {
  answers.count(answer => fits(answer, start, passengers, cargo)) * 100 >= share * answers.size
}

// Some of this is outside the table, and at the longer distances some can't be flown. The
// temperatures are in hundredths of a degree.
data Sky { first: Int, second: Int, wind: Int }
  where 3400 <= first <= 5200 and 3400 <= second <= 5000 and -205 <= wind <= 200

data Skies { days: List<Sky> } where 1 <= days.size <= 12

test "each month sells what the slow model does" (skies: Skies, share: Share, pick: u8) {
  set_time_limit(2m)
  checked = sarus_with(it => it.hold = [0, 30, 150][pick % 3])
  listed = List.filled_by(skies.days.size, n => {
    sky = skies.days[n]
    Day {
      date: nth_date(n % 3 * 365 + n * 5),
      first: heat("{sky.first / 100}.{(sky.first % 100).zero_pad(2)}"),
      second: heat("{sky.second / 100}.{(sky.second % 100).zero_pad(2)}"),
      wind: sky.wind,
    }
  })

  answers = answers_for(listed, [2230, 3600, 4300, 4400][pick % 4], checked)
  months = by_month(answers, share)
  expect months.sum(it => it.days) == answers.size
  for found in months + [period(answers, none, share)] {
    within = answers.filter(it => found.month is none or found.month == it.day.date.month)
    expect found.days == within.size
    expect found.without_estimate
      == within.count(it => it.day.first.hundredths > 5000 or it.day.wind < -200)
    expect found.out == model(within, :home, share, checked)
    expect found.back == model(within, :away, share, checked)
  }
}
