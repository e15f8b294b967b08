import random
import ./test_helpers/sample_days { date, heat, many_days, nth_date, ten_days }

fn days_in(text: Str) -> List<Day> {
  :days(days) = read_list(text) else panic("the list has a fault")
  days
}

fn faults_in(text: Str) -> List<ListFault> {
  :faulty(faults) = read_list(text) else return []
  faults
}

test "the days are read under their heading, and put in date order" {
  days = days_in(ten_days)
  expect days.map(day => day.first.planned()) == [43, 40, 44, 46, 42, 38, 45, 36, 41, 39]
  expect days[0]
    == Day { date: date("2025-05-20"), first: heat("43"), second: heat("32"), wind: -20 }
}

test "numbers are read as in the route" {
  expect days_in("2024-02-29\t−5 +7\t 1,00,000")
    == [Day { date: date("2024-02-29"), first: heat("-5"), second: heat("7"), wind: 100_000 }]
  cell = each("42,5", "42.5", "-", "4o", "99999999999999999999")
  expect faults_in("2026-05-07 40 32 {cell}") == [:in_line(1, :not_a_number(cell))]
}

test "either temperature may have one or two decimals, and no other form" {
  expect days_in("2026-05-07 −0.4 45.75 0")
    == [Day { date: date("2026-05-07"), first: heat("-0.4"), second: heat("45.75"), wind: 0 }]
  cell = each("43.", ".6", "43,6", "43.625", "4.3.6")
  expect faults_in("2026-05-07 {cell} 32 0\n2026-05-08 40 {cell} 0")
    == [:in_line(1, :not_a_temperature(cell)), :in_line(2, :not_a_temperature(cell))]
}

test "a list with only blank lines and a heading is empty" {
  text = each("", " \n\t\t\r\n", "Date Delhi Kochi Wind", "\n\nDate\n\n")
  expect is_empty(text) and days_in(text) == []
}

test "only the first line can be a heading, and not if it has a digit of any script" {
  expect faults_in("Date\nDelhi") == [:in_line(2, :wrong_count(1))]
  expect faults_in("Summer 2026") == [:in_line(1, :wrong_count(2))]
  expect faults_in("२०२६-०५-०१ ४० ३२ ०") == [:in_line(1, :not_a_date("२०२६-०५-०१"))]
  expect not is_empty("2")
}

test "every wrong line is named by its number, which counts the skipped lines" {
  text = "\nDate\n2026-05-02 40 32 0\n\n2026-02-29 40 32 0\n2026-05-02 41 32 0\n2026-05-07 40 32"
  expect faults_in("{text}\n2026-05-08 hot 32 0\n2026-05-09 40 32 0 0\n9/5/2026 40 32 0") == [
    :in_line(5, :not_a_date("2026-02-29")),
    :in_line(6, :repeated(date("2026-05-02"), 3)),
    :in_line(7, :wrong_count(3)),
    :in_line(8, :not_a_temperature("hot")),
    :in_line(9, :wrong_count(5)),
    :in_line(10, :not_a_date("9/5/2026")),
  ]
}

test "2,000 days are read, with or without a heading, and 2,001 aren't" {
  heading = each("", "Date\n\n")
  expect days_in("{heading}{many_days(2000)}\n\n").size == 2000
  expect faults_in("{heading}{many_days(2001)}") == [:too_many(2001)]
}

test "any days read back, in any order and however they're spaced" (
  weather: List<(Int, Int, Int)>,
  seed: u8,
) {
  days = List.filled_by(weather.size, n => {
    (first, second, wind) = weather[n]
    decimals = ["", ".0", ".6", ".05", ".50"]
    Day {
      date: nth_date(n * 40),
      first: Temperature.whole(first),
      second: heat("{second / 10}{decimals[n % 5]}"),
      wind,
    }
  })

  var rng = random.new(seed), shuffled = copy days, text = ""
  rng.shuffle(edit shuffled)
  for day in shuffled {
    gap = [" ", "\t", "  \t ", "\u{a0}"][rng.below(4)]
    end = ["\n", "\r\n", "\t\n\n", "\n \n "][rng.below(4)]
    text += "{day.date}{gap}{day.first.plain()}{gap}{day.second.plain()}{gap}{day.wind.with_commas()}{end}"
  }

  expect days_in(text) == days
}
