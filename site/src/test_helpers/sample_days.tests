// Lists of days that several files of tests use.
import time
import ../temperature { Temperature }

// Whole degrees under a heading, from two years and not in order. A line that's added to them is
// line 12.
pub const ten_days = """
  Date        Delhi  Trivandrum  Wind
  2026-05-01  40  32  -40
  2026-05-02  44  32  -40
  2026-05-03  46  33  -40
  2026-05-04  42  33  -80
  2026-05-05  38  31  0
  2026-06-01  45  30  20
  2026-06-02  36  29  60
  2026-06-03  41  44  100
  2026-06-04  39  30  -40
  2025-05-20  43  32  -20
  """

// Days as a weather record gives them. A line that's added to them is line 6.
pub const five_days = """
  2026-05-01  39.8   31.9  -40
  2026-05-02  43.6   32.0  -40
  2026-05-03  45.75  32.6  -40
  2026-05-04  41.9   33    -80
  2026-06-03  40.7   43.8  100
  """

pub fn heat(typed: Str) -> Temperature {
  Temperature.read(typed) else panic("“{typed}” isn't a temperature")
}

pub fn date(text: Str) -> time.Date { time.Date.parse(text) else panic("“{text}” isn't a date") }

pub fn nth_date(n: Int) -> time.Date {
  date("2021-01-01").plus_days(n) else panic("that's past the year 9999")
}

// Days on end from 1 January 2021, no two with the same weather.
pub fn many_days(count: Size) -> Text {
  List
    .filled_by(count, n => "{nth_date(n)}\t{28 + n % 23}\t{25 + n % 19}\t{n * 37 % 201 - 100}")
    .join("\n")
}
