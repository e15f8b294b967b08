// Reads the planner's list of days, which has one day's weather on each line.
import time
import unicode
import ./numbers { whole_number }
import ./temperature { Temperature }

pub const most_days = 2000

// `first` and `second` are the temperatures at the list's two airports, and `wind` is the tailwind
// from the first to the second.
pub data Day { date: time.Date, first: Temperature, second: Temperature, wind: Int }

// What's wrong with one line.
pub type Slip =
  | wrong_count(Int)
  | not_a_date(Text)
  | not_a_temperature(Text)
  | not_a_number(Text)
  | repeated(time.Date, first_line: Int)

// Lines count from 1, with those that are skipped.
pub type ListFault = in_line(Int, Slip) | too_many(Int)

// A list with any fault has no days, so that no figure can come from a part of it.
pub type Listing = days(List<Day>) | faulty(List<ListFault>)

data Line { number: Int, text: Str }

// Leaves out the blank lines and the heading.
fn lines_with_days(text: Str) -> List<Line> {
  var kept = List<Line>()
  for index, line in text.lines() {
    if not unicode.trim(line).is_empty() { kept.push(Line { number: index + 1, text: line }) }
  }

  if not kept.is_empty() and not has_digit(kept[0].text) { _ = kept.remove(0) }
  kept
}

// Any script's digits count, or a first day that's written in them would be dropped unseen.
fn has_digit(line: Str) -> Bool {
  for character in line.chars {
    if unicode.is_digit(character) { return true }
  }

  false
}

// Whether there's nothing in the list but what's skipped.
pub fn is_empty(text: Str) -> Bool { lines_with_days(text).is_empty() }

fn read_day(line: Str) -> Day {
  cells = unicode.words(line)
  [date, first, second, wind] = cells else fail Slip.wrong_count(cells.size)
  Day {
    date: time.Date.parse(date) else fail Slip.not_a_date(date),
    first: read_temperature(first),
    second: read_temperature(second),
    wind: whole_number(wind) else fail Slip.not_a_number(wind),
  }
}

fn read_temperature(cell: Str) -> Temperature {
  Temperature.read(cell) else fail Slip.not_a_temperature(cell)
}

// The days come in date order.
pub fn read_list(text: Str) -> Listing {
  claim if result is :days(listed) {
    listed.size == lines_with_days(text).size <= 2000
      and every i in 1..listed.size { listed[i - 1].date < listed[i].date }
  }

  claim if result is :faulty(found) { not found.is_empty() }

  var days = List<Day>(), faults = List<ListFault>(), line_of = Map<time.Date, Int>()
  for at, line in lines_with_days(text) {
    invariant days.size + faults.size == at
    invariant every day in days { line_of.has(day.date) }
    invariant every j, later in days {
      every i in 0..j { days[i].date != later.date }
    }

    day = read_day(line.text) catch slip {
      faults.push(:in_line(line.number, slip))
      continue
    }

    if line_of.get(day.date) is some(first_line) {
      faults.push(:in_line(line.number, :repeated(day.date, first_line)))
      continue
    }

    line_of[day.date] = line.number
    days.push(day)
  }

  if days.size > most_days { faults.insert(0, :too_many(days.size)) }
  if not faults.is_empty() { return :faulty(faults) }
  :days(days.sorted_by(day => day.date))
}
