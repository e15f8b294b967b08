// The load to sell over many days, and who it leaves behind on the worst of them.
import time { Month }
import ./plan { Load }
import ./route { End }
import ./weather { Answer }

// The percentage of the days on which the load has to go.
pub type Share = Int where 50 <= it <= 100

pub data Sale { load: Load, short_days: Int, left_behind: Int }

// There's none if too few days can be flown.
fn load_to_sell(answers: [Answer], start: End, share: Share) -> Load? {
  proved require not answers.is_empty()

  days_needed = (answers.size * share).ceil_div(100)
  loads = answers.filter_map(answer => answer.load(start))
  if loads.size < days_needed { return none }
  loads.sorted_by(load => (load.passengers, load.cargo))[loads.size - days_needed]
}

// How many of the passengers are left behind, if it's a short day.
pub fn shortfall(answer: Answer, start: End, passengers: Int) -> Int? {
  if not answer.has_estimate() { return none }
  taken = answer.load(start) else return passengers
  if taken.passengers < passengers { passengers - taken.passengers } else { none }
}

fn sale(answers: [Answer], start: End, share: Share) -> Sale? {
  proved require not answers.is_empty()

  load = try load_to_sell(answers, start, share)
  Sale {
    load,
    short_days: answers.count(answer => shortfall(answer, start, load.passengers) is not none),
    left_behind: answers.sum(answer => shortfall(answer, start, load.passengers) else 0),
  }
}

// `month` is none for all the days together.
pub data Period { month: Month?, days: Int, without_estimate: Int, out: Sale?, back: Sale? }

pub fn Period.sale(self, start: End) -> Sale? {
  if start == :home { @out } else { @back }
}

pub fn period(answers: [Answer], month: Month?, share: Share) -> Period {
  proved require not answers.is_empty()

  Period {
    month,
    days: answers.size,
    without_estimate: answers.count(answer => not answer.has_estimate()),
    out: sale(answers, :home, share),
    back: sale(answers, :away, share),
  }
}

// Each calendar month that has days, from January, with all years together.
pub fn by_month(answers: [Answer], share: Share) -> List<Period> {
  var months = List<Period>()
  for month in 1..=12 {
    within = answers.filter(answer => answer.day.date.month == month)
    if not within.is_empty() { months.push(period(within, month, share)) }
  }

  months
}
