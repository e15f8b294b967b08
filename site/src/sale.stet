// The load to sell over many days, and who it leaves behind on the worst of them.
import time { Month }
import ./plan { Load }
import ./route { End }
import ./sale_laws {
  are_the_months, days_it_goes, goes, is_a_month, is_fuller, is_load_to_sell, is_sale, is_short,
  it_goes_on_days_as_full, it_goes_on_no_other_day, seats_decide, share_a_table, sums_up,
}
import ./weather { Answer }

// The percentage of the days on which the load has to go.
pub type Share = Int where 50 <= it <= 100

pub data Sale { load: Load, short_days: Int, left_behind: Int }

// There's none if too few days can be flown.
fn load_to_sell(answers: [Answer], start: End, share: Share) -> Load? {
  proved require not answers.is_empty()
  claim if share_a_table(answers) { is_load_to_sell(result, answers, start, share) }

  days_needed = (answers.size * share).ceil_div(100)
  loads = answers.filter_map(answer => answer.load(start))
  prove every load: Load {
    days_it_goes(answers, start, load) <= loads.count(own => not is_fuller(load, own))
  } by {
    it_goes_on_no_other_day(answers, start, load)
  }

  if loads.size < days_needed { return none }
  sold = nth_fullest(loads, days_needed)
  proof it_goes_on_days_as_full(answers, start, sold)
  sold
}

fn nth_fullest(loads: [Load], n: Int) -> Load {
  proved require 1 <= n <= loads.size
  claim loads.has(result) and loads.count(load => not is_fuller(result, load)) >= n
  claim every more: Load {
    not is_fuller(more, result) or loads.count(load => not is_fuller(more, load)) < n
  }

  sorted = loads.sorted_by(load => (load.passengers, load.cargo))
  at = sorted.size - n
  prove every more: Load {
    not is_fuller(more, sorted[at]) or sorted.count(load => not is_fuller(more, load)) < n
  } by {
    // Only those after it can be as full as a fuller load.
    count_join(sorted[..at + 1], sorted[at + 1..], load => not is_fuller(more, load))
  }

  sorted[at]
}

// How many of the passengers are left behind, if it's a short day.
pub fn shortfall(answer: Answer, start: End, passengers: Int) -> Int? {
  claim if passengers >= 0 { (result is not none) == is_short(answer, start, passengers) }
  claim if passengers >= 0 and result is some(left) {
    (left == passengers or goes(answer, start, passengers - left, 0))
      and not goes(answer, start, passengers - left + 1, 0)
  }

  proof seats_decide(answer, start)
  if not answer.has_estimate() { return none }
  taken = answer.load(start) else return passengers
  if taken.passengers < passengers { passengers - taken.passengers } else { none }
}

fn sale(answers: [Answer], start: End, share: Share) -> Sale? {
  proved require not answers.is_empty()
  claim if share_a_table(answers) { is_sale(result, answers, start, share) }

  load = try load_to_sell(answers, start, share)
  Sale {
    load,
    short_days: answers.count(answer => shortfall(answer, start, load.passengers) is not none),
    left_behind: answers.sum(answer => shortfall(answer, start, load.passengers) else 0),
  }
}

// `month` is none for all the days together.
pub data Period { month: Month?, days: Int, without_estimate: Int, out: Sale?, back: Sale? }

pub fn Period.sale(self, start: End) -> Sale? {
  if start == :home { @out } else { @back }
}

pub fn period(answers: [Answer], month: Month?, share: Share) -> Period {
  proved require not answers.is_empty()
  claim result.month == month
  claim if share_a_table(answers) { sums_up(result, answers, share) }

  Period {
    month,
    days: answers.size,
    without_estimate: answers.count(answer => not answer.has_estimate()),
    out: sale(answers, :home, share),
    back: sale(answers, :away, share),
  }
}

// Each calendar month that has days, from January, with all years together.
pub fn by_month(answers: [Answer], share: Share) -> List<Period> {
  claim if share_a_table(answers) { are_the_months(result, answers, share) }

  var months = List<Period>()
  for month in 1..=12 {
    invariant if share_a_table(answers) {
      every found in months { is_a_month(found, answers, share) }
    }

    invariant every answer in answers {
      answer.day.date.month >= month or any found in months { found.month == answer.day.date.month }
    }

    within = answers.filter(answer => answer.day.date.month == month)
    if not within.is_empty() { months.push(period(within, month, share)) }
  }

  months
}
