// What the load to sell promises, in terms of each day's limits. sale.stet is proved to keep these.
import ./fuel { times }
import ./fuel_laws { lighter_fits_too }
import ./limits { allowed_weights }
import ./plan { Load }
import ./promises { can_fly }
import ./route { End }
import ./sale { Period, Sale, shortfall }
import ./sheet { Sheet }
import ./study { Leg }
import ./weather { Answer }

// Whether a load fits the cabin and the hold, and keeps every limit with its fuel on board.
spec fn takes(leg: Leg, passengers: Int, cargo: Int) -> Bool {
  sheet = leg.aircraft.sheet
  0 <= passengers <= sheet.seats
    and 0 <= cargo <= sheet.hold
    and can_fly(leg.aircraft, leg.flight, passengers * (sheet.person + sheet.bags) + cargo)
}

// No load goes on a day that has no estimate.
pub spec fn goes(answer: Answer, start: End, passengers: Int, cargo: Int) -> Bool {
  answer.findings is :estimated(out, back)
    and takes(if start == :home { out } else { back }, passengers, cargo)
}

pub spec fn days_it_goes(answers: [Answer], start: End, load: Load) -> Int {
  answers.count(answer => goes(answer, start, load.passengers, load.cargo))
}

spec fn goes_often(answers: [Answer], start: End, share: Int, load: Load) -> Bool {
  days_it_goes(answers, start, load) * 100 >= share * answers.size
}

// Passengers come first.
pub spec fn is_fuller(load: Load, other: Load) -> Bool {
  load.passengers > other.passengers
    or (load.passengers == other.passengers and load.cargo > other.cargo)
}

// It can go on the share of the days, and no fuller load can. There's none only if no load can.
pub spec fn is_load_to_sell(sold: Load?, answers: [Answer], start: End, share: Int) -> Bool {
  match sold {
    some(load) => goes_often(answers, start, share, load) and every other: Load {
      not (is_fuller(other, load) and goes_often(answers, start, share, other))
    }
    none => every load: Load { not goes_often(answers, start, share, load) }
  }
}

// It has an estimate, but can't take the passengers even with no cargo.
pub spec fn is_short(answer: Answer, start: End, passengers: Int) -> Bool {
  answer.findings is :estimated(_, _) and not goes(answer, start, passengers, 0)
}

// `shortfall` has its own claims.
pub spec fn is_sale(sold: Sale?, answers: [Answer], start: End, share: Int) -> Bool {
  is_load_to_sell(sold?.load, answers, start, share)
    and if sold is some(sale) {
      sale.short_days == answers.count(it => is_short(it, start, sale.load.passengers))
        and sale.left_behind == answers.sum(it => shortfall(it, start, sale.load.passengers) else 0)
    }
}

pub spec fn sums_up(period: Period, answers: [Answer], share: Int) -> Bool {
  period.days == answers.size > 0
    and period.without_estimate == answers.count(it => it.findings is not :estimated(_, _))
    and is_sale(period.out, answers, :home, share)
    and is_sale(period.back, answers, :away, share)
}

pub spec fn is_a_month(period: Period, answers: [Answer], share: Int) -> Bool {
  period.month is some(month)
    and sums_up(period, answers.filter(it => it.day.date.month == month), share)
}

// Each month is right for its own days, and every day's month is there.
pub spec fn are_the_months(months: [Period], answers: [Answer], share: Int) -> Bool {
  (every period in months { is_a_month(period, answers, share) }) and every answer in answers {
    any period in months { period.month == answer.day.date.month }
  }
}

pub spec fn uses(answer: Answer, sheet: Sheet) -> Bool {
  if answer.findings is :estimated(out, back) {
    out.aircraft.sheet == sheet and back.aircraft.sheet == sheet
  }
}

pub spec fn share_a_table(answers: [Answer]) -> Bool {
  any sheet: Sheet {
    every answer in answers { uses(answer, sheet) }
  }
}

spec fn days_as_full(answers: [Answer], start: End, load: Load) -> Int {
  answers.filter_map(answer => answer.load(start)).count(own => not is_fuller(load, own))
}

spec fn is_as_full(answer: Answer, start: End, load: Load) -> Bool {
  answer.load(start) is some(own) and not is_fuller(load, own)
}

proof fn loads_count_days(answers: [Answer], start: End, load: Load) {
  claim days_as_full(answers, start, load) == answers.count(it => is_as_full(it, start, load))
}

pub proof fn it_goes_on_no_other_day(answers: [Answer], start: End, load: Load) {
  claim days_it_goes(answers, start, load) <= days_as_full(answers, start, load)

  loads_count_days(answers, start, load)
  prove every answer in answers {
    if goes(answer, start, load.passengers, load.cargo) { is_as_full(answer, start, load) }
  } by {
    if answer.leg(start) is some(leg) { nothing_fuller_goes(leg, load.passengers, load.cargo) }
  }
}

pub proof fn it_goes_on_days_as_full(answers: [Answer], start: End, load: Load) {
  require any answer in answers { answer.load(start) == load }
  claim if share_a_table(answers) {
    days_it_goes(answers, start, load) >= days_as_full(answers, start, load)
  }

  loads_count_days(answers, start, load)
  if share_a_table(answers) and answers.first_where(it => it.load(start) == load) is some(worse) {
    prove every better in answers {
      if is_as_full(better, start, load) { goes(better, start, load.passengers, load.cargo) }
    } by {
      if worse.leg(start) is some(less) and better.leg(start) is some(more) {
        a_lesser_load_goes(less, more)
      }
    }
  }
}

// With no cargo, a day takes any number of passengers up to its own load's, and no more.
pub proof fn seats_decide(answer: Answer, start: End) {
  claim every passengers: Int {
    goes(answer, start, passengers, 0)
      == (answer.load(start) is some(own) and 0 <= passengers <= own.passengers)
  } by {
    if answer.leg(start) is some(leg) {
      nothing_fuller_goes(leg, passengers, 0)
      if leg.outcome is :flies(made) and passengers <= made.load.passengers {
        each_weighs = leg.aircraft.sheet.person + leg.aircraft.sheet.bags
        prove each_weighs > 0 and passengers * each_weighs <= made.load.passengers * each_weighs
        lighter_flies(leg, passengers * each_weighs, made.payload)
      }
    }
  }
}

// Nothing that's fuller than a day's own load can go on that day.
proof fn nothing_fuller_goes(leg: Leg, passengers: Int, cargo: Int) {
  claim if takes(leg, passengers, cargo) {
    leg.outcome is :flies(made) and (passengers, cargo) <= (made.load.passengers, made.load.cargo)
  }

  each_weighs = leg.aircraft.sheet.person + leg.aircraft.sheet.bags
  weight = passengers * each_weighs + cargo
  if leg.outcome is :flies(made) {
    lighter_flies(leg, (made.load.passengers + 1) * each_weighs, weight)
  }
}

// One day's load can go on any day whose own is as full. If it has fewer passengers, its cargo
// weighs less than one more of them would.
proof fn a_lesser_load_goes(worse: Leg, better: Leg) {
  require worse.aircraft.sheet == better.aircraft.sheet
  claim if worse.outcome is :flies(less) and better.outcome is :flies(more) {
    is_fuller(less.load, more.load) or takes(better, less.load.passengers, less.load.cargo)
  }

  if worse.outcome is :flies(less) and better.outcome is :flies(more) {
    each_weighs = worse.aircraft.sheet.person + worse.aircraft.sheet.bags
    lighter_flies(worse, (less.load.passengers + 1) * each_weighs, less.payload)
    lighter_flies(better, less.payload, more.payload)
  }
}

proof fn lighter_flies(leg: Leg, less: Int, more: Int) {
  spec (aircraft, flight) = (leg.aircraft, leg.flight)
  claim if 0 <= less <= more and can_fly(aircraft, flight, more) { can_fly(aircraft, flight, less) }

  lighter_fits_too(aircraft, times(aircraft, flight), allowed_weights(aircraft, flight), less, more)
}
