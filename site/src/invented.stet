// A made-up summer for someone who has no weather to hand.
import random
import time
import ./weather { Pair }

const first_day = time.Date { year: 2026, month: 4, day: 1 }
const last_day = time.Date { year: 2026, month: 6, day: 30 }
const hottest_day = time.Date { year: 2026, month: 5, day: 22 }

// April to June, as a list of days. It's the same each time for the same airports.
pub fn summer(airports: Pair) -> Text {
  var rng = random.new(2026), lines = List<Text>()
  for date in first_day.through(last_day) {
    cooler = time.days_between(hottest_day, date).abs() / 7
    first = airports.first.summer - cooler + rng.below(7) - 3
    second = airports.second.summer - cooler / 2 + rng.below(5) - 2
    lines.push("{date}  {first}  {second}  {5 * rng.below(21) - 80}")
  }

  lines.join("\n")
}
