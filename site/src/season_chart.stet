// Each day's seats in date order, against the seats to sell on all days.
import markup
import time
import ./axis { Axis }
import ./days { Day }
import ./desk
import ./double_press
import ./route { End }
import ./sale { shortfall }
import ./season { Figures }
import ./weather { Answer }
import ./words { number }

table Mark    | label: Str {
  enough      | "Seats that day"
  short       | "Short day"
  grounded    | "Short, and can't be flown"
  no_estimate | "No estimate"
}

data Bar { key position: Int, seats: Int, mark: Mark, tip: Text }

// The bars of one month of one year.
data Run { key name: Text, bars: List<Bar> }

fn bar_for(answer: Answer, position: Int, start: End, sold: Int?) -> Bar {
  date = answer.day.date
  if not answer.has_estimate() {
    return Bar { position, seats: 0, mark: :no_estimate, tip: "{date}: no estimate" }
  }

  load = answer.load(start)
    else return Bar { position, seats: 0, mark: :grounded, tip: "{date}: it can't fly" }
  (seats, tip) = (load.passengers, "{date}: {load.passengers.with_noun("seat", "seats")}")
  if sold is some(passengers) and shortfall(answer, start, passengers) is some(left) {
    return Bar { position, seats, mark: :short, tip: "{tip}, {left} short" }
  }

  Bar { position, seats, mark: :enough, tip }
}

fn runs(answers: [Answer], start: End, sold: Int?) -> List<Run> {
  var bars = Map<time.YearMonth, List<Bar>>()
  for i, answer in answers {
    bars.get_or_insert(answer.day.date.year_month(), []).push(bar_for(answer, i, start, sold))
  }

  bars.map((month, within) => Run {
    name: "{time.month_names[month.month - 1][..3]} {month.year}",
    bars: within,
  })
}

pub view SeasonChart(figures: Figures, on.pick: Day) {
  <section class="panel">
    <header>
      <hgroup>
        <h2>"Seats, day by day"</h2>
        <p>
          "The line is what to sell over all days. Pick a bar to open that day in Route study. A long season scrolls sideways."
        </p>
      </hgroup>
      <p class="row">
        for mark in Mark.all { <span class="key" data-mark={mark}>{mark.label}</span> }
      </p>
    </header>
    for start in End.all {
      <Chart figures={figures} start={start} on.pick={on.pick(figures.answers[value].day)}/>
    }
  </section>
}

view Chart(figures: Figures, start: End, on.pick: Int) {
  live sold = figures.all_days.sale(start)?.load.passengers
  live axis = Axis { most: max(desk.sheet.seats, 1) }
  live direction = desk.route.direction(start)

  <div class="daily" data-direction={markup.attribute_text(@direction)}>
    <h3>
      {@direction}
      if @sold is some(seats) {
        <span class="key line-key">"Sell {seats.with_noun("seat", "seats")}"</span>
      } else {
        <span class="key">"Too few days can be flown"</span>
      }
    </h3>
    <div class="frame">
      <div class="levels">
        for tick in @axis.ticks() {
          <div class="rule" style.bottom="{@axis.percent(tick)}%"><span>{number(tick)}</span></div>
        }
        if @sold is some(seats) {
          <div class="sold" style.bottom="{@axis.percent(seats)}%"></div>
        }
      </div>
      <div class="runs" role="img" aria-label="Each day's seats, {@direction}">
        for run in runs(figures.answers, start, @sold) {
          <div class="run" style.flex-grow={run.bars.size}>
            <div class="days">
              for bar in run.bars {
                <div
                  class="day"
                  role="presentation"
                  data-mark={bar.mark}
                  data-tip={bar.tip}
                  on.click={
                    double_press.absorb(event)
                    on.pick(bar.position)
                  }
                >
                  <i style.height="{@axis.percent(bar.seats)}%"></i>
                </div>
              }
            </div>
            <div class="month"><small>{run.name}</small></div>
          </div>
        }
      </div>
    </div>
  </div>
}
