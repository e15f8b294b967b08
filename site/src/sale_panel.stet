// The share of the days, and the load to sell at that share or the reasons that there's none.
import fields
import icons { Icon }
import markup
import time
import extra/data_table
import ./desk
import ./route { End }
import ./sale { Period }
import ./season { Figures, Obstacle, Outlook, read_share }
import ./season_desk
import ./undo_keys
import ./weather { Pair }
import ./words { kg, number }

pub view SalePanel(outlook: Outlook) {
  <section class="panel selling">
    <header>
      <hgroup>
        <h2>"What to sell"</h2>
        <p>"The fullest load, passengers first, that can go on enough of the days."</p>
      </hgroup>
      <ShareField/>
    </header>
    match outlook {
      :no_days => <p class="muted">
        "The seats and cargo to sell will be here, once there are days."
      </p>
      :blocked(obstacles) => <NoFigures obstacles={obstacles}/>
      :figured(figures) => <Sales periods={[figures.all_days] + figures.months}/>
    }
  </section>
}

view ShareField() {
  <label class="share">
    <span>"Share of days"</span>
    <input
      aria-label="Share of days"
      aria-invalid={read_share(season_desk.season.share) is none}
      inputmode="numeric"
      autocomplete="off"
      value={season_desk.season.share}
      on.input={season_desk.enter_share(value)}
      on.change={season_desk.saved.end_stroke()}
      on.keydown={undo_keys.press(event, season_desk.saved)}
    />
    <span>"%"</span>
  </label>
}

view NoFigures(obstacles: [Obstacle]) {
  <div class="no-figures" role="alert">
    <h3><Icon name={icons.triangle_alert}/>"No figures"</h3>
    <ul>
      for i, obstacle in obstacles key i row_height 44 {
        <li class="obstacle">
          <span class="reason">{reason(obstacle)}</span>
          if obstacle is :other_airports(_) { <Offer pair={Pair.of(desk.route)}/> }
        </li>
      }
    </ul>
  </div>
}

view Offer(pair: Pair) {
  <button class="small" on.click={season_desk.use_for_route()}>"Use them for this route"</button>
  <small>
    "The first column of temperatures would then be for {pair.first.city}, and the second for {pair.second.city}."
  </small>
}

fn reason(obstacle: Obstacle) -> Text {
  match obstacle {
    :other_airports(pair) => "These days are for {pair.first.city} and {pair.second.city}."
    :wrong_share => "The share of days needs a whole number from 50 to 100."
    :in_sheet(fault) => words.fault(fault)
    :in_route(warning) => words.warning(desk.route, warning)
    :in_list(fault) => words.list_fault(fault)
  }
}

data Line { name: Text, days: Int, without_estimate: Int }
Line is fields.Fields

fn name_of(period: Period) -> Text {
  period.month.map(month => "{time.month_names[month - 1]}") else "All days"
}

view Sales(periods: List<Period>) {
  live columns = [
    data_table.column("name", "Month", sortable: false),
    data_table.column("days", "Days", sortable: false),
    data_table.column("without_estimate", "No estimate", sortable: false),
    data_table.column("out", desk.route.direction(:home), cell_class: "wrap", has_data: false),
    data_table.column("back", desk.route.direction(:away), cell_class: "wrap", has_data: false),
  ]
  live rows = periods.map(period => Line {
    name: name_of(period),
    days: period.days,
    without_estimate: period.without_estimate,
  })

  live lines = data_table.table(@rows, line => line.name, @columns)

  <data_table.Table table={@lines} label="The load to sell">
    view cell(line, field) {
      period = periods.first_where(it => name_of(it) == line.name) else return
      match field {
        "name" => <b class="period">{line.name}</b>
        "days" => <span class="day-count">{number(line.days)}</span>
        "without_estimate" => <span class="without-estimate">{number(line.without_estimate)}</span>
        else => <ToSell period={period} start={if field == "out" { :home } else { :away }}/>
      }
    }
  </data_table.Table>
}

view ToSell(period: Period, start: End) {
  <div
    class="sale"
    class.overall={period.month is none}
    data-direction={markup.attribute_text(desk.route.direction(start))}
  >
    if period.sale(start) is some(sale) {
      <p>
        <b class="people">{sale.load.passengers.with_noun("seat", "seats")}</b>
        " and "
        <b class="freight">{kg(sale.load.cargo)}</b>
        " of cargo"
      </p>
      <small>{short_days_sentence(sale.short_days, sale.left_behind)}</small>
    } else {
      <p class="too-few">"Too few days can be flown"</p>
    }
  </div>
}

fn short_days_sentence(days: Int, left_behind: Int) -> Text {
  if days == 0 { return "No short day" }
  "{days.with_noun("short day leaves", "short days leave")} {number(left_behind)} behind"
}
