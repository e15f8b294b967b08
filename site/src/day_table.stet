// Each day's weather, and its load each way.
import browser
import fields
import icons { Icon }
import markup
import extra/data_table
import ./days { Day }
import ./desk
import ./double_press
import ./limits { Limit }
import ./route { End }
import ./season { Figures }
import ./season_csv
import ./verdict
import ./weather { Answer }
import ./words { celsius, kg, number }

// The table sorts by these fields. The temperatures are in hundredths of a degree, and `out` and
// `back` are the seats.
data Line { position: Int, date: Text, first: F64, second: F64, wind: Int, out: Int?, back: Int? }
Line is fields.Fields

// This outlasts a visit to Route study, so she comes back to the page that she left.
var query = data_table.Query {}

pub view DayTable(figures: Figures, on.pick: Day) {
  live airports = figures.airports
  live columns = [
    data_table.column("date", "Date"),
    data_table.column("first", @airports.first.city),
    data_table.column("second", @airports.second.city),
    data_table.column("wind", "Tailwind {@airports.first.code} → {@airports.second.code}"),
    data_table.column("out", desk.route.direction(:home), cell_class: "wrap"),
    data_table.column("back", desk.route.direction(:away), cell_class: "wrap"),
  ]
  live rows = List.filled_by(figures.answers.size, i => line_for(figures.answers[i], i))
  live lines = data_table.table(
    @rows,
    line => line.date,
    @columns,
    @query,
    default_sort: "date",
    on.query: @query = value,
  )

  <section class="panel each-day">
    <header>
      <hgroup>
        <h2>"Each day"</h2>
        <p>"Pick a date to open Route study in that day's weather."</p>
      </hgroup>
      <button on.click={download(figures)}><Icon name={icons.download}/>"Download"</button>
    </header>
    <data_table.Table table={@lines} label="Each day's loads">
      view cell(line, field) {
        answer = figures.answers.get(line.position) else return
        match field {
          "date" => <button
            class="link"
            on.click={
              double_press.absorb(event)
              on.pick(answer.day)
            }
          >
            {line.date}
          </button>
          "first" => "{celsius(answer.day.first)}"
          "second" => "{celsius(answer.day.second)}"
          "wind" => "{number(line.wind)} km/h"
          else => <DayLoad answer={answer} start={if field == "out" { :home } else { :away }}/>
        }
      }
    </data_table.Table>
    <data_table.Footer table={@lines}/>
  </section>
}

fn download(figures: Figures) {
  text = season_csv.text(figures, desk.route)
  Files.download(File([text], season_csv.file_name(desk.route), type: "text/csv"))
}

fn line_for(answer: Answer, position: Int) -> Line {
  day = answer.day
  Line {
    position,
    date: "{day.date}",
    first: F64(day.first.hundredths),
    second: F64(day.second.hundredths),
    wind: day.wind,
    out: answer.load(:home)?.passengers,
    back: answer.load(:away)?.passengers,
  }
}

view DayLoad(answer: Answer, start: End) {
  <div class="load" data-direction={markup.attribute_text(desk.route.direction(start))}>
    match answer.leg(start)?.outcome {
      some(:flies(made)) => {
        <p><b>{made.load.passengers.with_noun("seat", "seats")}</b>", {kg(made.load.cargo)}"</p>
        <Binding limits={made.binding}/>
      }
      some(:grounded(broken)) => {
        <p class="stuck">"It can't fly this, even empty"</p>
        <Binding limits={broken}/>
      }
      none => {
        <p class="stuck">"No estimate"</p>
        // The warnings are the same both ways, so they're given once.
        if start == :home {
          for i, reason in words.reasons(desk.route, answer.findings) key i {
            <small class="why">{reason}</small>
          }
        }
      }
    }
  </div>
}

view Binding(limits: [Limit]) {
  <small data-limit={limits.first()}>{verdict.headline(limits)}</small>
}
