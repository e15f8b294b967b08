// The days and their loads, as a file for a spreadsheet.
import csv
import ./route { End, Route }
import ./season { Figures }
import ./verdict
import ./weather { Answer }
import ./words

pub fn file_name(route: Route) -> Text {
  "season-{route.home.airport.code}-{route.away.airport.code}.csv"
}

pub fn text(figures: Figures, route: Route) -> Text {
  (first, second) = (figures.airports.first, figures.airports.second)

  // No cell is typed text, so none can be a formula. `for_people` would quote the numbers.
  var file = csv.Writer.for_programs(',')
  for heading in ["Date", "{first.city} (°C)", "{second.city} (°C)"] { file.write_cell(heading) }
  file.write_cell("Tailwind {first.code} → {second.code} (km/h)")
  for start in End.all {
    for what in ["seats", "cargo (kg)", "limit"] {
      file.write_cell("{route.direction(start)} {what}")
    }
  }

  file.write_cell("Warning")
  for answer in figures.answers { file.write_row(row(answer, route)) }

  // Without this mark, Excel misreads the arrows and the degree signs.
  "\u{feff}{file.take_text()}"
}

fn row(answer: Answer, route: Route) -> List<Text> {
  day = answer.day
  var cells: List<Text> = ["{day.date}", day.first.plain(), day.second.plain(), "{day.wind}"]
  var warnings = words.reasons(route, answer.findings)
  for start in End.all {
    match answer.leg(start)?.outcome {
      some(:flies(made)) =>
        cells.extend(["{made.load.passengers}", "{made.load.cargo}", verdict.names(made.binding)])
      some(:grounded(broken)) => {
        cells.extend(["", "", verdict.names(broken)])
        warnings.push("{route.direction(start)} can't be flown, even empty.")
      }
      none => cells.extend(["", "", ""])
    }
  }

  cells + [warnings.join(" ")]
}
