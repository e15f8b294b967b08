// The sheet's rows, in the form that a grid shows and edits.
import fields
import ./curve { Entry, Point }
import ./numbers { whole_number }
import ./sheet { Figure, RunwayRow, Sheet }
import ./words

// A number that can be typed or pasted just as it's shown, with its commas.
pub data Cell { number: Entry }

Cell is Shown {
  fn text(self) -> Text { words.number(@number) }
}

pub Cell is FromText {
  misfit = "must be a whole number, of at most a million"
  fn read(text: Str) -> Cell? { Cell { number: try Entry.of(try whole_number(text)) } }
}

fn cell(number: Entry) -> Cell { Cell { number } }

pub data FigureLine { figure: Figure, value: Cell }

pub data RunwayLine {
  position: Size,
  temperature: Cell,
  sea_level: Cell,
  at_1000: Cell,
  at_2000: Cell,
}

pub data BurnLine { position: Size, weight: Cell, burn: Cell }

pub FigureLine is fields.Fields
pub RunwayLine is fields.Fields
pub BurnLine is fields.Fields

// A line of the runway table or the burn table, whose rows can be copied and removed.
pub trait RowLine {
  type Row: Equal + Copy + Owned

  // The row's place in its table, when the line was made.
  index(self) -> Size uses nothing
  row(self) -> Self.Row uses nothing

  // What the row's buttons call it.
  name(self) -> Text uses nothing

  // These read and replace the sheet's table of such rows.
  rows_of(sheet: Sheet) -> List<Self.Row> uses nothing
  set_rows(edit sheet: Sheet, take rows: List<Self.Row>) uses nothing
}

pub fn figure_lines(sheet: Sheet) -> List<FigureLine> {
  Figure.all.map(figure => FigureLine { figure, value: cell(sheet.get(figure)) })
}

pub fn runway_lines(rows: [RunwayRow]) -> List<RunwayLine> {
  List.filled_by(rows.size, position => RunwayLine {
    position,
    temperature: cell(rows[position].temperature),
    sea_level: cell(rows[position].sea_level),
    at_1000: cell(rows[position].at_1000),
    at_2000: cell(rows[position].at_2000),
  })
}

pub RunwayLine is RowLine {
  fn index(self) -> Size { @position }

  fn row(self) -> RunwayRow {
    RunwayRow {
      temperature: @temperature.number,
      sea_level: @sea_level.number,
      at_1000: @at_1000.number,
      at_2000: @at_2000.number,
    }
  }

  fn name(self) -> Text { "{@temperature} °C" }
  fn rows_of(sheet: Sheet) -> List<RunwayRow> { sheet.runway }
  fn set_rows(edit sheet: Sheet, take rows: List<RunwayRow>) { sheet.runway = rows }
}

pub fn burn_lines(rows: [Point]) -> List<BurnLine> {
  List.filled_by(rows.size, position => BurnLine {
    position,
    weight: cell(rows[position].x),
    burn: cell(rows[position].y),
  })
}

pub BurnLine is RowLine {
  fn index(self) -> Size { @position }
  fn row(self) -> Point { Point { x: @weight.number, y: @burn.number } }
  fn name(self) -> Text { "{@weight} kg" }
  fn rows_of(sheet: Sheet) -> List<Point> { sheet.burn }
  fn set_rows(edit sheet: Sheet, take rows: List<Point>) { sheet.burn = rows }
}
