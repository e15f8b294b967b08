// An aircraft is a sheet that makes sense. Nothing is estimated from any other.
import ./curve { Point }
import ./endurance { Endurance }
import ./sheet { Figure, RunwayRow, Sheet, heaviest }

pub const coldest = -60
pub const hottest = 60
pub const thirstiest = 30_000

// The ways in which a sheet's parts can be at odds.
pub type Rule =
  | weights_in_order
  | burn_in_range
  | burn_in_order
  | burn_covers_weights
  | runway_in_range
  | runway_in_order
  | runway_falls

pub type Fault = out_of_range(Figure) | breaks(Rule)

pub type Aircraft { pub readonly sheet: Sheet, pub readonly endurance: Frozen<Endurance> }
  claim every figure: Figure { is_in_range(@sheet, figure) }
  claim every rule: Rule { keeps(@sheet, rule) }
  claim @endurance.rows == @sheet.burn and @sheet.burn[0].x <= @sheet.empty

pub fn Aircraft.of(sheet: Sheet) -> Aircraft? {
  claim (result is none) == not faults(sheet).is_empty()
  claim (result is not none) == makes_sense(sheet)
  claim if result is some(aircraft) { aircraft.sheet == sheet }

  if not faults(sheet).is_empty() { return none }
  Aircraft { sheet, endurance: Frozen.of(Endurance.of(sheet.burn)) }
}

// The sheets that are accepted, said apart from the checks, so that those can't refuse too much or
// too little.
spec fn makes_sense(sheet: Sheet) -> Bool {
  (burn, runway) = (sheet.burn, sheet.runway)
  (every figure: Figure { figure.least <= sheet.get(figure) <= figure.most })
    and sheet.empty < sheet.max_zero_fuel <= sheet.max_landing <= sheet.max_takeoff
    and burn.size >= 2
    and 0 <= burn[0].x <= sheet.empty
    and sheet.max_takeoff <= burn[burn.size - 1].x <= heaviest
    and 1 <= burn[0].y
    and burn[burn.size - 1].y <= thirstiest
    and (every j, heavy in burn {
      every i in 0..j { burn[i].x < heavy.x and burn[i].y <= heavy.y }
    })
    and runway.size >= 2
    and (every row in runway {
      coldest <= row.temperature <= hottest
        and 0 <= row.at_2000 <= row.at_1000 <= row.sea_level <= heaviest
    })
    and every j, hot in runway {
      every i in 0..j {
        runway[i].temperature < hot.temperature
          and runway[i].sea_level >= hot.sea_level
          and runway[i].at_1000 >= hot.at_1000
          and runway[i].at_2000 >= hot.at_2000
      }
    }
}

pub fn faults(sheet: Sheet) -> List<Fault> {
  claim result.is_empty()
    == ((every figure: Figure { is_in_range(sheet, figure) })
      and (every rule: Rule { keeps(sheet, rule) }))
  claim every fault: Fault {
    result.has(fault) == match fault {
      :out_of_range(figure) => not is_in_range(sheet, figure)
      :breaks(rule) => not keeps(sheet, rule)
    }
  }

  figures = Figure.all.filter(figure => not is_in_range(sheet, figure))
  rules = Rule.all.filter(rule => not keeps(sheet, rule))
  found = figures.map(figure => Fault.out_of_range(figure)) + rules.map(rule => Fault.breaks(rule))
  prove every i, figure in figures { found[i] == :out_of_range(figure) }
  prove every i, rule in rules { found[figures.size + i] == :breaks(rule) }
  prove every figure: Figure { figures.has(figure) == not is_in_range(sheet, figure) }
  prove every rule: Rule { rules.has(rule) == not keeps(sheet, rule) }
  prove every figure in figures { found.has(:out_of_range(figure)) }
  prove every rule in rules { found.has(:breaks(rule)) }
  found
}

pub fn is_in_range(sheet: Sheet, figure: Figure) -> Bool {
  figure.least <= sheet.get(figure) <= figure.most
}

pub fn keeps(sheet: Sheet, rule: Rule) -> Bool {
  (burn, runway) = (sheet.burn, sheet.runway)
  match rule {
    :weights_in_order => sheet.empty < sheet.max_zero_fuel <= sheet.max_landing <= sheet.max_takeoff
    :burn_in_range => burn.all(row => 0 <= row.x <= heaviest and 1 <= row.y <= thirstiest)
    :burn_in_order => curve.is_in_order(burn) and curve.never_falls(burn)
    :burn_covers_weights =>
      burn.any(row => row.x <= sheet.empty) and burn.any(row => row.x >= sheet.max_takeoff)
    :runway_in_range => runway.all(is_plausible)
    :runway_in_order => curve.is_in_order(runway.map(row => Point { x: row.temperature, y: 0 }))
    :runway_falls => falls_with_height(runway) and falls_with_heat(runway)
  }
}

fn is_plausible(row: RunwayRow) -> Bool {
  weights = [row.sea_level, row.at_1000, row.at_2000]
  coldest <= row.temperature <= hottest and weights.all(weight => 0 <= weight <= heaviest)
}

// Thinner air never lifts more, so a table that says it does has a slip in it.
fn falls_with_height(rows: [RunwayRow]) -> Bool {
  rows.all(row => row.sea_level >= row.at_1000 >= row.at_2000)
}

fn falls_with_heat(rows: [RunwayRow]) -> Bool {
  rows.all(cool => rows.all(hot => hot.temperature <= cool.temperature or lifts_no_more(hot, cool)))
}

fn lifts_no_more(row: RunwayRow, other: RunwayRow) -> Bool {
  row.sea_level <= other.sea_level and row.at_1000 <= other.at_1000 and row.at_2000 <= other.at_2000
}
