// What it means to read the aircraft's table, in terms of its rows alone. flight.stet and burn.stet
// are proved to read it this way. None of this runs.
import ./curve { Point }
import ./sheet { RunwayRow, Sheet }

// Whether `burn` is on the straight line between two rows at this weight, rounded up. Each row
// counts for more the nearer it is, and both sides are multiplied by the gap between them.
pub spec fn is_burn_between(light: Point, heavy: Point, weight: Int, burn: Int) -> Bool {
  gap = heavy.x - light.x
  (burn - 1) * gap < light.y * (heavy.x - weight) + heavy.y * (weight - light.x) <= burn * gap
}

// What one row of the runway table allows at this elevation, rounded down.
pub spec fn row_allows(row: RunwayRow, elevation: Int) -> Int {
  grams = if elevation <= 1000 {
    row.sea_level * (1000 - elevation) + row.at_1000 * elevation
  } else {
    row.at_1000 * (2000 - elevation) + row.at_2000 * (elevation - 1000)
  }

  grams.floor_div(1000)
}

// Whether `limit` is on the straight line between what two rows allow, rounded down.
pub spec fn is_limit_between(
  cool: RunwayRow,
  hot: RunwayRow,
  temperature: Int,
  elevation: Int,
  limit: Int,
) -> Bool {
  gap = hot.temperature - cool.temperature
  blend = row_allows(cool, elevation) * (hot.temperature - temperature)
    + row_allows(hot, elevation) * (temperature - cool.temperature)
  limit * gap <= blend < (limit + 1) * gap
}

pub spec fn has_temperature(sheet: Sheet, temperature: Int) -> Bool {
  (any row in sheet.runway { row.temperature <= temperature })
    and (any row in sheet.runway { row.temperature >= temperature })
}
