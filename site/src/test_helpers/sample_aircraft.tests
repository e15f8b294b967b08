// Aircraft and flights that several files of tests use.
import ../aircraft { Aircraft }
import ../curve { Point }
import ../flight { Flight, Runway }
import ../sheet { Sheet, sarus }

pub fn sarus_with(change: fn(edit Sheet)) -> Aircraft {
  var changed = copy sarus
  change(edit changed)
  Aircraft.of(changed) else panic("the changed sheet has a fault")
}

pub fn plain_sarus() -> Aircraft {
  sarus_with(_ => {})
}

// The step from one row of a burn table to the next, which may be level or a cliff.
pub data Bend { heavier: Int, thirstier: Int }
  where 1 <= heavier <= 12_000 and 0 <= thirstier <= 4000

pub data Bends { first_burn: Int, steps: List<Bend> }
  where 1 <= first_burn <= 4000 and steps.size <= 6

// A burn table that the Sarus can use.
pub fn bent_rows(bends: Bends) -> List<Point> {
  var last = Point { x: 41_000, y: bends.first_burn }
  var rows: List<Point> = [last]
  for step in bends.steps {
    last = Point { x: last.x + step.heavier, y: last.y + step.thirstier }
    rows.push(last)
  }

  rows.push(Point { x: max(last.x + 1, 72_000), y: last.y + 500 })
  rows
}

pub const hot_delhi = Flight {
  distance: 2240,
  tailwind: 0,
  diversion: 200,
  runway: Runway { temperature: 44, elevation: 237 },
}
