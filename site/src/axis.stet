// A chart's axis, which runs from zero to `most`.

pub data Axis { most: Int }

// How far along the axis a value lies, in percent.
pub fn Axis.percent(self, value: Int) -> F64 { 100.0 * F64(value) / F64(@most) }

// Round numbers to mark, of which there are at most seven.
pub fn Axis.ticks(self) -> List<Int> {
  var power = 1
  while 5 * power * 6 < @most { power *= 10 }
  step = [power, 2 * power].first_where(step => step * 6 >= @most) else (5 * power)
  List.filled_by(@most / step + 1, i => i * step)
}

expect Axis { most: 6000 }.ticks() == [0, 1000, 2000, 3000, 4000, 5000, 6000]
expect Axis { most: 23_000 }.ticks() == [0, 5000, 10_000, 15_000, 20_000]
expect Axis { most: 1 }.ticks() == [0, 1]
