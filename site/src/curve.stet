// Reads between the rows of a table, along straight lines. Nothing here reads beyond a table's
// ends.

// No aircraft's table has a larger number, and with this limit no reading can overflow.
pub type Entry = Int where -1_000_000 <= it <= 1_000_000, "must be at most a million"

pub data Point { x: Entry, y: Entry }

// Whether there's a line to read from, with each x larger than those before it.
pub fn is_in_order(points: [Point]) -> Bool {
  claim result
    == (points.size >= 2 and every later in 0..points.size {
      every earlier in 0..later { points[earlier].x < points[later].x }
    })

  for later in 0..points.size {
    for earlier in 0..later {
      if points[earlier].x >= points[later].x { return false }
    }
  }

  points.size >= 2
}

pub fn never_falls(points: [Point]) -> Bool {
  claim result == every later in 0..points.size {
    every earlier in 0..later { points[earlier].y <= points[later].y }
  }

  for later in 0..points.size {
    for earlier in 0..later {
      if points[earlier].y > points[later].y { return false }
    }
  }

  true
}

pub type Rounding = down | up

// Whether `y` is the height at `x` of the line from `left` to `right`, rounded as asked.
pub spec fn is_on_line(left: Point, right: Point, x: Int, rounding: Rounding, y: Int) -> Bool {
  (blend, run) = (left.y * (right.x - x) + right.y * (x - left.x), right.x - left.x)
  match rounding {
    :down => y * run <= blend < (y + 1) * run
    :up => (y - 1) * run < blend <= y * run
  }
}

// The height of the line from `left` to `right` at `x`.
fn between(left: Point, right: Point, x: Int, rounding: Rounding) -> Entry {
  proved require left.x < right.x and left.x <= x <= right.x
  claim is_on_line(left, right, x, rounding, result)
  claim min(left.y, right.y) <= result <= max(left.y, right.y)
  claim if x == left.x { result == left.y }
  claim if x == right.x { result == right.y }

  (rise, run) = ((right.y - left.y) * (x - left.x), right.x - left.x)
  match rounding {
    :down => left.y + rise.floor_div(run)
    :up => left.y + rise.ceil_div(run)
  }
}

// The position of the row that begins the stretch that `x` is in.
fn row_before(points: [Point], x: Int) -> Size {
  proved require points.size >= 2 and points[0].x <= x <= points[points.size - 1].x
  claim result + 1 < points.size and points[result].x <= x <= points[result + 1].x
  claim result == 0 or points[result].x < x

  var row: Size = 0
  while points[row + 1].x < x { row += 1 }
  row
}

pub fn read(points: [Point], x: Int, rounding: Rounding) -> Entry {
  proved require is_in_order(points) and points[0].x <= x <= points[points.size - 1].x
  claim every point in points {
    if point.x == x { result == point.y }
  }

  claim every i in 1..points.size {
    if points[i - 1].x <= x <= points[i].x {
      is_on_line(points[i - 1], points[i], x, rounding, result)
    }
  }

  claim never panics
  claim terminates

  row = row_before(points, x)
  between(points[row], points[row + 1], x, rounding)
}

// How far a rising line can be followed from `x`, within its stretch, before it reads any higher
// when it's rounded up.
pub fn level_until(points: [Point], x: Int) -> Int {
  proved require is_in_order(points)
    and never_falls(points)
    and points[0].x <= x <= points[points.size - 1].x
  claim x <= result <= points[points.size - 1].x
  claim read(points, result, :up) == read(points, x, :up)

  row = row_before(points, x)
  (left, right) = (points[row], points[row + 1])
  if left.y == right.y { return right.x }
  left.x + (between(left, right, x, :up) - left.y) * (right.x - left.x) / (right.y - left.y)
}

pub proof fn reading_never_falls(points: [Point], low: Int, high: Int, rounding: Rounding) {
  require is_in_order(points) and never_falls(points)
  require points[0].x <= low <= high <= points[points.size - 1].x
  claim points[0].y
    <= read(points, low, rounding)
    <= read(points, high, rounding)
    <= points[points.size - 1].y
}
