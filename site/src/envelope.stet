// The payload and range diagram's lines. Every point on them is a plan, made as the route's own is.
import ./aircraft { Aircraft }
import ./flight { Flight, covers, span_of }
import ./limits { Limit }
import ./plan { most_payload, plan }
import ./promises { can_fly, is_best_payload }

// `limit` is none where the cabin and the hold are full.
pub data Reading { distance: Int, payload: Int, limit: Limit? }

// A part of the line along which one limit binds.
pub data Stretch { limit: Limit?, readings: List<Reading> }

spec fn is_true(reading: Reading, aircraft: Aircraft, flight: Flight) -> Bool {
  is_best_payload(reading.payload, aircraft, Flight { ..flight, distance: reading.distance })
}

// Between two true readings, the truth and a straight line both stay between their payloads, since
// a longer flight never carries more. So such a line is never out by more than 1% of a full load.
spec fn cuts_no_corner(line: [Reading], aircraft: Aircraft) -> Bool {
  every i in 1..line.size {
    (near, far) = (line[i - 1], line[i])
    near.distance + 1 == far.distance
      or (near.distance < far.distance
        and (near.payload - far.payload) * 100 <= most_payload(aircraft))
  }
}

// The line runs from the shortest route to the last kilometre that can be flown.
spec fn has_every_distance(line: [Reading], aircraft: Aircraft, flight: Flight) -> Bool {
  shortest = aircraft.sheet.shortest_route
  beyond = if line.is_empty() { shortest } else { line[line.size - 1].distance + 1 }
  (line.is_empty() or line[0].distance == shortest) and not reaches(aircraft, flight, beyond)
}

spec fn reaches(aircraft: Aircraft, flight: Flight, distance: Int) -> Bool {
  covers(aircraft, Flight { ..flight, distance })
    and can_fly(aircraft, Flight { ..flight, distance }, 0)
}

// The most payload at each distance that the table covers, for as far as the aircraft can fly. The
// flight's own distance plays no part.
pub fn trace(aircraft: Aircraft, flight: Flight) -> List<Stretch> {
  claim every stretch in result {
    not stretch.readings.is_empty() and every reading in stretch.readings {
      reading.limit == stretch.limit and is_true(reading, aircraft, flight)
    }
  }

  claim cuts_no_corner(result.flat_map(stretch => stretch.readings), aircraft)
  claim has_every_distance(result.flat_map(stretch => stretch.readings), aircraft, flight)

  var stretches = List<Stretch>()
  line = readings(aircraft, flight)
  for at, reading in line {
    invariant stretches.flat_map(stretch => stretch.readings) == line[..at]

    if stretches.last() is some(last) and last.limit == reading.limit {
      stretches[stretches.size - 1].readings.push(reading)
    } else {
      stretches.push(Stretch { limit: reading.limit, readings: [reading] })
    }
  }

  stretches
}

// Strides along the table's distances. It takes shorter steps where the payload falls fast, and
// finds each change of limit, and the end of the line, to the kilometre.
fn readings(aircraft: Aircraft, flight: Flight) -> List<Reading> {
  claim every reading in result { is_true(reading, aircraft, flight) }
  claim every i in 1..result.size { result[i - 1].distance < result[i].distance }
  claim cuts_no_corner(result, aircraft) and has_every_distance(result, aircraft, flight)

  (span, largest_fall) = (span_of(aircraft, :distance), most_payload(aircraft) / 100)
  var last = read_at(aircraft, flight, span.low) else return []
  var found: List<Reading> = [last]
  var stride = span.high - span.low
  while last.distance < span.high {
    invariant stride >= 1 or last.distance == span.high
    invariant found.size > 0 and found[0].distance == span.low and found[found.size - 1] == last

    // A reading is only kept if it's the next kilometre's, or the payload has hardly fallen.
    invariant cuts_no_corner(found, aircraft)

    if read_at(aircraft, flight, last.distance + stride) is some(next)
        and (stride == 1
          or (next.limit == last.limit and last.payload - next.payload <= largest_fall)) {
      if (last.payload - next.payload) * 2 <= largest_fall { stride *= 2 }
      found.push(next)
      last = next
    } else if stride > 1 {
      stride /= 2
    } else {
      break
    }
  }

  found
}

fn read_at(aircraft: Aircraft, flight: Flight, distance: Int) -> Reading? {
  claim if result is some(reading) {
    reading.distance == distance and is_true(reading, aircraft, flight)
  }

  moved = Flight { ..flight, distance }
  if not covers(aircraft, moved) { return none }
  :flies(made) = plan(aircraft, moved) else return none
  Reading { distance, payload: made.payload, limit: made.binding.first() }
}
