// The aircraft from above, with a square for each seat, and its fuel in the wings.
import ./plan { Plan }
import ./study { Leg }

const width = 460
const middle = 62.0
const cabin_front = 408.0
const cabin_length = 322.0
const cabin_width = 46.0
const aisle = 4.0

const fuselage =
  "M96 35H404C432 35 452 52 457 62C452 72 432 89 404 89H96C64 89 30 72 6 65V59C30 52 64 35 96 35Z"

data Seat { x: F64, y: F64, length: F64, breadth: F64 }

// Seats are numbered from the front, so those that stay empty are at the back.
fn seat_at(index: Int, seats: Int) -> Seat {
  abreast = if seats <= 100 { 4 } else if seats <= 260 { 6 } else { 10 }
  pitch = cabin_length / F64(max(seats.ceil_div(abreast), 15))
  spacing = (cabin_width - aisle) / F64(abreast)
  (row, place) = (index / abreast, index % abreast)
  past_aisle = if place >= abreast / 2 { aisle } else { 0.0 }
  Seat {
    x: cabin_front - F64(row + 1) * pitch,
    y: middle - cabin_width / 2.0 + (F64(place) + 0.12) * spacing + past_aisle,
    length: pitch * 0.76,
    breadth: spacing * 0.76,
  }
}

// The outline of a wing, from its root to `share` of the way to its tip.
fn wing(share: F64) -> Text {
  edge = 35.0 - 33.0 * share
  "M296 35L{296.0 - 76.0 * share} {edge}H{206.0 - 14.0 * share}L206 35Z"
}

pub view SeatMap(leg: Leg, made: Plan) {
  (sheet, taken) = (leg.aircraft.sheet, made.load.passengers)
  fuel_share = F64(made.fuel.total()) / F64(sheet.tanks)

  <figure>
    <svg
      viewBox="0 0 {width} 124"
      role="img"
      aria-label="A seat map with {taken} of {sheet.seats} seats taken"
    >
      <g class="aircraft" class.homeward={leg.start == :away}>
        <Side fuel_share={fuel_share}/>
        <g transform="translate(0 124) scale(1 -1)"><Side fuel_share={fuel_share}/></g>
        <path class="skin" d={fuselage}/>
        <path class="windshield" d="M431 49Q444 62 431 75L426 72Q434 62 426 52Z"/>
        for index in 0..sheet.seats {
          seat = seat_at(index, sheet.seats)
          <rect
            class="seat"
            class.taken={index < taken}
            x={seat.x}
            y={seat.y}
            width={seat.length}
            height={seat.breadth}
            rx="1.4"
          />
        }
      </g>
    </svg>
    <figcaption>
      <span class="key people">"{taken} taken"</span>
      <span class="key unsold">"{sheet.seats - taken} left empty"</span>
      <span class="key fuel">"tanks {(100.0 * fuel_share).to_fixed(0)}% full"</span>
    </figcaption>
  </figure>
}

view Side(fuel_share: F64) {
  <rect class="skin" x="252" y="14" width="44" height="13" rx="5"/>
  <path class="skin" d="M68 48L30 17H12L26 60Z"/>
  <path class="skin" d={wing(1.0)}/>
  <path class="tank" d={wing(fuel_share)}/>
}
