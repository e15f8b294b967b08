// The payload and range diagram. Its lines are an SVG that stretches to fit, and its words are laid
// over that as HTML, so that they stay legible on a phone.
import ./axis { Axis }
import ./envelope { Stretch }
import ./flight { Flight }
import ./plan { most_payload, passenger_weight }
import ./plot { Plot, Scale }
import ./route { End }
import ./study { Leg }
import ./words { kg, number }

var featured = End.home

pub view Diagram(out: Leg, back: Leg) {
  <section class="panel">
    <header>
      <hgroup>
        <h2>"Payload and range"</h2>
        <p>"The most it can carry at each distance. Drag across it to try another."</p>
      </hgroup>
      <div class="segmented" role="group" aria-label="Direction to draw">
        for leg in [out, back] key leg.start {
          <button aria-pressed={@featured == leg.start} on.click={@featured = leg.start}>
            {leg.name()}
          </button>
        }
      </div>
    </header>
    <Chart
      leg={if @featured == :home { out } else { back }}
      other={if @featured == :home { back } else { out }}
    />
  </section>
}

view Chart(leg: Leg, other: Leg) {
  live aircraft = leg.aircraft
  live scale = Scale {
    across: Axis { most: @aircraft.sheet.longest_route },
    up: Axis { most: max(most_payload(@aircraft) * 116 / 100, 100) },
  }

  // With the distance left out, the lines aren't traced again while it's being dragged.
  live weather = Flight { ..leg.flight, distance: 0 }
  live other_weather = Flight { ..other.flight, distance: 0 }
  live ideal_weather = Flight { ..@weather, tailwind: 0, runway: none }
  live stretches = envelope.trace(@aircraft, @weather)
  live other_line = @scale.line(envelope.trace(@aircraft, @other_weather))
  live ideal_line = @scale.line(envelope.trace(@aircraft, @ideal_weather))

  <Plot leg={leg} scale={@scale}>
    <svg
      viewBox="0 0 100 100"
      preserveAspectRatio="none"
      role="img"
      aria-label="Payload against distance for {leg.name()}"
    >
      <polyline class="ideal" points={@ideal_line}/>
      <polyline class="other" points={@other_line}/>
      for i, stretch in @stretches key i { <Band stretch={stretch} scale={@scale}/> }
    </svg>
    for i, stretch in @stretches key i {
      <BandLabel stretch={stretch} scale={@scale} distance={leg.flight.distance}/>
    }
    <FullCabin leg={leg} scale={@scale}/>
    <div class="route" style.left="{@scale.x(leg.flight.distance)}%">
      <b>"{number(leg.flight.distance)} km"</b>
    </div>
    <Marker leg={other} scale={@scale} is_featured={false}/>
    <Marker leg={leg} scale={@scale} is_featured={true}/>
  </Plot>
  <div class="legend">
    for i, stretch in @stretches key i {
      if @stretches[..i].any(earlier => earlier.limit == stretch.limit) { continue }
      <span class="key band-key" data-limit={stretch.limit}>{stretch_name(stretch)}</span>
    }
    <span class="key line-key other-key">{other.name()}</span>
    <span class="key line-key ideal-key">"Still air and an ideal runway"</span>
  </div>
}

fn stretch_name(stretch: Stretch) -> Str { stretch.limit?.label else "Cabin and hold full" }

fn edges(stretch: Stretch, scale: Scale) -> (F64, F64) {
  readings = stretch.readings
  (scale.x(readings[0].distance), scale.x(readings[readings.size - 1].distance))
}

view Band(stretch: Stretch, scale: Scale) {
  (left, right) = edges(stretch, scale)
  top = scale.points(stretch.readings)

  <g class="band" data-limit={stretch.limit}>
    <polygon points="{left},100 {top} {right},100"/>
    <polyline points={top}/>
  </g>
}

// If the route's upright line is in a band, the band's name keeps to the wider side of it.
fn room_for_label(stretch: Stretch, scale: Scale, distance: Int) -> (F64, F64) {
  (left, right) = edges(stretch, scale)
  line = scale.x(distance)
  if not (left < line < right) { return (left, right) }
  if line - left >= right - line { (left, line) } else { (line, right) }
}

view BandLabel(stretch: Stretch, scale: Scale, distance: Int) {
  (left, right) = room_for_label(stretch, scale, distance)

  <div
    class="band-label"
    aria-hidden="true"
    data-limit={stretch.limit}
    style.left="{left}%"
    style.width="{right - left}%"
  >
    <span>{stretch_name(stretch)}</span>
  </div>
}

// Above this level, every seat is taken and the rest is cargo.
view FullCabin(leg: Leg, scale: Scale) {
  sheet = leg.aircraft.sheet
  weight = sheet.seats * passenger_weight(sheet)

  if weight > scale.up.most { return }

  <div class="full-cabin" style.top="{scale.y(weight)}%">
    <span>"All {sheet.seats} seats"</span>
  </div>
}

view Marker(leg: Leg, scale: Scale, is_featured: Bool) {
  :flies(made) = leg.outcome else return
  x = scale.x(leg.flight.distance)

  <div
    class="marker"
    class.featured={is_featured}
    class.near-axis={x < 35.0}
    class.low={scale.y(made.payload) > 75.0 and x < 80.0}
    data-limit={made.binding.first()}
    style.left="{x}%"
    style.top="{scale.y(made.payload)}%"
  >
    if is_featured {
      <p><b>{leg.name()}</b><span>{kg(made.payload)}</span></p>
    }
  </div>
}
