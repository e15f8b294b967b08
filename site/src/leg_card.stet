// The answer for one direction: the seats, the cargo and the limit that binds.
import icons { Icon }
import ./limits { Limit }
import ./plan { Plan }
import ./seat_map { SeatMap }
import ./study { Leg }
import ./verdict
import ./words { number }

pub view LegCard(leg: Leg) {
  <article class="panel leg" data-leg={leg.start}>
    <header>
      <h2>{leg.name()}</h2>
      <p class="conditions">"{heat(leg)}, {words.wind(leg.flight.tailwind)}"</p>
    </header>
    match leg.outcome {
      :flies(made) => <Flies leg={leg} made={made}/>
      :grounded(broken) => <Grounded broken={broken}/>
    }
  </article>
}

fn heat(leg: Leg) -> Text {
  planned = "{number(leg.runway.temperature)} °C"
  if leg.temperature.is_whole() { return "{planned} at {leg.from.city}" }
  "{words.celsius(leg.temperature)} at {leg.from.city}, planned as {planned}"
}

view Flies(leg: Leg, made: Plan) {
  <div class="figures">
    <p class="seats">
      <b>{made.load.passengers}</b>" of {leg.aircraft.sheet.seats.with_noun("seat", "seats")}"
    </p>
    <p class="cargo"><b>{number(made.load.cargo)}</b>" kg of cargo"</p>
  </div>
  <SeatMap leg={leg} made={made}/>
  <div class="verdict" data-limit={made.binding.first()}>
    <h3>{verdict.headline(made.binding)}</h3>
    <p>{verdict.reason(leg, made)}</p>
  </div>
}

view Grounded(broken: [Limit]) {
  <div class="grounded">
    <Icon name={icons.fuel}/>
    <h3>"It can't fly this, even empty"</h3>
    <p>
      "The fuel that it needs would put it over its {verdict.names(broken)}, and the reserves can't be cut."
    </p>
  </div>
}
