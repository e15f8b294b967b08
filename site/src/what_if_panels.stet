import ./axis { Axis }
import ./desk
import ./plan { most_payload, passenger_weight }
import ./study { Leg }
import ./what_if { Degree }
import ./words { kg, number }

pub view CostsPanel(legs: [Leg]) {
  <section class="panel">
    <header>
      <hgroup>
        <h2>"Where the payload goes"</h2>
        <p>"Each condition is added in turn, to an aircraft that's as full as it can be."</p>
      </hgroup>
    </header>
    <div class="pair">
      for leg in legs key leg.start { <Waterfall leg={leg}/> }
    </div>
  </section>
}

view Waterfall(leg: Leg) {
  costs = what_if.costs(leg)
  axis = Axis { most: max(costs.most, 1) }

  <div class="waterfall" data-leg={leg.start}>
    <h3>{leg.name()}</h3>
    <Step label="Most it can carry" from={none} to={costs.most} axis={axis}/>
    <Step label="Distance, reserves" from={costs.most} to={costs.after_distance} axis={axis}/>
    <Step label="Wind" from={costs.after_distance} to={costs.after_wind} axis={axis}/>
    <Step label="Hot or high runway" from={costs.after_wind} to={costs.after_runway} axis={axis}/>
    <Step label="This flight" from={none} to={costs.after_runway} axis={axis}/>
  </div>
}

// A step with no `from` is a total.
view Step(label: Str, from: Int?, to: Int, axis: Axis) {
  start = from else 0
  change = to - start
  is_gain = from is not none and change > 0

  <p class="step" class.total={from is none} class.gain={is_gain} class.unchanged={change == 0}>
    <span>{label}</span>
    <span class="track">
      <i
        style.left="{axis.percent(min(start, to))}%"
        style.width="{axis.percent(change.abs())}%"
      ></i>
    </span>
    <b>
      if is_gain { "+{kg(change)}" } else { {kg(change)} }
    </b>
  </p>
}

pub view HeatPanel(legs: [Leg]) {
  <section class="panel">
    <header>
      <hgroup>
        <h2>"Would a cooler departure help?"</h2>
        <p>"The load at each temperature in the table. Pick a bar to try it."</p>
      </hgroup>
      <p class="row">
        <span class="key people">"passengers"</span><span class="key freight">"cargo"</span>
      </p>
    </header>
    <div class="pair">
      for leg in legs key leg.start { <HeatBars leg={leg}/> }
    </div>
  </section>
}

view HeatBars(leg: Leg) {
  degrees = what_if.by_temperature(leg)
  advice = what_if.heat_advice(degrees, leg.aircraft.sheet.seats)

  <div class="heat" data-leg={leg.start}>
    <h3>{leg.name()}</h3>
    <div class="bars" role="img" aria-label="The load from {leg.from.city} at each temperature">
      for degree in degrees { <HeatBar leg={leg} degree={degree}/> }
    </div>
    <p class="advice">{advice}</p>
  </div>
}

view HeatBar(leg: Leg, degree: Degree) {
  axis = Axis { most: max(most_payload(leg.aircraft), 1) }
  temperature = "{number(degree.temperature)} °C"
  carried = match degree.load {
    some(load) => "{load.passengers.with_noun("seat", "seats")}, {kg(load.cargo)} of cargo"
    none => "it can't fly"
  }

  <div
    class="bar"
    role="presentation"
    class.current={degree.temperature == leg.runway.temperature}
    data-tip="{temperature}: {carried}"
    on.click={desk.pick(:temperature(leg.start), "{degree.temperature}")}
  >
    if degree.load is some(load) {
      <i class="freight" style.height="{axis.percent(load.cargo)}%"></i>
      <i
        class="people"
        style.height="{axis.percent(load.passengers * passenger_weight(leg.aircraft.sheet))}%"
      ></i>
    }
    if degree.temperature % 10 == 0 { <small>"{number(degree.temperature)}°"</small> }
    if degree.temperature == leg.runway.temperature { <b>{temperature}</b> }
  </div>
}
