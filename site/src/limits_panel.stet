// How close each flight comes to each of its limits.
import ./axis { Axis }
import ./limits { Limit }
import ./plan { Plan }
import ./study { Leg }
import ./words { kg, number }

pub view LimitsPanel(legs: [Leg]) {
  <section class="panel">
    <header>
      <hgroup>
        <h2>"The limits"</h2>
        <p>"The load grows until one of these stops it."</p>
      </hgroup>
    </header>
    for leg in legs key leg.start {
      <div class="gauges" data-leg={leg.start}>
        <h3>{leg.name()}</h3>
        if leg.outcome is :flies(made) {
          for limit in Limit.all { <Gauge made={made} limit={limit}/> }
        } else {
          <p class="muted">"No load keeps within them."</p>
        }
      </div>
    }
  </section>
}

view Gauge(made: Plan, limit: Limit) {
  (used, allowed) = (made.weights.get(limit), made.allowed.get(limit))
  binds = made.binding.has(limit)

  <div class="gauge" class.binds={binds} data-limit={limit}>
    <span class="name">{limit.label}</span>
    <span class="used">"{number(used)} of {kg(allowed)}"</span>
    <span class="track"><i style.width="{Axis { most: allowed }.percent(used)}%"></i></span>
    <span class="spare">
      if binds { "binds" } else { "{kg(allowed - used)} spare" }
    </span>
  </div>
}
