import icons { Icon }
import widgets/tooltips
import ./desk
import ./diagram { Diagram }
import ./fuel_panel { FuelPanel }
import ./leg_card { LegCard }
import ./limits_panel { LimitsPanel }
import ./route_form { RouteForm }
import ./study { Leg }
import ./what_if_panels { CostsPanel, HeatPanel }
import ./words

view Page() {
  <header class="masthead">
    <hgroup>
      <h1>"Passengers " <i>"or"</i> " Fuel"</h1>
      <p>"What distance, wind and a hot runway leave for the Sarus 180 to carry"</p>
    </hgroup>
  </header>
  <main class="desk">
    <RouteForm/>
    <div class="results"><Findings/></div>
  </main>
  <footer>
    "The Sarus 180 is invented, and the airports' figures are approximate. Don't plan a real flight with this."
  </footer>
  <tooltips.Tooltips delay={50ms}/>
}

view Findings() {
  match desk.findings {
    :estimated(out, back) => <Estimate out={out} back={back}/>
    :not_covered(warnings) => <NoEstimate
      reasons={warnings.map(it => words.warning(desk.route, it))}
    >
      "The page only answers for conditions that are in the aircraft's table."
    </NoEstimate>
    :faulty_sheet(faults) => <NoEstimate reasons={faults.map(words.fault)}>
      "The aircraft's table needs correcting first."
    </NoEstimate>
  }
}

view Estimate(out: Leg, back: Leg) {
  <div class="pair"><LegCard leg={out}/><LegCard leg={back}/></div>
  <Diagram out={out} back={back}/>
  <CostsPanel legs={[out, back]}/>
  <HeatPanel legs={[out, back]}/>
  <div class="pair"><FuelPanel out={out} back={back}/><LimitsPanel legs={[out, back]}/></div>
}

view NoEstimate(reasons: [Text], children: view()) {
  <section class="panel no-estimate" role="alert">
    <Icon name={icons.triangle_alert}/>
    <h2>"No estimate"</h2>
    <p>children()</p>
    <ul>
      for reason in reasons { <li>{reason}</li> }
    </ul>
  </section>
}
