// What a planner should know before she trusts the figures.
pub view Method() {
  <details class="panel method">
    <summary>"How the figures are worked out"</summary>
    <ol>
      <li>
        <b>"Start from the worst ending."</b>
        " The flight runs late, diverts against the wind, and then waits over the other airport for as long as the final reserve lasts."
      </li>
      <li>
        <b>"Work backward, a kilogram at a time."</b>
        " Each kilogram has to carry all those that are burned after it, and a heavier aircraft burns more. The fuel burned to carry fuel is what the trip would save if fuel weighed nothing."
      </li>
      <li>
        <b>"Find the heaviest payload that keeps every limit."</b>
        " The reserves count toward the landing weight, and the taxi fuel needs room in the tanks. Fuel is rounded up, and what the runway allows is rounded down. Rounding never adds a seat. It can cost a seat, or many near the aircraft's range if the burn table is nearly level. A temperature with decimals is planned as the next whole degree up, which can cost a few more."
      </li>
      <li>
        <b>"Board whole passengers first, each with their bags."</b>
        " Cargo gets what's left."
      </li>
    </ol>
    <p class="muted">
      "The wind blows steadily along the route, and the aircraft refuels at each end. Every runway is dry and of the same length, and none limits the landing. The aircraft's balance isn't checked."
    </p>
  </details>
}
