// The answer in two lines, which stays in view while the full one is out of sight.
import ./desk
import ./study { Leg }
import ./verdict
import ./words

pub view Effect() {
  <div class="panel effect" role="status">
    if desk.findings is :estimated(out, back) {
      <div class="legs"><Summary leg={out}/><Summary leg={back}/></div>
    } else {
      <Problems reasons={words.reasons(desk.route, desk.findings)}/>
    }
  </div>
}

view Summary(leg: Leg) {
  match leg.outcome {
    :flies(made) => <p data-limit={made.binding.first()}>
      <span>
        <b>{leg.name()}</b>
        " {made.load.passengers.with_noun("seat", "seats")}, {words.kg(made.load.cargo)} of cargo"
      </span>
      <small>{verdict.headline(made.binding)}</small>
    </p>
    :grounded(broken) => <p class="stuck">
      <span><b>{leg.name()}</b>" It can't fly this, even empty"</span>
      <small>{verdict.headline(broken)}</small>
    </p>
  }
}

view Problems(reasons: [Text]) {
  <p class="stuck">
    <b>"No estimate"</b> for reason in reasons { <small>{reason}</small> }
  </p>
}
