// The screen where the aircraft's table is edited, with the effect on the route kept in view.
import icons { Icon }
import ./desk
import ./sheet { sarus }
import ./sheet_grids { BurnGrid, FiguresGrid, RunwayGrid }
import ./study { Leg }
import ./verdict
import ./words

pub view SheetEditor() {
  <div class="panel effect" role="status"><Effect/></div>
  <section class="panel">
    <header>
      <hgroup>
        <h2>
          "The Sarus 180" if desk.sheet != sarus { ", with your changes" }
        </h2>
        <p>"Double-click a number, or just type over it. You can paste from a spreadsheet too."</p>
      </hgroup>
      <div class="row">
        <button class="ghost" disabled={not desk.history.can_undo()} on.click={desk.undo_change()}>
          <Icon name={icons.undo_2}/>"Undo"
        </button>
        <button class="ghost" disabled={not desk.history.can_redo()} on.click={desk.redo_change()}>
          <Icon name={icons.redo_2}/>"Redo"
        </button>
        <button disabled={desk.sheet == sarus} on.click={desk.change_sheet(it => it = sarus)}>
          "Restore the original"
        </button>
      </div>
    </header>
    <div class="grids">
      <div>
        <h3>"Weights and figures"</h3>
        <FiguresGrid/>
      </div>
      <div>
        <h3>"Heaviest takeoff that the runway allows, kg"</h3>
        <RunwayGrid/>
        <h3>"Fuel burned in the cruise"</h3>
        <BurnGrid/>
        <p class="muted">
          "Between two rows, the page reads along a straight line. To add a row, copy one and change it."
        </p>
      </div>
    </div>
  </section>
}

view Effect() {
  match desk.findings {
    :estimated(out, back) => <div class="legs"><Summary leg={out}/><Summary leg={back}/></div>
    :not_covered(warnings) => <Problems
      reasons={warnings.map(it => words.warning(desk.route, it))}
    />
    :faulty_sheet(faults) => <Problems reasons={faults.map(words.fault)}/>
  }
}

view Summary(leg: Leg) {
  match leg.outcome {
    :flies(made) => <p data-limit={made.binding.first()}>
      <span>
        <b>{leg.name()}</b>
        " {made.load.passengers.with_noun("seat", "seats")}, {words.kg(made.load.cargo)} of cargo"
      </span>
      <small>{verdict.headline(made.binding)}</small>
    </p>
    :grounded(broken) => <p class="stuck">
      <span><b>{leg.name()}</b>" It can't fly this, even empty"</span>
      <small>{verdict.headline(broken)}</small>
    </p>
  }
}

view Problems(reasons: [Text]) {
  <p class="stuck">
    <b>"No estimate"</b> for reason in reasons { <small>{reason}</small> }
  </p>
}
