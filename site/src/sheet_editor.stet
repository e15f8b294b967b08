// The screen where the aircraft's table is edited, with the effect on the route kept in view.
import widgets/toasts
import ./desk
import ./effect { Effect }
import ./keep_still
import ./sheet_grids { BurnGrid, FiguresGrid, RunwayGrid }
import ./undo_buttons { UndoButtons }
import ./undo_keys

fn restore() {
  if desk.put_by.restore() { return }
  toasts.show(
    "The browser couldn't keep your table, so nothing was changed. Its storage is full or blocked.",
    kind: :error,
    duration: 10s,
  )
}

fn bring_back() {
  if desk.put_by.bring_back() { return }
  toasts.show("The table has changed meanwhile, so it was left alone.", kind: :warning)
}

pub view SheetEditor() {
  <Effect/>
  <section
    class="panel"
    tabindex="-1"
    // In an open cell, the keys are for its text.
    on.keydown={if not event.in_text_field { undo_keys.press(event, desk.saved_sheet) }}
  >
    <header>
      <hgroup>
        <h2>
          "The Sarus 180"
          <keep_still.Ending text=", with your changes" is_shown={desk.is_sheet_edited}/>
        </h2>
        <p>"Double-click or tap a number to change it. You can paste from a spreadsheet too."</p>
      </hgroup>
      <div class="row">
        <UndoButtons part={desk.saved_sheet}/>
        <button disabled={not desk.is_sheet_edited} on.click={restore()}>
          "Restore the original"
        </button>
      </div>
    </header>
    if desk.put_by.has_table {
      <div class="row put-by">
        "Your earlier table is put by, until the next Restore replaces it."
        <keep_still.Room is_shown={desk.put_by.can_bring_back}>
          <button class="small" on.click={bring_back()}>"Bring back my table"</button>
        </keep_still.Room>
      </div>
    }
    <keep_still.Grids class="grids">
      <div>
        <h3>"Weights and figures"</h3>
        <FiguresGrid/>
      </div>
      <div>
        <h3>"Heaviest takeoff that the runway allows, kg"</h3>
        <RunwayGrid/>
        <h3>"Fuel burned in the cruise"</h3>
        <BurnGrid/>
        <p class="muted">
          "Between two rows, the page reads along a straight line. To add a row, copy one and change it."
        </p>
      </div>
    </keep_still.Grids>
  </section>
}
