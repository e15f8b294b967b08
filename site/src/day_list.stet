// Where the days are pasted or typed.
import extra/code_view
import widgets/toasts
import ./days { most_days }
import ./desk
import ./invented
import ./season_desk
import ./undo_buttons { UndoButtons }
import ./undo_keys
import ./weather { Pair }
import ./words

pub view DayList() {
  // The field has to be tied to a var, so this follows the saved list.
  var typed = copy season_desk.season.list

  task follow {
    restart on season_desk.season.list

    @typed = season_desk.season.list
  }

  fn enter(list: Str, is_pasted: Bool = false) {
    if season_desk.enter_list(list, is_pasted) { return }
    toasts.show("The days have changed meanwhile, so they were left alone.", kind: :warning)
  }

  live airports = season_desk.season.airports else Pair.of(desk.route)

  <section
    class="panel day-list"
    tabindex="-1"
    on.keydown={undo_keys.press(event, season_desk.saved)}
  >
    <header>
      <hgroup>
        <h2>"The days"</h2>
        <p>"Each day's weather takes the place of the route's own temperatures and wind."</p>
      </hgroup>
      <div class="row"><UndoButtons part={season_desk.saved}/></div>
    </header>
    <ol class="headings" id="day-columns">
      <li>"Date"</li>
      <li>"{@airports.first.city}, °C"</li>
      <li>"{@airports.second.city}, °C"</li>
      <li>"Tailwind {@airports.first.code} → {@airports.second.code}, km/h"</li>
    </ol>
    <code_view.CodeField
      aria-label="Days"
      aria-describedby="day-columns"
      placeholder="2026-05-14  44  32  -40"
      indent={"\t"}
      value={edit @typed}
      on.input={enter(value, is_pasted: event.input_type is "insertFromPaste" | "insertFromDrop")}
    />
    <p class="keys wide-only">"Tab types a tab here. To move on, press Escape first."</p>
    if season_desk.season.airports is none {
      <Explanation on.example={enter(invented.summer(@airports))}/>
    }
  </section>
}

view Explanation(on.example) {
  <div class="explanation">
    <p>
      "Find out how many seats you can sell for a whole season. Paste or type up to {words.number(most_days)} days, one to a line and in any order, with tabs or spaces between the four columns. A headwind is negative."
    </p>
    <button class="primary" on.click={on.example()}>"Try an invented summer"</button>
  </div>
}
