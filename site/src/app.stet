import icons { Icon }
import widgets/tabs
import widgets/toasts
import widgets/tooltips
import ./desk
import ./diagram { Diagram }
import ./double_press
import ./effect { Effect }
import ./fuel_panel { FuelPanel }
import ./leg_card { LegCard }
import ./limits_panel { LimitsPanel }
import ./method { Method }
import ./notices { EditedNotice, UnreadNotices }
import ./route_form { RouteForm }
import ./season_screen { SeasonScreen }
import ./sheet_editor { SheetEditor }
import ./study { Leg }
import ./undo_keys
import ./what_if_panels { CostsPanel, HeatPanel }
import ./words

table Screen | label: Str {
  route      | "Route study"
  aircraft   | "Aircraft table"
  season     | "Season"
}

var screen = Screen.route

// The day that was picked may have been far down the page.
fn open_route_study() {
  @screen = :route
  Window.scroll_to("top")
}

view Page() {
  <header class="masthead" id="top">
    <hgroup>
      <h1>"Passengers " <i>"or"</i> " Fuel"</h1>
      <p>"What distance, wind and a hot runway leave for the Sarus 180 to carry"</p>
    </hgroup>
    <tabs.Tabs
      id="screens"
      aria-label="Screens"
      items={Screen.all}
      selected={@screen}
      on.select={@screen = value}
    >
      view label(tab) { {tab.label} }
    </tabs.Tabs>
  </header>
  <main class="desk" data-screen={@screen} on.beforeinput={undo_keys.refuse_browser_undo(event)}>
    <UnreadNotices/>
    if @screen != :aircraft and desk.is_sheet_edited {
      <EditedNotice on.open={@screen = :aircraft}/>
    }
    <div class="controls">
      if @screen == :route { <Effect/> }
      <RouteForm/>
    </div>
    <tabs.Panel id="screens" class="results">
      match @screen {
        :route => <Findings/>
        :aircraft => <SheetEditor/>
        :season => <SeasonScreen on.pick={open_route_study()}/>
      }
    </tabs.Panel>
  </main>
  <footer>
    "The Sarus 180 is invented, and the airports' figures are approximate. Don't plan a real flight with this."
  </footer>
  <double_press.Cover/>

  // The list doesn't hear the click on a button that closes its toast.
  <toasts.ToastList on.mousedown={double_press.absorb(event)}/>
  <tooltips.Tooltips delay={50ms}/>
}

view Findings() {
  if desk.findings is :estimated(out, back) {
    <Estimate out={out} back={back}/>
  } else {
    <NoEstimate/>
  }
}

view Estimate(out: Leg, back: Leg) {
  <div class="pair"><LegCard leg={out}/><LegCard leg={back}/></div>
  <Diagram out={out} back={back}/>
  <CostsPanel legs={[out, back]}/>
  <HeatPanel legs={[out, back]}/>
  <div class="pair"><FuelPanel out={out} back={back}/><LimitsPanel legs={[out, back]}/></div>
  <Method/>
}

view NoEstimate() {
  <section class="panel no-estimate" role="alert">
    <Icon name={icons.triangle_alert}/>
    <h2>"No estimate"</h2>
    <p>
      if desk.findings is :faulty_sheet(_) {
        "The aircraft's table needs correcting first."
      } else {
        "The page only answers for conditions that are in the aircraft's table."
      }
    </p>
    <ul>
      for reason in words.reasons(desk.route, desk.findings) { <li>{reason}</li> }
    </ul>
    <button on.click={@screen = :aircraft}>"Open the aircraft table"</button>
  </section>
}
