// Routes that each run into a different limit, for someone who's new to the page.
import widgets/toasts
import ./airports { Airport }
import ./desk
import ./route { Route }

table Example | label: Str         | home: Airport | away: Airport | wind: Int {
  heat        | "Delhi heat"       | :delhi        | :trivandrum   | -40
  island      | "Island diversion" | :kolkata      | :port_blair   | 0
  tanks       | "Full tanks"       | :amritsar     | :port_blair   | -60
  mountains   | "Off the table"    | :delhi        | :leh          | 0
}

action open(example: Example) {
  overlap if running

  (typed, opened) = (copy desk.route, Route.between(example.home, example.away, example.wind))
  if typed == opened { return }
  desk.saved_route.change(it => it = opened)
  if Example.all.any(it => Route.between(it.home, it.away, it.wind) == typed) { return }
  if await toasts.show_with_button("The example replaced your route.", "Bring it back") {
    desk.saved_route.change(it => it = typed)
  }
}

pub view Examples() {
  <section class="examples" aria-label="Examples">
    <h2>"Examples"</h2>
    for example in Example.all {
      <button class="small" on.click={open(example)}>{example.label}</button>
    }
  </section>
}
