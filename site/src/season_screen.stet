// The screen that turns many days' weather into a load to sell.
import ./day_list { DayList }
import ./day_table { DayTable }
import ./days { Day }
import ./desk
import ./sale_panel { SalePanel }
import ./season
import ./season_chart { SeasonChart }
import ./season_desk
import ./weather { Pair, in_weather }

// `on.pick` is called once the route has a day's weather.
pub view SeasonScreen(on.pick) {
  live outlook = season.outlook(desk.sheet, desk.route, season_desk.season)

  // Another tab may have changed the airports, and then the route is left alone.
  fn pick(airports: Pair, day: Day) {
    desk.saved_route.change(it => if airports.fits(it) { it = in_weather(it, airports, day) })
    if airports.fits(desk.route) { on.pick() }
  }

  <DayList/>
  <SalePanel outlook={@outlook}/>
  if @outlook is :figured(figures) {
    <SeasonChart figures={figures} on.pick={pick(figures.airports, value)}/>
    <DayTable figures={figures} on.pick={pick(figures.airports, value)}/>
  }
}
