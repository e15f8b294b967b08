// The screen that turns many days' weather into a load to sell.
import ./day_list { DayList }
import ./desk
import ./sale_panel { SalePanel }
import ./season
import ./season_desk

pub view SeasonScreen() {
  live outlook = season.outlook(desk.sheet, desk.route, season_desk.season)

  <DayList/>
  <SalePanel outlook={@outlook}/>
}
