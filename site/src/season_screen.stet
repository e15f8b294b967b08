// The screen that turns many days' weather into a load to sell.
import ./day_list { DayList }

pub view SeasonScreen() {
  <DayList/>
}
