// What the planner has to know about the table, the route and the season before she reads any
// result.
import icons { Icon }
import ./desk
import ./keep_still
import ./season_desk

pub view UnreadNotices() {
  <keep_still.RoomForAMoment is_shown={desk.saved_sheet.is_unread} lingers={desk.is_sheet_edited}>
    <Unread data-save="aircraft" on.accept={desk.saved_sheet.accept_default()}>
      "Your saved aircraft table couldn't be read, so this is the original."
    </Unread>
  </keep_still.RoomForAMoment>
  if desk.saved_route.is_unread {
    <Unread data-save="route" on.accept={desk.saved_route.accept_default()}>
      "Your saved route couldn't be read, so this is the starting one."
    </Unread>
  }
  if season_desk.saved.is_unread {
    <Unread data-save="season" on.accept={season_desk.saved.accept_default()}>
      "Your saved season couldn't be read, so it's empty."
    </Unread>
  }
}

view Unread(children: view(), on.accept, ...div) {
  <div class="notice unread" role="alert" ...>
    <Icon name={icons.triangle_alert}/>
    <p>children()</p>
    <button class="small" on.click={on.accept()}>"Carry on"</button>
  </div>
}

pub view EditedNotice(on.open) {
  <div class="notice edited" role="status">
    <Icon name={icons.pencil}/>
    <p>"Using your edited aircraft table"</p>
    <button class="small" on.click={on.open()}>"Open the table"</button>
  </div>
}
