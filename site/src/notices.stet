// What the planner has to know about the table, the route and the season before she reads any
// result.
import icons { Icon }
import ./desk
import ./season_desk

pub view UnreadNotices() {
  // The change that ends the table's notice may be made by the first half of a double click. So its
  // room is kept for a moment, or the second half would land on another cell.
  var is_keeping_room = false

  task keep_room {
    restart on desk.saved_sheet.is_unread

    if not desk.saved_sheet.is_unread and desk.is_sheet_edited { await sleep(1s) }
    @is_keeping_room = desk.saved_sheet.is_unread
  }

  if desk.saved_sheet.is_unread or @is_keeping_room {
    <Unread
      data-save="aircraft"
      is_gone={not desk.saved_sheet.is_unread}
      on.accept={desk.saved_sheet.accept_default()}
    >
      "Your saved aircraft table couldn't be read, so this is the original."
    </Unread>
  }
  if desk.saved_route.is_unread {
    <Unread data-save="route" on.accept={desk.saved_route.accept_default()}>
      "Your saved route couldn't be read, so this is the starting one."
    </Unread>
  }
  if season_desk.saved.is_unread {
    <Unread data-save="season" on.accept={season_desk.saved.accept_default()}>
      "Your saved season couldn't be read, so it's empty."
    </Unread>
  }
}

view Unread(children: view(), is_gone: Bool = false, on.accept, ...div) {
  <div class="notice unread" class.gap={is_gone} role="alert" ...>
    <Icon name={icons.triangle_alert}/>
    <p>children()</p>
    <button class="small" on.click={on.accept()}>"Carry on"</button>
  </div>
}

pub view EditedNotice(on.open) {
  <div class="notice edited" role="status">
    <Icon name={icons.pencil}/>
    <p>"Using your edited aircraft table"</p>
    <button class="small" on.click={on.open()}>"Open the table"</button>
  </div>
}
