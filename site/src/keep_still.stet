// Keeps the aircraft table's grids still during a double click or tap. Its first half can finish a
// change to another cell, and the first change to the table alters the heading, the offer to bring
// a table back and the table's notice. If that moved the grids, the second half would open the
// wrong cell. So whatever comes or goes above the grids keeps its room, by one of these views.
import markup

// Its children take up their room whether or not they're shown.
pub view Room(is_shown: Bool, children: view()) {
  <div class="room" class.unseen={not is_shown}>children()</div>
}

// The same for the last words of a line, which might make it wrap.
pub view Ending(text: Str, is_shown: Bool) {
  if is_shown {
    {text}
  } else {
    <span class="ending" data-text={markup.attribute_text(text)}></span>
  }
}

// For what's too large to leave a gap for good. If it goes while `lingers` is true, it keeps its
// room for a second.
pub view RoomForAMoment(is_shown: Bool, lingers: Bool, children: view()) {
  var has_room = false

  task give_up_room {
    restart on is_shown

    if not is_shown and lingers { await sleep(1s) }
    @has_room = is_shown
  }

  if is_shown or @has_room { <Room is_shown={is_shown}>children()</Room> }
}

// A grid would also move itself, by scrolling fully into view when it's first clicked. Those in
// here don't.
pub view Grids(children: view(), ...div) {<div class="unscrolled" ...>children()</div>}
