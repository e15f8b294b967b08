// The season's state, which is saved in the browser and has its own Undo.
import storage
import extra/undo
import ./desk
import ./season { Season, no_season }
import ./typing
import ./undo_keys

const season_key = "season"

// Undo mustn't erase what another tab has done, so that ends the history.
live saved = storage.slot(season_key, no_season, on.outside_change: forget())

// A run of keys in one place is undone as one step, as in the route.
type Place = share | line(Int)
data Stroke { place: Place?, before: Season }

var stroke: Stroke? = none
var history = undo.History<Season>.new()

pub live season = @saved.value
pub live is_unread = @saved.is_unreadable and not @saved.has_failed and @season == no_season

live is_mid_stroke = @stroke is some(latest) and latest.before != @season
pub live can_undo = @is_mid_stroke or @history.can_undo()
pub live can_redo = not @is_mid_stroke and @history.can_redo()

// Returns false, and changes nothing, if another tab has saved other days than those on show.
pub fn enter_list(list: Str, is_pasted: Bool) -> Bool {
  shown = copy @season.list
  @saved.read_again()
  if @season.list != shown { return false }

  change: typing.Change = if is_pasted { :paste } else { typing.change(shown, list) }
  if change is not :key(_) { end_stroke() }
  place: Place? = match change {
    :key(line) | :key_over_selection(line) => :line(line)
    :paste => none
  }

  write(place, @season.with_list(list, desk.route))
  true
}

pub fn enter_share(share: Str) {
  @saved.read_again()
  write(:share, Season { ..@season, share })
}

// If another tab has saved other days than those on show, they keep their airports.
pub fn use_for_route() {
  shown = copy @season
  if newest() != shown { return }
  write(none, @season.used_for(desk.route))
}

fn write(place: Place?, newer: Season) {
  if @stroke is none or @stroke?.place != place {
    end_stroke()
    @stroke = Stroke { place, before: @season }
  }

  save(newer)
}

pub fn end_stroke() {
  if @stroke.take() is some(ended) and ended.before != @season { @history.record(ended.before) }
}

pub fn step_back() {
  var earlier = newest()
  if @history.undo(edit earlier) { save(earlier) }
}

pub fn step_forward() {
  // A key can ask for this while the button is disabled, and mustn't end the stroke then.
  if not @can_redo { return }
  var later = newest()
  if @history.redo(edit later) { save(later) }
}

// For the keys that are pressed in the list or the share.
pub fn press(event: KeyEvent) {
  undo_keys.press(event, () => step_back(), () => step_forward())
}

pub fn accept_empty() {
  @saved.read_again()
  if @is_unread { desk.clear_unread(season_key) }
}

fn newest() -> Season {
  @saved.read_again()
  end_stroke()
  @season
}

// After a failed save, a slot doesn't hear other tabs. `set` would then erase what they've saved.
fn save(newer: Season) { @saved.change(it => it = newer) }

fn forget() {
  @stroke = none
  @history.clear()
}
