// The season's state, and which of its changes are one step of Undo.
import storage
import ./desk
import ./saved_part { saved_part }
import ./season { Season, no_season }
import ./typing

const season_key = "season"

// A run of keys in one of these is one step.
pub type Place = share | line(Int)

live slot = storage.slot(season_key, no_season, on.outside_change: @saved.forget())
pub live saved = saved_part<Season, Place>(@slot, season_key, no_season)
pub live season = @saved.value

// Returns false, and changes nothing, if another tab has saved other days than those on show.
pub fn enter_list(list: Str, is_pasted: Bool) -> Bool {
  shown = copy @season.list
  @saved.catch_up()
  if @season.list != shown { return false }

  newer = @season.with_list(list, desk.route)
  change: typing.Change = if is_pasted { :paste } else { typing.change(shown, list) }
  if change is :key_over_selection(_) { @saved.end_stroke() }
  match change {
    :key(line) | :key_over_selection(line) => @saved.change_at(:line(line), it => it = newer)
    :paste => @saved.change(it => it = newer)
  }

  true
}

pub fn enter_share(share: Str) { @saved.change_at(:share, it => it.share = share) }

// If another tab has saved other days than those on show, they keep their airports.
pub fn use_for_route() {
  shown = copy @season
  @saved.catch_up()
  if @season != shown { return }
  newer = @season.used_for(desk.route)
  @saved.change(it => it = newer)
}
