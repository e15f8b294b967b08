// A part of the page's state that's saved in the browser, and has its own Undo. The route, the
// aircraft's table and the season are each one.
import json { Json }
import storage
import extra/undo

// A run of small changes in one place, such as keys in a field, which is undone as one step. It
// only joins the history when it's over, so one that's put back as it was leaves no step.
data Stroke<T, Place> { place: Place, before: T }

// The owner makes the slot, since `stet accept` only records a key that's given as a constant. It
// passes the same key and default here, and calls `forget` when the slot has an outside change.
// A part has strokes if it uses `change_at`, and its `Place` says which changes may be one step.
// `on.catch_up` is for whatever else the owner has to settle before each change.
pub helper saved_part<T: Json + Copy + Owned + Equal, Place: Copy + Owned + Equal>(
  slot: storage.slot<T>,
  key: Str,
  default: T,
  has_strokes: Bool = true,
  on.catch_up,
) {
  var stroke: Stroke<T, Place>? = none
  var history = undo.History<T>.new()

  pub live value = slot.value

  // Whether the default is standing in for a save that can't be read. That text stays in storage
  // until there's a change to save, so this outlasts a reload. A change that couldn't be saved ends
  // it too.
  pub live is_unread = slot.is_unreadable and not slot.has_failed and @value == default

  live is_mid_stroke = @stroke is some(latest) and latest.before != @value
  pub live can_undo = @is_mid_stroke or @history.can_undo()
  pub live can_redo = not @is_mid_stroke and @history.can_redo()

  // A tab that was asleep may not have heard what another has saved, so each change starts here.
  pub fn catch_up() {
    slot.read_again()
    on.catch_up()
  }

  // Makes a change that's a step of its own.
  pub fn change(make_change: fn(edit T)) {
    var changed = start_step()
    @history.change(edit changed, make_change)
    save(changed)
  }

  // Makes a change that's one step with those just before it, if they were in the same place.
  pub fn change_at(place: Place, make_change: pure fn(edit T)) {
    catch_up()
    if @stroke?.place != place {
      end_stroke()
      @stroke = Stroke { place, before: @value }
    }

    slot.change(make_change)
  }

  pub fn end_stroke() {
    if @stroke.take() is some(ended) and ended.before != @value { @history.record(ended.before) }
  }

  pub fn undo() {
    var earlier = start_step()
    if @history.undo(edit earlier) { save(earlier) }
  }

  pub fn redo() {
    // A key can ask for this while the button is disabled, and mustn't end a stroke then.
    if has_strokes and not @can_redo { return }
    var later = start_step()
    if @history.redo(edit later) { save(later) }
  }

  // Undo mustn't erase what another tab has done, so that ends the history.
  pub fn forget() {
    @stroke = none
    @history.clear()
  }

  // Gives up a save that can't be read. Removing it works even if storage is full. If there's room,
  // its text goes where a slot would put it.
  pub fn accept_default() {
    slot.read_again()
    if not @is_unread { return }
    text = Storage.get(:local, key)
    if Storage.set(:local, key, none) { _ = Storage.set(:local, "{key}.unread", text) }
  }

  fn start_step() -> T {
    catch_up()
    end_stroke()
    @value
  }

  // After a failed save, a slot doesn't hear other tabs. `set` would then erase what they've saved.
  fn save(newer: T) { slot.change(it => it = newer) }
}
